# Notes

## Open questions
- **How does a client make a pipe?** SPEC.md doesn't say, and plain 9P2000 has no way. Here it sets the bit 0x00200000 (`DMNAMEDPIPE` in 9P2000.u) in Tcreate's permissions.
- **When does a pipe end?** SPEC.md only says that a read waits for data. Here a pipe outlasts its writers, and ends when it's removed.
- **Who may connect?** SPEC.md has no sign-in, so anyone who can reach the port may attach, under any user name. Permissions only prevent accidents. One client can also use up the quotas, or the process's memory with the fids and waiting calls of many connections.
- **Does a close abandon a pipe read that needn't wait?** A server can't tell a client that has gone from one that has only finished sending. Here such a read is answered, so its bytes are lost if the client has gone. The alternative is to leave it unanswered for both.
- **How much may a client send before it reads any replies?** Here it's what TCP's buffers hold. A client that sent 100 pairs of 64 KiB writes and reads would stall, and be dropped after 60 seconds. The alternative is to buffer some megabytes for each connection.
- **How strict should wstat be?** 9P's manual refuses a change to the fields that are ignored here, and a group that the owner isn't in. And here a fid that isn't open can still truncate a removed file, while any other fid has it open. The alternative is to refuse all three.

## Rules that must always hold
1. Once my flush is answered, I never get a reply to the request that I flushed.
2. A pipe read that I abandon takes nothing out of the pipe.
3. What I write to a pipe is read once, in the order that I wrote it.
4. A call that waits holds up none of my other requests, and nobody else's.
5. A walk that fails partway gives me no new handle, and moves none that I have.
6. A directory read gives me only whole entries, and no more bytes than I asked for.
7. I read back from a file what was last written there, and a refused request changes no file.
8. A call of mine that waits is never forgotten: it's answered, unless I flush it, start a new version or disconnect.
9. If I ask a pipe for one byte or more, an empty read means that it has ended.

## Other rules
- A client that offers 9P2000.u or 9P2000.L is offered plain 9P2000. A message size under 256 is refused, and the session stays as it was.
- Tauth is refused, and the attach name has to be empty or `/`.
- A reply may come before its flush's reply. The call then happened, and the client has to honor it.
- A Tversion that isn't refused, or closing the connection or just its sending side, abandons the waiting calls. A close takes effect once it reaches the server, which a large backlog of requests can delay. Pipe data in a reply that's already on its way is lost with the connection.
- Clunking or removing a fid first answers the calls that wait on it, with an error.
- A pipe read or write of no bytes is answered at once. Opening a pipe with OTRUNC drops nothing.
- A malformed or unknown message gets an error, or closes the connection if no version has been agreed. A size that's out of range closes it too, and so does reusing the tag of a waiting call.
- A client that has agreed on a version may be silent forever. Before that, in the middle of a message, or while it reads none of its replies, it gets 60 seconds.
- A directory read that's too small for the next entry gets an error, since an empty reply would mean the end. But one that asks only for the room that the last read left unused gets an empty reply.
- A directory can only be opened or created with OREAD, so not with OEXEC.
- A directory lists its files in the order that they were created.
- A removed file can still be used through fids that have it open, and counts against the quotas until they're clunked. Until then, other fids on it can stat and wstat it, but not open or rename it.
- A Tremove through a fid that removes its file on close needs no further permission.
- Holes in a file count against the quota. All clients share the quotas.
- When the process is short of memory, creates and writes are refused. If it gets shorter still, so are opens, and wstats that give a name or a group.
- The root has mode 0777, which can't be changed, and its owner and group are `none`. The group `none` has no members, and any other has just the user of the same name.
- A wstat can't change the owner, or the length of a pipe, a directory or an append-only file. The owner may choose any group. It ignores the type, device, qid, access time and last modifier. A field that repeats the file's value is no change, so a new length with the old modification time still updates that time.
- A file's access time is its modification time.
