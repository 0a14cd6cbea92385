# Notes

## Open questions
None.

## Rules that must always hold
1. Once my flush is answered, I never get a reply to the request that I flushed.
2. A pipe read that I abandon takes nothing out of the pipe.
3. What I write to a pipe is read once, in the order that I wrote it.
4. A call that waits holds up none of my other requests, and nobody else's, apart from later calls of the same kind on its pipe.
5. A walk that fails partway gives me no new handle, and moves none that I have.
6. A directory read gives me only whole entries, and no more bytes than I asked for.
7. I read back from a file what was last written there, and a refused request changes no file.
8. A call of mine that waits is never forgotten: it's answered, unless I flush it, start a new version or disconnect.
9. If I ask a pipe for one byte or more, an empty read means that it has ended.
10. Each message that I write is read whole and once, in order, and is never split or joined to another.
11. Unless it's removed, a pipe never ends while I have it open for writing, and no reader sees the end before everything that was written has been read.
12. While I take my replies, no later call of the same kind on a pipe is served before mine, and a call that someone abandoned never holds mine up.
13. Ending a pipe without removing it loses nothing that it holds.
14. A wstat that's refused ends no pipe.
15. A message of mine that's accepted can be read by any worker whose message size is at least mine.

## Other rules
- A client makes a pipe by setting 0x00200000 in Tcreate's permissions. It may add 0x00100000 for whole messages, and 0x00080000 for a pipe that ends with its writers. Those two are refused without the first. A wstat can add only 0x00080000, and only to a pipe. A mode that leaves one of the three out keeps it, and one that would leave the pipe's mode as it is needs no permission.
- A pipe ends when it's removed. One that's created with 0x00080000 also ends, for good, when the last fid that was created or opened with OWRITE or ORDWR goes. One without that bit outlasts its writers.
- Whoever may change a pipe's mode may end it, by a wstat that adds 0x00080000 through any fid, with or without other changes. From then on, opening it with OWRITE or ORDWR is refused with "pipe has ended". Fids that already have it open for writing carry on, with their waiting writes. It ends as soon as no fid has it open for writing, even if none ever has. If the pipe already has the bit, repeating it is no change.
- A message that's longer than its writer's iounit is refused at once with "message too long", even if the pipe is full. A stream or a plain file takes such a write. A read that's too small for the oldest message gets the same error when its turn comes, and takes nothing.
- A pipe's reads are served in the order that the server received them, across all connections, and so are its writes. A request counts as received when the server comes to it, after those ahead of it on its connection.
- A request, a job or an empty reply takes about as long however many calls a connection has waiting, and twice as long at most. The same goes for cutting a few bytes off a file, however large it is.
- A connection that has stopped taking its replies delays the others by a second at most. Its calls are then passed over. They get their old places back once the reply that was held up has been sent, and the client has taken another 64 KiB or all that there is. The server may take 10 ms to notice that.
- A connection has stopped taking its replies when one is held up and the client's system has accepted less than 64 KiB in 0.75 seconds. A system reports its progress in steps, so a client that takes a large backlog very slowly counts as stopped. One that's just fast enough keeps its turn, and the others wait until its next reply fits.
- There's no sign-in, so anyone who can reach the port may attach, under any user name. Permissions only prevent accidents. One client can use up the quotas, or the process's memory with the fids and waiting calls of many connections.
- A pipe read that needn't wait is answered even if a close follows it, so its bytes are lost if the client has gone.
- A client that reads no replies gets no more buffering than TCP's. One that sends 100 pairs of 64 KiB writes and reads before it reads any reply stalls, and is dropped after 60 seconds.
- A client that offers 9P2000.u or 9P2000.L is offered plain 9P2000. A message size under 256 is refused, and the session stays as it was.
- Tauth is refused, and the attach name has to be empty or `/`.
- A reply may come before its flush's reply. The call then happened, and the client has to honor it.
- A Tversion that isn't refused, or closing the connection or just its sending side, abandons the waiting calls. A close takes effect once it reaches the server, which a large backlog of requests can delay. Pipe data in a reply that's already on its way is lost with the connection.
- Clunking or removing a fid first answers the calls that wait on it, with an error.
- A pipe read or write of no bytes is answered at once. Opening a pipe with OTRUNC drops nothing.
- A malformed or unknown message gets an error, or closes the connection if no version has been agreed. A size that's out of range closes it too, and so does reusing the tag of a waiting call.
- A client that has agreed on a version may be silent forever. Before that, in the middle of a message, or while it reads none of its replies, it gets 60 seconds.
- A directory read that's too small for the next entry gets an error, since an empty reply would mean the end. But one that asks only for the room that the last read left unused gets an empty reply.
- A directory can only be opened or created with OREAD, so not with OEXEC.
- A directory lists its files in the order that they were created.
- A removed file can still be used through fids that have it open, and counts against the quotas until they're clunked. Until then, other fids on it can stat and wstat it, even to truncate it, but not open or rename it.
- A Tremove through a fid that removes its file on close needs no further permission.
- Holes in a file count against the quota. All clients share the quotas.
- When the process is short of memory, creates and writes are refused. If it gets shorter still, so are opens, and wstats that give a name or a group.
- The root has mode 0777, which can't be changed, and its owner and group are `none`. The group `none` has no members, and any other has just the user of the same name.
- A wstat can't change the owner, or the length of a pipe, a directory or an append-only file. The owner may choose any group. It ignores the type, device, qid, access time and last modifier. A field that repeats the file's value is no change, so a new length with the old modification time still updates that time.
- A file's access time is its modification time.
