# Notes

## Rules that must always hold
1. Once my flush is answered, I never get a reply to the request that I flushed.
2. A pipe read that I abandon takes nothing out of the pipe.
3. A walk that fails partway gives me no new handle, and moves none that I have.
4. A directory read gives me only whole entries, and no more bytes than I asked for.
5. I read back from a file what was last written there.
6. A refused request changes no file and ends no pipe, except that a refused remove still closes its fid.
7. What I write to a pipe is read once, in the order that I wrote it. A message is never split or joined to another, and one that's accepted can be read by any worker whose message size is at least mine.
8. Unless it's removed, a pipe never ends while I have it open for writing, and its end loses nothing: readers first get all that was written. If I ask a pipe for one byte or more, an empty read means that it has ended.
9. A call of mine that waits is never forgotten: it's answered, unless I flush it, start a new version or disconnect.
10. A call that waits holds up only the later calls of the same kind on its pipe, and none once it's abandoned. While I take my replies, no such later call is served before mine.

## Other rules

### Connections
- A client that offers 9P2000.u or 9P2000.L is offered plain 9P2000. A message size under 256 is refused, and the session stays as it was.
- Tauth is refused, and the attach name has to be empty or `/`.
- A malformed or unknown message gets an error, or closes the connection if no version has been agreed. A size that's out of range closes it too, and so does reusing the tag of a waiting call.
- A client that has agreed on a version may be silent forever. Before that, in the middle of a message, or while it reads none of its replies, it gets 60 seconds.
- A client that reads no replies gets no more buffering than TCP's. One that sends 100 pairs of 64 KiB writes and reads before it reads any reply stalls, and is dropped after those 60 seconds.

### Calls that wait
- A request counts as received when the server comes to it, after those ahead of it on its connection.
- A pipe read or write of no bytes is answered at once.
- A reply may come before its flush's reply. The call then happened, and the client has to honor it.
- Clunking or removing a fid first answers the calls that wait on it, with an error.
- A Tversion that isn't refused, or closing the connection or just its sending side, abandons the waiting calls. A close takes effect once it reaches the server, which a large backlog of requests can delay.
- Pipe data in a reply is lost if the client has gone. A read that needn't wait is answered even if a close follows it.
- A connection has stopped taking its replies when one is held up and the client's system has accepted less than 64 KiB in 0.75 seconds. A system reports its progress in steps, so a client that takes a large backlog very slowly counts as stopped.
- A stopped connection's calls get their old places back once the reply that was held up has been sent, and the client has taken another 64 KiB or all that there is. The server may take 10 ms to notice that.

### Files and directories
- A directory can only be opened or created with OREAD, so not with OEXEC.
- A directory lists its files in the order that they were created.
- A directory read that's too small for the next entry gets an error, since an empty reply would mean the end. But one that asks only for the room that the last read left unused gets an empty reply.
- Opening a pipe with OTRUNC drops nothing.
- A removed file can still be used through fids that have it open, and counts against the quotas until they're clunked. Until then, other fids on it can stat and wstat it, even to truncate it, but not open or rename it.
- A Tremove through a fid that removes its file on close needs no further permission.
- The root has mode 0777, which can't be changed, and its owner and group are `none`. The group `none` has no members, and any other has just the user of the same name.
- A wstat can't change the owner, or the length of a pipe, a directory or an append-only file. The owner may choose any group. It ignores the type, device, qid, access time and last modifier. A field that repeats the file's value is no change, so a new length with the old modification time still updates that time.
- A file's access time is its modification time.

### Room and speed
- Holes in a file count against the quota. All clients share the quotas, so one can use them up. It can also use up the process's memory, with the fids and waiting calls of many connections.
- When the process is short of memory, creates and writes are refused. If it gets shorter still, so are opens, and wstats that give a name or a group.
- A request, a job or an empty reply takes about as long however many calls a connection has waiting, and twice as long at most. The same goes for cutting a few bytes off a file, however large it is.
- Opening a pipe, and clunking a fid that has no waiting call, take about as long however many other connections are waiting at it. Joining or leaving one of its lines takes longer as they grow.
