# Reviews

## 2027-01-06, at 74cf70d
One bug, of speed. No wrong answer or lost data turned up, beyond the gaps that are listed for the owner.

### What was tried
All of it ran on the built server over loopback, with a client that was written for this review.
- 408,000 random requests from three connections, against a separate model of files, pipes, turns, permissions, quotas and wstat. Also 60,000 messages, most of them damaged.
- 150 races of four producers and four flushing workers against the wstat that ends their queue. Each of the 35,529 accepted jobs was read once.
- Flushes that race writes, requests that arrive in pieces while waiting calls are answered, closes, half closes, resets, slow and stopped clients, the 60-second timeouts and a shutdown.
- A file of 1 GiB, 100,000 nested directories, 100,000 pipes, 5,000 connections, quotas of 0 and 2^56 bytes, and a process that's short of memory.

### Bugs
1. **A queue takes minutes when several workers keep many reads waiting.**
   - Input: four connections open one message pipe with OREAD. They take turns sending reads of 100 bytes until each has 4,096 waiting, as README.md allows. Each takes its replies at once, and sends a new read for every one. A fifth writes 500,000 jobs of 100 bytes, 16 at a time.
   - Right answer: about the 20 seconds that it takes with 16 reads waiting on each. The jobs and replies are the same, and SPEC.md asks for many requests outstanding.
   - What it did: every job arrived once, but after 230 seconds, with the server busy throughout. With 1,024 reads on each it took 73 seconds, and with 256 it took 35. A single worker with 4,096 took 32.
   - Ending a queue shows it too. With 50 connections whose 4,096 reads were sent in turns, the empty replies to one wstat took 47 seconds.

### For the owner to decide
Each of these was seen, and README.md or NOTES.md allows it, but it could hurt a user.
1. **A wstat doesn't end a queue that's still open for writing.** The wstat succeeded, but a waiting read went on waiting, and got a job that was written afterwards. One idle producer keeps every worker waiting. The ticket says that the pipe has then ended, and rule 11 says that it can't have. This is the open question in NOTES.md.
2. **A producer that leaves before its writes are answered loses jobs, and the workers see a normal end.** One sent 100 writes of 1,000 bytes to an ending message pipe, and closed just its sending side. The worker got 66 and then an empty read. A clunk drops waiting writes too, though it answers them with an error.
3. **A worker that closes right behind a read loses that job.** It left the pipe, and nobody got it.
4. **Stopped workers' delays add up.** Each had 16 reads waiting and took no replies, and the jobs were 64 KiB. A healthy worker waited 0.8 seconds behind one of them, 6.5 behind eight and 26 behind 32. So "a second at most" only holds for each one.
5. **One message that's too long for the workers blocks the jobs behind it, and the end.** With a message size of 8,192 on both sides, a write of 8,169 bytes (one over the iounit) was accepted. The worker's reads were then refused with "message too long".
6. **A wstat can't end a pipe that was created with the ending bit and never had a writer.** It succeeds and the reads go on waiting, as the ticket's case 5 asks.
7. **A wstat that sends back a whole entry can fail to end a busy queue.** A job was read between the stat and the wstat, so the length was out of date, and the owner got "permission denied".
8. **A listing can look finished when it isn't.** With a message size of 256, and the files "a", one with a 255-byte name and "z", a read of 232 bytes gave "a". Reads of 100 after it were all empty.
9. **A slow reader is dropped as if it read nothing.** One that took its backlog at a steady 2 KiB a second was reset within 80 seconds. At 8 KiB a second it was kept.
10. **Waiting writes can use up memory, and then connections are reset rather than refused.** With a limit of 200 MB, nine producers each had 250 writes of 64 KiB outstanding. The next eleven that did the same were reset.
11. **Any caller can spoil another's queue.** Bob removed ann's 0600 pipe from the root while it held data. His one wstat of an empty file's length used up the quota, and her next job was refused.

## 2027-01-07, at 153bf1b
Three bugs, all of speed. No wrong answer or lost data turned up, beyond the gaps that are listed for the owner. The code hasn't changed since the review above, so its bug still stands.

### What was tried
This looked where that review didn't. All of it ran on the built server over loopback, with a new client. Two timings often ran side by side, so they're rough.
- Three runs of 90 seconds in which three producers and five workers shared three message pipes. They paused for about the stall limit, flushed, clunked, sent new versions and split their messages. Each of the 216,105 accepted jobs was read once, each worker got them in order, no call was left waiting, and no quota leaked.
- Half a message held behind 90 seconds of replies, or during a stall. Also 30 shutdowns with workers on an ending pipe, none of whom took it for the pipe's end.
- 40,000 reset connections, 400,000 creates and removes, and 400,000 flushes. Memory stayed at 3 MB. With a limit of 200 MB, room came back after each fill, and a queue could still be drained when fids or waiting writes had used it up.
- One connection at its limits on fids, names and waiting writes at once, 3 million files, and cutting a file with a byte in each 8 KiB of 64 GiB. Also odd names, versions and flags.

### Bugs
1. **Reads that wait on quiet pipes slow everything else on their connection.**
   - Input: one connection creates 4,096 pipes and leaves one read waiting on each, as README.md allows. Nobody writes to them. It then makes 300,000 writes of 100 bytes to a plain file, one at a time.
   - Right answer: about the 16 seconds that it takes with the same pipes open and no read waiting. SPEC.md has other requests carry on, and rule 4 says that a call that waits holds up none of them.
   - What it did: 137 seconds, with the server busy throughout. With 1,024 reads it took 31, and with 256 it took 15. Flushing the reads brought the speed back.
   - A client that watches many pipes shows it too. It kept one read on each message pipe, while another wrote 200,000 events of 100 bytes, one at a time, to pipes chosen at random. That took 254 seconds with 4,096 pipes, and 18 with 16. Unlike the bug above, no two reads wait on the same pipe.
2. **Cutting a few bytes off a large file is slow.**
   - Input: fill a file with 1,000 MiB. Then, 200,000 times, write 100 bytes at its end and take them off again by a wstat of its length.
   - Right answer: about the 19 seconds that it takes on a file of 1 MiB, since the same bytes are written and cut.
   - What it did: the length was right, but it took 129 seconds.
3. **With `--max-files` raised, creates slow down as their directory grows.**
   - Input: with `--max-files 3001000`, create 3,000,000 empty files in one directory, sending 500 requests at a time.
   - Right answer: about the 57 seconds that it takes to spread them over 300 directories.
   - What it did: 334 seconds. In another run, the first 100,000 took 2 seconds and the last took 20. So the default limit hides it.

### For the owner to decide
Each of these was seen, and README.md or NOTES.md allows it, but it could hurt a user. None is in the list above.
1. **A producer that gets too far ahead leaves holes in a stream.** One sent 4,000 writes of 8 KiB to a slower reader, without waiting for their replies. 1,801 were refused with "too many waiting requests", but later ones went in. The reader got a stream with 44 holes and a normal end, and sending the refused writes again would put them out of order. Writes of 100 bytes did the same.
2. **One slow worker holds up a whole pool.** It had 100 reads waiting, and took its 64 KiB jobs at 110 KiB a second. A healthy worker behind it waited 27 seconds for its first job. At 90 KiB a second the slow one was passed over, and the wait was 0.8 seconds.
3. **A client that sends before it reads hangs for a minute, and is then dropped.** It sent 100 pairs of 64 KiB writes and reads of a file. Its send returned without an error after 61 seconds, but only 6 of the writes had been made. When such a client was also an ending pipe's one writer, the worker saw a normal end.
4. **One open with ORDWR can end a queue before its producer starts.** Bob opened ann's new ending pipe that way, wrote nothing and clunked. Her open to write was then refused with "pipe has ended". ORDWR is the default in client/ninep.py.
5. **Leaving out a pipe's bits counts as changing its mode, though they're kept.** Bob's wstat of ann's 0x00280000 pipe to a new name, with its own permissions and no pipe bits, got "permission denied". With both bits it succeeded. Repeating just the ending bit was refused too, which the ticket calls no change.
6. **A removed file can be emptied under its reader.** Bob had walked to ann's 0666 file and not opened it. After she removed it, his wstat of its length to 0 succeeded, and her open fid read nothing.
