# Reviews

## 2027-01-06, at 74cf70d
One bug, of speed. No wrong answer or lost data turned up, beyond the gaps that are listed for the owner.

### What was tried
All of it ran on the built server over loopback, with a client that was written for this review.
- 408,000 random requests from three connections, against a separate model of files, pipes, turns, permissions, quotas and wstat. Also 60,000 messages, most of them damaged.
- 150 races of four producers and four flushing workers against the wstat that ends their queue. Each of the 35,529 accepted jobs was read once.
- Flushes that race writes, requests that arrive in pieces while waiting calls are answered, closes, half closes, resets, slow and stopped clients, the 60-second timeouts and a shutdown.
- A file of 1 GiB, 100,000 nested directories, 100,000 pipes, 5,000 connections, quotas of 0 and 2^56 bytes, and a process that's short of memory.

### Bugs
1. **A queue takes minutes when several workers keep many reads waiting.**
   - Input: four connections open one message pipe with OREAD. They take turns sending reads of 100 bytes until each has 4,096 waiting, as README.md allows. Each takes its replies at once, and sends a new read for every one. A fifth writes 500,000 jobs of 100 bytes, 16 at a time.
   - Right answer: about the 20 seconds that it takes with 16 reads waiting on each. The jobs and replies are the same, and SPEC.md asks for many requests outstanding.
   - What it did: every job arrived once, but after 230 seconds, with the server busy throughout. With 1,024 reads on each it took 73 seconds, and with 256 it took 35. A single worker with 4,096 took 32.
   - Ending a queue shows it too. With 50 connections whose 4,096 reads were sent in turns, the empty replies to one wstat took 47 seconds.

### For the owner to decide
Each of these was seen, and README.md or NOTES.md allows it, but it could hurt a user.
1. **A wstat doesn't end a queue that's still open for writing.** The wstat succeeded, but a waiting read went on waiting, and got a job that was written afterwards. One idle producer keeps every worker waiting. The ticket says that the pipe has then ended, and rule 11 says that it can't have. This is the open question in NOTES.md.
2. **A producer that leaves before its writes are answered loses jobs, and the workers see a normal end.** One sent 100 writes of 1,000 bytes to an ending message pipe, and closed just its sending side. The worker got 66 and then an empty read. A clunk drops waiting writes too, though it answers them with an error.
3. **A worker that closes right behind a read loses that job.** It left the pipe, and nobody got it.
4. **Stopped workers' delays add up.** Each had 16 reads waiting and took no replies, and the jobs were 64 KiB. A healthy worker waited 0.8 seconds behind one of them, 6.5 behind eight and 26 behind 32. So "a second at most" only holds for each one.
5. **One message that's too long for the workers blocks the jobs behind it, and the end.** With a message size of 8,192 on both sides, a write of 8,169 bytes (one over the iounit) was accepted. The worker's reads were then refused with "message too long".
6. **A wstat can't end a pipe that was created with the ending bit and never had a writer.** It succeeds and the reads go on waiting, as the ticket's case 5 asks.
7. **A wstat that sends back a whole entry can fail to end a busy queue.** A job was read between the stat and the wstat, so the length was out of date, and the owner got "permission denied".
8. **A listing can look finished when it isn't.** With a message size of 256, and the files "a", one with a 255-byte name and "z", a read of 232 bytes gave "a". Reads of 100 after it were all empty.
9. **A slow reader is dropped as if it read nothing.** One that took its backlog at a steady 2 KiB a second was reset within 80 seconds. At 8 KiB a second it was kept.
10. **Waiting writes can use up memory, and then connections are reset rather than refused.** With a limit of 200 MB, nine producers each had 250 writes of 64 KiB outstanding. The next eleven that did the same were reset.
11. **Any caller can spoil another's queue.** Bob removed ann's 0600 pipe from the root while it held data. His one wstat of an empty file's length used up the quota, and her next job was refused.
