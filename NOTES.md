# Notes

## Open questions
- **How does a client make a pipe?** SPEC.md doesn't say, and plain 9P2000 has no way. Here it sets the bit 0x00200000 (`DMNAMEDPIPE` in 9P2000.u) in Tcreate's permissions.
- **When does a pipe end?** SPEC.md only says that a read waits for data. Here a pipe outlasts its writers, and ends when it's removed.
- **Who may connect?** SPEC.md has no sign-in, so anyone who can reach the port may attach, under any user name. Permissions only prevent accidents.

## Rules that must always hold
1. Once my flush is answered, I never get a reply to the request that I flushed.
2. A pipe read that I abandon takes nothing out of the pipe.
3. What I write to a pipe is read once, in the order that I wrote it.
4. A call that waits holds up none of my other requests, and nobody else's.
5. A walk that fails partway gives me no new handle, and moves none that I have.
6. A directory read gives me only whole entries, and no more bytes than I asked for.
7. I read back from a file what was last written there, and a refused request changes no file.
