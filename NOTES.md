# Notes

## Open questions
- **What does "an override that hides a name" mean?** It could be any override, or one that removes the name. Both are built: any override of a name hides the lower layers' records of every type, and `HIDE` does so without giving any of its own.
- **Should a deleted branch's preview name ever be used again?** For now it never is, so an old link can't show someone else's work. The saved names therefore only grow.
- **Should names outside the configured zones be forwarded?** The spec names no upstream server, so they're refused.

## Rules that must always hold
1. My override never changes what another developer sees.
2. When an override covers a name, I get none of the lower layers' records for it, of any type, even through an alias.
3. Two branches never get the same preview name.
4. Adding a branch never renames mine, even across a restart or a crash.
5. Every listed branch gets a preview name that is legal in a host name, however awkward the branch's name is.
6. The explanation names the layer that my answer really came from, and what it hid.
7. No datagram and no mistake in an edited file stops a running server from answering.
