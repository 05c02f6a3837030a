# Notes

## Open questions
- **Should a lost heading in teams.txt be noticed?** If `[ops]` is deleted and its records are left, they join the team above, whose members then get them. The only sign is that the members of ops get SERVFAIL, as they would if the team had been removed on purpose. To tell the two apart, each team would need a line that marks its start, as `$address` does for a developer.

## Rules that must always hold
1. My override never changes what another developer sees.
2. When an override covers a name, I get none of the lower layers' records for it, of any type, even through an alias.
3. Two branches never get the same preview name.
4. Adding a branch never renames mine, even across a restart or a crash.
5. Every listed branch gets a preview name that is legal in a host name, however awkward the branch's name is.
6. The explanation names the layer that my answer really came from, and what it hid.
7. No datagram and no mistake in an edited file stops a running server from answering.
8. Short of the refusals that README.md lists, nothing under another developer's heading, right or wrong, changes any reply to me, holds back my edits, or keeps the server from starting.
9. Once my section has been loaded with a mistake, I get no layer's records, and I can always ask why.

## Other rules that a user would notice
- All developers share one people.txt. An `$address` line that can't be read still has to stand with its section's others.
- A caller whose address isn't listed sees the shared records and the previews. Two developers can't list the same address, and an EDNS client subnet is ignored.
- Any override of a name hides the lower layers' records of every type, and `HIDE` does so without giving any of its own. Either covers exactly its name, and not the names under it. There are no wildcards.
- Nothing is forwarded. A name outside the zones that no layer has is refused.
- Aliases are followed within the caller's view. A loop, or a chain of more than 16, gets SERVFAIL. An alias that leads out of the zones is returned for the client to follow.
- In one layer, a name with CNAME or HIDE has no other record.
- A TXT value is the rest of its line, without one pair of surrounding quotes. There are no escapes.
- Every TTL is 5 seconds. There are no SOA or NS records, so forward to this server, and don't delegate to it.
- There's no TCP. A reply has at most 512 bytes, or up to 4,096 with EDNS. An answer that's too large is marked as truncated, but an explanation instead ends by counting the lines that didn't fit. If the line that names the layers would be among them, the reply is just a brief form of it, as in `it comes from shared, and hides nothing`, and the count.
- A preview label is the branch's name in lower case without accents, with a hyphen for each run of other characters, cut to 52 bytes. It's `branch` if nothing is left. If that's taken, it gets -2, -3 and so on, and new branches are named in the order of the list.
- A branch that leaves the list stops resolving, and gets the same label if it returns. No other branch ever gets that label, so the saved names only grow. Changing the preview zone moves every preview name, and keeps the labels.
- The preview zone has to be a host name, so it has no `_`, and no label that begins or ends with `-`.
- Overrides may name things under the preview zone, but shared records may not. No layer may have a name whose first label is `_why`.
- An explanation shows at most 128 bytes of a developer's, a team's or a branch's name, and then `...`. The brief form shows 24.
- A branch's name that isn't UTF-8 is shown with escapes such as `\xe9`, and a byte-order mark before a name isn't part of it. Listing two branches that differ only in those ways is a mistake. So is a NUL or a CR inside a name, as in a file that was saved as UTF-16.
- A name that has records has at most 248 bytes, and at most 500 records in a layer. A text has at most 3,000 bytes, the preview zone 184, and a branch's name 8,000.
- The four files are loaded together, and all have to exist. A new branch that can't be saved holds back every edit, and so does damaged data that gives two listed branches one label.
- A section's first mistake is the one on its earliest line, and it's logged again at each load. A comment that isn't UTF-8 is a mistake too.
- A query for all types of `_why.NAME` is answered like one for TXT, even if my section has a mistake. Any other type then gets SERVFAIL.
- If a mistake's explanation doesn't fit, the middle of the reason becomes `...`. The smallest replies show only 30 bytes of the developer's name.
- A file that's newly empty is taken to be half written, and holds back every edit. So a script that lists no branches has to write a blank line.
- If previews.txt can't be written, that's logged, and it stays out of date until the next load.
