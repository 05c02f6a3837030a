# Notes

## Rules that must always hold
1. My overrides never change what another developer sees, or what they get from upstream. Short of the refusals that README.md lists, nothing under my heading, right or wrong, changes any reply to them, holds back their edits, or keeps the server from starting. Callers do share remembered replies, and may push out each other's, so this isn't about whether upstream's reply is remembered or new.
2. When one of my layers mentions a name, I get none of the lower layers' records for it, of any type, however the aliases lead there. Upstream is never asked for me about such a name, or about one that's in a zone, and I never get its records for either.
3. Two branches never get the same preview name.
4. Adding a branch never renames mine, even across a restart or a crash.
5. Every listed branch gets a preview name that is legal in a host name, however awkward the branch's name is.
6. The explanation names the layer that my answer really came from, and what it hid.
7. A running server goes on answering, whatever datagram it gets, whatever mistake is edited into a file, and whatever upstream sends or fails to send. Answers that don't need upstream don't wait for it.
8. Once my section has been loaded with a mistake, I get no layer's records, and I can always ask why.
9. I never get a remembered reply of upstream's once its time is over. A query that waits uses the replies that it fetched itself, whatever their TTL.
10. However many names are asked for, what's remembered stays within its limit.
11. However often files are renamed into place, and whatever has been looked up, my edit takes effect, short of the refusals that README.md lists.
12. Once the server has accepted a set of files, it can restart on them under the same memory limit, and can load an edit that makes them no larger. Their size is README.md's count, which includes every name that has been saved, since none is ever freed.

## Other rules that a user would notice

### Answers
- A caller whose address isn't listed sees the shared records and the previews. An EDNS client subnet is ignored.
- An override or a `HIDE` covers exactly its name, and not the names under it. There are no wildcards.
- Without `--upstream`, an alias to a name outside the zones that no layer has is returned for the client to follow.
- A loop of aliases, or a chain of more than 16, gets SERVFAIL. That counts upstream's aliases too. A query for CNAME or for all types stops at the first.
- Every TTL is 5 seconds. The zones have no SOA or NS records, so forward to this server, and don't delegate to it. A zone transfer gets NOTIMP, and isn't passed on to upstream.
- There's no TCP. A reply has at most 512 bytes, or up to 4,096 with EDNS. An answer that's too large is marked as truncated, so a client without EDNS has no way to get it.

### Explanations
- A query for all types of `_why.NAME` is answered like one for TXT. Any other type gets no records, or SERVFAIL if my section has a mistake.
- An explanation that's too large ends by counting the lines that didn't fit. If the line that names the layers would be among them, the reply is just a brief form of it, as in `it comes from shared, and hides nothing`, and the count. `upstream gave no usable answer` is never left out.
- An explanation shows at most 128 bytes of a developer's, a team's or a branch's name, and then `...`. The brief form shows 24, or 10 if upstream gave no usable answer.
- If a mistake's explanation doesn't fit, the middle of the reason becomes `...`. The smallest replies show only 30 bytes of the developer's name.

### The files
- In one layer, a name with CNAME or HIDE has no other record.
- A TXT value is the rest of its line, without one pair of surrounding quotes. There are no escapes.
- Overrides may name things under the preview zone, but shared records may not. No layer may have a name that begins with `_why.`, but the bare name `_why` is allowed.
- A name that has records has at most 248 bytes, and at most 500 records in a layer. A text has at most 3,000 bytes, the preview zone 184, and a branch's name 8,000.
- An `$address` line that can't be read still has to stand with its section's others.
- A section's first mistake is the one on its earliest line, and it's logged again at each load. A comment that isn't UTF-8 is a mistake too.
- The four files are checked each second, and loaded together once they've all stayed the same for a check. While they keep being replaced, every third check loads those that the one before it found, so an edit takes about 4 seconds, and one that spans two files may be loaded in two steps.
- A load that fails is tried again after 2, 4, 8 seconds and so on, up to a minute, or sooner if a file changes.

### Preview names
- A preview label is the branch's name in lower case without accents, with a hyphen for each run of other characters, cut to 52 bytes. It's `branch` if nothing is left. If that's taken, it gets -2, -3 and so on, and new branches are named in the order of the list.
- A branch that leaves the list stops resolving, and gets the same label if it returns. No other branch ever gets that label. Changing the preview zone moves every preview name, and keeps the labels.
- The preview zone has to be a host name, so it has no `_`, and no label that begins or ends with `-`.
- A branch's name that isn't UTF-8 is shown with escapes such as `\xe9`, and a byte-order mark before a name isn't part of it. Listing two branches that differ only in those ways is a mistake. So is a NUL or a CR inside a name, as in a file that was saved as UTF-16.
- Damaged data that gives two listed branches one label holds back every edit.
- If the data folder is replaced while the server runs, even by an exact copy, no new branch can be saved until a restart. The reload's line in the log then says only `no such file or folder`.
- A load that's refused at its very end, as when a file is written meanwhile, has still saved labels for its new branches.
- If previews.txt can't be written, that's logged, and it stays out of date until the next load.

### Upstream
- With `--upstream`, every reply says that recursion is available, even a refusal or one to a developer with a mistake. A reply that needed upstream isn't authoritative, even if it's an explanation or upstream failed.
- A name whose first label is `_why` is treated as if there were no upstream, even if upstream's reply has records for it.
- Upstream is asked in lower case, in the Internet class and for recursion, whatever the query's flags. If it doesn't recurse, its referral is served and remembered as an empty answer, and an explanation gives no hint of that.
- I get only the chain of aliases and the last name's records of my type. Names inside CNAME, MX, NS, PTR, SOA and SRV records are written out in full, which counts toward the reply's size, and an alias's is in lower case. Other types pass unchanged.
- If upstream's aliases end at a name that's left to it, its NXDOMAIN or empty answer stands, even if I have names under that one. An explanation says that the name comes from upstream, and lists no records.
- Upstream's reply is malformed if any of its sections is cut short, bytes follow them, a name points forward, or an address or one of those six types has the wrong size. A reply that's marked as truncated gives SERVFAIL whatever follows its question.
- A closed port at upstream counts as no reply, so the query is sent again until its 3 seconds are over.

### Remembered replies
- A reload forgets nothing, unless the memory in use and the files' count in README.md add up to 70% of the memory limit.
- Only the TTLs of what my own answer takes from upstream count. So those past a name that I override don't, nor those past the first alias in a query for CNAME or for all types. Nor does a SOA record's beside NXDOMAIN or an empty answer, so a name that's just been created can stay missing for 30 seconds. A TTL of 2^31 or more is a long one (RFC 8767).
- A reply is remembered for the name that the caller asked about. Asking for an alias doesn't remember an answer for its target.
- An answer comes wholly from memory, or wholly from upstream. If it needs several of upstream's replies and one's time is over, all are asked for again.
- Queries that arrive while the same question waits on upstream each ask it too. The latest reply replaces the one before.
