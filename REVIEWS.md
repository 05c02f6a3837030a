# Reviews

## 2027-01-08, at 6c8b9ff

### What was tried
All of it ran against the built server, on real sockets, with a stand-in upstream.

- 78,300 queries from two developers and a stranger, six at a time for most, were compared with a separate model, over 90 drawn sets of layers, aliases and TTLs. No answer was wrong, stale or someone else's.
- The end of the 30 seconds, all 900 places taken, odd names and types, 50,000 damaged queries, 30,000 damaged replies, an oversized reply, and the server as its own upstream.
- 240,000 names with replies of many sizes, and reloads under memory limits of 24M to 128M.
- Awkward and colliding branch names, odd text in people.txt, the configuration folder swapped by a rename and by a link, and the data files cut short or removed. No branch was renamed.

### Bug: under a memory limit, replies whose time is over keep edits from loading
**Input.**
1. Add 80,000 lines to the example's shared.txt, from `h0.acme.test A 10.0.0.1` to `h79999.acme.test A 10.0.0.1`.
2. Start the server with `STET_MEMORY=64M`, and an upstream that answers every name with `A 192.0.2.1` and a TTL of 300. Edits load as they should: three in a row did.
3. Bob asks once for each of n0.client.com to n9999.client.com. Wait 40 seconds, so that every reply's time is over.
4. Add `www.client.com A 127.0.0.1` under `[bob]`, and `new` to branches.txt.

**The right answer.** Within a few seconds, Bob gets 127.0.0.1, and new.preview.acme.test resolves. README.md says that "edits take effect whatever is remembered", and that the server "keeps less when the process nears its memory limit". These files fit in the limit, as step 2 shows.

**What it did.** Three minutes and three SIGHUPs later, Bob still got 192.0.2.1, and the preview name got NXDOMAIN. All 24 reloads logged `reload: failed, so the last good value is kept: --config: the work ran out of memory`. So everyone's edits are held back, and callers aren't told. After a restart with the same files and limit, Bob got 127.0.0.1.

It also happens if every reply has a TTL of 0, when nothing should be remembered, and with `STET_MEMORY=32M` and 40,000 lines. There, 5,000 names are enough if each reply has an alias too. It doesn't happen if step 3 asks for one name 10,000 times, if upstream refuses those names, or with room to spare, as with 100,000 lines in 128M.

### For the owner to decide
README.md or NOTES.md names each of these gaps. Each was seen, and could hurt a user.

1. **An answer that waits can carry an alias whose time is over,** though rule 13 says never. Upstream gave `m.client.com CNAME stage.acme.test` with a TTL of 1, and then took 2 seconds over that name's target. Bob got the old alias at 2 seconds, after a later query of his had got the new one.
2. **Ann's override can decide which address Bob gets** (rules 1 and 12, and the open question in NOTES.md). Ann asked for img.client.com, and upstream then moved it from 192.0.2.2 to 192.0.2.8. Bob got the old address if Ann had no override of that name, and the new one if she had.
3. **A denial is remembered even if upstream says not to keep it.** NXDOMAIN beside a SOA with a TTL of 0 was remembered, so a name that's just been created can stay missing for 30 seconds. A referral, from an upstream that doesn't recurse, was also served and remembered as an empty answer, and `_why` gave no hint of it.
4. **A comment after an address makes its developer a stranger.** With `$address 127.0.0.2 # laptop`, Ann got staging's 10.0.0.1 and NOERROR, where other mistakes would give her SERVFAIL.
5. **A lost heading can give one developer another's overrides.** With only an `$address` line under `[ann]`, and `[bob]` commented out above his own, Ann got Bob's www.acme.test. Both sections in example/people.txt begin with `$address`, which README.md advises against.
6. **An empty branches.txt holds back everyone's edits.** After it was emptied, Bob's new override didn't load, and only the log said why.
7. **Nine addresses can keep upstream from everyone.** With 100 slow queries from each, Bob got SERVFAIL for a name that wasn't remembered.
8. **A client without EDNS can't get a large answer.** A text of 600 bytes came back truncated with no records, and there's no TCP to fall back on.

Also, a full memory added up to 24 MB to the process when the replies' sizes varied, where README.md said 17. It then stopped growing.
