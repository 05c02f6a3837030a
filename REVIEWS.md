# Reviews

## 2027-01-08, at 6c8b9ff

### What was tried
All of it ran against the built server, on real sockets, with a stand-in upstream.

- 78,300 queries from two developers and a stranger, six at a time for most, were compared with a separate model, over 90 drawn sets of layers, aliases and TTLs. No answer was wrong, stale or someone else's.
- The end of the 30 seconds, all 900 places taken, odd names and types, 50,000 damaged queries, 30,000 damaged replies, an oversized reply, and the server as its own upstream.
- 240,000 names with replies of many sizes, and reloads under memory limits of 24M to 128M.
- Awkward and colliding branch names, odd text in people.txt, the configuration folder swapped by a rename and by a link, and the data files cut short or removed. No branch was renamed.

### Bug: under a memory limit, replies whose time is over keep edits from loading
**Input.**
1. Add 80,000 lines to the example's shared.txt, from `h0.acme.test A 10.0.0.1` to `h79999.acme.test A 10.0.0.1`.
2. Start the server with `STET_MEMORY=64M`, and an upstream that answers every name with `A 192.0.2.1` and a TTL of 300. Edits load as they should: three in a row did.
3. Bob asks once for each of n0.client.com to n9999.client.com. Wait 40 seconds, so that every reply's time is over.
4. Add `www.client.com A 127.0.0.1` under `[bob]`, and `new` to branches.txt.

**The right answer.** Within a few seconds, Bob gets 127.0.0.1, and new.preview.acme.test resolves. README.md says that "edits take effect whatever is remembered", and that the server "keeps less when the process nears its memory limit". These files fit in the limit, as step 2 shows.

**What it did.** Three minutes and three SIGHUPs later, Bob still got 192.0.2.1, and the preview name got NXDOMAIN. All 24 reloads logged `reload: failed, so the last good value is kept: --config: the work ran out of memory`. So everyone's edits are held back, and callers aren't told. After a restart with the same files and limit, Bob got 127.0.0.1.

It also happens if every reply has a TTL of 0, when nothing should be remembered, and with `STET_MEMORY=32M` and 40,000 lines. There, 5,000 names are enough if each reply has an alias too. It doesn't happen if step 3 asks for one name 10,000 times, if upstream refuses those names, or with room to spare, as with 100,000 lines in 128M.

### For the owner to decide
README.md or NOTES.md names each of these gaps. Each was seen, and could hurt a user.

1. **An answer that waits can carry an alias whose time is over,** though rule 13 says never. Upstream gave `m.client.com CNAME stage.acme.test` with a TTL of 1, and then took 2 seconds over that name's target. Bob got the old alias at 2 seconds, after a later query of his had got the new one.
2. **Ann's override can decide which address Bob gets** (rules 1 and 12, and the open question in NOTES.md). Ann asked for img.client.com, and upstream then moved it from 192.0.2.2 to 192.0.2.8. Bob got the old address if Ann had no override of that name, and the new one if she had.
3. **A denial is remembered even if upstream says not to keep it.** NXDOMAIN beside a SOA with a TTL of 0 was remembered, so a name that's just been created can stay missing for 30 seconds. A referral, from an upstream that doesn't recurse, was also served and remembered as an empty answer, and `_why` gave no hint of it.
4. **A comment after an address makes its developer a stranger.** With `$address 127.0.0.2 # laptop`, Ann got staging's 10.0.0.1 and NOERROR, where other mistakes would give her SERVFAIL.
5. **A lost heading can give one developer another's overrides.** With only an `$address` line under `[ann]`, and `[bob]` commented out above his own, Ann got Bob's www.acme.test. Both sections in example/people.txt begin with `$address`, which README.md advises against.
6. **An empty branches.txt holds back everyone's edits.** After it was emptied, Bob's new override didn't load, and only the log said why.
7. **Nine addresses can keep upstream from everyone.** With 100 slow queries from each, Bob got SERVFAIL for a name that wasn't remembered.
8. **A client without EDNS can't get a large answer.** A text of 600 bytes came back truncated with no records, and there's no TCP to fall back on.

Also, a full memory added up to 24 MB to the process when the replies' sizes varied, where README.md said 17. It then stopped growing.

## 2027-01-08, a second review, at 7c4a56d

### What was tried
The first review was mostly about answers and what's remembered, so this one is mostly about loading, saving and restarting. All of it ran against the built server, on real sockets. No caller got another's records, and no branch was renamed or shared a name.

- Files that are rewritten every 0.5 to 5 seconds, empty at the start, or mended after 70 seconds of failed reloads. Mistakes in 2,000 sections at once.
- 40 kills and stops just after new branches were added, with 97,500 colliding branches in all. Branches of 8,000 control bytes, and 139,000 that each have a different Unicode character.
- Up to 600,000 branches under memory limits of 32M to 128M. With no limit set, 90 SIGHUPs with 100,000 records and 100,000 branches kept no caller waiting for more than 0.14 seconds.
- The data folder inside the configuration folder, around it, the same as it, replaced or removed while in use, and given to a second server. Limits on a file's size and on open files.
- IPv6 and IPv4-mapped callers, an IPv6 upstream, callers that leave before their reply, SIGTERM while 900 queries wait, and a pause of 40 seconds while a reply is on its way.
- DNAME and HTTPS records, aliases out of order, and a chain from upstream through a preview to an override.

In bugs 1 and 3, "N long branches" are the lines `feature/PROJ-0-make-the-checkout-page-remember-the-basket` and so on, numbered from 0 to N - 1. Each bug starts from the example folder and a new data folder, with no upstream.

### Bug 1: a server that's running can't be restarted on the same files
**Input.**
1. Add 100,000 long branches to branches.txt.
2. Start the server with `STET_MEMORY=64M`. It starts, lists all 100,004 preview names, and answers queries.
3. Stop it with SIGTERM, which gives code 0. Start it again with the same files, data and limit.

**The right answer.** It starts, since it has just accepted these files under this limit. Or else they don't fit, and README.md says that they're refused, which should have happened at step 2.

**What it did.** Every later start exited with code 2 and `--config: the work ran out of memory`, so nobody got any answer. The first run had peaked at 84 MB, well over its limit. It's the same if the branches are added to a running server: the reload is accepted, and the next start fails. With 96M, both starts work.

### Bug 2: a file that's refreshed every second holds back everyone's edits
**Input.**
1. Start the server. Once a second, rename a fresh copy of branches.txt over it, with the same contents, as a loop around README.md's `git for-each-ref` would.
2. Ann changes her www.acme.test from 127.0.0.1 to 127.0.0.9, also by a rename.

**The right answer.** She gets 127.0.0.9. README.md says that "edits take effect within a few seconds". Every file is whole and valid at every moment, and is replaced as README.md advises. None of its refusals applies.

**What it did.** Three minutes later, she still got 127.0.0.1. Callers weren't told, and the log had one line about it: `reload: failed, so the last good value is kept: a file keeps changing, so it won't be read until it stays the same between two checks, or a SIGHUP arrives`. The edit loaded on SIGHUP, or once the loop stopped.

It's the same if a script changes one TXT record under `[bob]` each second, though rule 8 says that nothing under his heading holds back her edits. With a refresh every 1.5 to 5 seconds, an edit took at most 6.

### Bug 3: a long list of branches that was accepted can't be taken back
**Input.**
1. Add 60,000 lines to shared.txt, from `h0.acme.test A 10.0.0.1` to `h59999.acme.test A 10.0.0.1`. Start the server with `STET_MEMORY=64M`. Edits load as they should.
2. Add 50,000 long branches, and wait until previews.txt has them.
3. Put the example's four branches back as the whole list, and add `www.acme.test A 127.0.0.9` under `[bob]`.

**The right answer.** Bob gets 127.0.0.9, and the removed branches stop resolving, as NOTES.md says. These files fit in the limit, as step 1 shows.

**What it did.** Three minutes and three SIGHUPs later, Bob still got 10.0.0.1, and a removed branch still resolved. The log said `--config: the work ran out of memory`. After a restart with the same files and limit, he got 127.0.0.9. This looks like the first review's bug, but here nothing is remembered from upstream.

### Bug 4, a small one: a layer can have the name `_why`
**Input.** Add `_why A 1.2.3.4` to shared.txt, start the server, and ask for the A record of `_why`.

**The right answer.** The line is a mistake. NOTES.md says that no layer may have a name whose first label is `_why`.

**What it did.** It loaded the line, and answered 1.2.3.4.

### For the owner to decide
README.md or NOTES.md names each of these gaps, and the first review doesn't list them.

1. **A new branch that can't be saved holds back everyone's edits.** After the data folder was replaced by an exact copy while the server ran, one new branch kept Bob's override from loading until a restart a minute later. The reload's log line pointed at the wrong folder: `config: no such file or folder`.
2. **Saved names only grow.** With 32M and just 1,000 branches listed at a time, a reload failed with `memory is full` once about 191,000 had come and gone. Even a list that's refused can add to them: with 64M, 150,000 long branches were never served, but grew the data folder from 1 MB to 23.
3. **With fewer than 1,024 open files, slow queries can hold back edits.** With a limit of 256, three addresses that kept asking for names on which upstream was silent made reloads fail with `too many files are open`. Bob's edit loaded once they stopped.
