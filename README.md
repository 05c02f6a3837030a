# A View for Each Developer

This is a DNS server for a team of frontend developers. It lets you point a site's name at your own laptop, while your colleagues still get the staging copy. It also gives every working branch a preview name.

The server tells developers apart by the address that each query comes from. It looks for a name in your own records, then in your team's, and then in the shared ones. These are your *layers*, and together they make your *view*. A record in your own or your team's layer is an *override*.

## Everyday use
To follow along, you need `stet` and `dig`. Build the server, and start it on a copy of [example/](example):

    stet build
    cp -r example tmp/config
    tmp/main --listen 127.0.0.1:5300 --config tmp/config --data tmp/data

Leave it running, and use a second terminal for the rest. In the example, Ann is at 127.0.0.2 and Bob is at 127.0.0.3, and `dig -b` lets you ask as either of them. On macOS, first add each address with a command such as `sudo ifconfig lo0 alias 127.0.0.2`.

### Point a name at your laptop
Bob wants to work on api.acme.test. For now, he gets his team's copy:

    $ dig +short -p 5300 @127.0.0.1 -b 127.0.0.3 api.acme.test
    10.1.0.2

He adds a line under `[bob]` in people.txt, where his section is the last. The server notices within a few seconds:

    $ echo 'api.acme.test A 127.0.0.1' >> tmp/config/people.txt
    $ sleep 4
    $ dig +short -p 5300 @127.0.0.1 -b 127.0.0.3 api.acme.test
    127.0.0.1

Nothing changes for Ann:

    $ dig +short -p 5300 @127.0.0.1 -b 127.0.0.2 api.acme.test
    10.1.0.2

When Bob is done, he deletes the line. To override a name for a whole team, put the same kind of line under the team's heading in teams.txt.

### Ask why you got an answer
Put `_why.` before a name, and ask for its text. The reply says which layer supplied your answer, and what that hid:

    $ dig +short -p 5300 @127.0.0.1 -b 127.0.0.3 TXT _why.api.acme.test
    "you are bob, in team web"
    "api.acme.test comes from personal bob, and hides team web and shared"
    "used personal bob: api.acme.test A 127.0.0.1"
    "hid team web: api.acme.test A 10.1.0.2"
    "hid shared: api.acme.test A 10.0.0.2"

If every name gives you SERVFAIL, your section has [a mistake](#mistakes), and the same query tells you what it is.

### Find a branch's preview name
Add the branch to branches.txt, and look it up in the data folder's previews.txt:

    $ echo 'fix/Nav_Bar' >> tmp/config/branches.txt
    $ sleep 4
    $ cat tmp/data/previews.txt
    main.preview.acme.test	main
    feature-login.preview.acme.test	feature/login
    feature-login-2.preview.acme.test	Feature_Login
    fix-cafe-12.preview.acme.test	fix/Café-#12
    fix-nav-bar.preview.acme.test	fix/Nav_Bar
    $ dig +short -p 5300 @127.0.0.1 fix-nav-bar.preview.acme.test
    10.0.0.9

## What you can rely on
The compiler *proves* some things for every possible input. The rest is *only tested*, on chosen and generated examples.

These are proved:
- Once an edit to another developer's lines has loaded, your view is the same as before, even if those lines have a mistake.
- An override hides all of the lower layers' records for its name.
- Two branches never share a preview name, and adding a branch never renames another.
- An explanation is made from the layers that your answer really came from.
- No query can make the code that works out a reply panic or hang, and no file can do that to the code that parses it.

These are only tested:
- The server notices edits and loads them, and goes on answering meanwhile.
- A single line of a file, or a name in a query, is read correctly.
- An explanation's words say what was found.
- Preview names survive a crash, a power cut or a full disk.
- Answers from an upstream resolver are passed on correctly.
- The server keeps to its memory limit, and copes with a large team.

[The last section](#the-proofs-in-detail) says exactly where each proof stops. `stet prove --thorough` checks the proofs, and `stet test --thorough --scripts` runs the tests.

## Running it for a team
Give `--listen` an address that the laptops can reach, and list each developer's address in [people.txt](#the-configuration-folder).

Have each laptop send its queries for your domains straight to this server, since a resolver in between hides the caller's address. On macOS, that's a file such as /etc/resolver/acme.test with the lines `nameserver 127.0.0.1` and `port 5300`, or wherever the server listens. The server only speaks UDP. Addresses can be forged, so run it on a network that you trust, and keep secrets out of the records.

**Keep the data folder.** It remembers which branch got which name. After the first run, set `DATA_THERE=1`, and the server will refuse to start without it.

## Working on a client's site
Ann wants www.client.com to reach her laptop, and the rest of client.com to work as usual. For that, the server needs an *upstream*, which is a recursive resolver that it asks about other people's names. The 192.0.2 addresses below are made up, so use your own resolver's.

1. Start the server with one more option, `--upstream 192.0.2.53:53`.
2. Have each laptop send its queries for client.com to this server too.
3. Ann adds `www.client.com A 127.0.0.1` under `[ann]`, like any other override. Don't add `$zone client.com` to shared.txt, which would make the client's other names not exist.

Ann now gets her own page with the client's real images, and Bob gets the real page:

    $ dig +short -p 5300 @127.0.0.1 -b 127.0.0.2 www.client.com
    127.0.0.1
    $ dig +short -p 5300 @127.0.0.1 -b 127.0.0.2 img.client.com
    192.0.2.2
    $ dig +short -p 5300 @127.0.0.1 -b 127.0.0.3 www.client.com
    192.0.2.1

The client's own aliases lead to her override too:

    $ dig +short -p 5300 @127.0.0.1 -b 127.0.0.2 TXT _why.m.client.com
    "you are ann, in team web"
    "m.client.com comes from upstream, and hides nothing"
    "www.client.com comes from personal ann, and hides upstream"
    "used upstream: m.client.com CNAME www.client.com"
    "used personal ann: www.client.com A 127.0.0.1"

**Anyone who can reach the server can use its upstream,** whether or not their address is listed. So never expose it to the internet, where it would be an open resolver.

Upstream is asked for each name outside [the zones](#the-configuration-folder) that none of the caller's other layers mentions, including one that an alias leads to. It isn't told who asked. An unanswered query is sent again each second. The caller gets SERVFAIL if upstream gives an error or a truncated reply, or if the answer isn't complete after 3 seconds, and an explanation then says `upstream gave no usable answer`.

At most 100 queries from one address wait on upstream together, and **at most 900 in all**. Further ones that need it get SERVFAIL at once, so nine busy addresses can keep upstream from everyone else. Each waiting query has a socket, so allow the server at least 1,024 open files. With fewer, slow queries can use them all up, and then no edit loads until they stop.

### Remembered answers
An answer that needed upstream is remembered for 30 seconds after upstream gave it, or for the smallest TTL that it took from upstream, if that's less. That includes NXDOMAIN and empty answers, but never a failure. Until then, a query for the same name and type is answered at once, even if upstream is silent or too many queries are waiting. `_why.NAME` shares what's remembered for a query for A. A restart forgets everything.

What's kept is upstream's own reply, and each caller's layers are applied to it anew. So overrides stay private, and edits take effect whatever is remembered.

The server remembers **at most 10,000 replies, and at most 8 MiB of them**, for all callers together, and forgets the oldest first. With the allocator's overhead, a full cache has added up to 24 MB to the process. It keeps less when the process nears its memory limit, and forgets them all if a load needs the room.

## The configuration folder

| File | Its lines |
|-|-|
| shared.txt | Records. `$zone NAME` makes unknown names under NAME not exist, where others are refused or asked upstream. `$preview ZONE TYPE VALUE` gives that record to every preview name, and puts them under ZONE. |
| teams.txt | `[team]`, and then that team's records. |
| people.txt | `[developer]`, and then their records, an `$address IP` for each of their addresses, and at most one `$team NAME`. |
| branches.txt | One branch on each line, as from `git for-each-ref --format='%(refname:lstrip=2)' refs/heads`. |

A record is `NAME TYPE VALUE`, where TYPE is A, AAAA, CNAME or TXT, or else `NAME HIDE`, which removes the name. Except in branches.txt, a line that begins with `#` is a comment.

The *zones* are the domains on the `$zone` and `$preview` lines. From the highest down, the layers are personal, team, shared and preview, and then upstream, if there is one, for names outside the zones. The first that mentions a name supplies all of its records, so overriding just the A record also hides staging's AAAA.

Edits take effect within a few seconds, or on SIGHUP. Replace a file by renaming a new one over it, which a script may do as often as it likes. To empty one, leave a blank line in it. A symbolic link that leads out of the folder is refused.

### Mistakes
A mistake under a developer's heading is theirs alone. That covers a line that can't be read or isn't UTF-8, anything after an address (even a comment), records that conflict or pass a limit, a second `$team`, and a team that teams.txt doesn't have. Everything else loads, and the section's first mistake is logged with its file and line. An address ends at the first space, tab or `#`, and belongs to nobody if that much can't be read. Until the section is mended, its addresses get SERVFAIL for every name, even upstream's, and can ask why. If Ann mistypes an address, she's told:

    $ dig +short -p 5300 @127.0.0.1 -b 127.0.0.2 TXT _why.www.acme.test
    "you are ann, and your section has a mistake"
    "`127.0.0.l` isn't an IPv4 address"

These refuse the whole load:
- a bad or repeated heading, where any line that begins with `[` counts as a heading
- a line before the first heading, unless it's blank or a comment in UTF-8
- an address in two sections, even if one has a mistake
- a section whose `$address` lines are apart (see below)
- files that don't fit in [the memory limit](#the-memory-limit)
- any mistake in the other three files
- a file that's missing or can't be read, as when the limit on open files is too low
- a new branch that can't be saved
- a file that's still being written in place, until it has been left alone for a second or there's a SIGHUP
- a file that's newly empty, which is taken to be half written

A refusal is logged, and the last good configuration stays in use. At startup, the server exits with code 2, or 1 if it's a branch that can't be saved. The last two don't apply then, since a start takes the files as they are.

### Lost headings
If a heading is deleted or commented out, its lines join the section above. To notice that, a section's `$address` lines have to stand together, with only blank lines and comments between them. Otherwise the whole load is refused, and the log gives the later line.

That can't notice a lost heading:
- if either of the two sections has no `$address` line
- if the upper one ends with its `$address` lines, and the lower one begins with its own, as when the upper one has nothing else
- in teams.txt

So begin each section with its `$team` or a record, and put its addresses after that.

### The memory limit
The limit is `STET_MEMORY` (such as `2G`), or else the container's or the machine's. At a start and at a reload alike, the files are accepted if these add up to no more than the limit:

| Each | Counts, in bytes |
|-|-|
| server | 8M |
| line of shared.txt, teams.txt or people.txt | 25 for each of its bytes, and at least 700. A heading or a TXT record counts 400 more. |
| domain above a name, such as acme.test and test above www.acme.test | as a line, once in shared.txt and once in each section that has it |
| line of branches.txt | 13 for each of its bytes (52 if it isn't UTF-8), and at least 800. A branch counts 4 more for each byte of the preview zone. |
| branch that's listed now, or ever was | 8 for each byte of its name, and at least 500. Together they count at least a 24th of the three rows above. |

So 64M holds about 80,000 short records, or 40,000 branches.

A refusal logs that the files need `at least` some limit. **That number is the count so far, and it may not be enough.** The server counts twice, and stops at the first count that's over the limit. Before it parses the files, it counts everything except the preview zone's bytes and the names of branches that haven't been saved yet. It adds those afterwards. So with 100,000 long new branches, a server with 64M logs 88M, and one with 96M logs 139M, which is enough. Files that are too large even to read and count get no number, and the log says that `the load reached the memory limit`.

The count leaves room for a reload, so the server can restart on files that it has accepted, and load any edit that doesn't raise their count. **Saved names only grow,** so a branch that was never listed before can raise it even if it replaces another. Even the largest files leave room for some, so with 64M that can't refuse an edit until about 4,600 names have been saved. After such a refusal, raise the limit, or put the earlier list back.

## The proofs in detail
Each part below lists what's proved, and then what's only tested. The numbers are those of the rules in [NOTES.md](NOTES.md), and `stet prove --list-claims` prints the claims themselves.

The proofs start from the files' contents. Getting those from the disk into the running server is only tested.

### Overrides are private (rule 1)
These are proved:
- Suppose that an accepted edit of people.txt and teams.txt leaves alone your lines and your team's. Then no byte of any reply to you changes, whichever sections have mistakes. The same goes for an address that's listed neither before nor after.
- With an upstream, your view stays the same after such an edit. So does each reply, as long as upstream's part of it is the same.
- Each record in a section without a mistake is in its owner's layer, and that layer has no other name.
- Your view has the layers of the developer whose `$address` line lists you, and of that developer's `$team`. Any other caller's view has no overrides.
- A reply is sent only to the address that it was worked out for. It's made from one version of the files, and from what was fetched or recalled for that very query and address.

Two things aren't private. An edit that's refused holds back everyone's edits, and keeps the server from starting. And remembered replies are shared, so other people's lookups and overrides can decide whether your answer from upstream is remembered or new.

These are only tested:
- Other people change nothing else of what you get from upstream.
- One line's words, name, address or record are read correctly, and a valid line isn't taken for a mistake.
- A name has no records beyond those of its lines.

### A developer's mistake is theirs alone (rules 1 and 8)
These are proved:
- people.txt is refused exactly when it has a bad or repeated heading, a line before the first, a section whose `$address` lines are apart, or an address in two sections. That assumes that shared.txt and teams.txt are accepted, and that the files fit in the memory limit.
- An address that can be read is its section's, whatever follows it after a space, tab or `#`.
- A section has a mistake if a line isn't UTF-8, a record can't be read, the rest of an `$address` line isn't just an address, or teams.txt lacks its team.
- No reply to such a section's readable addresses depends on any layer. They get SERVFAIL and no records for every supported query, except one for the text of `_why.NAME`.
- That text is never truncated. It has the developer's name and the reason, which may both be cut, but a reason of up to 128 bytes is always whole.

These are only tested:
- A good heading, a comment and an `$address` line are told from other lines.
- The other kinds of mistake are noticed.
- The reason is the first mistake's, and its wording, the log and the line numbers are right.
- The server goes on to start or reload.

### An override hides the lower layers (rule 2)
These are proved, for callers whose section has no mistake:
- Every alias and record in an answer comes from the highest layer of your view that mentions its name.
- Aliases are followed to their end, except that a query for CNAME or for all types stops at the first.
- You get SERVFAIL exactly when there are more than 16 aliases, as in a loop, or when the answer needs a name that upstream hasn't answered for.
- If the last name has records, the answer has all those of the type that you asked for. If it's hidden, it doesn't exist.
- A name in a zone that no layer has doesn't exist, unless it's a zone's top, or has a zone or a name with records under it. Outside the zones it's refused, unless it's left to upstream or an alias led to it.
- The reply is that answer, with the query's id and question. Its answer section has exactly the bytes that RFC 1035 gives those records, or else they don't fit and it's marked as truncated.
- A reply is never larger than 512 bytes, or the EDNS size that was read from its query.

These are only tested:
- The zones and the previews' records are those of the `$zone` and `$preview` lines.
- A well-formed query is accepted, and its name and its EDNS record are read correctly.
- A truncated reply's records, the OPT record and the flags that aren't named here are right.
- Malformed and unsupported queries get the right codes.

### Upstream is the lowest layer (rules 2 and 7)
These are proved:
- Upstream is never asked for a name that your other layers mention, that's in a zone or whose first label is `_why`. Whatever it has said, such a name's records and aliases never come from it.
- It's never asked for a developer with a mistake.
- A query to it has only an id, the question, the request for recursion and EDNS for 4,096 bytes.
- Reading one of its datagrams always ends and never panics. The datagram is ignored unless it's a response with the query's id. It isn't an answer if it's marked as truncated, or if its header's code isn't NOERROR or NXDOMAIN.
- A reply to a well-formed query offers recursion exactly when there's an upstream. An answer that used upstream isn't authoritative.
- The count of waiting queries never passes 100 for an address or 900 in all, and it only turns a query away at one of those limits.

These are only tested:
- You get upstream's real answer, new or remembered. That covers asking for the right name and type, accepting a good reply, reading its records, and passing on the right ones.
- A reply with the wrong source or question is ignored.
- Each query gets a new id, is sent again each second, and fails after 3 seconds.
- A query is counted just while it waits, and other answers don't wait for it. One test has 900 queries wait on real sockets, and floods each with junk.
- An explanation that used upstream isn't authoritative.

### What's remembered is upstream's own, recent and limited (rules 9 and 10)
These are proved:
- Only a reply that was read as an answer is remembered. It's kept unchanged, under the question that upstream was sent.
- Remembering a reply may push others out, but it never alters them or their time, and it never panics.
- Making room for a load keeps all the replies as they are, or forgets them all.
- Remembered replies are only used for names that your view leaves to upstream.
- Whatever is recalled was kept for a query of the same name and type. It's less than 30 seconds old, and younger than the TTL that was read for it.
- A recalled answer is complete. It doesn't ask upstream, or count as a waiting query.
- There are never more than 10,000 replies, and their estimated sizes add up to at most 8 MiB. They can really take about three times that.

Those ages are only for recalled answers. A query that fetches several replies uses each whatever its TTL, so the first can be up to 3 seconds old.

These are only tested:
- An answer is remembered at all, and for the whole of its time.
- A reply's TTLs, its time of arrival, its size and the name that the caller asked about are noted correctly.
- The oldest reply is forgotten first, and fewer are kept when memory is short.
- A load is left enough room, and nothing is forgotten if there already is enough.

### Preview names are distinct, stable and legal (rules 3 to 5)
These are proved:
- Naming a list of branches gives each a label. No change to the saved data alters or frees a label, or gives two branches the same one.
- After a load that succeeds, each branch that was read has a whole preview name to itself, made of its saved label and the preview zone. It's a legal host name, and there are no other preview names.
- While the saved labels and the zone are kept, no change to the list renames a branch or gives its name to another.
- No name is saved for a list until it has passed the check against the memory limit.
- A reload writes previews.txt only from the names that are being served.

These proofs assume that saved labels read back unchanged. As the server runs, it also checks each change before saving it, and each load checks that no listed branch's label is missing or shared with another listed one.

These are only tested:
- Saved labels survive crashes, power cuts and a full disk.
- branches.txt is read correctly, and is refused if there's no `$preview` line.
- The check against the memory limit counts correctly.
- previews.txt gets written, and has the right text.

### An explanation tells the truth (rule 6)
These are proved, for callers whose section has no mistake:
- An explanation is made from a list of every layer in your view that mentions the name. Each is there once, from the highest down, under its right owner or branch. The first is the one that answers come from.
- If there's an upstream, it's last in the list for each name outside the zones, unless that name's first label is `_why`. It has no records there if it's hidden.
- There's a summary for the name, and for each one that up to 16 aliases lead to. There's a line for each of those layers' records, and only the first layer's are marked as used.
- However small the reply, it says so if upstream hasn't answered for a name that a query for A would need.
- It's never truncated, and it counts any lines that it leaves out.
- Every client gets a summary of the name that it asked about, in full or in brief. One that can receive 2,048 bytes gets it in full, if that's a legal name.

These are only tested:
- A layer, a record or a summary is put into the right words, including which layer the summary calls the source.
- `_why.NAME` is told from other names.

### Bad input doesn't stop the server (rule 7)
These are proved:
- Once any records from upstream are at hand, working out the reply to a datagram always ends and never panics, whatever is in the layers.
- There is a reply unless the datagram is shorter than a header, or is itself a response.
- Parsing the four files always ends and never panics, whatever is in them.

These are only tested:
- The socket's loop keeps going, and drops a datagram of over 4,096 bytes.
- Fetching or recalling upstream's records ends and doesn't panic. Nor does choosing and saving labels panic.
- Callers are answered while the files are parsed, and parsing keeps to the memory limit.
- After a refusal, the last good files stay in use.

### Edits take effect, and accepted files go on fitting (rules 11 and 12)
All of this is only tested. One test draws schedules of renames, and one floods the server with lookups while it loads. Another finds the largest files that the server accepts, for each of 18 kinds of line, and then edits them and restarts.

The rates in the memory limit's table were measured. If a load reaches the limit in spite of them, it's refused too, and tried again.

No proof limits time or memory, but a test runs the server on real sockets with 200 developers, 100,000 records and 100,000 branches.
