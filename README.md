# A View for Each Developer

A DNS server over UDP. It layers personal and team overrides on shared records, chooses a view from each caller's address, and invents a preview name for every working branch.

## Running it

    stet build
    tmp/main --listen 127.0.0.1:5300 --config example --data data

In [example/](example), Ann is at 127.0.0.2 and has pointed the site at her laptop. Bob still gets staging:

    $ dig +short -p 5300 @127.0.0.1 -b 127.0.0.2 www.acme.test
    127.0.0.1
    $ dig +short -p 5300 @127.0.0.1 -b 127.0.0.3 www.acme.test
    10.0.0.1

A TXT query for `_why.NAME` explains the caller's own answer:

    $ dig +short -p 5300 @127.0.0.1 -b 127.0.0.2 TXT _why.www.acme.test
    "you are ann, in team web"
    "www.acme.test comes from personal ann, and hides shared"
    "used personal ann: www.acme.test A 127.0.0.1"
    "hid shared: www.acme.test A 10.0.0.1"
    "hid shared: www.acme.test AAAA fd00::1"

The server lists the preview names in the data folder:

    $ cat data/previews.txt
    main.preview.acme.test	main
    feature-login.preview.acme.test	feature/login
    feature-login-2.preview.acme.test	Feature_Login
    fix-cafe-12.preview.acme.test	fix/Café-#12

**Keep the data folder.** It remembers which branch got which name. After the first run, set `DATA_THERE=1`, and the server will refuse to start without it.

Have each laptop send its queries for your domains straight to this server, since a resolver in between hides the caller's address. Addresses can be forged, so run it on a network that you trust, and keep secrets out of the records.

## The configuration folder

| File | Its lines |
|-|-|
| shared.txt | Records. `$zone NAME` makes unknown names under NAME not exist, where others are refused. `$preview ZONE TYPE VALUE` gives that record to every preview name, and puts them under ZONE. |
| teams.txt | `[team]`, and then that team's records. |
| people.txt | `[developer]`, and then their records, an `$address IP` for each of their addresses, and at most one `$team NAME`. |
| branches.txt | One branch on each line, as from `git for-each-ref --format='%(refname:lstrip=2)' refs/heads`. |

A record is `NAME TYPE VALUE`, where TYPE is A, AAAA, CNAME or TXT, or else `NAME HIDE`, which removes the name. Except in branches.txt, a line that begins with `#` is a comment.

The layers are personal, team, shared and preview. The first that mentions a name supplies all of its records, so overriding just the A record also hides staging's AAAA.

Edits take effect within a few seconds, or on SIGHUP. Replace a file by renaming a new one over it, and to empty one, leave a blank line in it. A mistake is logged with its file and line, and the last good configuration stays in use.

## What's proved
- Given the loaded layers, a change to one developer's overrides changes no byte of the reply to any other caller. The same goes for a team's overrides and callers outside it.
- Every alias and record in an answer comes from the highest layer of the caller's view that mentions its name. If that layer gives the name records, the answer has all those of the type that was asked for, and if it says HIDE, the name doesn't exist.
- Naming a list of branches gives each of them a label, changes no earlier label, and never gives two branches the same one. The store also checks the last two before it saves any change.
- A label is legal in a host name.
- Reading a datagram never panics, and a reply is never larger than 512 bytes, or the EDNS size that was read from its query.

## What's only tested
- Reading the files into layers, and choosing the right developer and team for an address.
- Following aliases to their end, the wording and content of explanations, and the bytes of queries and replies, including each type's number.
- That saved labels survive crashes, power cuts and a full disk, and that the right preview names are served and listed from them.
- Reloading, and running on real sockets with 200 developers, 100,000 records and 100,000 branches.
