#!/usr/bin/env python3
"""Checks what the built server asks of a stand-in upstream, and what it passes on."""
import socket, struct, time
from concurrent.futures import ThreadPoolExecutor
from client import AUTHORITATIVE, PORT, RECURSION, TRUNCATED, ask, message_of, send
from harness import ANN, BOB, STRANGER, example, reset_to_example, running, write
from stand_in import Upstream

WWW, IMG = "www.client.com", "img.client.com"
ANNS_WWW, REAL_WWW, REAL_IMG = f"{WWW} A 127.0.0.1", f"{WWW} A 192.0.2.1", f"{IMG} A 192.0.2.2"
STAGE, SITE = "stage.acme.test CNAME site.host.example", "site.host.example A 192.0.2.4"
X, Y = "x.client.com CNAME y.client.com", "y.client.com A 192.0.2.5"
M, T = f"m.client.com CNAME {WWW}", "t.client.com CNAME ads.client.com"
BACK, MAIL = "back.client.com CNAME stage.acme.test", f"client.com MX 10 {WWW}"
REAL_WWW6, ADS = f"{WWW} AAAA 2001:db8::1", "ads.client.com A 192.0.2.3"
KNOWN = [REAL_WWW, REAL_WWW6, REAL_IMG, ADS, SITE, Y, X, M, T, BACK, MAIL]


def write_anns(*more_lines):
    anns = [ANNS_WWW, "ads.client.com HIDE", "y.client.com CNAME x.client.com", *more_lines]
    people = example("people")
    bobs_start = people.index("[bob]")
    write("people", [*people[:bobs_start], *anns, *people[bobs_start:]])


def check_own_names(upstream):
    with running(upstream):
        assert ask(ANN, WWW) == ["NOERROR", ANNS_WWW] and ask(ANN, WWW, "AAAA") == ["NOERROR"]
        assert ask(ANN, "ads.client.com") == ask(ANN, "nope.acme.test") == ["NXDOMAIN"]
        assert upstream.asked == []
        assert ask(BOB, WWW) == ask(STRANGER, WWW) == ["NOERROR", REAL_WWW]
        for caller in [ANN, BOB, STRANGER]:
            reply = send(caller, IMG)()
            assert reply.lines == ["NOERROR", REAL_IMG]
            assert reply.flags & (AUTHORITATIVE | RECURSION) == RECURSION
            assert ask(caller, "nope.client.com") == ["NXDOMAIN"]
    with running():
        assert ask(ANN, IMG) == ["REFUSED"]


def check_aliases(upstream):
    with running(upstream):
        assert ask(BOB, "back.client.com") == ["NOERROR", BACK, STAGE, SITE]
        assert upstream.asked == ["back.client.com", "site.host.example"]
        assert ask(ANN, "x.client.com") == ["SERVFAIL"] and ask(BOB, "x.client.com") == ["NOERROR", X, Y]
        assert ask(ANN, "m.client.com", "AAAA") == ["NOERROR", M]
        assert ask(BOB, "m.client.com", "AAAA") == ["NOERROR", M, REAL_WWW6]
        assert ask(ANN, "t.client.com") == ["NXDOMAIN", T]
        assert ask(BOB, "t.client.com") == ["NOERROR", T, ADS]

        callers = [(ANN, ANNS_WWW), (BOB, REAL_WWW)] * 20
        for receive, record in [(send(caller, "m.client.com"), it) for caller, it in callers]:
            assert receive().lines == ["NOERROR", M, record]


def check_extra_records(upstream):
    with running(upstream):
        upstream.replies = lambda *question: [upstream.resolve(*question, extra=[REAL_WWW])]
        assert ask(ANN, "client.com", "MX") == ["NOERROR", MAIL]


def check_explanations(upstream):
    with running(upstream):
        assert ask(ANN, "_why.m.client.com", "TXT")[1:] == [
            "you are ann, in team web",
            "m.client.com comes from upstream, and hides nothing",
            f"{WWW} comes from personal ann, and hides upstream",
            f"used upstream: {M}",
            f"used personal ann: {ANNS_WWW}",
        ]
        assert ask(BOB, f"_why.{WWW}", "TXT")[2:] == [
            f"{WWW} comes from upstream, and hides nothing",
            f"used upstream: {REAL_WWW}",
        ]


def check_other_types_of_explanation(upstream):
    reset_to_example(people=["bad.acme.test A x"])
    upstream.known, why = [f"{IMG} A 192.0.2.1"], f"_why.{IMG}"
    with running(upstream):
        assert ask(ANN, why, "AAAA") == ["NOERROR"] and ask(BOB, why, "AAAA") == ["SERVFAIL"]
        assert upstream.asked == []
        assert all(ask(caller, why, "ANY") == ask(caller, why, "TXT") for caller in [ANN, BOB])
        assert ask(ANN, why, "ANY")[1:] == [
            "you are ann, in team web",
            f"{IMG} comes from upstream, and hides nothing",
            f"used upstream: {IMG} A 192.0.2.1",
        ]
        assert ask(BOB, why, "ANY")[1] == "you are bob, and your section has a mistake"


def check_junk_replies(upstream):
    def after_junk(id, name, kind):
        forged = message_of(id, 0x8180, name, kind, [f"{name} A 6.6.6.6"])
        with socket.socket(socket.AF_INET, socket.SOCK_DGRAM) as elsewhere:
            elsewhere.sendto(forged, upstream.sender)
        yield struct.pack(">H", id ^ 1) + forged[2:]
        yield upstream.resolve(id, WWW, kind)
        yield forged[:32] + b"\xc0\x20" + forged[34:]
        yield upstream.resolve(id, name, kind)

    upstream.replies = after_junk
    with running(upstream):
        assert ask(BOB, IMG) == ["NOERROR", REAL_IMG]


def check_lost_and_repeated_reply(upstream):
    upstream.replies = lambda *question: [upstream.resolve(*question)] * (len(upstream.asked) - 1)
    with running(upstream):
        assert ask(BOB, IMG) == ["NOERROR", REAL_IMG] and upstream.asked == [IMG, IMG]


def check_failed_replies(upstream):
    with running(upstream):
        for flags in [0x8185, 0x8380]:
            upstream.replies = lambda *question: [upstream.resolve(*question, flags)]
            assert ask(BOB, IMG) == ["SERVFAIL"]


def check_nobody_waits():
    for caller, name, record in [(ANN, WWW, ANNS_WWW), (BOB, IMG, REAL_IMG)]:
        reply = send(caller, name)()
        assert reply.lines == ["NOERROR", record] and reply.seconds < 1, reply


def check_slow_upstream(upstream):
    with running(upstream), ThreadPoolExecutor(150) as pool:
        waits = [pool.submit(send(ANN, f"n{n}.slow.client.com")) for n in range(150)]
        check_nobody_waits()
        explained = send(BOB, "_why.a.slow.client.com", "TXT")()
        assert explained.lines[0] == "NOERROR" and 2.9 < explained.seconds < 5
        assert "upstream gave no usable answer" in explained.lines

        replies = [wait.result() for wait in waits]
        assert all(reply.lines == ["SERVFAIL"] for reply in replies)
        assert sum(reply.seconds < 2 for reply in replies) == 50
        assert sum(2.9 < reply.seconds < 5 for reply in replies) == 100


def check_mistake(upstream):
    write_anns("bad.acme.test A 127.0.0.l")
    with running(upstream):
        assert ask(ANN, IMG) == ["SERVFAIL"]
        assert ask(ANN, f"_why.{IMG}", "TXT")[2] == "`127.0.0.l` isn't an IPv4 address"
        assert upstream.asked == [] and ask(BOB, IMG) == ["NOERROR", REAL_IMG]


def check_largest_reply(upstream):
    """Upstream's reply nearly fills 4,096 bytes, and is 14 times that once its names are written out."""
    host = ".".join(["h" * 60] * 4)
    mail = [f"big MX {n} {host}" for n in range(238)]
    upstream.known += mail
    with running(upstream):
        reply = send(BOB, "big", "MX", edns=True)()
        assert reply.lines == ["NOERROR", *mail[:15]] and reply.flags & TRUNCATED


def check_junk_flood(upstream):
    """Every waiting query gets datagrams that are slow to read, and malformed only at their end."""
    odd = ".".join(["*" * 62] * 4)
    junk = message_of(0, 0x8180, "flood", "A", [f"{odd} CNAME {odd}"] * 270)[2:] + b"!"
    targets = {}

    def remember(id, name, kind):
        targets[upstream.sender] = struct.pack(">H", id) + junk
        return []

    def flood(end):
        while time.monotonic() < end:
            for sender, datagram in list(targets.items()):
                upstream.socket.sendto(datagram, sender)

    with running(upstream), ThreadPoolExecutor(1) as pool:
        upstream.replies, waits = remember, []
        for n in range(900):
            waits.append(send(f"127.0.1.{n // 100 + 1}", "flood"))
            if n % 50 == 0:
                ask(ANN, WWW)  # This keeps the queries from overflowing the server's socket.
        flooding = pool.submit(flood, time.monotonic() + 2)
        while not flooding.done():
            reply = send(ANN, WWW)()
            assert reply.lines == ["NOERROR", ANNS_WWW] and reply.seconds < 0.5, reply
        flooding.result()
        assert all(receive().lines == ["SERVFAIL"] for receive in waits)


def check_full_server(upstream):
    """With every place taken and only 1,024 descriptors, the layers still answer and reload."""
    with running(upstream, open_files=1024):
        write_anns("new.client.com A 127.0.0.1")
        deadline = time.monotonic() + 60
        while True:
            for n in range(12):
                with socket.socket(socket.AF_INET, socket.SOCK_DGRAM) as client:
                    client.bind((f"127.0.1.{n + 1}", 0))
                    for _ in range(100):
                        client.sendto(message_of(7, 0x100, "a.slow.test", "A"), ("127.0.0.1", PORT))
                reply = send(ANN, WWW)()
                assert reply.lines == ["NOERROR", ANNS_WWW] and reply.seconds < 1, reply
            if ask(ANN, "new.client.com") == ["NOERROR", "new.client.com A 127.0.0.1"]:
                return
            assert time.monotonic() < deadline, "the reload never ended"
            time.sleep(0.1)


for check in [
    check_own_names,
    check_aliases,
    check_extra_records,
    check_explanations,
    check_other_types_of_explanation,
    check_junk_replies,
    check_lost_and_repeated_reply,
    check_failed_replies,
    check_slow_upstream,
    check_mistake,
    check_largest_reply,
    check_junk_flood,
    check_full_server,
]:
    reset_to_example(shared=[STAGE])
    write_anns()
    check(Upstream(list(KNOWN)))
