#!/usr/bin/env python3
"""Checks what the built server remembers of a stand-in upstream."""
import time
from client import AUTHORITATIVE, TRUNCATED, ask, message_of, send
from harness import BOB, reset_to_example, running
from stand_in import Upstream

IMG, CDN, NOW, BIG = (f"{label}.client.com" for label in ["img", "cdn", "now", "big"])
REAL_IMG, MOVED_IMG = f"{IMG} A 192.0.2.2", f"{IMG} A 192.0.2.8"
STAGE, SITE = "stage.acme.test CNAME site.host.example", "site.host.example A 192.0.2.4"
TO_EDGE, EDGE = f"{CDN} CNAME edge.host.example", "edge.host.example A 192.0.2.6"
HUNDRED = [f"{BIG} A 10.0.0.{n}" for n in range(1, 101)]
KNOWN = [REAL_IMG, SITE, TO_EDGE, EDGE, f"{NOW} A 192.0.2.7", *HUNDRED]


def check_case_and_type(upstream):
    with running(upstream):
        for id, name in enumerate([IMG, "IMG.Client.com"]):
            reply = send(BOB, name, edns=True, id=id)()
            assert reply.lines == ["NOERROR", f"{name} A 192.0.2.2"] and not reply.flags & AUTHORITATIVE
        assert upstream.asked == [IMG]
        assert ask(BOB, IMG, "AAAA", edns=True) == ask(BOB, IMG, "AAAA", edns=True) == ["NOERROR"] and upstream.asked == [IMG, IMG]


def check_alias_and_nxdomain(upstream):
    with running(upstream):
        assert ask(BOB, "stage.acme.test", edns=True) == ask(BOB, "stage.acme.test", edns=True) == ["NOERROR", STAGE, SITE]
        assert ask(BOB, "nope.client.com", edns=True) == ask(BOB, "nope.client.com", edns=True) == ["NXDOMAIN"]
        assert upstream.asked == ["site.host.example", "nope.client.com"]


def check_short_ttls(upstream):
    with running(upstream):
        assert ask(BOB, CDN, edns=True) == ["NOERROR", TO_EDGE, EDGE]
        upstream.known[KNOWN.index(TO_EDGE)] = f"{CDN} CNAME {IMG}"
        time.sleep(1)
        assert ask(BOB, CDN, edns=True) == ["NOERROR", TO_EDGE, EDGE] and upstream.asked == [CDN]
        time.sleep(1.5)
        assert ask(BOB, CDN, edns=True) == ["NOERROR", f"{CDN} CNAME {IMG}", REAL_IMG]
        assert ask(BOB, NOW, edns=True) == ask(BOB, NOW, edns=True) == ["NOERROR", f"{NOW} A 192.0.2.7"]
        assert upstream.asked == [CDN, CDN, NOW, NOW]


def check_failure(upstream):
    with running(upstream):
        upstream.replies = lambda *question: [
            upstream.resolve(*question, 0x8185 if len(upstream.asked) == 1 else 0x8180)
        ]
        assert ask(BOB, IMG, edns=True) == ["SERVFAIL"] and ask(BOB, IMG, edns=True) == ["NOERROR", REAL_IMG]


def check_silent_upstream(upstream):
    with running(upstream):
        assert ask(BOB, IMG, edns=True) == ["NOERROR", REAL_IMG]
        upstream.replies = lambda *question: []
        waits = [send(BOB, f"n{n}.slow.client.com", edns=True) for n in range(100)]
        for name, lines in [(IMG, ["NOERROR", REAL_IMG]), (CDN, ["SERVFAIL"])]:
            reply = send(BOB, name, edns=True)()
            assert reply.lines == lines and reply.seconds < 1, reply
        assert all(receive().lines == ["SERVFAIL"] for receive in waits)


def check_size_limits(upstream):
    with running(upstream):
        assert send(BOB, BIG)().flags & TRUNCATED
        whole = send(BOB, BIG, edns=True)()
        assert whole.lines == ["NOERROR", *HUNDRED] and not whole.flags & TRUNCATED
        assert send(BOB, BIG)().flags & TRUNCATED and upstream.asked == [BIG]


def check_explanation_and_restart(upstream):
    with running(upstream):
        assert ask(BOB, IMG, edns=True) == ["NOERROR", REAL_IMG]
        upstream.known[KNOWN.index(REAL_IMG)] = MOVED_IMG
        assert ask(BOB, f"_why.{IMG}", "TXT", edns=True)[1:] == [
            "you are bob, in team web",
            f"{IMG} comes from upstream, and hides nothing",
            f"used upstream: {REAL_IMG}",
        ]
        assert upstream.asked == [IMG]
    with running(upstream):
        assert ask(BOB, IMG, edns=True) == ["NOERROR", MOVED_IMG]


def check_many_names(memory):
    """The first name is forgotten, after many small replies or a few that grow when they're read."""
    host = ".".join(["*" * 62] * 3)
    shapes = {
        "small": lambda name: [f"{name} A 192.0.2.1"],
        "large": lambda name: [f"{name} A 192.0.2.1", *(f"{n}.{host} CNAME {host}" for n in range(200))],
    }
    upstream = Upstream([])
    upstream.replies = lambda id, name, kind: [message_of(id, 0x8180, name, kind, shapes[name[-5:]](name))]
    with running(upstream, memory):
        for shape, count in [("small", 12_000), ("large", 100)]:
            names = [f"n{n}.{shape}" for n in range(count)]
            upstream.asked.clear()
            for name in [*names, names[-1], names[0]]:
                assert ask(BOB, name, edns=True) == ["NOERROR", f"{name} A 192.0.2.1"]
            assert upstream.asked == [*names, names[0]]


reset_to_example(shared=[STAGE])
for check in [
    check_case_and_type,
    check_alias_and_nxdomain,
    check_short_ttls,
    check_failure,
    check_silent_upstream,
    check_size_limits,
    check_explanation_and_restart,
]:
    check(Upstream(list(KNOWN), ttls={CDN: 2, NOW: 0}))
check_many_names(memory=None)
check_many_names(memory="20M")
