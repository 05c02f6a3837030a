#!/usr/bin/env python3
"""Checks what the built server remembers of a stand-in upstream, on real sockets."""
import os, shutil, time
from contextlib import contextmanager
from pathlib import Path
from harness import EXAMPLE, running, write
from stand_in import Upstream, message_of, send

BOB = "127.0.0.3"
IMG, CDN, NOW, BIG = (f"{label}.client.com" for label in ["img", "cdn", "now", "big"])
REAL_IMG, MOVED_IMG = f"{IMG} A 192.0.2.2", f"{IMG} A 192.0.2.8"
STAGE, SITE = "stage.acme.test CNAME site.host.example", "site.host.example A 192.0.2.4"
TO_EDGE, EDGE = f"{CDN} CNAME edge.host.example", "edge.host.example A 192.0.2.6"
HUNDRED = [f"{BIG} A 10.0.0.{n}" for n in range(1, 101)]
KNOWN = [REAL_IMG, SITE, TO_EDGE, EDGE, f"{NOW} A 192.0.2.7", *HUNDRED]
AUTHORITATIVE, TRUNCATED = 0x400, 0x200


@contextmanager
def serving():
    upstream = Upstream(list(KNOWN), ttls={CDN: 2, NOW: 0})
    with running(options=upstream.option):
        yield upstream


def ask(name, kind="A"):
    return send(BOB, name, kind, edns=True)().lines


def check_case_and_type():
    with serving() as upstream:
        for id, name in enumerate([IMG, "IMG.Client.com"]):
            reply = send(BOB, name, edns=True, id=id)()
            assert reply.lines == ["NOERROR", f"{name} A 192.0.2.2"] and not reply.flags & AUTHORITATIVE
        assert upstream.asked == [IMG]
        assert ask(IMG, "AAAA") == ask(IMG, "AAAA") == ["NOERROR"] and upstream.asked == [IMG, IMG]


def check_alias_and_nxdomain():
    with serving() as upstream:
        assert ask("stage.acme.test") == ask("stage.acme.test") == ["NOERROR", STAGE, SITE]
        assert ask("nope.client.com") == ask("nope.client.com") == ["NXDOMAIN"]
        assert upstream.asked == ["site.host.example", "nope.client.com"]


def check_short_ttls():
    with serving() as upstream:
        assert ask(CDN) == ["NOERROR", TO_EDGE, EDGE]
        upstream.known[KNOWN.index(TO_EDGE)] = f"{CDN} CNAME {IMG}"
        time.sleep(1)
        assert ask(CDN) == ["NOERROR", TO_EDGE, EDGE] and upstream.asked == [CDN]
        time.sleep(1.5)
        assert ask(CDN) == ["NOERROR", f"{CDN} CNAME {IMG}", REAL_IMG]
        assert ask(NOW) == ask(NOW) == ["NOERROR", f"{NOW} A 192.0.2.7"]
        assert upstream.asked == [CDN, CDN, NOW, NOW]


def check_failure():
    with serving() as upstream:
        upstream.replies = lambda *question: [
            upstream.resolve(*question, 0x8185 if len(upstream.asked) == 1 else 0x8180)
        ]
        assert ask(IMG) == ["SERVFAIL"] and ask(IMG) == ["NOERROR", REAL_IMG]


def check_silent_upstream():
    with serving() as upstream:
        assert ask(IMG) == ["NOERROR", REAL_IMG]
        upstream.replies = lambda *question: []
        waits = [send(BOB, f"n{n}.slow.client.com", edns=True) for n in range(100)]
        for name, lines in [(IMG, ["NOERROR", REAL_IMG]), (CDN, ["SERVFAIL"])]:
            reply = send(BOB, name, edns=True)()
            assert reply.lines == lines and reply.seconds < 1, reply
        assert all(receive().lines == ["SERVFAIL"] for receive in waits)


def check_size_limits():
    with serving() as upstream:
        assert send(BOB, BIG)().flags & TRUNCATED
        whole = send(BOB, BIG, edns=True)()
        assert whole.lines == ["NOERROR", *HUNDRED] and not whole.flags & TRUNCATED
        assert send(BOB, BIG)().flags & TRUNCATED and upstream.asked == [BIG]


def check_explanation_and_restart():
    with serving() as upstream:
        assert ask(IMG) == ["NOERROR", REAL_IMG]
        upstream.known[KNOWN.index(REAL_IMG)] = MOVED_IMG
        assert ask(f"_why.{IMG}", "TXT")[1:] == [
            "you are bob, in team web",
            f"{IMG} comes from upstream, and hides nothing",
            f"used upstream: {REAL_IMG}",
        ]
        assert upstream.asked == [IMG]
    with running(options=upstream.option):
        assert ask(IMG) == ["NOERROR", MOVED_IMG]


def check_many_names(**variables):
    """The first name is forgotten, after many small replies or a few that grow when they're read."""
    host = ".".join(["*" * 62] * 3)
    shapes = {
        "small": lambda name: [f"{name} A 192.0.2.1"],
        "large": lambda name: [f"{name} A 192.0.2.1", *(f"{n}.{host} CNAME {host}" for n in range(200))],
    }
    upstream = Upstream([])
    upstream.replies = lambda id, name, kind: [message_of(id, 0x8180, name, kind, shapes[name[-5:]](name))]
    with running(options=upstream.option, env={**os.environ, **variables}):
        for shape, count in [("small", 12_000), ("large", 100)]:
            names = [f"n{n}.{shape}" for n in range(count)]
            upstream.asked.clear()
            for name in [*names, names[-1], names[0]]:
                assert ask(name) == ["NOERROR", f"{name} A 192.0.2.1"]
            assert upstream.asked == [*names, names[0]]


shutil.copytree(EXAMPLE, "config", dirs_exist_ok=True)
write("shared", [*Path("config/shared.txt").read_text().splitlines(), STAGE])
check_case_and_type()
check_alias_and_nxdomain()
check_short_ttls()
check_failure()
check_silent_upstream()
check_size_limits()
check_explanation_and_restart()
check_many_names()
check_many_names(STET_MEMORY="20M")
