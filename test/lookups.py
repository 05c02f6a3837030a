#!/usr/bin/env python3
"""Edits the built server's files after many lookups, with little memory to spare."""
from contextlib import contextmanager
from harness import example, gets, limited, reset_to_example, wait_until, write
from stand_in import Upstream, message_of

ANN, BOB, SITE, REAL = "127.0.0.2", "127.0.0.3", "www.client.com", "192.0.2.1"


def write_records(count):
    write("shared", [*example("shared"), *(f"h{n}.acme.test A 10.0.0.1" for n in range(count))])


@contextmanager
def serving(records, ttl=300):
    reset_to_example()
    write_records(records)
    upstream = Upstream([])
    upstream.replies = lambda id, name, kind: [
        message_of(id, 0x8180, name, kind, [f"{name} A {REAL}"], ttls={name: ttl})
    ]
    with limited("64M", upstream.option) as server:
        yield server, upstream


def look_up(count):
    for n in range(count):
        assert gets(BOB, f"n{n}.client.com", REAL)


def check_edit_loads():
    write("people", [*example("people"), f"{SITE} A 127.0.0.1"])
    write("branches", [*example("branches"), "new"])
    wait_until(lambda: gets(BOB, SITE, "127.0.0.1") and gets(BOB, "new.preview.acme.test", "10.0.0.9"), 20)
    assert gets(ANN, SITE, REAL)


for ttl in [300, 0]:
    with serving(80_000, ttl):
        look_up(10_000)
        check_edit_loads()
