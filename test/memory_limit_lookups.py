#!/usr/bin/env python3
"""Edits the built server's files after and during many lookups, with little memory to spare."""
import itertools, threading
from concurrent.futures import ThreadPoolExecutor
from contextlib import contextmanager
from client import gets, message_of, send
from harness import (
    ANN, BOB, check_edit_loads, records, reset_to_example, running, wait_until, was_logged,
    write_example,
)
from stand_in import Upstream

SITE, REAL = "www.client.com", "192.0.2.1"
LONG_HOST = ".".join(["x" * 62] * 3)


def reply_to(id, name, kind, ttl):
    """A name that begins with `x7-` comes with 7 needless aliases, which grow when they're read."""
    count = int(name[1 : name.index("-")]) if name.startswith("x") else 0
    aliases = [f"{n}.{LONG_HOST} CNAME {LONG_HOST}" for n in range(count)]
    return message_of(id, 0x8180, name, kind, [f"{name} A {REAL}", *aliases], ttls={name: ttl})


def upstream_for_any_name(ttl=300):
    upstream = Upstream([])
    upstream.replies = lambda *question: [reply_to(*question, ttl)]
    return upstream


def look_up(count):
    for n in range(count):
        assert gets(BOB, f"n{n}.client.com", REAL)


def check_site_and_branch_load():
    write_example("branches", ["new"])
    check_edit_loads(BOB, "127.0.0.1", SITE)
    assert gets(BOB, "new.preview.acme.test", "10.0.0.9") and gets(ANN, SITE, REAL)


@contextmanager
def looking_up(sizes):
    """Fills the server's memory with replies of these sizes, and goes on asking for new names."""
    is_full, is_over = threading.Event(), threading.Event()

    def keep_asking():
        for n, size in enumerate(itertools.cycle(sizes)):
            if is_over.is_set():
                return
            send(BOB, f"x{size}-{n}.client.com", edns=True)()
            if n * (1 + sum(sizes) / len(sizes)) > 20_000:
                is_full.set()

    with ThreadPoolExecutor(1) as pool:
        asker = pool.submit(keep_asking)
        try:
            wait_until(lambda: is_full.is_set() or asker.done())
            yield
        finally:
            is_over.set()
        asker.result()


def check_lookups_never_fail_a_load(sizes, records_before):
    reset_to_example(shared=records(records_before))
    with running(upstream_for_any_name(), "64M"), looking_up(sizes):
        write_example("shared", records(80_000))
        check_site_and_branch_load()
        assert not was_logged("reload: failed"), sizes


def check_nothing_is_forgotten_needlessly():
    reset_to_example(shared=records(10_000))
    upstream = upstream_for_any_name()
    with running(upstream, "64M"):
        look_up(5000)
        check_site_and_branch_load()
        look_up(5000)
        assert upstream.asked.count("n0.client.com") == upstream.asked.count("n4999.client.com") == 1


for ttl in [300, 0]:
    reset_to_example(shared=records(80_000))
    with running(upstream_for_any_name(ttl), "64M"):
        look_up(10_000)
        check_site_and_branch_load()
for sizes in [[0], [200], [0, 1, 3, 0, 10, 40]]:
    for records_before in [0, 80_000]:
        check_lookups_never_fail_a_load(sizes, records_before)
check_nothing_is_forgotten_needlessly()
