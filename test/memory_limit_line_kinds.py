#!/usr/bin/env python3
"""Finds the most of each kind of line that the built server accepts, and holds it to that.

It doesn't know the server's rule. Whatever a first start accepts has to be accepted again, at a
restart, after an edit of the same size, and in place of other files.
"""
import itertools
from pathlib import Path
from client import gets
from harness import (
    ANN, FILES, WWW, check_edit_loads, example, log, people_with, record, reset_to_example, running,
    sighup, starts, wait_until, was_logged, write,
)

MEMORY = "24M"
LONG_ZONE = ".".join(["z" * 60] * 3)


def address(n):
    return f"$address 10.{n >> 16}.{n >> 8 & 255}.{n & 255}"


# Each has its file, and gives the nth of its lines.
KINDS = {
    "records": ("shared", record),
    "longer names": ("shared", lambda n: f"{n:07}.acme.test A 1.1.1.1"),
    "aliases": ("shared", lambda n: f"{n:07}.acme.test CNAME 1234567.acme.test"),
    "short texts": ("shared", lambda n: f"{n:x} TXT a"),
    "texts": ("teams", lambda n: f"{n:08}.acme.test TXT {'x' * 9}"),
    "long texts": ("people", lambda n: f"h{n} TXT {'x' * 2100}"),
    "domains": ("people", lambda n: f"a.b.t{n} A 10.0.0.1"),
    "deep names": ("shared", lambda n: f"{'a.' * 118}t{n} A 10.0.0.1"),
    "deep zones": ("shared", lambda n: f"$zone {'a.' * 118}t{n}"),
    "one deep name": ("teams", lambda n: f"[{n}]\n{'a.' * 118}t A 10.0.0.1"),
    "headings": ("people", lambda n: f"[{n}]"),
    "small sections": ("people", lambda n: f"[{n}]\na TXT a"),
    "mistakes": ("people", lambda n: f"[{n}]\na"),
    "addresses": ("people", lambda n: address(n) if n else f"[{'x' * 1000}]"),
    "short branches": ("branches", lambda n: f"{n:x}"),
    "branches": ("branches", lambda n: f"{n:x}-".ljust(60, "x")),
    "long branches": ("branches", lambda n: f"{n}".ljust(1100, "x")),
    "escaped branches": ("branches", lambda n: f"{n}".ljust(1900, "\udce9")),
}


def write_files(kind, count, anns_laptop="127.0.0.1"):
    its_file, line = KINDS[kind]
    for file in FILES:
        lines = people_with(ANN, anns_laptop) if file == "people" else example(file)
        lines = [old.replace("preview.acme.test", LONG_ZONE) for old in lines]
        write(file, lines + ([line(n) for n in range(count)] if file == its_file else []))


def is_accepted(kind, count):
    reset_to_example()
    write_files(kind, count)
    return starts(MEMORY)


def most_accepted(kind):
    """This is within half a percent."""
    low, high = 0, 64
    while is_accepted(kind, high):
        low, high = high, 4 * high
    while high - low > 1 + low // 200:
        middle = (low + high) // 2
        low, high = (middle, high) if is_accepted(kind, middle) else (low, middle)
    assert low > 0, kind
    return low


def check_loads(server, kind, count, anns_laptop):
    write_files(kind, count, anns_laptop)
    sighup(server)
    wait_until(lambda: gets(ANN, WWW, anns_laptop) or was_logged("reload: failed"))
    assert gets(ANN, WWW, anns_laptop), f"{count} {kind}: {log()[-300:]}"


most = {}
for kind in KINDS:
    most[kind] = most_accepted(kind)
    print(most[kind], kind, flush=True)  # If what follows fails, this says for which.
    reset_to_example()
    write_files("records", most["records"])
    with running(memory=MEMORY) as server:
        check_loads(server, kind, most[kind], "127.0.0.7")
        check_loads(server, kind, most[kind], "127.0.0.8")
    with running(memory=MEMORY) as server:
        check_loads(server, kind, most[kind], "127.0.0.9")
        if KINDS[kind][0] != "branches":
            check_loads(server, "records", most["records"], "127.0.0.6")


def check_branches_come_and_go(size):
    """Each list is all new, until the saved names leave no room. The last to fit still does."""
    def list_of(number):
        return [f"{number}-{n}-".ljust(size, "x") for n in range(60_000 // size)]

    reset_to_example()
    with running(memory=MEMORY) as server:
        for number in itertools.count():
            write("branches", list_of(number))
            sighup(server)
            first = f"\t{list_of(number)[0]}\n"
            wait_until(lambda: first in Path("data/previews.txt").read_text() or was_logged("reload: failed"))
            if was_logged("reload: failed"):
                break
        assert number > 10 and was_logged("memory limit")
        write("branches", list_of(number - 1))
        check_edit_loads(ANN, "127.0.0.8", server=server)
    with running(memory=MEMORY) as server:
        check_edit_loads(ANN, "127.0.0.9", server=server)


for size in [60, 1100]:
    check_branches_come_and_go(size)
