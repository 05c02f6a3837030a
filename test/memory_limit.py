#!/usr/bin/env python3
"""Restarts and edits the built server, with files that are large for its memory limit."""
import signal
from pathlib import Path
from client import ask, gets
from harness import example, limited, reset_to_example, wait_until, was_logged, write

BOB, WWW = "127.0.0.3", "www.acme.test"
FIRST_LONG = "feature-proj-0-make-the-checkout-page-remember-the-b.preview.acme.test"


def begin_with(records=0, branches=0):
    reset_to_example()
    write("shared", [*example("shared"), *(f"h{n}.acme.test A 10.0.0.1" for n in range(records))])
    list_long_branches(branches)


def list_long_branches(count):
    long = (f"feature/PROJ-{n}-make-the-checkout-page-remember-the-basket" for n in range(count))
    write("branches", [*example("branches"), *long])


def check_bobs_edit_loads():
    write("people", [*example("people"), f"{WWW} A 127.0.0.9"])
    wait_until(lambda: gets(BOB, WWW, "127.0.0.9"), 20)


def check_restart(memory):
    names = Path("data/previews.txt").read_bytes()
    with limited(memory) as server:
        assert server, "it can't restart"
        assert Path("data/previews.txt").read_bytes() == names


def is_long_list_served(server, count):
    list_long_branches(count)
    server.send_signal(signal.SIGHUP)
    wait_until(lambda: was_logged("reload: done") or was_logged("reload: failed"))
    is_served = gets(BOB, FIRST_LONG, "10.0.0.9")
    assert is_served or was_logged("memory limit")
    return is_served


def check_long_list_at_start():
    begin_with(branches=100_000)
    with limited("64M") as server:
        if not server:
            return
    check_restart("64M")


def check_long_list_while_running():
    begin_with()
    with limited("64M") as server:
        if not is_long_list_served(server, 100_000):
            list_long_branches(0)
            check_bobs_edit_loads()
    check_restart("64M")


def check_long_list_is_taken_back(count):
    begin_with(records=60_000)
    with limited("64M") as server:
        is_long_list_served(server, count)
        list_long_branches(0)
        check_bobs_edit_loads()
        assert ask(BOB, FIRST_LONG) == ["NXDOMAIN"]


def check_many_records():
    begin_with(records=130_000)
    with limited("64M") as server:
        if server:
            check_bobs_edit_loads()


def check_huge_file(megabytes):
    begin_with()
    with limited("64M") as server:
        write("shared", ["#" * (megabytes << 20)])
        server.send_signal(signal.SIGHUP)
        wait_until(lambda: was_logged("memory limit"))
        assert gets(BOB, WWW, "10.0.0.1")
        write("shared", example("shared"))
        check_bobs_edit_loads()


def check_every_branch_is_replaced():
    begin_with(records=100_000, branches=100_000)
    with limited("256M"):
        listed = Path("config/branches.txt").read_text()
        write("branches", listed.replace("PROJ", "TASK").splitlines())
        wait_until(lambda: gets(BOB, FIRST_LONG.replace("proj", "task"), "10.0.0.9"))
        check_bobs_edit_loads()
    check_restart("256M")


def check_one_line_too_many():
    begin_with(records=80_495)
    with limited("64M") as server:
        assert server
        write("people", [*example("people"), f"{WWW} A 127.0.0.9"])
        wait_until(lambda: was_logged("memory limit"), 10)
        assert gets(BOB, WWW, "10.0.0.1")
    begin_with(records=80_496)
    with limited("64M") as server:
        assert not server and was_logged("at least 65M")


def check_logged_limit_is_the_count_so_far():
    """The zone and the new names are only counted once the files alone fit."""
    begin_with(branches=100_000)
    for memory, logged in [("64M", "88M"), ("96M", "139M"), ("138M", "139M")]:
        with limited(memory) as server:
            assert not server and was_logged(f"at least {logged}")
    with limited("139M") as server:
        assert server


def check_is_accepted(memory, **sizes):
    begin_with(**sizes)
    with limited(memory) as server:
        assert server
        check_bobs_edit_loads()
    check_restart(memory)


check_long_list_at_start()
check_long_list_while_running()
check_long_list_is_taken_back(50_000)
check_long_list_is_taken_back(10_000)
check_many_records()
check_one_line_too_many()
check_logged_limit_is_the_count_so_far()
check_huge_file(40)
check_huge_file(100)
check_is_accepted("64M", records=80_000)
check_is_accepted("256M", records=100_000, branches=100_000)
check_every_branch_is_replaced()
