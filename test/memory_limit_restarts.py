#!/usr/bin/env python3
"""Restarts and edits the built server, with files that are large for its memory limit."""
from contextlib import suppress
from pathlib import Path
from client import ask, gets
from harness import (
    BOB, WWW, TooLarge, check_edit_loads, people_with, records, reset_to_example, running, sighup,
    starts, wait_until, was_logged, write, write_example,
)

FIRST_LONG = "feature-proj-0-make-the-checkout-page-remember-the-b.preview.acme.test"


def long_branches(count):
    return (f"feature/PROJ-{n}-make-the-checkout-page-remember-the-basket" for n in range(count))


def check_restart(memory):
    names = Path("data/previews.txt").read_bytes()
    with running(memory=memory):
        assert Path("data/previews.txt").read_bytes() == names


def is_long_list_served(server, count):
    write_example("branches", long_branches(count))
    sighup(server)
    wait_until(lambda: was_logged("reload: done") or was_logged("reload: failed"))
    is_served = gets(BOB, FIRST_LONG, "10.0.0.9")
    assert is_served or was_logged("memory limit")
    return is_served


def check_long_list_at_start():
    reset_to_example(branches=long_branches(100_000))
    if starts("64M"):
        check_restart("64M")


def check_long_list_while_running():
    reset_to_example()
    with running(memory="64M") as server:
        if not is_long_list_served(server, 100_000):
            write_example("branches")
            check_edit_loads(BOB, "127.0.0.9")
    check_restart("64M")


def check_long_list_is_taken_back(count):
    reset_to_example(shared=records(60_000))
    with running(memory="64M") as server:
        is_long_list_served(server, count)
        write_example("branches")
        check_edit_loads(BOB, "127.0.0.9")
        assert ask(BOB, FIRST_LONG) == ["NXDOMAIN"]


def check_many_records():
    reset_to_example(shared=records(130_000))
    with suppress(TooLarge), running(memory="64M"):
        check_edit_loads(BOB, "127.0.0.9")


def check_huge_file(megabytes):
    reset_to_example()
    with running(memory="64M") as server:
        write("shared", ["#" * (megabytes << 20)])
        sighup(server)
        wait_until(lambda: was_logged("memory limit"))
        assert gets(BOB, WWW, "10.0.0.1")
        write_example("shared")
        check_edit_loads(BOB, "127.0.0.9")


def check_every_branch_is_replaced():
    reset_to_example(shared=records(100_000), branches=long_branches(100_000))
    with running(memory="256M"):
        listed = Path("config/branches.txt").read_text()
        write("branches", listed.replace("PROJ", "TASK").splitlines())
        wait_until(lambda: gets(BOB, FIRST_LONG.replace("proj", "task"), "10.0.0.9"))
        check_edit_loads(BOB, "127.0.0.9")
    check_restart("256M")


def check_one_line_too_many():
    reset_to_example(shared=records(80_495))
    with running(memory="64M"):
        write("people", people_with(BOB, "127.0.0.9"))
        wait_until(lambda: was_logged("memory limit"), 10)
        assert gets(BOB, WWW, "10.0.0.1")
    reset_to_example(shared=records(80_496))
    assert not starts("64M") and was_logged("at least 65M")


def check_logged_limit_is_the_count_so_far():
    """The zone and the new names are only counted once the files alone fit."""
    reset_to_example(branches=long_branches(100_000))
    for memory, logged in [("64M", "88M"), ("96M", "139M"), ("138M", "139M")]:
        assert not starts(memory) and was_logged(f"at least {logged}")
    assert starts("139M")


def check_is_accepted(memory, **more_lines):
    reset_to_example(**more_lines)
    with running(memory=memory):
        check_edit_loads(BOB, "127.0.0.9")
    check_restart(memory)


check_long_list_at_start()
check_long_list_while_running()
check_long_list_is_taken_back(50_000)
check_long_list_is_taken_back(10_000)
check_many_records()
check_one_line_too_many()
check_logged_limit_is_the_count_so_far()
check_huge_file(40)
check_huge_file(100)
check_is_accepted("64M", shared=records(80_000))
check_is_accepted("256M", shared=records(100_000), branches=long_branches(100_000))
check_every_branch_is_replaced()
