#!/usr/bin/env python3
"""Edits the example's files under the built server, while a loop keeps replacing one of them."""
import itertools, time
from contextlib import contextmanager
from client import gets
from harness import example, reset_to_example, running, wait_until, write

ANN, BOB, WWW = "127.0.0.2", "127.0.0.3", "www.acme.test"
EDITED = [line.replace("127.0.0.1", "127.0.0.9") for line in example("people")]


@contextmanager
def serving():
    reset_to_example()
    with open("log", "w") as log, running(stderr=log):
        yield


def refresh_until_ann_has_her_edit(interval, refresh):
    """Her edit is made in the third round."""
    for number in itertools.count(1):
        refresh(number)
        time.sleep(interval)
        assert gets(BOB, WWW, "10.0.0.1")
        if gets(ANN, WWW, "127.0.0.9"):
            return
        assert (number - 2) * interval < 10, "her edit is held back"


def check_refreshed_branches(interval):
    def refresh(number):
        write("branches", example("branches"))
        if number == 3:
            write("people", EDITED)

    with serving():
        refresh_until_ann_has_her_edit(interval, refresh)


def check_refreshed_section_and_then_slow_writer():
    def refresh(number):
        write("people", [*(example("people") if number < 3 else EDITED), f"note.acme.test TXT {number}"])

    with serving():
        refresh_until_ann_has_her_edit(1, refresh)
        with open("config/people.txt", "w") as people:
            for _ in range(40):
                print("# more to come", file=people, flush=True)
                time.sleep(0.2)
                assert gets(ANN, WWW, "127.0.0.9")
            print(*example("people"), sep="\n", file=people)
        wait_until(lambda: gets(ANN, WWW, "127.0.0.1"), 10)


check_refreshed_branches(1)
check_refreshed_branches(0.2)
check_refreshed_section_and_then_slow_writer()
