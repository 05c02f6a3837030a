#!/usr/bin/env python3
"""Edits the example's files under the built server, while a loop keeps replacing one of them."""
import itertools, time
from client import gets
from harness import ANN, BOB, WWW, example, people_with, reset_to_example, running, wait_until, write

EDITED = people_with(ANN, "127.0.0.9")


def refresh_until_ann_has_her_edit(interval, refresh):
    """Her edit is made in the third round."""
    for number in itertools.count(1):
        refresh(number)
        time.sleep(interval)
        assert gets(BOB, WWW, "10.0.0.1")
        if gets(ANN, WWW, "127.0.0.9"):
            return
        assert (number - 2) * interval < 10, "her edit is held back"


def check_refreshed_branches(interval):
    def refresh(number):
        write("branches", example("branches"))
        if number == 3:
            write("people", EDITED)

    reset_to_example()
    with running():
        refresh_until_ann_has_her_edit(interval, refresh)


def check_refreshed_section_and_then_slow_writer():
    def refresh(number):
        write("people", [*(example("people") if number < 3 else EDITED), f"note.acme.test TXT {number}"])

    reset_to_example()
    with running():
        refresh_until_ann_has_her_edit(1, refresh)
        with open("config/people.txt", "w") as people:
            for _ in range(40):
                print("# more to come", file=people, flush=True)
                time.sleep(0.2)
                assert gets(ANN, WWW, "127.0.0.9")
            print(*example("people"), sep="\n", file=people)
        wait_until(lambda: gets(ANN, WWW, "127.0.0.1"), 10)


check_refreshed_branches(1)
check_refreshed_branches(0.2)
check_refreshed_section_and_then_slow_writer()
