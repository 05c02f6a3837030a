#!/usr/bin/env python3
"""Edits the example's files under the built server, and checks whom each mistake reaches."""
from contextlib import contextmanager
from client import ask, gets
from harness import (
    ANN, BOB, STRANGER, WWW, reset_to_example, running, sighup, starts, wait_until, was_logged, write,
)

API, NAV = "api.acme.test", "fix-nav.preview.acme.test"
SERVFAIL = ["SERVFAIL"]

ANNS = ["[ann]", f"$address {ANN}", "$team web", f"{WWW} A 127.0.0.1", ""]
BOBS = ["[bob]", f"$address {BOB}", "$team web"]
TYPO = f"{WWW} A 127.0.0.l"


def reload(server, people):
    write("people", people)
    sighup(server)


@contextmanager
def edited_example(people, logged, branches=None):
    """Starts from the example, and returns once the edit has put `logged` in the log."""
    reset_to_example()
    with running() as server:
        if branches:
            write("branches", branches)
        reload(server, people)
        wait_until(lambda: was_logged(logged))
        yield server


def why(caller, name=WWW):
    return ask(caller, f"_why.{name}", "TXT")[1:]


def told(developer, reason):
    return [f"you are {developer}, and your section has a mistake", reason]


def check_typo():
    def check_answers():
        assert gets(BOB, API, "10.3.3.3") and gets(BOB, WWW, "10.0.0.1")
        assert gets(BOB, NAV, "10.0.0.9")
        assert all(ask(ANN, name) == SERVFAIL for name in [API, WWW, NAV, "example.org"])
        assert why(ANN) == told("ann", "`127.0.0.l` isn't an IPv4 address")

    bobs = [*BOBS, f"{API} A 10.3.3.3"]
    with edited_example([*ANNS[:3], TYPO, *bobs], "people.txt:4: ", ["main", "fix/nav"]):
        check_answers()
    with running() as server:
        check_answers()
        reload(server, ANNS + bobs)
        wait_until(lambda: gets(ANN, WWW, "127.0.0.1"))


def check_two_mistakes():
    people = [*ANNS[:2], "$team wbe", *ANNS[3:], *BOBS, "note.acme.test TXT caf\udce9"]
    with edited_example(people, "people.txt:9: "):
        assert was_logged("people.txt:3: ")
        assert ask(ANN, WWW) == ask(BOB, WWW) == SERVFAIL and gets(STRANGER, WWW, "10.0.0.1")
        assert why(ANN) == told("ann", "teams.txt has no [wbe]")
        assert why(BOB) == told("bob", "this line isn't UTF-8")


def check_conflict():
    with edited_example(ANNS + BOBS, "reload: done") as server:
        before = why(BOB, API)
        reload(server, [*ANNS, f"{WWW} HIDE", *BOBS])
        wait_until(lambda: ask(ANN, API) == SERVFAIL)
        assert gets(BOB, API, "10.1.0.2") and why(BOB, API) == before


def check_long_mistake():
    with edited_example([*ANNS, f"{API} A {'x' * 5000}", *BOBS], "people.txt:6: "):
        greeting, reason = why(ANN, "x." * 118 + "test")
        assert greeting == "you are ann, and your section has a mistake"
        assert reason.endswith("xxx` isn't an IPv4 address")


def check_unreadable_address():
    people = [*ANNS, "[bob]", "$address 127.0.0.z", "$team web"]
    with edited_example(people, "people.txt:7: `127.0.0.z`"):
        assert gets(BOB, API, "10.0.0.2") and gets(ANN, API, "10.1.0.2")
    with running():
        assert gets(BOB, API, "10.0.0.2") and gets(ANN, API, "10.1.0.2")


def with_anns_address(written):
    return [ANNS[0], f"$address {written}", *ANNS[2:], *BOBS]


def check_comment_after_address(comment):
    def check_answers():
        assert ask(ANN, WWW) == SERVFAIL and gets(BOB, WWW, "10.0.0.1")
        assert why(ANN)[0] == "you are ann, and your section has a mistake"

    with edited_example(with_anns_address(ANN + comment), "people.txt:2: "):
        check_answers()
    with running():
        check_answers()


def check_more_after_address():
    with edited_example(with_anns_address(f"{ANN} {BOB}"), "people.txt:2: ") as server:
        assert ask(ANN, API) == SERVFAIL and gets(BOB, API, "10.1.0.2")
        reload(server, with_anns_address(f"{BOB} # desk"))
        wait_until(lambda: was_logged(f"{BOB} already belongs to ann"))
        assert ask(ANN, API) == SERVFAIL and gets(BOB, API, "10.1.0.2")
        reload(server, with_anns_address(f"{ANN}x # laptop"))
        wait_until(lambda: gets(ANN, API, "10.0.0.2"))


def check_where_an_address_ends(line, anns_answer, logged):
    with edited_example([ANNS[0], line, *ANNS[2:], *BOBS], logged):
        assert ask(ANN, WWW) == anns_answer and gets(BOB, API, "10.1.0.2")


def check_two_addresses():
    anns = ["[ann]", "$team web", f"$address {ANN}", "# her phone", "$address 127.0.0.4", ANNS[3]]
    with edited_example(anns + BOBS, "reload: done"):
        wait_until(lambda: gets("127.0.0.4", WWW, "127.0.0.1"))
        assert gets(ANN, WWW, "127.0.0.1")


def check_refused(people, logged):
    with edited_example(people, logged):
        assert gets(ANN, WWW, "127.0.0.1") and gets(BOB, WWW, "10.0.0.1")
    assert not starts()


check_typo()
check_two_mistakes()
check_conflict()
check_long_mistake()
check_unreadable_address()
for comment in [" # laptop", "#laptop", " # caf\udce9"]:
    check_comment_after_address(comment)
check_more_after_address()
check_where_an_address_ends(f"$address\t::ffff:{ANN}\t", ["NOERROR", f"{WWW} A 127.0.0.1"], "reload: done")
check_where_an_address_ends(f"$address ::ffff:{ANN}#x", SERVFAIL, "people.txt:2: ")
for line in [f"$address # {ANN}", f"$address#{ANN}"]:
    check_where_an_address_ends(line, ["NOERROR", f"{WWW} A 10.0.0.1"], "people.txt:2: ")
check_two_addresses()
for heading in ["#[bob]", "bob]"]:
    check_refused([*ANNS, heading, f"$address {BOB}"], "people.txt:7: this $address is apart")
check_refused([*ANNS[:2], f"$address {BOB}", "$team web", TYPO, *BOBS], "already belongs to ann")
