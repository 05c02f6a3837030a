#!/usr/bin/env python3
"""Replaces the built server's files in awkward ways, and checks which edits take effect."""
import os, shutil, time
from contextlib import contextmanager
from pathlib import Path
from client import ask, gets
from harness import (
    ANN, FILES, WWW, check_edit_loads, example, people_with, reset_to_example, running, sighup, starts,
    wait_until, was_logged, write, write_example,
)

SOON = 10


def copy_with_edit(folder, anns_laptop="127.0.0.9"):
    """Only the contents of the copy's people.txt differ, and not its size or its time."""
    shutil.copytree("config", folder)
    Path(folder, "people.txt").write_text("".join(f"{line}\n" for line in people_with(ANN, anns_laptop)))
    shutil.copystat("config/people.txt", f"{folder}/people.txt")


def link(path, target):
    os.symlink(target, "config/new")
    os.rename("config/new", path)


def check_same_size_and_time():
    reset_to_example()
    copy_with_edit("same")
    with running():
        os.rename("same/people.txt", "config/people.txt")
        wait_until(lambda: gets(ANN, WWW, "127.0.0.9"), SOON)


def check_folder_is_replaced():
    reset_to_example()
    copy_with_edit("next")
    with running():
        os.rename("config", "previous")
        os.rename("next", "config")
        wait_until(lambda: gets(ANN, WWW, "127.0.0.9"), SOON)


@contextmanager
def running_on_links():
    """Each file is a link into `current`, which is a link to the folder `first`."""
    reset_to_example()
    copy_with_edit("first", "127.0.0.1")
    copy_with_edit("second")
    for folder in ["first", "second"]:
        os.rename(folder, f"config/{folder}")
    link("config/current", "first")
    for file in FILES:
        link(f"config/{file}.txt", f"current/{file}.txt")
    with running():
        assert gets(ANN, WWW, "127.0.0.1")
        yield


def check_linked_folder_is_replaced():
    with running_on_links():
        link("config/current", "second")
        wait_until(lambda: gets(ANN, WWW, "127.0.0.9"), SOON)


def check_link_out_of_the_folder():
    with running_on_links():
        os.rename("config/second", "outside")
        link("config/people.txt", "../outside/people.txt")
        wait_until(lambda: was_logged("reload: failed"), SOON)
        assert gets(ANN, WWW, "127.0.0.1")
    assert not starts()


def check_mistake_during_refreshes():
    def refresh_and_get(address):
        write_example("branches")
        time.sleep(0.5)
        return gets(ANN, WWW, address)

    reset_to_example()
    with running():
        write("teams", ["[web"])
        write("people", people_with(ANN, "127.0.0.9"))
        assert all(refresh_and_get("127.0.0.1") for _ in range(18))
        assert was_logged("teams.txt:1")
        write_example("teams")
        wait_until(lambda: refresh_and_get("127.0.0.9"), SOON)


def check_empty_list():
    reset_to_example()
    with running() as server:
        write("branches", [])
        write("people", people_with(ANN, "127.0.0.9"))
        sighup(server)
        wait_until(lambda: was_logged("is empty"), SOON)
        assert gets(ANN, WWW, "127.0.0.1")
    with running():
        assert gets(ANN, WWW, "127.0.0.9") and ask(ANN, "main.preview.acme.test") == ["NXDOMAIN"]
        check_edit_loads(ANN, "127.0.0.8", seconds=SOON)


def check_listing_is_blocked():
    listing = Path("data/previews.txt")
    reset_to_example()
    with running() as server:
        listing.unlink()
        (listing / "in the way").mkdir(parents=True)
        write_example("branches", ["new"])
        wait_until(lambda: gets(ANN, "new.preview.acme.test", "10.0.0.9"), SOON)
        wait_until(lambda: was_logged("the list of preview names wasn't updated"), SOON)
        shutil.rmtree(listing)
        sighup(server)
        wait_until(listing.is_file, SOON)
        assert [line.split("\t")[1] for line in listing.read_text().splitlines()] == [*example("branches"), "new"]


check_same_size_and_time()
check_folder_is_replaced()
check_linked_folder_is_replaced()
check_link_out_of_the_folder()
check_mistake_during_refreshes()
check_empty_list()
check_listing_is_blocked()
