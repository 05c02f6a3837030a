#!/usr/bin/env python3
"""Replaces the built server's files in awkward ways, and checks which edits take effect."""
import os, shutil, signal, subprocess, time
from contextlib import contextmanager
from pathlib import Path
from client import ask, gets
from harness import COMMAND, example, reset_to_example, running, wait_until, was_logged, write

ANN, WWW = "127.0.0.2", "www.acme.test"
FILES = ["shared.txt", "teams.txt", "people.txt", "branches.txt"]
SOON = 10


@contextmanager
def serving():
    with open("log", "w") as log, running(stderr=log) as server:
        yield server


def people_with(anns_laptop):
    return [line.replace("127.0.0.1", anns_laptop) for line in example("people")]


def copy_with_edit(folder, anns_laptop="127.0.0.9"):
    """Only the contents of the copy's people.txt differ, and not its size or its time."""
    shutil.copytree("config", folder)
    Path(folder, "people.txt").write_text("".join(f"{line}\n" for line in people_with(anns_laptop)))
    shutil.copystat("config/people.txt", f"{folder}/people.txt")


def link(path, target):
    os.symlink(target, "config/new")
    os.rename("config/new", path)


def check_same_size_and_time():
    reset_to_example()
    copy_with_edit("same")
    with serving():
        os.rename("same/people.txt", "config/people.txt")
        wait_until(lambda: gets(ANN, WWW, "127.0.0.9"), SOON)


def check_folder_is_replaced():
    reset_to_example()
    copy_with_edit("next")
    with serving():
        os.rename("config", "previous")
        os.rename("next", "config")
        wait_until(lambda: gets(ANN, WWW, "127.0.0.9"), SOON)


@contextmanager
def serving_links():
    """Each file is a link into `current`, which is a link to the folder `first`."""
    reset_to_example()
    copy_with_edit("first", "127.0.0.1")
    copy_with_edit("second")
    for folder in ["first", "second"]:
        os.rename(folder, f"config/{folder}")
    link("config/current", "first")
    for file in FILES:
        link(f"config/{file}", f"current/{file}")
    with serving():
        assert gets(ANN, WWW, "127.0.0.1")
        yield


def check_linked_folder_is_replaced():
    with serving_links():
        link("config/current", "second")
        wait_until(lambda: gets(ANN, WWW, "127.0.0.9"), SOON)


def check_link_out_of_the_folder():
    with serving_links():
        os.rename("config/second", "outside")
        link("config/people.txt", "../outside/people.txt")
        wait_until(lambda: was_logged("reload: failed"), SOON)
        assert gets(ANN, WWW, "127.0.0.1")
    assert subprocess.run(COMMAND, timeout=60).returncode == 2


def check_mistake_during_refreshes():
    def refresh_and_get(address):
        write("branches", example("branches"))
        time.sleep(0.5)
        return gets(ANN, WWW, address)

    reset_to_example()
    with serving():
        write("teams", ["[web"])
        write("people", people_with("127.0.0.9"))
        assert all(refresh_and_get("127.0.0.1") for _ in range(18))
        assert was_logged("teams.txt:1")
        write("teams", example("teams"))
        wait_until(lambda: refresh_and_get("127.0.0.9"), SOON)


def check_empty_list():
    reset_to_example()
    with serving() as server:
        write("branches", [])
        write("people", people_with("127.0.0.9"))
        server.send_signal(signal.SIGHUP)
        wait_until(lambda: was_logged("is empty"), SOON)
        assert gets(ANN, WWW, "127.0.0.1")
    with serving():
        assert gets(ANN, WWW, "127.0.0.9") and ask(ANN, "main.preview.acme.test") == ["NXDOMAIN"]
        write("people", people_with("127.0.0.8"))
        wait_until(lambda: gets(ANN, WWW, "127.0.0.8"), SOON)


def check_listing_is_blocked():
    listing = Path("data/previews.txt")
    reset_to_example()
    with serving() as server:
        listing.unlink()
        (listing / "in the way").mkdir(parents=True)
        write("branches", [*example("branches"), "new"])
        wait_until(lambda: gets(ANN, "new.preview.acme.test", "10.0.0.9"), SOON)
        wait_until(lambda: was_logged("the list of preview names wasn't updated"), SOON)
        shutil.rmtree(listing)
        server.send_signal(signal.SIGHUP)
        wait_until(listing.is_file, SOON)
        assert [line.split("\t")[1] for line in listing.read_text().splitlines()] == [*example("branches"), "new"]


check_same_size_and_time()
check_folder_is_replaced()
check_linked_folder_is_replaced()
check_link_out_of_the_folder()
check_mistake_during_refreshes()
check_empty_list()
check_listing_is_blocked()
