#!/usr/bin/env python3
"""Runs the built server with many developers, records and branches, and asks it during slow loads."""
import os, re, shutil, time
from concurrent.futures import ThreadPoolExecutor
from client import ask, gets
from harness import running, sighup, wait_until, was_logged, write

DEVELOPERS, SITES, BRANCHES = 200, 100_000, 100_000


def send_early_sighup(server):
    """The data folder is made just before the first load."""
    while not os.path.exists("data") and server.poll() is None:
        time.sleep(0.001)
    sighup(server)


def listing():
    with open("data/previews.txt", encoding="utf-8") as lines:
        return {branch: name for name, branch in (line[:-1].split("\t") for line in lines)}


def laptop(n):
    return f"127.0.1.{n + 1}"


def check_developer(n):
    """Developer n overrides site n. The even ones are in a team that hides site 1000."""
    for site in range(n % 10, DEVELOPERS, 10):
        expected = laptop(n) if site == n else "10.0.0.1"
        assert gets(laptop(n), f"site{site}.acme.test", expected)
    hidden = "site1000.acme.test"
    assert gets(laptop(n), hidden, "10.0.0.1") if n % 2 else ask(laptop(n), hidden) == ["NXDOMAIN"]
    summary = ask(laptop(n), f"_why.site{n}.acme.test", "TXT")[2]
    assert summary == f"site{n}.acme.test comes from personal dev{n}, and hides shared"


def longest_wait_until(is_done):
    """Asks as a bystander all the while, and returns how long the slowest answer took."""
    longest, deadline = 0, time.monotonic() + 60
    while True:
        began = time.monotonic()
        assert began < deadline, "the reload never ended"
        was_done = is_done()
        assert gets("127.0.0.1", "site0.acme.test", "10.0.0.1")
        longest = max(longest, time.monotonic() - began)
        if was_done:
            return longest


FIRST_LINES = {
    "shared": "site0.acme.test A 10.0.0.1",
    "teams": "[web]",
    "people": f"[ann]\n$address {laptop(0)}\n$team web",
}


def write_records(file, lines):
    """Puts these in one of Ann's layers, and clears the others."""
    for other, first in FIRST_LINES.items():
        write(other, [first, *lines] if other == file else [first])


def ann_sees(name):
    return ask(laptop(0), name)[0] == "NOERROR"


def check_slow_reload(file):
    """Each of these lines is compared with hundreds of others, so they're slow to read."""
    with running():
        write_records(file, (f"slow A 1.1.{n % 500 // 250}.{n % 250}" for n in range(600_000)))
        longest = longest_wait_until(lambda: ann_sees("slow"))

    # A start reads the same files, and shows how long that takes on this machine.
    began = time.monotonic()
    with running():
        load_time = time.monotonic() - began
    assert longest < load_time / 2, f"a caller waited {longest:.2f} s of a {load_time:.2f} s load"


def check_oversized_reload(file):
    """Each of these names has over a hundred others above it, so 5 MB of them need about 400."""
    write_records(file, ["kept A 1.1.1.1"])
    with running(memory="128M"):
        write_records(file, (f"{'a.' * 118}t{n} A 1.1.1.1" for n in range(20_000)))
        longest_wait_until(lambda: was_logged("memory limit") or not ann_sees("kept"))
        assert ann_sees("kept"), "the load ignored the memory limit"

        write_records(file, ["mended A 1.1.1.1"])
        longest_wait_until(lambda: ann_sees("mended"))


os.mkdir("config")
sites = [f"site{n}.acme.test A 10.0.0.1" for n in range(SITES)]
write("shared", ["$zone acme.test", "$preview preview.test A 10.0.0.9", *sites])
write("teams", ["[even]", "site1000.acme.test HIDE"])
write("people", [
    f"[dev{n}]\n$address {laptop(n)}\n{'' if n % 2 else '$team even'}\nsite{n}.acme.test A {laptop(n)}"
    for n in range(DEVELOPERS)
])

# Half of these are cut to the same stem, which is the worst case for numbering them.
branches = [f"{'x' * 60}/{n}" if n % 2 else f"Fix/ÉTÉ_{n}" for n in range(BRANCHES)]
branches.append("y" * 8000)
write("branches", branches)

with running(while_starting=send_early_sighup):
    with ThreadPoolExecutor(16) as pool:
        list(pool.map(check_developer, range(DEVELOPERS)))

    before = listing()
    assert len(set(before.values())) == len(branches)
    legal = re.compile(r"(?=[^.]{1,63}\.)[a-z0-9]+(-[a-z0-9]+)*\.preview\.test")
    assert all(legal.fullmatch(name) for name in before.values())

    # The new branch comes first, and would like a name that's taken.
    write("branches", ["fix-ete-0", *reversed(branches)])
    wait_until(lambda: gets("127.0.0.1", "fix-ete-0-2.preview.test", "10.0.0.9"))

with running() as server:
    assert listing() == {**before, "fix-ete-0": "fix-ete-0-2.preview.test"}
    assert gets("127.0.0.1", before[branches[-1]], "10.0.0.9")

    server.terminate()
    assert server.wait(60) == 0

shutil.rmtree("data")
write("shared", sites[:1])
write("branches", [""])
for layer in FIRST_LINES:
    check_oversized_reload(layer)
    check_slow_reload(layer)
