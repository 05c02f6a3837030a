"""What the scripts here use to write the built server's files, and to run it."""
import os, resource, shutil, signal, subprocess, time
from contextlib import contextmanager
from pathlib import Path
from client import PORT, gets

EXAMPLE = Path(__file__).resolve().parent.parent / "example"
FILES = ["shared", "teams", "people", "branches"]
ANN, BOB, STRANGER = "127.0.0.2", "127.0.0.3", "127.0.0.9"
WWW = "www.acme.test"


def example(file):
    return (EXAMPLE / f"{file}.txt").read_text(encoding="utf-8").splitlines()


def write(file, lines):
    """Replaces the file by a rename."""
    with open("config/new", "w", encoding="utf-8", errors="surrogateescape") as out:
        out.writelines(line + "\n" for line in lines)
    os.rename("config/new", f"config/{file}.txt")


def write_example(file, more_lines=()):
    write(file, [*example(file), *more_lines])


def reset_to_example(**more_lines):
    """Removes the saved data too. Each keyword names a file, and gives lines to add to it."""
    for folder in ["config", "data"]:
        shutil.rmtree(folder, ignore_errors=True)
    os.mkdir("config")
    for file in FILES:
        write_example(file, more_lines.get(file, []))


def record(number):
    return f"h{number}.acme.test A 10.0.0.1"


def records(count):
    return map(record, range(count))


def people_with(caller, address, name=WWW):
    """The example's people.txt, where Ann's override is changed or Bob is given one."""
    line = f"{name}  A  {address}"
    if caller == BOB:
        return [*example("people"), line]
    return [line if old.startswith(WWW) else old for old in example("people")]


class Refused(Exception):
    """The server wouldn't start on its files, and exited with code 2."""


class TooLarge(Refused):
    """It gave the memory limit as the reason."""


@contextmanager
def running(upstream=None, memory=None, open_files=None, while_starting=lambda server: None):
    """Yields the server once it's listening, and kills it at the end. Each run has a new log."""
    command = [os.environ["PROGRAM"], *f"--listen 127.0.0.1:{PORT} --config config --data data".split()]
    command += ["--upstream", upstream.address] if upstream else []
    env = {**os.environ, "STET_MEMORY": memory} if memory else None
    limit_files = open_files and (lambda: resource.setrlimit(resource.RLIMIT_NOFILE, (open_files, open_files)))
    with open("log", "w") as out:
        server = subprocess.Popen(command, stdout=subprocess.PIPE, stderr=out, env=env, preexec_fn=limit_files)
    with server:
        try:
            while_starting(server)
            if not server.stdout.readline().startswith(b"listening on "):
                assert server.wait(60) == 2, log()
                raise (TooLarge if was_logged("memory limit") else Refused)(log())
            yield server
        finally:
            server.kill()


def starts(memory=None):
    """Under a memory limit, a refusal for any other reason is an error."""
    try:
        with running(memory=memory):
            return True
    except TooLarge if memory else Refused:
        return False


def sighup(server):
    server.send_signal(signal.SIGHUP)


def log():
    return Path("log").read_text(encoding="utf-8")


def was_logged(text):
    return text in log()


def wait_until(is_done, seconds=60):
    deadline = time.monotonic() + seconds
    while not is_done():
        assert time.monotonic() < deadline, log()
        time.sleep(0.02)


def check_edit_loads(caller, address, name=WWW, server=None, seconds=20):
    """If it's given the server, it sends a SIGHUP, and doesn't wait for the edit to be noticed."""
    write("people", people_with(caller, address, name))
    if server:
        sighup(server)
    wait_until(lambda: gets(caller, name, address), seconds)
