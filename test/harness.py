"""What the scripts here use to start the built server and to edit its files."""
import os, shutil, subprocess, time
from contextlib import contextmanager
from pathlib import Path
from client import PORT

COMMAND = [os.environ["PROGRAM"], *f"--listen 127.0.0.1:{PORT} --config config --data data".split()]
EXAMPLE = Path(__file__).resolve().parent.parent / "example"


def write(file, lines):
    with open("config/new", "w", encoding="utf-8", errors="surrogateescape") as out:
        out.writelines(line + "\n" for line in lines)
    os.rename("config/new", f"config/{file}.txt")


def example(file):
    return (EXAMPLE / f"{file}.txt").read_text(encoding="utf-8").splitlines()


def reset_to_example():
    for folder in ["config", "data"]:
        shutil.rmtree(folder, ignore_errors=True)
    shutil.copytree(EXAMPLE, "config")


def wait_until(is_done, seconds=60):
    deadline = time.monotonic() + seconds
    while not is_done():
        assert time.monotonic() < deadline, Path("log").read_text()
        time.sleep(0.02)


def start(while_starting=lambda server: None, options=(), **settings):
    server = subprocess.Popen([*COMMAND, *options], stdout=subprocess.PIPE, **settings)
    while_starting(server)
    assert server.stdout.readline().startswith(b"listening on "), f"it ended with {server.wait()}"
    return server


@contextmanager
def running(**settings):
    with start(**settings) as server:
        try:
            yield server
        finally:
            server.kill()


@contextmanager
def limited(memory, options=()):
    """Yields the server, or none if it refuses its files. Its log goes to the file `log`."""
    env = {**os.environ, "STET_MEMORY": memory}
    with open("log", "w") as log:
        server = subprocess.Popen([*COMMAND, *options], stdout=subprocess.PIPE, stderr=log, env=env)
    with server:
        try:
            if server.stdout.readline():
                yield server
            else:
                assert server.wait() == 2 and was_logged("memory limit"), Path("log").read_text()
                yield None
        finally:
            server.kill()


def was_logged(text):
    with open("log", encoding="utf-8") as log:
        return text in log.read()
