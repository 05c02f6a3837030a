"""What the scripts here use to start the built server and to query it."""
import os, shutil, socket, struct, subprocess, time
from contextlib import contextmanager
from pathlib import Path

PORT = int(os.environ["PORT"])
COMMAND = [os.environ["PROGRAM"], *f"--listen 127.0.0.1:{PORT} --config config --data data".split()]
A, TXT = 1, 16
EXAMPLE = Path(__file__).resolve().parent.parent / "example"


def ask(source, name, kind=A):
    """Returns the reply's code and the data of its records."""
    question = b"".join(bytes([len(label)]) + label.encode() for label in name.split("."))
    query = struct.pack(">6H", 7, 0x100, 1, 0, 0, 0) + question + struct.pack(">BHH", 0, kind, 1)
    with socket.socket(socket.AF_INET, socket.SOCK_DGRAM) as client:
        client.bind((source, 0))
        client.settimeout(60)
        client.sendto(query, ("127.0.0.1", PORT))
        reply = client.recv(65535)

    records, at = [], len(query)
    for _ in range(struct.unpack_from(">H", reply, 6)[0]):
        (size,) = struct.unpack_from(">H", reply, at + 10)
        data = reply[at + 12 : at + 12 + size]
        records.append(socket.inet_ntoa(data) if kind == A else data[1:].decode())
        at += 12 + size
    assert at == len(reply) <= 512
    assert not (name.startswith("_why.") and reply[2] & 2), "an explanation was truncated"
    return reply[3] & 15, records


def write(file, lines):
    with open("config/new", "w", encoding="utf-8", errors="surrogateescape") as out:
        out.writelines(line + "\n" for line in lines)
    os.rename("config/new", f"config/{file}.txt")


def example(file):
    return (EXAMPLE / f"{file}.txt").read_text(encoding="utf-8").splitlines()


def reset_to_example():
    for folder in ["config", "data"]:
        shutil.rmtree(folder, ignore_errors=True)
    shutil.copytree(EXAMPLE, "config")


def gets(caller, name, address):
    return ask(caller, name) == (0, [address])


def wait_until(is_done, seconds=60):
    deadline = time.monotonic() + seconds
    while not is_done():
        assert time.monotonic() < deadline, Path("log").read_text()
        time.sleep(0.02)


def start(while_starting=lambda server: None, options=(), **settings):
    server = subprocess.Popen([*COMMAND, *options], stdout=subprocess.PIPE, **settings)
    while_starting(server)
    assert server.stdout.readline().startswith(b"listening on "), f"it ended with {server.wait()}"
    return server


@contextmanager
def running(**settings):
    with start(**settings) as server:
        try:
            yield server
        finally:
            server.kill()


@contextmanager
def limited(memory, options=()):
    """Yields the server, or none if it refuses its files. Its log goes to the file `log`."""
    env = {**os.environ, "STET_MEMORY": memory}
    with open("log", "w") as log:
        server = subprocess.Popen([*COMMAND, *options], stdout=subprocess.PIPE, stderr=log, env=env)
    with server:
        try:
            if server.stdout.readline():
                yield server
            else:
                assert server.wait() == 2 and was_logged("memory limit"), Path("log").read_text()
                yield None
        finally:
            server.kill()


def was_logged(text):
    with open("log", encoding="utf-8") as log:
        return text in log.read()
