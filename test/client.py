"""The scripts' DNS client, which shares no code with the server."""
import os, socket, struct, time
from collections import namedtuple

PORT = int(os.environ["PORT"])
AUTHORITATIVE, TRUNCATED, RECURSION = 0x400, 0x200, 0x80
TYPES = {"A": 1, "CNAME": 5, "MX": 15, "TXT": 16, "AAAA": 28, "ANY": 255}
TYPE_NAMES = {number: name for name, number in TYPES.items()}
FAMILIES = {"A": socket.AF_INET, "AAAA": socket.AF_INET6}
CODES = ["NOERROR", "FORMERR", "SERVFAIL", "NXDOMAIN", "NOTIMP", "REFUSED"]


def read_name(message, at):
    """Returns the name, and where it ends."""
    size = message[at]
    if size >= 0xC0:
        return read_name(message, (size - 0xC0) * 256 + message[at + 1])[0], at + 2
    if size == 0:
        return "", at + 1
    rest, end = read_name(message, at + 1 + size)
    return f"{message[at + 1 : at + 1 + size].decode()}.{rest}".rstrip("."), end


def put_name(message, name, places):
    """Compresses the name, if any end of it is in `places`."""
    while name and name not in places:
        places[name] = len(message)
        label, _, name = name.partition(".")
        message += bytes([len(label)]) + label.encode()
    message += struct.pack(">H", 0xC000 + places[name]) if name else b"\0"


def message_of(id, flags, name, kind, answers=(), others=(), ttls={}):
    message, places = bytearray(struct.pack(">6H", id, flags, 1, len(answers), 0, len(others))), {}
    put_name(message, name, places)
    message += struct.pack(">HH", TYPES[kind], 1)
    for owner, kind, *values in (line.split() for line in [*answers, *others]):
        put_name(message, owner, places)
        message += struct.pack(">HHIH", TYPES[kind], 1, ttls.get(owner, 300), 0)
        start = len(message)
        if kind in FAMILIES:
            message += socket.inet_pton(FAMILIES[kind], values[0])
        else:
            message += b"".join(struct.pack(">H", int(number)) for number in values[:-1])
            put_name(message, values[-1], places)
        struct.pack_into(">H", message, start - 2, len(message) - start)
    return bytes(message)


Reply = namedtuple("Reply", "lines flags size seconds")


def send(caller, name, kind="A", edns=False, id=7):
    """Sends a query, and returns a function that waits for its reply."""
    query = message_of(id, 0x100, name, kind)
    if edns:
        query = query[:11] + b"\1" + query[12:] + struct.pack(">BHHIH", 0, 41, 4096, 0, 0)
    client = socket.socket(socket.AF_INET, socket.SOCK_DGRAM)
    client.bind((caller, 0))
    client.settimeout(60)
    began = time.monotonic()
    client.sendto(query, ("127.0.0.1", PORT))

    def receive():
        with client:
            reply = client.recv(65535)
        end = len(query) - 11 * edns
        assert reply[:2] == query[:2] and reply[12:end] == query[12:end]
        assert len(reply) <= (4096 if edns else 512)
        assert not (name.startswith("_why.") and reply[2] & 2), "an explanation was truncated"
        return read_reply(reply, edns, time.monotonic() - began)

    return receive


def read_reply(reply, edns, seconds):
    """Its lines are its code and then its records."""
    _, flags, _, count, *others = struct.unpack_from(">6H", reply)
    lines, at = [CODES[flags & 15]], read_name(reply, 12)[1] + 4
    for _ in range(count):
        owner, at = read_name(reply, at)
        number, _, ttl, size = struct.unpack_from(">HHIH", reply, at)
        kind, start, at = TYPE_NAMES[number], at + 10, at + 10 + size
        assert ttl == 5
        if kind == "TXT":
            lines.append(reply[start + 1 : at].decode())
        elif kind in FAMILIES:
            lines.append(f"{owner} {kind} {socket.inet_ntop(FAMILIES[kind], reply[start:at])}")
        elif kind == "MX":
            lines.append(f"{owner} MX {reply[start + 1]} {read_name(reply, start + 2)[0]}")
        else:
            lines.append(f"{owner} CNAME {read_name(reply, start)[0]}")
    assert others == [0, edns] and len(reply) == at + 11 * edns
    return Reply(lines, flags, len(reply), seconds)


def ask(caller, name, kind="A", edns=False):
    return send(caller, name, kind, edns)().lines


def gets(caller, name, address):
    return ask(caller, name) == ["NOERROR", f"{name} A {address}"]
