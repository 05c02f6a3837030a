"""A stand-in for an upstream resolver, and a client that reads whole replies."""
import socket, struct, threading, time
from collections import namedtuple
from harness import PORT

TYPES = {"A": 1, "CNAME": 5, "MX": 15, "TXT": 16, "AAAA": 28, "ANY": 255}
TYPE_NAMES = {number: name for name, number in TYPES.items()}
FAMILIES = {"A": socket.AF_INET, "AAAA": socket.AF_INET6}
CODES = ["NOERROR", "FORMERR", "SERVFAIL", "NXDOMAIN", "NOTIMP", "REFUSED"]


def read_name(message, at):
    """Returns the name, and where it ends."""
    size = message[at]
    if size >= 0xC0:
        return read_name(message, (size - 0xC0) * 256 + message[at + 1])[0], at + 2
    if size == 0:
        return "", at + 1
    rest, end = read_name(message, at + 1 + size)
    return f"{message[at + 1 : at + 1 + size].decode()}.{rest}".rstrip("."), end


def put_name(message, name, places):
    """Compresses the name, if any end of it is in `places`."""
    while name and name not in places:
        places[name] = len(message)
        label, _, name = name.partition(".")
        message += bytes([len(label)]) + label.encode()
    message += struct.pack(">H", 0xC000 + places[name]) if name else b"\0"


def message_of(id, flags, name, kind, answers=(), others=(), ttls={}):
    message, places = bytearray(struct.pack(">6H", id, flags, 1, len(answers), 0, len(others))), {}
    put_name(message, name, places)
    message += struct.pack(">HH", TYPES[kind], 1)
    for owner, kind, *values in (line.split() for line in [*answers, *others]):
        put_name(message, owner, places)
        message += struct.pack(">HHIH", TYPES[kind], 1, ttls.get(owner, 300), 0)
        start = len(message)
        if kind in FAMILIES:
            message += socket.inet_pton(FAMILIES[kind], values[0])
        else:
            message += b"".join(struct.pack(">H", int(number)) for number in values[:-1])
            put_name(message, values[-1], places)
        struct.pack_into(">H", message, start - 2, len(message) - start)
    return bytes(message)


class Upstream:
    """`replies` gives the datagrams to send for a query. Names under slow get none."""

    def __init__(self, known, ttls={}):
        self.known, self.ttls, self.asked = known, ttls, []
        self.replies = lambda id, name, kind: [self.resolve(id, name, kind)]
        self.socket = socket.socket(socket.AF_INET, socket.SOCK_DGRAM)
        self.socket.bind(("127.0.0.1", 0))
        self.option = ["--upstream", f"127.0.0.1:{self.socket.getsockname()[1]}"]
        threading.Thread(target=self.serve, daemon=True).start()

    def serve(self):
        while True:
            query, self.sender = self.socket.recvfrom(65535)
            name, end = read_name(query, 12)
            self.asked.append(name)
            id, kind = int.from_bytes(query[:2], "big"), TYPE_NAMES[query[end + 1]]
            for reply in [] if ".slow." in name else self.replies(id, name, kind):
                self.socket.sendto(reply, self.sender)

    def lines(self, start):
        return [line for line in self.known if line.startswith(start)]

    def resolve(self, id, name, kind, flags=0x8180, extra=()):
        answers, last = [], name
        while aliases := self.lines(f"{last} CNAME "):
            answers, last = answers + aliases, aliases[0].split()[2]
        answers += [*self.lines(f"{last} {kind} "), *extra]
        code = 0 if self.lines(f"{last} ") else 3
        return message_of(id, flags | code, name, kind, answers, extra, self.ttls)


Reply = namedtuple("Reply", "lines flags size seconds")


def send(source, name, kind="A", edns=False, id=7):
    """Sends a query, and returns a function that waits for its reply."""
    query = message_of(id, 0x100, name, kind)
    if edns:
        query = query[:11] + b"\1" + query[12:] + struct.pack(">BHHIH", 0, 41, 4096, 0, 0)
    client = socket.socket(socket.AF_INET, socket.SOCK_DGRAM)
    client.bind((source, 0))
    client.settimeout(60)
    began = time.monotonic()
    client.sendto(query, ("127.0.0.1", PORT))

    def receive():
        with client:
            reply = client.recv(65535)
        end = len(query) - 11 * edns
        assert reply[:2] == query[:2] and reply[12:end] == query[12:end]
        return read_reply(reply, edns, time.monotonic() - began)

    return receive


def read_reply(reply, edns, seconds):
    """Its lines are its code and then its records."""
    _, flags, _, count, *others = struct.unpack_from(">6H", reply)
    lines, at = [CODES[flags & 15]], read_name(reply, 12)[1] + 4
    for _ in range(count):
        owner, at = read_name(reply, at)
        number, _, ttl, size = struct.unpack_from(">HHIH", reply, at)
        kind, start, at = TYPE_NAMES[number], at + 10, at + 10 + size
        assert ttl == 5
        if kind == "TXT":
            lines.append(reply[start + 1 : at].decode())
        elif kind in FAMILIES:
            lines.append(f"{owner} {kind} {socket.inet_ntop(FAMILIES[kind], reply[start:at])}")
        elif kind == "MX":
            lines.append(f"{owner} MX {reply[start + 1]} {read_name(reply, start + 2)[0]}")
        else:
            lines.append(f"{owner} CNAME {read_name(reply, start)[0]}")
    assert others == [0, edns] and len(reply) == at + 11 * edns
    return Reply(lines, flags, len(reply), seconds)
