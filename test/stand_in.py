"""A stand-in for an upstream resolver."""
import socket, threading
from client import TYPE_NAMES, message_of, read_name


class Upstream:
    """`replies` gives the datagrams to send for a query. Names under slow get none."""

    def __init__(self, known, ttls={}):
        self.known, self.ttls, self.asked = known, ttls, []
        self.replies = lambda id, name, kind: [self.resolve(id, name, kind)]
        self.socket = socket.socket(socket.AF_INET, socket.SOCK_DGRAM)
        self.socket.bind(("127.0.0.1", 0))
        self.address = f"127.0.0.1:{self.socket.getsockname()[1]}"
        threading.Thread(target=self.serve, daemon=True).start()

    def serve(self):
        while True:
            query, self.sender = self.socket.recvfrom(65535)
            name, end = read_name(query, 12)
            self.asked.append(name)
            id, kind = int.from_bytes(query[:2], "big"), TYPE_NAMES[query[end + 1]]
            for reply in [] if ".slow." in name else self.replies(id, name, kind):
                self.socket.sendto(reply, self.sender)

    def lines(self, start):
        return [line for line in self.known if line.startswith(start)]

    def resolve(self, id, name, kind, flags=0x8180, extra=()):
        answers, last = [], name
        while aliases := self.lines(f"{last} CNAME "):
            answers, last = answers + aliases, aliases[0].split()[2]
        answers += [*self.lines(f"{last} {kind} "), *extra]
        code = 0 if self.lines(f"{last} ") else 3
        return message_of(id, flags | code, name, kind, answers, extra, self.ttls)
