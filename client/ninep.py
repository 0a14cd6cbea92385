"""A small 9P2000 client, for trying the server out and for its tests."""
import itertools
import socket
import struct

VERSION, ATTACH, ERROR, FLUSH, WALK, OPEN, CREATE = 100, 104, 107, 108, 110, 112, 114
READ, WRITE, CLUNK, REMOVE, STAT, WSTAT = 116, 118, 120, 122, 124, 126
DIRECTORY, PIPE, MESSAGES, ENDING = 0x80000000, 0x00200000, 0x00100000, 0x00080000
READ_ONLY, WRITE_ONLY, READ_WRITE, REMOVE_ON_CLOSE = 0, 1, 2, 0x40
IO_SIZE = 65536


class Refused(Exception):
    pass


def counted(data):
    return struct.pack("<H", len(data)) + data


def entries(data):
    """Returns the name, mode and length of each entry in `data`, all of which must be whole."""
    found, at = [], 0
    while at < len(data):
        size, mode, length = struct.unpack_from("<H19xI8xQ", data, at)
        end, at, texts = at + 2 + size, at + 41, []
        for _ in range(4):
            (text_size,) = struct.unpack_from("<H", data, at)
            texts.append(data[at + 2 : at + 2 + text_size].decode())
            at += 2 + text_size
        assert at == end <= len(data), "part of an entry"
        found.append((texts[0], mode, length))
    return found


class Client:
    """Attaches with the root as fid 0. Each request returns its tag, to pass to `wait`."""

    def __init__(self, port, user="glenda"):
        self.socket = socket.create_connection(("127.0.0.1", port), timeout=60)
        self.socket.setsockopt(socket.IPPROTO_TCP, socket.TCP_NODELAY, 1)
        self.input = self.socket.makefile("rb")
        self.tags = itertools.chain([0xFFFF], itertools.cycle(range(0xFFFF)))
        self.replies = {}  # Those that have arrived, and that nobody has waited for yet.
        self.wait(self.send(VERSION, struct.pack("<I", IO_SIZE + 24) + counted(b"9P2000")))
        names = counted(user.encode()) + counted(b"")
        self.wait(self.send(ATTACH, struct.pack("<Ii", 0, -1) + names))

    def close(self):
        self.input.close()
        self.socket.close()

    def send(self, kind, fields):
        tag = next(self.tags)
        self.socket.sendall(struct.pack("<IBH", 7 + len(fields), kind, tag) + fields)
        return tag

    def wait(self, tag):
        """Returns a read's data, or the fields of any other reply."""
        while tag not in self.replies:
            size, kind, arrived = struct.unpack("<IBH", self.input.read(7))
            self.replies[arrived] = kind, self.input.read(size - 7)
        kind, fields = self.replies.pop(tag)
        if kind == ERROR:
            raise Refused(fields[2:].decode())
        return fields[4:] if kind == READ + 1 else fields

    def flush(self, old_tag):
        return self.send(FLUSH, struct.pack("<H", old_tag))

    def walk(self, fid, new_fid, *names):
        path = b"".join(counted(name.encode()) for name in names)
        return self.send(WALK, struct.pack("<IIH", fid, new_fid, len(names)) + path)

    def open(self, fid, how=READ_WRITE):
        return self.send(OPEN, struct.pack("<IB", fid, how))

    def create(self, fid, name, mode=0o666, how=READ_WRITE):
        fields = struct.pack("<I", fid) + counted(name.encode()) + struct.pack("<IB", mode, how)
        return self.send(CREATE, fields)

    def read(self, fid, offset=0, count=IO_SIZE):
        return self.send(READ, struct.pack("<IQI", fid, offset, count))

    def write(self, fid, data, offset=0):
        return self.send(WRITE, struct.pack("<IQI", fid, offset, len(data)) + data)

    def clunk(self, fid):
        return self.send(CLUNK, struct.pack("<I", fid))

    def remove(self, fid):
        return self.send(REMOVE, struct.pack("<I", fid))

    def stat(self, fid):
        return self.send(STAT, struct.pack("<I", fid))

    def wstat(self, fid, name="", mode=0xFFFFFFFF, length=-1):
        numbers = b"\xff" * 19 + struct.pack("<Iiiq", mode, -1, -1, length)
        entry = counted(numbers + counted(name.encode()) + counted(b"") * 3)
        return self.send(WSTAT, struct.pack("<I", fid) + counted(entry))
