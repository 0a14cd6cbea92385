#!/usr/bin/env python3
"""Runs the built server with less memory than its quota allows for."""
import sys

sys.dont_write_bytecode = True
from harness import NO_SPACE, PORT, STREAM, create_each, creating, finish, opening, refusal
from harness import run_checks, running_server
from ninep import ENDING, IO_SIZE, READ_ONLY, Client

LONG_NAME = "x" * 255


def repeat_until_refused(client, numbers, request):
    for n in numbers:
        if reason := refusal(client, request(n)):
            assert reason == NO_SPACE, reason
            return
    raise AssertionError("the server never ran short of memory")


def opens():
    client = Client(PORT, LONG_NAME)

    def open_root(n):
        client.wait(client.walk(0, n))
        return client.open(n, READ_ONLY)

    return client, open_root


def renames():
    client = create_each(Client(PORT), range(1, 65_536), 0o666)
    return client, lambda n: client.wstat(n, f"{n:0255}")


def run_out_of_memory_by(growth):
    with running_server(STET_MEMORY="200M"):
        client, request = growth()
        filler, waiter = creating("filler"), creating("pipe", STREAM)
        worker = opening("pipe", READ_ONLY)
        offsets = range(0, 1 << 30, IO_SIZE)
        repeat_until_refused(filler, offsets, lambda at: filler.write(1, bytes(IO_SIZE), at))

        # A full tree can still be opened and read.
        reader = opening("filler")
        assert reader.wait(reader.read(1)) == bytes(IO_SIZE)

        repeat_until_refused(client, range(1, 65_536), request)

        # A read can still wait in line, and be flushed.
        waiter.wait(waiter.flush(waiter.read(1)))

        # A pipe can still be ended.
        last_read = worker.read(1)
        finish(waiter, waiter.wstat(1, mode=ENDING | 0o666), waiter.clunk(1))
        assert worker.wait(last_read) == b""

        # And room can still be made.
        finish(filler, filler.wstat(1, length=0), filler.write(1, b"x"))


run_checks(run_out_of_memory_by, [renames, opens])
