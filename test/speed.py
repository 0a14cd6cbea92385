#!/usr/bin/env python3
"""Checks that the built server's requests take at most twice as long when it holds much more."""
import statistics
import sys
import time

sys.dont_write_bytecode = True
from harness import creating, finish, in_batches, running_server
from ninep import IO_SIZE

MIB = 1 << 20
ROUNDS = 10


def seconds_for(count, step):
    started = time.perf_counter()
    for _ in range(count):
        step()
    return (time.perf_counter() - started) / count


def compare(measure, small, large):
    """`measure` returns a time for each kind of work. The sizes take turns, and the median ratio
    counts, so that a busy moment on the machine doesn't."""
    rounds = [(measure(small), measure(large)) for _ in range(ROUNDS)]
    too_slow = []
    for work in rounds[0][0]:
        ratio = statistics.median(slow[work] / fast[work] for fast, slow in rounds)
        micros = 1e6 * statistics.median(fast[work] for fast, _ in rounds)
        print(f"  {work}: {micros:.0f} us, and then {ratio:.2f} times that", flush=True)
        if ratio > 2:
            too_slow.append(work)
    assert not too_slow, too_slow


def filled(name, size):
    client = creating(name)
    in_batches(client, range(0, size, IO_SIZE), lambda at: [client.write(1, b"x" * IO_SIZE, at)])
    return client


def large_file():
    clients = {size: filled(f"{size}", size) for size in [MIB, 1000 * MIB]}

    def measure(size):
        client = clients[size]

        def write_and_cut():
            client.wait(client.write(1, b"y" * 100, size))
            client.wait(client.wstat(1, length=size))

        return {"write 100 bytes and cut them off": seconds_for(500, write_and_cut)}

    compare(measure, *clients)
    for size, client in clients.items():
        client.wait(client.wstat(1, length=size + 100))
        assert finish(client, client.read(1, size - 1), client.remove(1))[0] == b"x" + bytes(100)


for check in [large_file]:
    with running_server():
        print(check.__name__, flush=True)
        check()
