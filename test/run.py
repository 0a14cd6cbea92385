#!/usr/bin/env python3
"""Runs the built server over real sockets, at each of its limits."""
import contextlib
import os
import signal
import subprocess
import sys
from concurrent.futures import ThreadPoolExecutor

sys.dont_write_bytecode = True
from harness import ADDRESS, NO_SPACE, PORT, PROGRAM, STREAM, create_each, creating, finish
from harness import in_batches, names_in_root, open_each, opening, refusal, run_checks
from harness import running_server, wait_for_root
from ninep import IO_SIZE, READ_ONLY, READ_WRITE, REMOVE_ON_CLOSE, Client, entries


@contextlib.contextmanager
def paused(server):
    """Lets the server find a client's requests and its close together."""
    server.send_signal(signal.SIGSTOP)
    os.waitpid(server.pid, os.WUNTRACED)
    yield
    server.send_signal(signal.SIGCONT)


def exit_codes():
    def exit_code(*flags):
        return subprocess.run([PROGRAM, *flags], capture_output=True, timeout=60).returncode

    client = Client(PORT)
    assert exit_code() == 2
    assert exit_code("--listen", ADDRESS, "--max-files", "-1") == 2
    assert exit_code("--listen", ADDRESS) == 1
    client.wait(client.stat(0))


def stat_and_wstat():
    client = creating("old")
    finish(client, client.write(1, b"hello"), client.wstat(1, "né", 0o600, 2), client.wstat(1))
    assert entries(client.wait(client.stat(1))[2:]) == [("né", 0o600, 2)]
    client.wait(client.remove(1))


def largest_file():
    client = creating("large")
    offsets = range(0, 1 << 30, IO_SIZE)

    def block(offset):
        return offset.to_bytes(8, "little") * (IO_SIZE // 8)

    in_batches(client, offsets, lambda offset: [client.write(1, block(offset), offset)])
    assert refusal(client, client.write(1, b"x", 1 << 30)) == NO_SPACE
    for offset in offsets:
        assert client.wait(client.read(1, offset)) == block(offset)
    client.wait(client.remove(1))


def most_files_in_one_directory():
    clients = [Client(PORT), Client(PORT)]
    for client, numbers in zip(clients, [range(1, 50_001), range(50_001, 100_001)]):
        create_each(client, numbers, 0o666, REMOVE_ON_CLOSE, name=lambda n: f"{n:0255}")
    assert refusal(client, client.create(0, "one more")) == NO_SPACE
    assert names_in_root() == [f"{n:0255}" for n in range(1, 100_001)]
    clients[0].close()
    in_batches(client, numbers, lambda n: [client.remove(n)])


def close_with_many_full_pipes():
    numbers = range(1, 4001)
    owner = create_each(Client(PORT), numbers, STREAM, READ_WRITE | REMOVE_ON_CLOSE)
    in_batches(owner, numbers, lambda n: [owner.write(n, bytes(IO_SIZE))])
    other = open_each(Client(PORT), numbers)
    owner.close()
    wait_for_root([])
    for n in numbers:
        assert finish(other, other.read(n), other.read(n)) == [bytes(IO_SIZE), b""]


def most_handles():
    client = Client(PORT, "u" * 255)
    in_batches(client, range(1, 65_536), lambda n: [client.walk(0, n), client.open(n, READ_ONLY)])
    assert refusal(client, client.walk(0, 65_536)) == "Too many open files"


def most_waiting_reads():
    reader, writer = creating("pipe", STREAM), opening("pipe")
    tags = [reader.read(1, count=1) for _ in range(4096)]
    assert refusal(reader, reader.read(1)) == "too many waiting requests"
    for tag in tags[::2]:
        reader.wait(reader.flush(tag))
    data = bytes(n % 251 for n in range(4096))
    writer.wait(writer.write(1, data))
    assert b"".join(finish(reader, *tags[1::2], reader.read(1))) == data
    reader.wait(reader.remove(1))
    assert reader.replies == {}, "a flushed read was answered"


def most_waiting_writes():
    writer, reader = creating("pipe", STREAM), opening("pipe")
    blocks = [n.to_bytes(2, "little") * (IO_SIZE // 2) for n in range(257)]
    tags = [writer.write(1, block) for block in blocks]
    assert refusal(writer, writer.write(1, b"x")) == "too many waiting requests"
    assert finish(reader, *[reader.read(1) for _ in blocks]) == blocks
    finish(writer, *tags, writer.remove(1))


def many_clients_on_one_pipe():
    writer = creating("pipe", STREAM)
    readers = [opening("pipe") for _ in range(200)]
    tags = [reader.read(1, count=1) for reader in readers]
    for n in range(200):
        writer.wait(writer.write(1, bytes([n])))
    assert sorted(reader.wait(tag)[0] for reader, tag in zip(readers, tags)) == list(range(200))
    writer.wait(writer.remove(1))


def close_behind_a_last_request(server):
    writer, reader = creating("pipe", STREAM), opening("pipe")
    reader.read(1)
    reader.wait(reader.stat(1))

    with paused(server):
        writer.stat(1)
        reader.stat(1)
        reader.close()
        tag = writer.write(1, b"kept")
    writer.wait(tag)
    writer.wait(writer.write(1, b"!"))
    assert writer.wait(writer.read(1)) == b"kept!"
    writer.wait(writer.remove(1))


def close_behind_the_request_that_readies_a_read(server):
    stays, leaves = creating("pipe", STREAM), opening("pipe")
    leaves.wait(leaves.create(0, "present", how=REMOVE_ON_CLOSE))
    with paused(server):
        leaves.read(1)
        leaves.write(1, b"kept")
        leaves.close()
    wait_for_root(["pipe"])
    stays.wait(stays.write(1, b"!"))
    assert stays.wait(stays.read(1)) == b"kept!"
    stays.wait(stays.remove(1))


def flushes_race_with_writes():
    def read_to_end(reader):
        numbers = []
        while True:
            tag = reader.read(1, count=4)
            reader.wait(reader.flush(tag))
            if tag in reader.replies:
                data = reader.wait(tag)
                if not data:
                    return numbers
                numbers.append(int.from_bytes(data, "little"))
            assert reader.replies == {}, "a reply followed its flush's"

    writer = creating("pipe", STREAM)
    with ThreadPoolExecutor(3) as pool:
        results = pool.map(read_to_end, [opening("pipe") for _ in range(3)])
        try:
            for n in range(5000):
                writer.wait(writer.write(1, n.to_bytes(4, "little")))
        finally:
            writer.wait(writer.remove(1))
        shares = list(results)
    assert all(share == sorted(share) for share in shares)
    assert sorted(sum(shares, [])) == list(range(5000))


def run_and_check_root(check, *arguments):
    check(*arguments)
    assert names_in_root() == []


def main():
    with running_server() as server:
        run_checks(run_and_check_root, [
            exit_codes,
            stat_and_wstat,
            largest_file,
            most_files_in_one_directory,
            close_with_many_full_pipes,
            most_handles,
            most_waiting_reads,
            most_waiting_writes,
            many_clients_on_one_pipe,
            flushes_race_with_writes,
        ])
        run_checks(lambda check: run_and_check_root(check, server), [
            close_behind_a_last_request,
            close_behind_the_request_that_readies_a_read,
        ])


main()
