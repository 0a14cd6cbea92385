#!/usr/bin/env python3
"""Checks that the built server's requests take about as long when it holds much more."""
import collections
import itertools
import random
import resource
import statistics
import sys
import time

sys.dont_write_bytecode = True
from harness import ENDING_QUEUE, PORT, QUEUE, create_each, creating, finish, in_batches, open_each
from harness import opening, run_checks, running_server, waiting_read
from ninep import IO_SIZE, READ_ONLY, READ_WRITE, WRITE_ONLY, Client

MIB, QUOTA = 1 << 20, 1 << 40
JOB = b"j" * 100
PIPES = range(10, 10 + 4096)  # These are their fids, and their names.
FEW, CROWD = 4, 8000  # How many connections wait at a pipe.


def seconds_for(count, step):
    started = time.perf_counter()
    for _ in range(count):
        step()
    return (time.perf_counter() - started) / count


class Batch(Client):
    """Holds a client's requests, so that they can be sent all at once."""

    def __init__(self):
        self.socket, self.held = self, b""
        self.tags = itertools.count(1000)  # A call that the client has waiting has a lower one.

    def sendall(self, request):
        self.held += request


def seconds_in_a_batch(client, requests):
    """Times `requests` as one of 20 sets, since round trips would hide a few microseconds."""
    batch = Batch()
    tags = [tag for _ in range(20) for tag in requests(batch)]
    started = time.perf_counter()
    client.socket.sendall(batch.held)
    finish(client, *tags)
    return (time.perf_counter() - started) / 20


def compare(measure, small, large, limit=2, round_count=7):
    """`measure` returns a time for each kind of work. The sizes take turns, and the median ratio
    counts, so that a busy moment on the machine doesn't."""
    rounds = [(measure(small), measure(large)) for _ in range(round_count)]
    too_slow = []
    for work in rounds[0][0]:
        ratio = statistics.median(slow[work] / fast[work] for fast, slow in rounds)
        micros = 1e6 * statistics.median(fast[work] for fast, _ in rounds)
        print(f"  {work}: {micros:.0f} us, and then {ratio:.2f} times that", flush=True)
        if ratio > limit:
            too_slow.append(work)
    assert not too_slow, too_slow


def filled(name, size):
    client = creating(name)
    in_batches(client, range(0, size, IO_SIZE), lambda at: [client.write(1, b"x" * IO_SIZE, at)])
    return client


def large_file():
    clients = {size: filled(f"{size}", size) for size in [MIB, 1000 * MIB]}

    def measure(size):
        client = clients[size]

        def write_and_cut(data, gap=0):
            client.wait(client.write(1, data, size + gap))
            client.wait(client.wstat(1, length=size))

        def cut_and_write(count):
            client.wait(client.wstat(1, length=size - count))
            client.wait(client.write(1, b"x" * count, size - count))

        def pad_and_cut():
            finish(client, client.wstat(1, length=size + IO_SIZE), client.wstat(1, length=size))

        steps = {
            "write 100 bytes and cut them off": lambda: write_and_cut(b"y" * 100),
            "the same past a hole": lambda: write_and_cut(b"y" * 100, gap=IO_SIZE),
            "cut off a byte and write it again": lambda: cut_and_write(1),
            "the same for 64 KiB": lambda: cut_and_write(IO_SIZE),
            "add a hole and cut it off": pad_and_cut,
            "overwrite": lambda: client.wait(client.write(1, b"x" * 100, size // 2)),
            "read": lambda: client.wait(client.read(1, size // 2, 100)),
            "stat": lambda: client.wait(client.stat(1)),
        }
        return {work: seconds_for(500, step) for work, step in steps.items()}

    compare(measure, *clients)
    for size, client in clients.items():
        client.wait(client.wstat(1, length=size + 100))
        assert finish(client, client.read(1, size - 1), client.remove(1))[0] == b"x" + bytes(100)


def file_of_holes():
    client = creating("holes")

    def write_and_cut(size):
        client.wait(client.write(1, b"y", size - 1))
        client.wait(client.wstat(1, length=0))

    compare(lambda size: {"cut": seconds_for(500, lambda: write_and_cut(size))}, MIB, QUOTA)


def reads_on_quiet_pipes():
    create_each(Client(PORT), PIPES, QUEUE).close()
    creating("file").close()

    def measure(count):
        client = open_each(Client(PORT), PIPES)
        for fid in PIPES[:count]:
            client.read(fid)
        finish(client, client.walk(0, 1, "file"), client.open(1))
        seconds = seconds_for(1000, lambda: client.wait(client.write(1, JOB)))
        client.close()
        return {"write to a file": seconds}

    compare(measure, 0, 4096)


def watching_many_pipes():
    writer, choices = create_each(Client(PORT), PIPES, QUEUE), random.Random(1)

    def measure(count):
        watcher, fids = open_each(Client(PORT), PIPES), PIPES[:count]
        reads = {fid: watcher.read(fid) for fid in fids}
        watcher.wait(watcher.stat(0))

        def event():
            fid = choices.choice(fids)
            writer.wait(writer.write(fid, JOB))
            assert watcher.wait(reads[fid]) == JOB
            reads[fid] = watcher.read(fid)

        seconds = seconds_for(1000, event)
        in_batches(watcher, fids, lambda fid: [watcher.flush(reads[fid])])
        watcher.close()
        return {"an event": seconds}

    compare(measure, 16, 4096)


def pool_of_workers(count):
    """Returns a producer, and the reads that four workers have sent in turns, oldest first."""
    producer = creating("jobs", QUEUE)
    workers = [opening("jobs", READ_ONLY) for _ in range(4)]
    return producer, collections.deque((each, waiting_read(each)) for each in workers * count)


def jobs_for_many_reads():
    def measure(count):
        (producer, reads), seconds = pool_of_workers(count), 0
        for _ in range(100):
            served, started = [reads.popleft() for _ in range(16)], time.perf_counter()
            finish(producer, *[producer.write(1, JOB) for _ in served])
            assert all(worker.wait(tag) == JOB for worker, tag in served)
            seconds += time.perf_counter() - started
            reads.extend((worker, waiting_read(worker)) for worker, _ in served)
        for worker, _ in served:
            worker.close()
        producer.wait(producer.remove(1))
        return {"a job": seconds / 1600}

    compare(measure, 16, 4096)


def ending_many_reads():
    def measure(count):
        producer, reads = pool_of_workers(count)
        producer.wait(producer.wstat(1, mode=ENDING_QUEUE))
        started = time.perf_counter()
        finish(producer, producer.walk(0, 2, "jobs"), producer.clunk(1))
        assert all(worker.wait(tag) == b"" for worker, tag in reads)
        seconds = time.perf_counter() - started
        producer.wait(producer.remove(2))
        return {"an empty reply": seconds / len(reads)}

    compare(measure, 256, 4096)


def times_of_other_requests(client):
    """Fid 1 is a file, fid 2 is a pipe with no call waiting, and others may wait on PIPES."""

    def open_and_clunk(name):
        finish(client, client.walk(0, 3, name), client.open(3), client.clunk(3))

    steps = {
        "stat": lambda: client.wait(client.stat(1)),
        "write and read a file": lambda: finish(client, client.write(1, JOB), client.read(1)),
        "open and clunk a file": lambda: open_and_clunk("file"),
        "open and clunk a pipe that has calls": lambda: open_and_clunk(f"{PIPES[0]}"),
        "flush nothing": lambda: client.wait(client.flush(0xFFFF)),
        "wait and flush": lambda: client.wait(client.flush(client.read(2))),
        "write and read a pipe": lambda: finish(client, client.write(2, JOB), client.read(2)),
        "wait and be answered": lambda: finish(client, client.read(2), client.write(2, JOB)),
    }
    return {work: seconds_for(300, step) for work, step in steps.items()}


def requests_beside_waiting_calls():
    owner = create_each(Client(PORT), PIPES, QUEUE)
    finish(owner, owner.walk(0, 1), owner.create(1, "file"))
    finish(owner, owner.walk(0, 2), owner.create(2, "pipe", QUEUE))

    def measure(count, start_call):
        client = open_each(Client(PORT), PIPES)
        for fid, name in [(1, "file"), (2, "pipe")]:
            finish(client, client.walk(0, fid, name), client.open(fid))
        for fid in PIPES[:count]:
            start_call(client, fid)
        client.wait(client.stat(0))
        times = times_of_other_requests(client)
        assert client.replies == {}, "a call didn't wait"
        client.close()
        return times

    def compare_beside(calls, start_call):
        print(f" {calls}")
        compare(lambda count: measure(count, start_call), 16, 4095)

    compare_beside("reads of many pipes", lambda client, fid: client.read(fid))
    compare_beside("reads of one pipe", lambda client, _: client.read(PIPES[0]))
    owner.wait(owner.write(PIPES[0], bytes(IO_SIZE)))
    compare_beside("writes to one pipe", lambda client, _: client.write(PIPES[0], JOB))


def many_pipes_ready_at_once():
    client = create_each(Client(PORT), PIPES, QUEUE)

    def measure(count):
        fids = PIPES[:count]

        def burst():
            reads = [client.read(fid) for fid in fids]
            finish(client, *[client.write(fid, JOB) for fid in fids], *reads)

        return {"an event": seconds_for(4096 // count, burst) / count}

    compare(measure, 64, 4096)


def crowded_queue(count, how):
    """Makes a queue that's named for `count`. Returns its owner, who has it open as fid 1, and that
    many other connections, each with one call waiting there."""
    name, owner, waiters = f"{count}", Client(PORT), []
    finish(owner, owner.walk(0, 1), owner.create(1, name, QUEUE, READ_ONLY))
    if how == WRITE_ONLY:
        finish(owner, owner.walk(0, 2, name), owner.open(2, how), owner.write(2, bytes(IO_SIZE)))
    for _ in range(count):
        waiter = opening(name, how)
        waiter.write(1, b"x") if how == WRITE_ONLY else waiter.read(1)
        waiter.wait(waiter.stat(1))
        assert waiter.replies == {}, "a call didn't wait"
        waiters.append(waiter)
    return owner, waiters


def times_at_a_queue(client, name):
    """Times the requests that can be repeated without moving the queue's lines."""

    def through_a_new_fid(*requests):
        return lambda batch: [
            batch.walk(0, 3, name),
            *[request(batch, 3) for request in requests],
            batch.clunk(3),
        ]

    def open_for(how):
        return lambda batch, fid: batch.open(fid, how)

    steps = {
        "open to write and clunk": through_a_new_fid(open_for(WRITE_ONLY)),
        "open to read and clunk": through_a_new_fid(open_for(READ_ONLY)),
        "open for both, read and write nothing, and clunk": through_a_new_fid(
            open_for(READ_WRITE),
            lambda batch, fid: batch.read(fid, count=0),
            lambda batch, fid: batch.write(fid, b""),
        ),
        "stat": through_a_new_fid(Client.stat),
        "change the mode and back": through_a_new_fid(
            lambda batch, fid: batch.wstat(fid, mode=0o667),
            lambda batch, fid: batch.wstat(fid, mode=0o666),
        ),
    }
    return {work: seconds_in_a_batch(client, requests) for work, requests in steps.items()}


def requests_at_a_crowded_queue(how):
    queues = {count: crowded_queue(count, how) for count in [FEW, CROWD]}
    newcomer, worker = Client(PORT), creating("other", QUEUE)
    waiting_read(worker)

    def compare_from(sender, client_at):
        print(f" from {sender}")

        def measure(count):
            return times_at_a_queue(client_at(count), f"{count}")

        compare(measure, FEW, CROWD, limit=1.25, round_count=200)

    compare_from("a connection that keeps it open", lambda count: queues[count][0])
    compare_from("one that has no other fid on it", lambda _: newcomer)
    compare_from("one that waits at another queue", lambda _: worker)


def requests_beside_many_readers():
    requests_at_a_crowded_queue(READ_ONLY)


def requests_beside_many_writers():
    requests_at_a_crowded_queue(WRITE_ONLY)


def run_on_a_fresh_server(check):
    with running_server("--max-bytes", str(QUOTA)):
        check()


# Each connection of a crowd takes a file, here and in the server.
_, max_open_files = resource.getrlimit(resource.RLIMIT_NOFILE)
resource.setrlimit(resource.RLIMIT_NOFILE, (max_open_files, max_open_files))

run_checks(run_on_a_fresh_server, [
    large_file,
    file_of_holes,
    reads_on_quiet_pipes,
    watching_many_pipes,
    jobs_for_many_reads,
    ending_many_reads,
    requests_beside_waiting_calls,
    many_pipes_ready_at_once,
    requests_beside_many_readers,
    requests_beside_many_writers,
])
