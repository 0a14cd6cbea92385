#!/usr/bin/env python3
"""Runs pools of workers against the built server, with clients that are slow, stalled or gone."""
import select
import socket
import sys
import time
from concurrent.futures import ThreadPoolExecutor

sys.dont_write_bytecode = True
from harness import ENDING_QUEUE, PORT, QUEUE, create_each, creating, finish, in_batches, open_each
from harness import opening, refusal, run_checks, running_server, waiting_read
from ninep import IO_SIZE, READ_ONLY, WRITE_ONLY, Client, entries


def length_of(client):
    return entries(client.wait(client.stat(1))[2:])[0][2]


def with_large_file(client, name):
    finish(client, client.walk(0, 2), client.create(2, name), client.write(2, bytes(IO_SIZE)))
    return client


def producer_and_workers(name):
    """All three have the queue as fid 1. The first worker also has a large file as fid 2."""
    return creating(name, ENDING_QUEUE), with_large_file(opening(name), f"{name}.a"), opening(name)


def read_to_end(worker):
    return list(iter(lambda: worker.wait(worker.read(1)), b""))


def workers_take_turns(name):
    producer = creating(name, ENDING_QUEUE)
    workers = [opening(name, READ_ONLY) for _ in range(4)]
    tags = [waiting_read(worker) for worker in workers]
    for n in range(400):
        producer.wait(producer.write(1, b"job %d" % n))
        assert workers[n % 4].wait(tags[n % 4]) == b"job %d" % n
        tags[n % 4] = waiting_read(workers[n % 4])
    producer.close()
    assert [worker.wait(tag) for worker, tag in zip(workers, tags)] == [b""] * 4


def workers_with_the_most_reads_take_turns(name):
    producer = creating(name, QUEUE)
    workers = [opening(name, READ_ONLY) for _ in range(4)]
    turns = [[waiting_read(worker) for worker in workers] for _ in range(4096)]
    for start in range(0, 8192, 16):
        finish(producer, *[producer.write(1, b"%d" % n) for n in range(start, start + 16)])
    finish(producer, producer.clunk(1), producer.walk(0, 1, name))
    producer.wait(producer.wstat(1, mode=ENDING_QUEUE))

    for k, worker in enumerate(workers):
        wanted = [b"%d" % n for n in range(k, 8192, 4)] + [b""] * 2048
        for tags, job in zip(turns, wanted, strict=True):
            assert worker.wait(tags[k]) == job and worker.replies == {}, "out of order"


def producers_and_workers_race(name):
    def job(source, n):
        return bytes([source]) + n.to_bytes(2, "big") * (1 + n * 7919 % 5000)

    def produce(source):
        producer = producers[source]
        in_batches(producer, range(1500), lambda n: [producer.write(1, job(source, n))])
        producer.close()

    producers = [creating(name, ENDING_QUEUE)] + [opening(name, WRITE_ONLY) for _ in range(2)]
    with ThreadPoolExecutor(7) as pool:
        results = pool.map(read_to_end, [opening(name, READ_ONLY) for _ in range(4)])
        list(pool.map(produce, range(3)))
        shares = list(results)
    assert sorted(sum(shares, [])) == [job(source, n) for source in range(3) for n in range(1500)]
    for share in shares:
        assert sorted(share, key=lambda job: job[0]) == sorted(share)


def most_messages(name):
    producer, worker = creating(name, ENDING_QUEUE), opening(name, READ_ONLY)
    in_batches(producer, range(IO_SIZE), lambda n: [producer.write(1, bytes([n % 251]))])
    largest = producer.write(1, bytes(IO_SIZE))
    assert refusal(producer, producer.write(1, bytes(IO_SIZE + 1))) == "message too long"
    assert largest not in producer.replies
    for start in range(0, IO_SIZE, 512):
        wanted = [bytes([n % 251]) for n in range(start, start + 512)]
        assert finish(worker, *[worker.read(1) for _ in wanted]) == wanted
    finish(producer, largest, producer.clunk(1))
    assert read_to_end(worker) == [bytes(IO_SIZE)]


def ended_with_the_most_writers_and_reads(name):
    owner, fids = creating(name, QUEUE), range(2, 65_536)
    open_each(owner, fids, WRITE_ONLY, name=lambda _: name)
    worker = opening(name, READ_ONLY)
    jobs = [bytes(IO_SIZE - 1), bytes(IO_SIZE), b"this one has to wait"]
    writes = [owner.write(1, job) for job in jobs]
    owner.wait(owner.wstat(1, "x" * 255, ENDING_QUEUE))
    worker.wait(worker.walk(0, 2, "x" * 255))
    assert refusal(worker, worker.open(2, WRITE_ONLY)) == "pipe has ended"

    assert finish(worker, *[worker.read(1) for _ in jobs]) == jobs
    reads = [worker.read(1) for _ in range(4095)] + [waiting_read(worker)]
    finish(owner, *writes, owner.write(65_535, b"last"))
    owner.close()
    assert finish(worker, *reads) == [b"last"] + [b""] * 4095


def stalled_worker_is_passed_over(name):
    p, a, b = producer_and_workers(name)
    first = waiting_read(a)
    backlog = [a.read(2) for _ in range(2000)]
    time.sleep(2)
    tag, started = waiting_read(b), time.monotonic()
    p.wait(p.write(1, b"x"))
    assert b.wait(tag) == b"x" and time.monotonic() - started < 2
    assert all(a.wait(tag) == bytes(IO_SIZE) for tag in backlog)
    waiting_read(b)
    p.wait(p.write(1, b"y"))
    assert a.wait(first) == b"y"


def stalled_with_the_most_reads(name):
    p, a, b = creating(name, ENDING_QUEUE), opening(name), opening(name)
    tags = [a.read(1) for _ in range(4095)] + [waiting_read(a)]
    tag, written, started = waiting_read(b), 0, time.monotonic()
    while not select.select([b.socket], [], [], 0.002)[0]:
        p.wait(p.write(1, bytes(IO_SIZE)))
        written += 1
    assert time.monotonic() - started < 1.3, "a second, and time to fill the connection"
    b.wait(tag)

    # TCP may now take a little more, but the worker hasn't caught up, so it gets no more jobs.
    while length_of(p):
        b.wait(b.read(1))
        written -= 1
    p.wait(p.write(1, b"x"))
    time.sleep(2.5)
    assert length_of(p) == 1

    assert finish(a, *tags[:written]) == [bytes(IO_SIZE)] * (written - 1) + [b"x"]


def stalled_on_the_most_pipes(name):
    a, b, fids = with_large_file(Client(PORT), name), Client(PORT), range(10, 10 + 4096)
    create_each(a, fids, ENDING_QUEUE, name=lambda n: f"{name}{n}")
    open_each(b, fids, name=lambda n: f"{name}{n}")
    passed_over = [a.read(n) for n in fids]
    backlog = [a.read(2) for _ in range(2000)]
    time.sleep(2)
    in_batches(b, fids, lambda n: [b.write(n, b"x"), b.read(n)])
    assert all(a.wait(tag) == bytes(IO_SIZE) for tag in backlog)
    in_batches(b, fids, lambda n: [b.write(n, b"y")])
    assert finish(a, *passed_over) == [b"y"] * 4096


def one_read_on_each_of_the_most_pipes(name):
    a, b, fids = Client(PORT, "ann"), Client(PORT, "bob"), range(1, 4097)
    create_each(a, fids, QUEUE, name=lambda n: f"{name}{n}")
    reads = [a.read(n) for n in fids]
    a.wait(a.flush(reads[0]))
    for n, event in [(1, b"x"), (4096, b"y")]:
        finish(b, b.walk(0, n, f"{name}{n}"), b.open(n), b.write(n, event))
    assert a.wait(reads[-1]) == b"y"
    assert length_of(a) == 1 and a.replies == {}


def slow_worker_keeps_its_turn(name):
    p, a, b = producer_and_workers(name)
    first, second = waiting_read(a), waiting_read(b)
    backlog = [a.read(2) for _ in range(400)]
    for at, tag in enumerate(backlog):
        a.wait(tag)
        time.sleep(0.04 if at < 40 else 0)
        if at == 30:
            p.wait(p.write(1, b"x"))
    assert a.wait(first) == b"x"
    p.wait(p.write(1, b"y"))
    assert b.wait(second) == b"y"


def half_closed_worker_holds_nobody_up(name):
    p, a, b = producer_and_workers(name)
    abandoned, tag = waiting_read(a), waiting_read(b)
    backlog = [a.read(2) for _ in range(1000)]
    a.socket.shutdown(socket.SHUT_WR)
    p.wait(p.write(1, b"x"))
    assert all(a.wait(tag) == bytes(IO_SIZE) for tag in backlog[:500])
    assert select.select([b.socket], [], [], 5)[0] and b.wait(tag) == b"x"
    assert all(a.wait(tag) == bytes(IO_SIZE) for tag in backlog[500:])
    assert a.input.read() == b"" and abandoned not in a.replies


# The checks share a server, so each names its files after itself.
with running_server():
    run_checks(lambda check: check(check.__name__), [
        workers_take_turns,
        workers_with_the_most_reads_take_turns,
        producers_and_workers_race,
        most_messages,
        ended_with_the_most_writers_and_reads,
        stalled_worker_is_passed_over,
        stalled_with_the_most_reads,
        stalled_on_the_most_pipes,
        one_read_on_each_of_the_most_pipes,
        slow_worker_keeps_its_turn,
        half_closed_worker_holds_nobody_up,
    ])
