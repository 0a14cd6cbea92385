#!/usr/bin/env python3
"""Frees a file that fills a quota far above the default. Run it after `stet build`, as

    PROGRAM=tmp/main PORT=5641 slow/large_quota.py
"""
import pathlib
import sys

sys.dont_write_bytecode = True
sys.path.insert(0, str(pathlib.Path(__file__).resolve().parent.parent / "test"))
from harness import creating, finish, in_batches, run_checks, running_server
from ninep import READ_WRITE, REMOVE_ON_CLOSE

QUOTA, BLOCK_SIZE, TRUNCATE = 24 << 30, 8 << 10, 0x10


def open_to_truncate(client):
    finish(client, client.walk(0, 2, "large"), client.open(2, READ_WRITE | TRUNCATE))


def shorten(client):
    client.wait(client.wstat(1, length=1))


def remove(client):
    client.wait(client.remove(1))


def remove_on_close(client):
    finish(client, client.walk(0, 2, "large"), client.open(2, READ_WRITE | REMOVE_ON_CLOSE))
    finish(client, client.clunk(1), client.clunk(2))


def fill_and(free):
    with running_server("--max-bytes", str(QUOTA)):
        # One byte in each block takes as many blocks as a full file, and far less memory.
        client = creating("large")
        in_batches(client, range(0, QUOTA, BLOCK_SIZE), lambda at: [client.write(1, b"x", at)])
        free(client)
        finish(client, client.create(0, "next"), client.wstat(0, length=QUOTA - 1))


run_checks(fill_and, [remove, remove_on_close, shorten, open_to_truncate])
