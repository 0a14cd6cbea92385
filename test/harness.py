"""What the scripts share: they start $PROGRAM on $PORT, and talk to it through client/."""
import contextlib
import os
import pathlib
import subprocess
import sys
import time

sys.path.insert(0, str(pathlib.Path(__file__).resolve().parent.parent / "client"))
from ninep import READ_ONLY, READ_WRITE, Client, Refused, entries

PROGRAM, PORT = os.environ["PROGRAM"], int(os.environ["PORT"])
ADDRESS = f"127.0.0.1:{PORT}"
NO_SPACE = "No space left on device"


def finish(client, *tags):
    return [client.wait(tag) for tag in tags]


def refusal(client, tag):
    try:
        client.wait(tag)
    except Refused as error:
        return str(error)


def in_batches(client, numbers, requests):
    for start in range(0, len(numbers), 500):
        finish(client, *[tag for n in numbers[start : start + 500] for tag in requests(n)])


def creating(name, mode=0o666):
    client = Client(PORT)
    finish(client, client.walk(0, 1), client.create(1, name, mode))
    return client


def opening(name, how=READ_WRITE):
    client = Client(PORT)
    finish(client, client.walk(0, 1, name), client.open(1, how))
    return client


def waiting_read(client, fid=1):
    """Returns once the server has received the read."""
    tag = client.read(fid)
    client.wait(client.stat(fid))
    return tag


def names_in_root():
    client, names, offset = Client(PORT), [], 0
    client.wait(client.open(0, READ_ONLY))
    while data := client.wait(client.read(0, offset)):
        names += [name for name, _, _ in entries(data)]
        offset += len(data)
    return names


def wait_for_root(names):
    deadline = time.monotonic() + 30
    while (found := names_in_root()) != names:
        assert time.monotonic() < deadline, f"the root still has {len(found)} files"
        time.sleep(0.05)


@contextlib.contextmanager
def running_server(*flags, **variables):
    command = [PROGRAM, "--listen", ADDRESS, *flags]
    server = subprocess.Popen(command, stdout=subprocess.PIPE, env=os.environ | variables)
    try:
        assert server.stdout.readline().startswith(b"listening on")
        yield server
        server.terminate()
        assert server.wait(10) == 0
    finally:
        server.kill()
