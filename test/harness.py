"""What the scripts share: they start $PROGRAM on $PORT, and talk to it through client/."""
import contextlib
import os
import pathlib
import subprocess
import sys
import time

sys.path.insert(0, str(pathlib.Path(__file__).resolve().parent.parent / "client"))
from ninep import ENDING, MESSAGES, PIPE, READ_ONLY, READ_WRITE, Client, Refused, entries

PROGRAM, PORT = os.environ["PROGRAM"], int(os.environ["PORT"])
ADDRESS = f"127.0.0.1:{PORT}"
NO_SPACE = "No space left on device"

# The modes of the pipes that the scripts make.
STREAM = PIPE | 0o666
QUEUE = STREAM | MESSAGES
ENDING_QUEUE = QUEUE | ENDING


def finish(client, *tags):
    return [client.wait(tag) for tag in tags]


def refusal(client, tag):
    try:
        client.wait(tag)
    except Refused as error:
        return str(error)


def in_batches(client, numbers, requests):
    for start in range(0, len(numbers), 500):
        finish(client, *[tag for n in numbers[start : start + 500] for tag in requests(n)])


def creating(name, mode=0o666):
    client = Client(PORT)
    finish(client, client.walk(0, 1), client.create(1, name, mode))
    return client


def opening(name, how=READ_WRITE):
    client = Client(PORT)
    finish(client, client.walk(0, 1, name), client.open(1, how))
    return client


def create_each(client, fids, mode, how=READ_WRITE, name=str):
    """Creates a file or a pipe in the root for each fid, and calls it `name(fid)`."""
    in_batches(client, fids, lambda n: [client.walk(0, n), client.create(n, name(n), mode, how)])
    return client


def open_each(client, fids, how=READ_WRITE, name=str):
    in_batches(client, fids, lambda n: [client.walk(0, n, name(n)), client.open(n, how)])
    return client


def waiting_read(client, fid=1):
    """Returns once the server has received the read."""
    tag = client.read(fid)
    client.wait(client.stat(fid))
    return tag


def names_in_root():
    client, names, offset = Client(PORT), [], 0
    client.wait(client.open(0, READ_ONLY))
    while data := client.wait(client.read(0, offset)):
        names += [name for name, _, _ in entries(data)]
        offset += len(data)
    return names


def wait_for_root(names):
    deadline = time.monotonic() + 30
    while (found := names_in_root()) != names:
        assert time.monotonic() < deadline, f"the root still has {len(found)} files"
        time.sleep(0.05)


@contextlib.contextmanager
def running_server(*flags, **variables):
    command = [PROGRAM, "--listen", ADDRESS, *flags]
    server = subprocess.Popen(command, stdout=subprocess.PIPE, env=os.environ | variables)
    try:
        assert server.stdout.readline().startswith(b"listening on")
        yield server
        server.terminate()
        assert server.wait(10) == 0
    finally:
        server.kill()


def run_checks(run, checks):
    """Passes each check to `run`, which gives it what it needs, and says how long that took."""
    for check in checks:
        print(check.__name__, flush=True)
        started = time.monotonic()
        run(check)
        print(f"  passed in {time.monotonic() - started:.2f} s", flush=True)
