#!/usr/bin/env python3
# Starts the built server with less memory than its data takes.
import contextlib
import itertools
import time

from harness import TEST, Client, launch

DELIVERY = 1_000
COLLECTED = time.strftime("%Y-%m-%dT%H:%M:%SZ", time.gmtime(time.time() - 60))


@contextlib.contextmanager
def attempt(data, megabytes):
    """Yields the server if it listens, or None if it has said that it needs more memory."""
    with open("log", "w") as log:
        server = launch(data, megabytes, log)
    try:
        if server.stdout.readline().startswith(b"listening on"):
            yield server
        else:
            code = server.wait(30)
            assert code == 1, f"with {megabytes} MB, the server exited with {code}"
            assert "needs more memory" in open("log").read()
            yield None
    finally:
        server.kill()
        server.wait()


def make_records(data, count, stop, size=DELIVERY):
    with attempt(data, 1_024) as server:
        desk = Client()
        for first in range(0, count, size):
            kinds = ["blank"] + ["sample"] * (size - 1)
            lines = [f"{kind} {first + at:064} {TEST} {COLLECTED}" for at, kind in enumerate(kinds)]
            assert len(desk.ask("\n".join([f"receive {size}", *lines]))) == size
            number = desk.ask(f"next {TEST} {size + 1} ana")[0][1]
            assert desk.ask(f"done {number} ana") == []
        getattr(server, stop)()
        server.wait(30)


def nothing_is_lost(data, count):
    with attempt(data, 256):
        desk = Client()
        assert desk.ask("batches") == []
        for n in [0, count - 1]:
            assert desk.ask(f"trace {n:064}")[0][3] == "run"


def a_large_lab_is_refused():
    make_records("large", 300_000, "terminate")
    with attempt("large", 64) as server:
        assert server is None, "it's listening with 64 MB"
    nothing_is_lost("large", 300_000)


def a_server_that_listens_answers(count, stop, size, least=16):
    """Tries each limit from `least` up, until ten have been enough."""
    data = f"{count}-{stop}-{size}"
    make_records(data, count, stop, size)
    enough = 0
    for megabytes in itertools.count(least):
        with attempt(data, megabytes) as server:
            if server:
                assert Client().ask("batches") == [], f"with {megabytes} MB"
                enough += 1
        if enough == 10:
            break
    nothing_is_lost(data, count)


a_large_lab_is_refused()
for count in [36_000, 40_000, 100_000]:
    a_server_that_listens_answers(count, "terminate", DELIVERY)
    # A snapshot follows a kill at once, and README.md asks for 64 MB to save large racks.
    a_server_that_listens_answers(count, "kill", 50)
a_server_that_listens_answers(200_000, "kill", DELIVERY, least=70)
