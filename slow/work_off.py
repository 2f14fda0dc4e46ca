#!/usr/bin/env python3
# Fills a small server's memory with waiting bottles, and works them off in the smallest racks,
# whose records take the most memory.
import contextlib
import itertools
import pathlib
import sys
import tempfile
import time

sys.path.append(str(pathlib.Path(__file__).parent.parent / "test"))
from harness import TEST, Client, start_server

DELIVERY, MEGABYTES, ANALYST = 1_000, 64, "a" * 64
COLLECTED = time.strftime("%Y-%m-%dT%H:%M:%SZ", time.gmtime(time.time() - 60))
labels = (f"{n:064}" for n in itertools.count())


def deliver(kinds):
    lines = [f"{kind} {next(labels)} {TEST} {COLLECTED}" for kind in kinds]
    return desk.ask("\n".join([f"receive {len(lines)}", *lines]))


def run_batch(rack):
    batch = desk.ask(f"next {TEST} {rack} {ANALYST}")
    assert len(batch) == 1 + rack, batch
    assert desk.ask(f"done {batch[0][1]} {ANALYST}") == []


with contextlib.ExitStack() as cleanup:
    data = cleanup.enter_context(tempfile.TemporaryDirectory())
    server = start_server(data, MEGABYTES)
    cleanup.callback(server.kill)
    desk = Client()
    for _ in range(100):
        assert len(deliver(["blank"] + ["sample"] * (DELIVERY - 1))) == DELIVERY
        run_batch(DELIVERY + 1)

    waiting = 0
    while isinstance(reply := deliver(["blank", "sample"] * (DELIVERY // 2)), list):
        waiting += DELIVERY
    assert reply == "ERR unavailable nothing was changed, so try again later", reply
    assert waiting >= 10_000

    for _ in range(waiting // 2):
        run_batch(3)
    assert desk.ask("pending") == []
    server.terminate()
    assert server.wait(30) == 0
