#!/usr/bin/env python3
# Fills a small server's memory with waiting bottles, and works them off in the smallest racks,
# whose records take the most memory.
import itertools
import pathlib
import sys
import tempfile

sys.path.append(str(pathlib.Path(__file__).parent.parent / "test"))
from harness import ANALYST, DELIVERY, UNAVAILABLE, Client, bottle, label, one_batch, running

labels = map(label, itertools.count())


def new_bottles(kinds):
    return [bottle(kind, next(labels)) for kind in kinds]


with tempfile.TemporaryDirectory() as data, running(data, megabytes=64) as server:
    desk = Client()
    for _ in range(100):
        desk.deliver(new_bottles(one_batch(DELIVERY)))
        desk.run_batch(DELIVERY + 1, ANALYST)

    waiting = 0
    pairs = ["blank", "sample"] * (DELIVERY // 2)
    while isinstance(reply := desk.offer(new_bottles(pairs)), list):
        waiting += DELIVERY
    assert reply == UNAVAILABLE, reply
    assert waiting >= 10_000

    for _ in range(waiting // 2):
        desk.run_batch(3, ANALYST)
    assert desk.ask("pending") == []
    server.stop()
