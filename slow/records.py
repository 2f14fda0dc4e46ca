#!/usr/bin/env python3
# Uses every label that a lab can have, in the two ways whose records take the most memory, and with
# no more memory than README.md asks for.
import pathlib
import sys
import tempfile
import time

sys.path.append(str(pathlib.Path(__file__).parent.parent / "test"))
from harness import ANALYST, LABELS, ON_HAND, RACK, TEST
from harness import Client, bottle, collected_to_expire, label, one_batch, running


def bottles(first, kinds, seconds_left=3_600):
    collected = collected_to_expire(time.time() + seconds_left)
    return [bottle(kind, label(n), collected) for n, kind in enumerate(kinds, first)]


def ask_at_once(clients, requests):
    """Shares the requests among the clients, so that many are saved together."""
    for at, request in enumerate(requests):
        clients[at % len(clients)].send(request)
    return [clients[at % len(clients)].hear() for at in range(len(requests))]


def run_smallest_racks(clients, end):
    """Each batch's own details are shared by just two bottles."""
    count = len(clients)
    for first in range(0, end, 2 * count):
        clients[0].deliver(bottles(first, ["blank", "sample"] * count))
        batches = ask_at_once(clients, [f"next {TEST} 3 {ANALYST}"] * count)
        requests = [f"done {batch[0][1]} {ANALYST}" for batch in batches]
        assert ask_at_once(clients, requests) == [[]] * count
    return end


def skip_nearly_everything(clients, end):
    """A skipped sample is on record twice: in its batch, and as cleared."""
    desk, size, used = clients[0], RACK - 1, 0
    while used + size <= end:
        out = []
        for first in range(used, min(used + 10 * size, end - size + 1), size):
            desk.deliver(bottles(first, ["blank", "sample"]))
            desk.deliver(bottles(first + 2, ["sample"] * (size - 2), seconds_left=2))
            out.append(desk.ask(f"next {TEST} {RACK} {ANALYST}")[0][1])
            used += size

        time.sleep(2)
        for number in out:
            assert len(desk.ask(f"start {number} {ANALYST}")) > 3
            assert desk.ask(f"done {number} {ANALYST}") == []

        lapsed = desk.ask("lapsed")
        assert len(lapsed) == len(out) * (size - 2)
        assert not any(ask_at_once(clients, [f"clear {line[1]}" for line in lapsed]))
    return used


def check_that_nothing_is_lost(desk, traces):
    assert {request: desk.ask(request) for request in traces} == traces
    assert len(desk.ask("pending")) == ON_HAND


def fill_a_lab(make_records):
    with tempfile.TemporaryDirectory() as data:
        with running(data) as server:
            clients = [Client() for _ in range(50)]
            used = make_records(clients, LABELS - ON_HAND)
            desk = Client()
            desk.deliver(bottles(used, one_batch(ON_HAND)))
            requests = [f"trace {label(n)}" for n in range(0, used, 9_973)]
            traces = {request: desk.ask(request) for request in requests}
            assert all(lines[0][3] in ("run", "cleared") for lines in traces.values())
            server.kill()

        with running(data) as server:
            check_that_nothing_is_lost(Client(), traces)
            server.stop()

        with running(data):
            desk = Client()
            check_that_nothing_is_lost(desk, traces)
            number = desk.take_batch(RACK, ANALYST)
            assert len(desk.ask(f"start {number} {ANALYST}")) == 1 + RACK
            assert desk.ask(f"done {number} {ANALYST}") == []
            assert len(desk.ask(f"trace {label(used)}")) == 2 + RACK


fill_a_lab(run_smallest_racks)
fill_a_lab(skip_nearly_everything)
