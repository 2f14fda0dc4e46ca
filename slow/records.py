#!/usr/bin/env python3
# Uses every label that a lab can have, in the two ways whose records take the most memory, and with
# no more memory than README.md asks for.
import datetime
import pathlib
import sys
import tempfile
import time

sys.path.append(str(pathlib.Path(__file__).parent.parent / "test"))
from harness import TEST, Client, start_server

DELIVERY, RACK, ON_HAND, LABELS = 1_000, 2_000, 50_000, 1_000_000
ANALYST = "a" * 64


def label(n):
    return f"{n:064}"


def deliver(desk, first, kinds, seconds_left=3_600):
    collected = datetime.datetime.fromtimestamp(time.time() + seconds_left, datetime.timezone.utc)
    collected = (collected - datetime.timedelta(hours=48)).isoformat()
    lines = [f"{kind} {label(first + at)} {TEST} {collected}" for at, kind in enumerate(kinds)]
    for at in range(0, len(lines), DELIVERY):
        part = lines[at : at + DELIVERY]
        reply = desk.ask("\n".join([f"receive {len(part)}", *part]))
        assert isinstance(reply, list), (first, reply)


def ask_at_once(clients, requests):
    """Shares the requests among the clients, so that many are saved together."""
    for at, request in enumerate(requests):
        clients[at % len(clients)].send(request)
    return [clients[at % len(clients)].hear() for at in range(len(requests))]


def run_smallest_racks(clients, end):
    """Each batch's own details are shared by just two bottles."""
    count = len(clients)
    for first in range(0, end, 2 * count):
        deliver(clients[0], first, ["blank", "sample"] * count)
        batches = ask_at_once(clients, [f"next {TEST} 3 {ANALYST}"] * count)
        requests = [f"done {batch[0][1]} {ANALYST}" for batch in batches]
        assert ask_at_once(clients, requests) == [[]] * count
    return end


def skip_nearly_everything(clients, end):
    """A skipped sample is on record twice: in its batch, and as cleared."""
    desk, size, used = clients[0], RACK - 1, 0
    while used + size <= end:
        out = []
        for first in range(used, min(used + 10 * size, end - size + 1), size):
            deliver(desk, first, ["blank", "sample"])
            deliver(desk, first + 2, ["sample"] * (size - 2), seconds_left=2)
            out.append(desk.ask(f"next {TEST} {RACK} {ANALYST}")[0][1])
            used += size

        time.sleep(2)
        for number in out:
            assert len(desk.ask(f"start {number} {ANALYST}")) > 3
            assert desk.ask(f"done {number} {ANALYST}") == []

        lapsed = desk.ask("lapsed")
        assert len(lapsed) == len(out) * (size - 2)
        assert not any(ask_at_once(clients, [f"clear {line[1]}" for line in lapsed]))
    return used


def fill_a_lab(make_records):
    with tempfile.TemporaryDirectory() as data:
        server = start_server(data)
        try:
            clients = [Client() for _ in range(50)]
            used = make_records(clients, LABELS - ON_HAND)
            desk = Client()
            deliver(desk, used, ["blank"] + ["sample"] * (ON_HAND - 1))
            samples = [f"trace {label(n)}" for n in range(0, used, 9_973)]
            traces = [desk.ask(request) for request in samples]
            assert all(lines[0][3] in ("run", "cleared") for lines in traces)

            for stop in ["kill", "terminate"]:
                getattr(server, stop)()
                assert server.wait(30) == (0 if stop == "terminate" else -9)
                server = start_server(data)
                desk = Client()
                assert [desk.ask(request) for request in samples] == traces
                assert len(desk.ask("pending")) == ON_HAND

            number = desk.ask(f"next {TEST} {RACK} {ANALYST}")[0][1]
            assert len(desk.ask(f"start {number} {ANALYST}")) == 1 + RACK
            assert desk.ask(f"done {number} {ANALYST}") == []
            assert len(desk.ask(f"trace {label(used)}")) == 2 + RACK
        finally:
            server.kill()
            server.wait()


fill_a_lab(run_smallest_racks)
fill_a_lab(skip_nearly_everything)
