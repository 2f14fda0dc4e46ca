#!/usr/bin/env python3
# Runs the built server under small limits on its memory, which a scene doesn't have.
import itertools
import tempfile
import time

from harness import DELIVERY, LONG_AGO, TEST, UNAVAILABLE
from harness import Client, bottle, label, one_batch, running, timestamp

LARGE_RACK = DELIVERY + 1
# Bottles that were all collected at once take less memory to save, so these times differ.
TIMES = [timestamp(int(time.time()) - seconds) for seconds in range(DELIVERY)]
labels = map(label, itertools.count())


def new_bottles(kinds=one_batch(DELIVERY)):
    return [bottle(kind, next(labels), collected) for kind, collected in zip(kinds, TIMES)]


def run_deliveries(desk, count):
    for _ in range(count):
        desk.deliver(new_bottles())
        desk.run_batch(LARGE_RACK)


def an_old_lab_is_saved():
    with running("old", 128) as server:
        desk = Client()
        run_deliveries(desk, 237)
        for _ in range(8):
            desk.deliver(new_bottles())
        server.stop()


def an_old_lab_lists_its_one_batch():
    with running("listed", 64) as server:
        desk = Client()
        run_deliveries(desk, 120)
        desk.deliver(new_bottles())
        number = desk.take_batch(LARGE_RACK)
        reply = desk.ask("batches")
        assert [line[:2] for line in reply] == [["batch", number]], reply
        server.stop()


def a_full_lab_is_saved_and_worked_off(megabytes, fates):
    """Grows a lab until a delivery is refused, and restarts it all along the way. Each delivery
    meets the next of `fates`."""
    data = tempfile.mkdtemp(dir=".")
    with running(data, megabytes) as server:
        desk = Client()
        desk.deliver([bottle("sample", "late", LONG_AGO)])
        desk.deliver(new_bottles())
        out = [desk.take_batch(LARGE_RACK)]
        batch = desk.ask(f"show {out[0]}")
        server.stop()

    waiting = 0
    is_full = False
    while not is_full:
        with running(data, megabytes) as server:
            desk = Client()
            for fate in fates:
                reply = desk.offer(new_bottles())
                is_full = reply == UNAVAILABLE
                if is_full:
                    check_short_lists(desk, out)
                    break
                assert len(reply) == DELIVERY, reply
                if fate == "waiting":
                    waiting += 1
                elif fate == "out":
                    out.append(desk.take_batch(LARGE_RACK))
                else:
                    desk.run_batch(LARGE_RACK)
            server.stop()

    with running(data, megabytes) as server:
        desk = Client()
        check_short_lists(desk, out)
        assert desk.ask(f"show {out[0]}") == batch
        work_off(desk, out, waiting)
        server.stop()


def waiting_analysts_leave_memory_for_a_delivery():
    with running("crowded", 48) as server:
        desk = Client()
        run_deliveries(desk, 80)
        crowd = [Client() for _ in range(3 * 48)]
        for analyst in crowd:
            analyst.send(f"next {TEST} 3 ana")
        assert not any(analyst.has_reply(0.01) for analyst in crowd)
        assert Client().ask(f"next {TEST} 3 ana") == UNAVAILABLE
        Client().deliver(new_bottles(["sample"] * DELIVERY))
        server.stop()


def check_short_lists(desk, out):
    batches = desk.ask("batches")
    assert [line[:2] for line in batches] == [["batch", number] for number in out], batches
    lapsed = desk.ask("lapsed")
    assert lapsed == [["sample", "late", TEST, "lapsed", "2020-01-03T00:00:00Z"]], lapsed


def work_off(desk, out, waiting):
    """Empties the lab, which takes every command but a delivery."""
    assert len(desk.ask(f"return {out[0]} ana")) == DELIVERY
    for number in out[1:]:
        assert desk.ask(f"done {number} ana") == []
    for _ in range(waiting + 1):
        desk.run_batch(LARGE_RACK)
    assert desk.ask("clear late") == []
    for request in ["pending", "lapsed", "batches"]:
        assert desk.ask(request) == [], request


an_old_lab_is_saved()
an_old_lab_lists_its_one_batch()
a_full_lab_is_saved_and_worked_off(48, ["run"] * 20)
a_full_lab_is_saved_and_worked_off(48, ["run"] * 9 + ["waiting", "out"])
a_full_lab_is_saved_and_worked_off(64, ["run"] * 18 + ["waiting", "out"])
waiting_analysts_leave_memory_for_a_delivery()
