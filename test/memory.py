#!/usr/bin/env python3
# Runs the built server under small limits on its memory, which a scene doesn't have.
import contextlib
import itertools
import tempfile
import time

from harness import TEST, Client, start_server

DELIVERY = 1_000
UNAVAILABLE = "ERR unavailable nothing was changed, so try again later"
# Bottles that were all collected at once take less memory to save, so these times differ.
TIMES = [time.strftime("%Y-%m-%dT%H:%M:%SZ", time.gmtime(time.time() - s)) for s in range(DELIVERY)]
labels = (f"{n:064}" for n in itertools.count())


@contextlib.contextmanager
def running(data, megabytes):
    """Yields a client of a server that has to keep running, and then to save and stop."""
    with open("log", "w") as log:
        server = start_server(data, megabytes, log)
    try:
        yield Client()
        server.terminate()
        code = server.wait(30)
        assert code == 0, f"with {megabytes} MB, the server exited with {code}"
        assert "couldn't save" not in open("log").read(), f"with {megabytes} MB, it wasn't saved"
    except BaseException:
        print(open("log").read())
        raise
    finally:
        server.kill()
        server.wait()


def deliver(desk):
    """Enters enough for one large batch."""
    kinds = ["blank"] + ["sample"] * (DELIVERY - 1)
    lines = [f"{kind} {next(labels)} {TEST} {at}" for kind, at in zip(kinds, TIMES)]
    return desk.ask("\n".join([f"receive {DELIVERY}", *lines]))


def take_batch(desk):
    batch = desk.ask(f"next {TEST} {DELIVERY + 1} ana")
    assert len(batch) == DELIVERY + 2, batch
    return batch[0][1]


def run_a_delivery(desk):
    assert len(deliver(desk)) == DELIVERY
    assert desk.ask(f"done {take_batch(desk)} ana") == []


def an_old_lab_is_saved():
    with running("old", 128) as desk:
        for _ in range(237):
            run_a_delivery(desk)
        for _ in range(8):
            assert len(deliver(desk)) == DELIVERY


def an_old_lab_lists_its_one_batch():
    with running("listed", 64) as desk:
        for _ in range(120):
            run_a_delivery(desk)
        deliver(desk)
        number = take_batch(desk)
        reply = desk.ask("batches")
        assert [line[:2] for line in reply] == [["batch", number]], reply


def a_full_lab_is_saved_and_worked_off(megabytes, fates):
    """Grows a lab until a delivery is refused, and restarts it all along the way. Each delivery
    meets the next of `fates`."""
    data = tempfile.mkdtemp(dir=".")
    with running(data, megabytes) as desk:
        assert len(desk.ask(f"receive 1\nsample late {TEST} 2020-01-01T00:00:00Z")) == 1
        deliver(desk)
        out = [take_batch(desk)]
        batch = desk.ask(f"show {out[0]}")

    waiting = 0
    is_full = False
    while not is_full:
        with running(data, megabytes) as desk:
            for fate in fates:
                reply = deliver(desk)
                is_full = reply == UNAVAILABLE
                if is_full:
                    check_short_lists(desk, out)
                    break
                assert len(reply) == DELIVERY, reply
                if fate == "waiting":
                    waiting += 1
                elif fate == "out":
                    out.append(take_batch(desk))
                else:
                    assert desk.ask(f"done {take_batch(desk)} ana") == []

    with running(data, megabytes) as desk:
        check_short_lists(desk, out)
        assert desk.ask(f"show {out[0]}") == batch
        work_off(desk, out, waiting)


def waiting_analysts_leave_memory_for_a_delivery():
    with running("crowded", 48) as desk:
        for _ in range(80):
            run_a_delivery(desk)
        crowd = [Client() for _ in range(3 * 48)]
        for analyst in crowd:
            analyst.send(f"next {TEST} 3 ana")
        assert not any(analyst.has_reply(0.01) for analyst in crowd)
        assert Client().ask(f"next {TEST} 3 ana") == UNAVAILABLE
        lines = [f"sample {next(labels)} {TEST} {at}" for at in TIMES]
        assert len(Client().ask("\n".join([f"receive {DELIVERY}", *lines]))) == DELIVERY


def check_short_lists(desk, out):
    batches = desk.ask("batches")
    assert [line[:2] for line in batches] == [["batch", number] for number in out], batches
    lapsed = desk.ask("lapsed")
    assert lapsed == [["sample", "late", TEST, "lapsed", "2020-01-03T00:00:00Z"]], lapsed


def work_off(desk, out, waiting):
    """Empties the lab, which takes every command but a delivery."""
    assert len(desk.ask(f"return {out[0]} ana")) == DELIVERY
    for number in out[1:]:
        assert desk.ask(f"done {number} ana") == []
    for _ in range(waiting + 1):
        assert desk.ask(f"done {take_batch(desk)} ana") == []
    assert desk.ask("clear late") == []
    for request in ["pending", "lapsed", "batches"]:
        assert desk.ask(request) == [], request


an_old_lab_is_saved()
an_old_lab_lists_its_one_batch()
a_full_lab_is_saved_and_worked_off(48, ["run"] * 20)
a_full_lab_is_saved_and_worked_off(48, ["run"] * 9 + ["waiting", "out"])
a_full_lab_is_saved_and_worked_off(64, ["run"] * 18 + ["waiting", "out"])
waiting_analysts_leave_memory_for_a_delivery()
