#!/usr/bin/env python3
# Runs the built server under small limits on its memory, which a scene doesn't have. STET_MEMORY
# stands in for the size of a machine or a container.
import contextlib
import itertools
import os
import tempfile
import time

from harness import TEST, Client, start_server

DELIVERY = 1_000
UNAVAILABLE = "ERR unavailable nothing was changed, so try again later"
# Bottles that were all collected at once take less memory to save, so these times differ.
TIMES = [time.strftime("%Y-%m-%dT%H:%M:%SZ", time.gmtime(time.time() - s)) for s in range(DELIVERY)]
labels = (f"{n:064}" for n in itertools.count())


@contextlib.contextmanager
def running(data, megabytes):
    """Yields a client of a server that has to keep running, and then to save and stop."""
    with open("log", "w") as log:
        server = start_server(data, env={**os.environ, "STET_MEMORY": f"{megabytes}M"}, stderr=log)
    try:
        yield Client()
        server.terminate()
        code = server.wait(30)
        assert code == 0, f"with {megabytes} MB, the server exited with {code}"
        assert "couldn't save" not in open("log").read(), f"with {megabytes} MB, it wasn't saved"
    except BaseException:
        print(open("log").read())
        raise
    finally:
        server.kill()
        server.wait()


def deliver(desk):
    """Enters enough for one large batch."""
    kinds = ["blank"] + ["sample"] * (DELIVERY - 1)
    lines = [f"{kind} {next(labels)} {TEST} {at}" for kind, at in zip(kinds, TIMES)]
    return desk.ask("\n".join([f"receive {DELIVERY}", *lines]))


def take_batch(desk):
    batch = desk.ask(f"next {TEST} {DELIVERY + 1} ana")
    assert len(batch) == DELIVERY + 2, batch
    return batch[0][1]


def run_a_delivery(desk):
    assert len(deliver(desk)) == DELIVERY
    assert desk.ask(f"done {take_batch(desk)} ana") == []


def an_old_lab_is_saved():
    with running("old", 128) as desk:
        for _ in range(237):
            run_a_delivery(desk)
        for _ in range(8):
            assert len(deliver(desk)) == DELIVERY


def whatever_is_accepted_is_saved(megabytes, fates):
    """Grows a lab until its memory is full, and restarts it all along the way. Each delivery meets
    the next of `fates`, and one stays out to show that the lab was read back."""
    data = tempfile.mkdtemp(dir=".")
    with running(data, megabytes) as desk:
        deliver(desk)
        number = take_batch(desk)
        batch = desk.ask(f"show {number}")

    is_full = False
    while not is_full:
        with running(data, megabytes) as desk:
            for fate in fates:
                reply = deliver(desk)
                is_full = reply == UNAVAILABLE
                if is_full:
                    break
                assert len(reply) == DELIVERY, reply
                if fate == "out":
                    take_batch(desk)
                elif fate == "run":
                    assert desk.ask(f"done {take_batch(desk)} ana") == []

    with running(data, megabytes) as desk:
        assert desk.ask(f"show {number}") == batch


def an_old_lab_lists_its_one_batch():
    with running("listed", 64) as desk:
        for _ in range(200):
            run_a_delivery(desk)
        deliver(desk)
        number = take_batch(desk)
        reply = desk.ask("batches")
        assert [line[:2] for line in reply] == [["batch", number]], reply


an_old_lab_is_saved()
an_old_lab_lists_its_one_batch()
whatever_is_accepted_is_saved(48, ["run"] * 20)
whatever_is_accepted_is_saved(48, ["run"] * 9 + ["waiting", "out"])
whatever_is_accepted_is_saved(64, ["run"] * 18 + ["waiting", "out"])
