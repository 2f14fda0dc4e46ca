#!/usr/bin/env python3
# Takes the built server to its limits: the longest names, the largest deliveries and racks, a full
# lab, many analysts at once, and every label that it can remember.
from harness import DELIVERY, LABELS, ON_HAND, RACK, TEST, Client, bottle, label, running


def bottles(first, end, blank_every=RACK - 1):
    return [bottle("sample" if n % blank_every else "blank", label(n)) for n in range(first, end)]


def a_half_closed_analyst_is_out_of_the_line():
    """A scene can't half close."""
    leaver = Client()
    leaver.send(f"next {TEST} 3 ben")
    leaver.leave()


def many_analysts_share_no_bottle(desk):
    analysts = [Client() for _ in range(500)]
    for analyst in analysts:
        analyst.send(f"next {TEST} 3 ana")
    desk.deliver(bottles(0, DELIVERY, blank_every=2))
    batches = [analyst.hear() for analyst in analysts]
    assert len({line[2] for batch in batches for line in batch[1:]}) == DELIVERY
    for batch in batches:
        assert desk.ask(f"done {batch[0][1]} ana") == []
    return analysts


def a_full_lab_refuses_more_and_lists_everything(desk, first):
    end = first + ON_HAND
    desk.deliver(bottles(first, end))
    assert desk.offer(bottles(end, end + 1)) == "ERR full the lab has too many bottles on hand"
    readers = [Client() for _ in range(10)]
    for reader in readers:
        reader.send("pending")
    for reader in readers:
        assert len(reader.hear()) == ON_HAND
    return readers


def use_the_other_labels(desk, used):
    while used + RACK - 1 <= LABELS:
        desk.deliver(bottles(used, used + RACK - 1))
        used += RACK - 1
        desk.run_batch(RACK)
    desk.deliver(bottles(used, LABELS))


with running(megabytes=256) as server:  # Only the records need more.
    desk = Client()
    a_half_closed_analyst_is_out_of_the_line()

    # Their connections stay open, and go on taking memory.
    analysts = many_analysts_share_no_bottle(desk)
    readers = a_full_lab_refuses_more_and_lists_everything(desk, first=DELIVERY)
    numbers = [desk.take_batch(RACK) for _ in range(25)]

    # Every sample of the largest rack breaks, but for the one that's duplicated.
    dropped = [line[2] for line in desk.ask(f"show {numbers[1]}")[2:-2]]
    for sample in dropped:
        assert desk.ask(f"broken {sample}") == []
    started = [desk.ask(f"start {number} ana") for number in numbers[:10]]
    assert [line[1:4] for line in started[1][2:-2]] == [["skip", n, "broken"] for n in dropped]
    server.kill()

with running(megabytes=256) as server:
    desk = Client()
    assert len(desk.ask("batches")) == len(numbers)
    assert [desk.ask(f"show {number}") for number in numbers[:10]] == started
    assert [line[1:4] for line in desk.ask("lapsed")] == [[n, TEST, "broken"] for n in dropped]
    assert len(desk.ask(f"return {numbers.pop()} ana")) == RACK - 1
    for number in numbers:
        assert desk.ask(f"done {number} ana") == []

    trace = f"trace {started[0][1][2]}"
    record = desk.ask(trace)
    assert record[0][3] == "run" and record[2:] == started[0][1:]
    server.stop()

with running() as server:
    use_the_other_labels(Client(), used=DELIVERY + ON_HAND)
    server.stop()

with running():
    desk = Client()
    assert desk.offer(bottles(LABELS, LABELS + 1)) == "ERR full the lab has no room for more labels"
    assert desk.offer(bottles(0, 1)).startswith("ERR label_in_use")
    assert desk.ask(trace) == record
    desk.take_batch(RACK)
