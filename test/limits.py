#!/usr/bin/env python3
# Takes the built server to its limits: the longest names, the largest deliveries and racks, a full
# lab, many analysts at once, and every label that it can remember.
import socket
import time

from harness import TEST, Client, start_server

DELIVERY, RACK, ON_HAND, LABELS = 1_000, 2_000, 50_000, 1_000_000
COLLECTED = time.strftime("%Y-%m-%dT%H:%M:%SZ", time.gmtime(time.time() - 60))


def deliver(first, count, blank_every=RACK - 1):
    lines = [
        f"{'blank' if n % blank_every == 0 else 'sample'} {n:064} {TEST} {COLLECTED}"
        for n in range(first, first + count)
    ]
    return desk.ask("\n".join([f"receive {count}", *lines]))


def deliver_all(first, end):
    for start in range(first, end, DELIVERY):
        count = min(DELIVERY, end - start)
        assert len(deliver(start, count)) == count


def take_full_rack():
    batch = desk.ask(f"next {TEST} {RACK} ana")
    assert len(batch) == 1 + RACK
    return batch[0][1]


server = start_server(megabytes=256)  # Only the records need more.
try:
    desk = Client()

    # An analyst who closes their sending side is out of the line. A scene can't half close.
    leaver = Client()
    leaver.send(f"next {TEST} 3 ben")
    leaver.socket.shutdown(socket.SHUT_WR)
    assert leaver.stream.read() == ""

    # Each of many waiting analysts gets bottles that nobody else does.
    analysts = [Client() for _ in range(500)]
    for analyst in analysts:
        analyst.send(f"next {TEST} 3 ana")
    assert len(deliver(0, DELIVERY, blank_every=2)) == DELIVERY
    batches = [analyst.hear() for analyst in analysts]
    assert len({line[2] for batch in batches for line in batch[1:]}) == DELIVERY
    for batch in batches:
        assert desk.ask(f"done {batch[0][1]} ana") == []

    # A full lab refuses more, and keeps everything through a kill.
    used = DELIVERY + ON_HAND
    deliver_all(DELIVERY, used)
    assert deliver(used, 1) == "ERR full the lab has too many bottles on hand"
    readers = [Client() for _ in range(10)]
    for reader in readers:
        reader.send("pending")
    for reader in readers:
        assert len(reader.hear()) == ON_HAND
    numbers = [take_full_rack() for _ in range(25)]

    # Every sample of the largest rack breaks, but for the one that's duplicated.
    dropped = [line[2] for line in desk.ask(f"show {numbers[1]}")[2:-2]]
    for label in dropped:
        assert desk.ask(f"broken {label}") == []
    started = [desk.ask(f"start {number} ana") for number in numbers[:10]]
    assert [line[1:4] for line in started[1][2:-2]] == [["skip", n, "broken"] for n in dropped]
    server.kill()
    server.wait()
    server = start_server(megabytes=256)
    desk = Client()
    assert len(desk.ask("batches")) == len(numbers)
    assert [desk.ask(f"show {number}") for number in numbers[:10]] == started
    assert [line[1:4] for line in desk.ask("lapsed")] == [[n, TEST, "broken"] for n in dropped]
    assert len(desk.ask(f"return {numbers.pop()} ana")) == RACK - 1
    for number in numbers:
        assert desk.ask(f"done {number} ana") == []

    trace = f"trace {started[0][1][2]}"
    record = desk.ask(trace)
    assert record[0][3] == "run" and record[2:] == started[0][1:]

    server.terminate()
    assert server.wait(30) == 0
    server = start_server()
    desk = Client()
    while used + RACK - 1 <= LABELS:
        deliver_all(used, used + RACK - 1)
        used += RACK - 1
        assert desk.ask(f"done {take_full_rack()} ana") == []
    deliver_all(used, LABELS)

    server.terminate()
    assert server.wait(30) == 0
    server = start_server()
    desk = Client()
    assert deliver(LABELS, 1) == "ERR full the lab has no room for more labels"
    assert deliver(0, 1).startswith("ERR label_in_use")
    assert desk.ask(trace) == record
    take_full_rack()
finally:
    server.kill()
    server.wait()
