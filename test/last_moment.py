#!/usr/bin/env python3
# Asks about a sample and starts it, all within its last millisecond. Work takes no time in a scene,
# so this runs the race on the built server too.
import datetime
import time

from harness import TEST, Client, start_server


def collected(expires):
    at = datetime.datetime.fromtimestamp(expires - 48 * 3_600, datetime.timezone.utc)
    return at.isoformat()


server = start_server()
try:
    desk, bench, *askers = [Client() for _ in range(5)]
    for n in range(200):
        expires = time.time() + 0.03
        bottles = [(f"sample S{n}", expires), (f"sample L{n}", expires + 600)]
        bottles.append((f"blank B{n}", expires + 600))
        lines = [f"{bottle} {TEST} {collected(at)}" for bottle, at in bottles]
        desk.ask("\n".join(["receive 3", *lines]))
        number = desk.ask(f"next {TEST} 4 ana")[0][1]

        while time.time() < expires - n * 0.000_005:
            pass
        for asker, request in zip(askers, [f"trace S{n}", f"show {number}", "batches"]):
            asker.send(request)
        rack = bench.ask(f"start {number} ana")
        replies = [asker.hear() for asker in askers]
        if rack[2][1:3] == ["sample", f"S{n}"]:
            assert "lapsed" not in str(replies), (rack, replies)
        assert desk.ask(f"done {number} ana") == []
finally:
    server.kill()
    server.wait()
