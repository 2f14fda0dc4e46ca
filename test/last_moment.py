#!/usr/bin/env python3
# Asks about a sample and starts it, all within its last millisecond. Work takes no time in a scene,
# so this runs the race on the built server too.
import time

from harness import TEST, Client, bottle, collected_to_expire, running

with running():
    desk, bench, *askers = [Client() for _ in range(5)]
    for n in range(200):
        expires = time.time() + 0.03
        soon, later = collected_to_expire(expires), collected_to_expire(expires + 600)
        samples = [bottle("sample", f"S{n}", soon), bottle("sample", f"L{n}", later)]
        desk.deliver([*samples, bottle("blank", f"B{n}", later)])
        number = desk.ask(f"next {TEST} 4 ana")[0][1]

        while time.time() < expires - n * 0.000_005:
            pass
        for asker, request in zip(askers, [f"trace S{n}", f"show {number}", "batches"]):
            asker.send(request)
        rack = bench.ask(f"start {number} ana")
        replies = [asker.hear() for asker in askers]
        if rack[2][1:3] == ["sample", f"S{n}"]:
            assert "lapsed" not in str(replies), (rack, replies)
        assert desk.ask(f"done {number} ana") == []
