#!/usr/bin/env python3
# Starts the built server with less memory than its data takes.
import itertools

from harness import DELIVERY, Client, Server, bottle, label, launched, one_batch, running


def make_records(data, count, end, size=DELIVERY):
    """`end` is Server.stop or Server.kill."""
    with running(data) as server:
        desk = Client()
        for first in range(0, count, size):
            desk.deliver([bottle(kind, label(n)) for n, kind in enumerate(one_batch(size), first)])
            desk.run_batch(size + 1)
        end(server)


def check_that_it_needs_more(server):
    assert not server.is_listening
    assert server.exit_code() == 1, f"the server exited with {server.exit_code()}"
    assert "needs more memory" in server.log()


def nothing_is_lost(data, count):
    with running(data, 256):
        desk = Client()
        assert desk.ask("batches") == []
        for n in [0, count - 1]:
            assert desk.ask(f"trace {label(n)}")[0][3] == "run"


def a_large_lab_is_refused():
    make_records("large", 300_000, Server.stop)
    with launched("large", 64) as server:
        check_that_it_needs_more(server)
    nothing_is_lost("large", 300_000)


def a_server_that_listens_answers(count, end, size, least=16):
    """Tries each limit from `least` up, until ten have been enough."""
    data = f"{count}-{end.__name__}-{size}"
    make_records(data, count, end, size)
    enough = 0
    for megabytes in itertools.count(least):
        with launched(data, megabytes) as server:
            if server.is_listening:
                assert Client().ask("batches") == []
                enough += 1
            else:
                check_that_it_needs_more(server)
        if enough == 10:
            break
    nothing_is_lost(data, count)


a_large_lab_is_refused()

# Scripts get a development build, whose code takes 3 MB. Under 20 MB, that's nearly all that's left
# by a lab which only just fits, so none of these only just fits there. README.md asks for 64 MB.
for count in [30_000, 51_000, 56_000, 100_000]:
    a_server_that_listens_answers(count, Server.stop, DELIVERY)
    # A snapshot follows a kill at once, and it takes 64 MB to save large racks.
    a_server_that_listens_answers(count, Server.kill, 50)
a_server_that_listens_answers(200_000, Server.kill, DELIVERY, least=70)
