#!/usr/bin/env python3
# Fills the lines of a built server that has few file descriptors, which a scene doesn't limit.
import contextlib
import os
import resource
import select
import subprocess
import tempfile
import time

from harness import PORT, Client

UNAVAILABLE = "ERR unavailable nothing was changed, so try again later"
COLLECTED = time.strftime("%Y-%m-%dT%H:%M:%SZ", time.gmtime(time.time() - 60))


@contextlib.contextmanager
def running(descriptors):
    options = ["--listen", f"127.0.0.1:{PORT}", "--data", tempfile.mkdtemp(dir=".")]
    server = subprocess.Popen(
        [os.environ["PROGRAM"], *options, "--test", "ecoli=8h", "--test", "nitrate=48h"],
        stdout=subprocess.PIPE,
        preexec_fn=lambda: resource.setrlimit(resource.RLIMIT_NOFILE, (descriptors, descriptors)),
    )
    try:
        assert server.stdout.readline().startswith(b"listening")
        yield
    finally:
        server.kill()
        server.wait()


def leave(client):
    client.stream.close()
    client.socket.close()


def ask(request):
    """Uses a new connection, as the client does."""
    client = Client()
    reply = client.ask(request)
    leave(client)
    return reply


def deliver(test, name):
    reply = ask(f"receive 2\nsample S{name} {test} {COLLECTED}\nblank B{name} {test} {COLLECTED}")
    assert isinstance(reply, list), reply


def join_line(test, name, is_refused=False):
    analyst = Client()
    analyst.send(f"next {test} 24 {name}")
    if not is_refused:
        assert not analyst.has_reply(0.05), (name, analyst.hear())
        return analyst
    assert analyst.has_reply(10), f"{name} is waiting"
    assert analyst.hear() == UNAVAILABLE
    leave(analyst)


def sixty_analysts_ask_for_48_connections():
    with running(128):
        line = [join_line("ecoli", f"a{n}", is_refused=n > 36) for n in range(1, 61)]
        deliver("nitrate", 1)
        assert ask("next nitrate 24 ben")[0][:4] == ["batch", "1", "nitrate", "ben"]
        deliver("ecoli", 2)
        assert line[0].hear()[0][:4] == ["batch", "2", "ecoli", "a1"]


def a_crowd_asks_for_448_connections():
    with running(1_024):
        crowd = [Client() for _ in range(448)]
        for analyst in crowd:
            analyst.send("next ecoli 24 ana")
        for _ in range(112):
            refused = select.select([analyst.socket for analyst in crowd], [], [], 10)[0][0]
            analyst = next(analyst for analyst in crowd if analyst.socket is refused)
            assert analyst.hear() == UNAVAILABLE
            crowd.remove(analyst)
            leave(analyst)
        assert not select.select([analyst.socket for analyst in crowd], [], [], 0.5)[0]
        deliver("nitrate", 1)


sixty_analysts_ask_for_48_connections()
a_crowd_asks_for_448_connections()
