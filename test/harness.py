# What the scripts share: running the built server, talking to it, and making deliveries.
import contextlib
import datetime
import os
import resource
import select
import signal
import socket
import subprocess
import tempfile
import time

PORT = int(os.environ["PORT"])

# README.md's limits: on a delivery, on a rack, on the bottles on hand and on all labels.
DELIVERY, RACK, ON_HAND, LABELS = 1_000, 2_000, 50_000, 1_000_000

# The longest names take the most memory.
TEST, ANALYST = "t" * 64, "a" * 64
HOLDING_HOURS = 48

UNAVAILABLE = "ERR unavailable nothing was changed, so try again later"


def label(number):
    return f"{number:064}"


def timestamp(seconds):
    return datetime.datetime.fromtimestamp(seconds, datetime.timezone.utc).isoformat()


def collected_to_expire(expires):
    """Returns when a bottle for TEST was collected, if it expires at that time."""
    return timestamp(expires - HOLDING_HOURS * 3_600)


A_MINUTE_AGO = timestamp(int(time.time()) - 60)
LONG_AGO = "2020-01-01T00:00:00Z"


def bottle(kind, label, collected=A_MINUTE_AGO, test=TEST):
    """Returns one line of a delivery."""
    return f"{kind} {label} {test} {collected}"


def one_batch(size):
    """Returns the kinds of that many bottles, which fill a rack of one more."""
    return ["blank"] + ["sample"] * (size - 1)


class Client:
    def __init__(self):
        self.socket = socket.create_connection(("127.0.0.1", PORT), timeout=60)
        self.stream = self.socket.makefile("rw")

    def send(self, request):
        self.stream.write(request + "\n")
        self.stream.flush()

    def hear(self):
        """Returns the reply's lines as lists of words, or the error."""
        status = self.stream.readline().strip()
        if not status.startswith("OK "):
            return status
        return [self.stream.readline().split() for _ in range(int(status[3:]))]

    def has_reply(self, seconds):
        poll = select.poll()
        poll.register(self.socket, select.POLLIN)
        return bool(poll.poll(seconds * 1_000))

    def ask(self, request):
        self.send(request)
        return self.hear()

    def offer(self, bottles):
        """Sends one delivery, and returns the reply."""
        return self.ask("\n".join([f"receive {len(bottles)}", *bottles]))

    def deliver(self, bottles):
        """Enters any number of bottles, which all have to be accepted."""
        for first in range(0, len(bottles), DELIVERY):
            part = bottles[first : first + DELIVERY]
            reply = self.offer(part)
            assert isinstance(reply, list) and len(reply) == len(part), (part[0], reply)

    def take_batch(self, rack, analyst="ana"):
        """Returns the number of a batch for TEST, which has to fill the rack."""
        batch = self.ask(f"next {TEST} {rack} {analyst}")
        assert isinstance(batch, list) and len(batch) == 1 + rack, batch
        return batch[0][1]

    def run_batch(self, rack, analyst="ana"):
        assert self.ask(f"done {self.take_batch(rack, analyst)} {analyst}") == []

    def leave(self):
        """Closes the connection, and returns once the server has closed its side too."""
        self.socket.shutdown(socket.SHUT_WR)
        assert self.stream.read() == ""
        self.close()

    def close(self):
        self.stream.close()
        self.socket.close()


class Server:
    def __init__(self, process, log_file):
        self.process = process
        self.log_file = log_file
        self.is_listening = process.stdout.readline().startswith(b"listening on")

    def log(self):
        with open(self.log_file) as log:
            return log.read()

    def exit_code(self):
        return self.process.wait(30)

    def stop(self):
        """Sends SIGTERM to a server that has to be running still, and has to save."""
        self.process.terminate()
        assert self.exit_code() == 0, f"the server exited with {self.exit_code()}"
        assert "couldn't save" not in self.log()

    def kill(self):
        self.process.kill()
        assert self.exit_code() == -signal.SIGKILL, f"the server exited with {self.exit_code()}"


@contextlib.contextmanager
def launched(data="data", megabytes=1_024, descriptors=None, tests=None, port=PORT):
    """Yields a Server that may have refused to listen, and kills it afterward. README.md says that
    1 GB is enough, and STET_MEMORY stands in for a machine of that size."""
    command = [os.environ["PROGRAM"], "--listen", f"127.0.0.1:{port}", "--data", data]
    for test in tests or [f"{TEST}={HOLDING_HOURS}h"]:
        command += ["--test", test]

    def limit_descriptors():
        if descriptors:
            resource.setrlimit(resource.RLIMIT_NOFILE, (descriptors, descriptors))

    with tempfile.NamedTemporaryFile("w+") as log:
        process = subprocess.Popen(
            command,
            env={**os.environ, "STET_MEMORY": f"{megabytes}M"},
            stdout=subprocess.PIPE,
            stderr=log,
            preexec_fn=limit_descriptors,
        )
        try:
            yield Server(process, log.name)
        except BaseException:
            log.seek(0)
            print(f"With {megabytes} MB for {data}, the server logged:\n{log.read()}")
            raise
        finally:
            process.kill()
            process.wait()


@contextlib.contextmanager
def running(*args, **settings):
    """The same as `launched`, for a server that has to listen."""
    with launched(*args, **settings) as server:
        assert server.is_listening
        yield server
