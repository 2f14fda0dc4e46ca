# What the scripts share: starting the built server, and talking to it.
import os
import select
import socket
import subprocess

PORT = int(os.environ["PORT"])
TEST = "t" * 64


class Client:
    def __init__(self):
        self.socket = socket.create_connection(("127.0.0.1", PORT), timeout=60)
        self.stream = self.socket.makefile("rw")

    def send(self, request):
        self.stream.write(request + "\n")
        self.stream.flush()

    def hear(self):
        """Returns the reply's lines as lists of words, or the error."""
        status = self.stream.readline().strip()
        if not status.startswith("OK "):
            return status
        return [self.stream.readline().split() for _ in range(int(status[3:]))]

    def has_reply(self, seconds):
        poll = select.poll()
        poll.register(self.socket, select.POLLIN)
        return bool(poll.poll(seconds * 1_000))

    def ask(self, request):
        self.send(request)
        return self.hear()


def launch(data="data", megabytes=1_024, log=None):
    """README.md says that 1 GB is enough. STET_MEMORY stands in for a machine of that size."""
    options = ["--listen", f"127.0.0.1:{PORT}", "--data", data, "--test", f"{TEST}=48h"]
    command = [os.environ["PROGRAM"], *options]
    environment = {**os.environ, "STET_MEMORY": f"{megabytes}M"}
    return subprocess.Popen(command, env=environment, stdout=subprocess.PIPE, stderr=log)


def start_server(data="data", megabytes=1_024, log=None):
    process = launch(data, megabytes, log)
    assert process.stdout.readline().startswith(b"listening")
    return process
