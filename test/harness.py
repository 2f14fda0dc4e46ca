# What the scripts share: starting the built server, and talking to it.
import os
import socket
import subprocess

PORT = int(os.environ["PORT"])
TEST = "t" * 64


class Client:
    def __init__(self):
        self.socket = socket.create_connection(("127.0.0.1", PORT), timeout=60)
        self.stream = self.socket.makefile("rw")

    def send(self, request):
        self.stream.write(request + "\n")
        self.stream.flush()

    def hear(self):
        """Returns the reply's lines as lists of words, or the error."""
        status = self.stream.readline().strip()
        if not status.startswith("OK "):
            return status
        return [self.stream.readline().split() for _ in range(int(status[3:]))]

    def ask(self, request):
        self.send(request)
        return self.hear()


def start_server(data="data", **popen_options):
    options = ["--listen", f"127.0.0.1:{PORT}", "--data", data, "--test", f"{TEST}=48h"]
    command = [os.environ["PROGRAM"], *options]
    process = subprocess.Popen(command, stdout=subprocess.PIPE, **popen_options)
    assert process.stdout.readline().startswith(b"listening")
    return process
