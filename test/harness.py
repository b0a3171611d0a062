"""Starts the built server and talks to it. The test runner sets PROGRAM and PORT."""
import contextlib
import os
import socket
import subprocess

PORT = int(os.environ["PORT"])


@contextlib.contextmanager
def server(*options, before_start=None):
    command = [os.environ["PROGRAM"], "--listen", f"127.0.0.1:{PORT}", *options]
    process = subprocess.Popen(command, stdout=subprocess.PIPE, preexec_fn=before_start)
    try:
        assert process.stdout.readline().startswith(b"listening on ")
        yield process
        process.terminate()
        assert process.wait(10) == 0
    finally:
        process.kill()


class Client:
    def __init__(self, patience=120):
        self.stream = socket.create_connection(("127.0.0.1", PORT), patience).makefile("rw")

    def send(self, request):
        print(request, file=self.stream, flush=True)

    def receive(self):
        return self.stream.readline().rstrip("\n")

    def ask(self, request):
        """Returns the readings in the reply, which has to be OK."""
        self.send(request)
        word, *readings = self.receive().split()
        assert word == "OK", (request, word, readings)
        return dict(reading.split("=") for reading in readings)

    def book(self, requests):
        for start in range(0, len(requests), 100):
            some = requests[start : start + 100]
            self.send("\n".join(some))
            assert all(self.receive().startswith("OK id=") for _ in some)

    def lines(self, request):
        """Returns the lines that follow a reply's count."""
        self.send(request)
        return [self.receive() for _ in range(int(self.receive().removeprefix("OK ")))]
