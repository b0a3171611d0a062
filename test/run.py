#!/usr/bin/env python3
"""Checks the built server over real sockets. The test runner sets PROGRAM and PORT."""
import contextlib
import os
import socket
import subprocess

PORT = int(os.environ["PORT"])


@contextlib.contextmanager
def server(*options):
    command = [os.environ["PROGRAM"], "--listen", f"127.0.0.1:{PORT}", *options]
    process = subprocess.Popen(command, stdout=subprocess.PIPE)
    try:
        assert process.stdout.readline().startswith(b"listening on ")
        yield process
        process.terminate()
        assert process.wait(10) == 0
    finally:
        process.kill()


class Client:
    def __init__(self):
        self.stream = socket.create_connection(("127.0.0.1", PORT), timeout=120).makefile("rw")

    def send(self, request):
        print(request, file=self.stream, flush=True)

    def receive(self):
        return self.stream.readline().rstrip("\n")

    def ask(self, request):
        """Returns the readings in the reply, which has to be OK."""
        self.send(request)
        word, *readings = self.receive().split()
        assert word == "OK", (request, word, readings)
        return dict(reading.split("=") for reading in readings)


def many_clients_share_one_plant():
    with server():
        clients = [Client() for _ in range(100)]
        clients[0].ask("WIND 20")
        assert all(client.ask("STATUS")["high_wind"] == "yes" for client in clients)


many_clients_share_one_plant()
