"""Starts the built server and talks to it, for the scripts in test/ and slow/. The test runner sets
PROGRAM and PORT."""
import itertools
import os
import socket
import subprocess

PORT = int(os.environ["PORT"])
MAX_DATAGRAM = 65_507
LISTINGS = ("SIGNALS", "TOLERANCES", "POINTS", "CURVE", "GAPS")


def batches(items, size):
    return [items[i : i + size] for i in range(0, len(items), size)]


class Server:
    """It runs until its `with` ends. `ask` and `send` are for one thread, and any other needs an
    Engineer or a Controller of its own."""

    def __init__(self, port=PORT, folder=None):
        self.address = ("127.0.0.1", port)
        flag = "%s:%d" % self.address
        self.command = [os.environ["PROGRAM"], "--controllers", flag, "--engineers", flag]
        if folder:
            self.command += ["--data", folder]

    def __enter__(self):
        self.start()
        return self

    def __exit__(self, *_):
        self.kill()

    def start(self):
        self.process = subprocess.Popen(self.command, stdout=subprocess.PIPE)
        assert self.process.stdout.readline().startswith(b"listening")
        self.engineer, self.controller = Engineer(self), Controller(self)

    def kill(self):
        self.process.kill()
        self.process.wait()

    def ask(self, request):
        return self.engineer.ask(request)

    def send(self, lines, verdict="a"):
        self.controller.send(lines, verdict)


class Engineer:
    def __init__(self, server):
        self.socket = socket.create_connection(server.address, timeout=60)
        self.replies = self.socket.makefile()

    def __enter__(self):
        return self

    def __exit__(self, *_):
        self.replies.close()
        self.socket.close()

    def ask(self, request):
        """Returns the lines of the reply."""
        return self.ask_all([request])[0]

    def ask_all(self, requests):
        """Sends all the requests before it reads a reply."""
        self.socket.sendall("".join(request + "\n" for request in requests).encode())
        return [self.read_reply(request) for request in requests]

    def read_reply(self, request):
        header = self.replies.readline().strip()
        is_listing = request.split()[0] in LISTINGS and header.startswith("OK")
        count = int(header.split()[1]) if is_listing else 0
        return [header] + [self.replies.readline().strip() for _ in range(count)]


class Controller:
    """It waits a minute in all for each reply. With several `tries`, it sends the batch again
    meanwhile. Each datagram is filled with spaces up to `padded_size`."""

    def __init__(self, server, tries=1, padded_size=0):
        self.socket = socket.socket(type=socket.SOCK_DGRAM)
        self.socket.connect(server.address)
        self.socket.settimeout(60 / tries)
        self.tries, self.padded_size, self.ids = tries, padded_size, itertools.count()

    def send(self, lines, verdict="a"):
        """Sends a batch, each of whose lines has to get that verdict."""
        verdicts = self.deliver(lines)
        assert verdicts == verdict * len(lines), verdicts

    def deliver(self, lines):
        """Sends a batch, and returns its verdicts."""
        batch_id = str(next(self.ids))
        datagram = "\n".join([f"BATCH {batch_id} 1", *lines]).encode().ljust(self.padded_size)
        for _ in range(self.tries):
            self.socket.send(datagram)
            try:
                reply = self.socket.recv(MAX_DATAGRAM).decode().split()
            except socket.timeout:
                continue
            if reply[:2] == ["ACK", batch_id]:
                return reply[2]
        raise AssertionError("the batch was never acknowledged")
