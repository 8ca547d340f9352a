#!/usr/bin/env python3
"""Times backlogs and curves after late samples. Two built servers get the same samples, one in
order and the other not. Then they take turns at the same work, so a busy machine slows both alike.
The test runner sets PROGRAM and PORT."""
import os
import socket
import subprocess
import tempfile
import time
from concurrent.futures import ThreadPoolExecutor
from contextlib import contextmanager

START = 1_800_000_000
DAY = 86_400
WEEK = 7 * DAY
MAX_RATIO = 3


class Server:
    def __init__(self, port, folder):
        self.address = ("127.0.0.1", port)
        flag = "%s:%d" % self.address
        command = [os.environ["PROGRAM"], "--controllers", flag, "--engineers", flag]
        self.process = subprocess.Popen([*command, "--data", folder], stdout=subprocess.PIPE)
        assert self.process.stdout.readline().startswith(b"listening")
        self.engineer = socket.create_connection(self.address, timeout=300)
        self.replies = self.engineer.makefile()
        self.controller = self.connect_controller()

    def connect_controller(self):
        controller = socket.socket(type=socket.SOCK_DGRAM)
        controller.connect(self.address)
        controller.settimeout(300)
        return controller

    def ask(self, request):
        self.engineer.sendall(request.encode() + b"\n")
        header = self.replies.readline().strip()
        is_listing = request.split()[0] in ("CURVE", "GAPS", "POINTS")
        count = int(header.split()[1]) if is_listing else 0
        return [header] + [self.replies.readline().strip() for _ in range(count)]

    def send(self, lines, verdict="a", controller=None):
        controller = controller or self.controller
        controller.send("\n".join(["BATCH 1 1", *lines]).encode())
        reply = controller.recv(65_536).decode().split()
        assert reply == ["ACK", "1", verdict * len(lines)], reply

    def send_all(self, lines, size=1500):
        for batch in batches(lines, size):
            self.send(batch)


@contextmanager
def two_servers():
    """The first is for the samples that come in order. Both have the signal p."""
    servers = []
    with tempfile.TemporaryDirectory(dir=".") as folder:
        try:
            for i in range(2):
                servers.append(Server(int(os.environ["PORT"]) + i, f"{folder}/{i}"))
                assert servers[i].ask("DEFINE p analog 0.5 60") == ["OK"]
            yield servers
        finally:
            for server in servers:
                server.process.kill()
                server.process.wait()


def flat(numbers, name="p", reading="1 good"):
    return [f"{name} {n} {START + n} {reading}" for n in numbers]


def batches(items, size=1500):
    return [items[i : i + size] for i in range(0, len(items), size)]


failures = []


def compare(what, servers, steps, run, measure=sum):
    """Runs each step on both servers, which have to give the same replies. Returns those."""
    seconds, replies = [[], []], [[], []]
    for step in steps:
        for i, server in enumerate(servers):
            began = time.monotonic()
            replies[i].append(run(server, step))
            seconds[i].append(time.monotonic() - began)

    assert replies[0] == replies[1], what
    ordered, other = map(measure, seconds)
    print(f"{what}: {1000 * other:.2f} ms, against {1000 * ordered:.2f} in order", flush=True)
    if other > MAX_RATIO * ordered:
        failures.append(what)
    return replies[0]


def compare_flat_page(what, servers, first):
    """One page is over so soon that a hiccup could triple it, so this asks for it five times."""
    request = f"CURVE p {START + first} {START + first + 9999} 1"
    for page in compare(what, servers, [request] * 5, Server.ask):
        assert page == ["OK 10000"] + [f"{START + first + i} 1" for i in range(10_000)]


def repair_week(servers, is_late):
    week = range(1, WEEK + 1)
    with ThreadPoolExecutor(1) as pool:
        in_order = pool.submit(servers[0].send_all, flat(week))
        servers[1].send_all(flat(n for n in week if not is_late(n)))
        servers[1].send_all(flat(n for n in week if is_late(n)))
        in_order.result()

    for server in servers:
        server.send(flat([WEEK + DAY + 1]))


def day_newest_first():
    return batches(flat(range(WEEK + DAY, WEEK, -1)))


def expect_unbroken(servers, last):
    for server in servers:
        assert server.ask(f"GAPS p {START + 1} {START + last}") == ["OK 0"]
        assert server.ask(f"AVERAGE p {START + 1} {START + last}") == [f"OK 1 {last - 1}"]


def check_poor_link(has_live_samples):
    """Ten samples in every 200 come late for a week, and then a day comes newest first."""
    backlog, last = [], WEEK + DAY + 1
    for batch in day_newest_first():
        backlog.append(batch)
        if has_live_samples:
            last += 1
            backlog.append(flat([last]))

    with two_servers() as servers:
        repair_week(servers, lambda n: 71 <= n % 200 <= 80)
        compare_flat_page("a page of a repaired week", servers, WEEK - 9999)
        what = "a backlog among live samples" if has_live_samples else "a backlog"
        compare(f"{what} after a repaired week", servers, backlog, Server.send)
        expect_unbroken(servers, last)
        repeats = batches(flat(range(DAY, 0, -1)))
        compare("a repaired day, sent again", servers, repeats, lambda to, it: to.send(it, "r"))


def check_newest_first():
    """Three days come newest first, in batches of ten."""
    end = 3 * DAY
    with two_servers() as servers:
        servers[0].send_all(flat(range(1, end + 1)))
        servers[1].send_all(flat(range(end, 0, -1)), size=10)
        for server in servers:
            server.send(flat([end + DAY + 1]))

        compare_flat_page("a page of a backlog that came newest first", servers, 1)
        gap = f"{START + end} {START + end + DAY + 1} missing {end + 1} {end + DAY}"
        for server in servers:
            assert server.ask(f"GAPS p {START + 1} {START + end + DAY + 1}") == ["OK 1", gap]


def finish():
    assert not failures, f"over {MAX_RATIO} times as slow: {failures}"


if __name__ == "__main__":
    check_poor_link(has_live_samples=False)
    check_poor_link(has_live_samples=True)
    check_newest_first()
    finish()
