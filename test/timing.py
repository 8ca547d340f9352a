"""Compares two built servers that got the same samples, one in order and the other not. They take
turns at the same work, so a busy machine slows both alike."""
import tempfile
import time
from concurrent.futures import ThreadPoolExecutor
from contextlib import contextmanager

from client import PORT, Server, batches

START = 1_800_000_000
DAY = 86_400
WEEK = 7 * DAY
MAX_RATIO = 3

# The lines in a large batch. That many of `flat`'s fit in a datagram, with room to spare.
LARGE = 1500


class Pair:
    def __init__(self, ordered, disordered):
        self.ordered, self.disordered = ordered, disordered
        self.too_slow = []

    def __iter__(self):
        return iter([self.ordered, self.disordered])

    def compare(self, what, steps, run, measure=sum):
        """Runs each step on both servers, which have to give the same replies. Returns those."""
        seconds, replies = [[], []], [[], []]
        for step in steps:
            for i, server in enumerate(self):
                began = time.monotonic()
                replies[i].append(run(server, step))
                seconds[i].append(time.monotonic() - began)

        assert replies[0] == replies[1], what
        ordered, other = map(measure, seconds)
        print(f"{what}: {1000 * other:.2f} ms, against {1000 * ordered:.2f} in order", flush=True)
        if other > MAX_RATIO * ordered:
            self.too_slow.append(what)
        return replies[0]


@contextmanager
def two_servers():
    """Gives a Pair that has the signal p. At its end, this fails if any work was too slow."""
    with tempfile.TemporaryDirectory(dir=".") as folder:
        with Server(PORT, f"{folder}/0") as ordered, Server(PORT + 1, f"{folder}/1") as disordered:
            servers = Pair(ordered, disordered)
            for server in servers:
                assert server.ask("DEFINE p analog 0.5 60") == ["OK"]
            yield servers
    assert not servers.too_slow, f"over {MAX_RATIO} times as slow: {servers.too_slow}"


def flat(numbers, name="p", reading="1 good"):
    return [f"{name} {n} {START + n} {reading}" for n in numbers]


def send_flat(server, numbers, size=LARGE):
    for batch in batches(flat(numbers), size):
        server.send(batch)


def compare_flat_page(what, servers, first):
    """One page is over so soon that a hiccup could triple it, so this asks for it five times."""
    request = f"CURVE p {START + first} {START + first + 9999} 1"
    for page in servers.compare(what, [request] * 5, Server.ask):
        assert page == ["OK 10000"] + [f"{START + first + i} 1" for i in range(10_000)]


def repair_week(servers, is_late):
    """Sends a week of p, and then one live sample after a day's outage."""
    week = range(1, WEEK + 1)
    with ThreadPoolExecutor(1) as pool:
        in_order = pool.submit(send_flat, servers.ordered, week)
        send_flat(servers.disordered, [n for n in week if not is_late(n)])
        send_flat(servers.disordered, [n for n in week if is_late(n)])
        in_order.result()

    for server in servers:
        server.send(flat([WEEK + DAY + 1]))


def day_newest_first():
    return batches(flat(range(WEEK + DAY, WEEK, -1)), LARGE)


def expect_unbroken(servers, last):
    for server in servers:
        assert server.ask(f"GAPS p {START + 1} {START + last}") == ["OK 0"]
        assert server.ask(f"AVERAGE p {START + 1} {START + last}") == [f"OK 1 {last - 1}"]
