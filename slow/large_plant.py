#!/usr/bin/env python3
"""Like test/speed.py, but the servers hold four million points, and 302,400 gaps close. It takes
too long for the gate. After `stet build`, run `PROGRAM=tmp/main PORT=7001 slow/large_plant.py`."""
import itertools
import random
import sys
import threading
import time
from concurrent.futures import ThreadPoolExecutor
from pathlib import Path

sys.path.insert(0, str(Path(__file__).parent.parent / "test"))
import timing
from client import Controller, Server, batches
from timing import DAY, LARGE, START, WEEK, flat


def add_noise(server):
    assert server.ask("DEFINE n analog 0 60") == server.ask("DEFINE other analog 1 60") == ["OK"]
    rng = random.Random(1)
    for numbers in batches(range(4_000_000), LARGE):
        server.send([f"n {n} {START + n} {rng.randrange(1_000_000)} good" for n in numbers])


def longest_wait(server, done):
    """A second controller sends a sample twice a second."""
    controller, longest = Controller(server), 0
    for number in itertools.count(1):
        began = time.monotonic()
        controller.send(flat([number], "other"))
        longest = max(longest, time.monotonic() - began)
        if done.wait(0.5):
            return longest


with timing.two_servers() as servers, ThreadPoolExecutor(2) as pool:
    list(pool.map(add_noise, servers))
    timing.repair_week(servers, lambda n: n % 2 == 1)
    timing.compare_flat_page("a page of a repaired week", servers, WEEK - 9999)

    done = threading.Event()
    waits = pool.map(lambda server: longest_wait(server, done), servers)
    try:
        servers.compare("a backlog after it", timing.day_newest_first(), Server.send)
    finally:
        done.set()

    ordered, repaired = waits
    print(f"another controller's longest wait: {repaired:.3f} s, against {ordered:.3f} s in order")
    assert repaired <= timing.MAX_RATIO * ordered or repaired < 0.25
    timing.expect_unbroken(servers, WEEK + DAY + 1)
    assert servers.disordered.ask(f"POINTS p 0 {START + 2 * WEEK}")[0] == "OK 4"
