#!/usr/bin/env python3
"""Like speed.py, but with drawn histories, which come in every kind of disorder. Whatever order
they came in, each kind of work on them has to take about as long, and get the same replies."""
import random
import statistics

from client import Server, batches
from timing import LARGE, START, flat, two_servers

FIRST, LAST = 100_001, 140_000
BACKLOG = 4000


def some_late(rng, numbers):
    period = rng.choice([2, 3, 5])
    late = [n for n in numbers if n % period == 0]
    if rng.random() < 0.5:
        late.reverse()
    return batches([n for n in numbers if n % period != 0], LARGE) + batches(late, LARGE)


def newest_first(rng, numbers):
    return batches(numbers[::-1], rng.choice([10, 20]))


def shuffled(rng, numbers):
    return batches(rng.sample(numbers, len(numbers)), rng.choice([100, LARGE]))


def repaired_in_parts(rng, numbers):
    """Many parts are each repaired, and only then joined up."""
    seams = numbers[::100]
    rest = sorted(set(numbers) - set(seams))
    if rng.random() < 0.5:
        seams.reverse()
    return batches(rest[::2], LARGE) + batches(rest[1::2], LARGE) + batches(seams, 10)


def check(seed, disorder, kind, reading):
    rng = random.Random(seed)
    lost = rng.sample(range(FIRST, LAST), rng.randrange(3))
    numbers = [n for n in range(FIRST, LAST + 1) if n not in lost]
    live = iter(range(2 * LAST, 3 * LAST))

    def lines(numbers):
        return flat(numbers, "q", reading)

    # Each step is short, so this goes by the median, which a hiccup doesn't move.
    def compare(work, steps, run):
        what = f"{seed}, {disorder.__name__}, {kind}, {reading}: {work}"
        servers.compare(what, steps, run, statistics.median)

    def compare_requests(command, lengths, step=""):
        starts = [START + rng.randrange(FIRST, LAST + BACKLOG) for _ in lengths]
        requests = [f"{command} q {at} {at + length} {step}" for at, length in zip(starts, lengths)]
        compare(f"{command} {lengths[0]} {step}", requests, Server.ask)

    def compare_among_live(work, backlog, verdict="a"):
        def send(server, step):
            server.send(lines(step[0]), verdict)
            server.send(lines([step[1]]))

        compare(work, list(zip(backlog, live)), send)

    with two_servers() as servers:
        for server, arrivals in zip(servers, [batches(numbers, LARGE), disorder(rng, numbers)]):
            assert server.ask(f"DEFINE q {kind} 60") == ["OK"]
            for batch in arrivals + [[3 * LAST]]:
                server.send(lines(batch))

        compare_requests("CURVE", [0] * 200, step=1)
        compare_requests("CURVE", [200] * 20, step=1)
        compare_requests("CURVE", [LAST - FIRST] * 20, step=200)
        compare_requests("GAPS", [LAST] * 200)
        compare_requests("AVERAGE", [5] * 200)

        size = rng.choice([2, 10, 100])
        after = range(LAST + BACKLOG, LAST, -1)
        before = range(FIRST - 1, FIRST - BACKLOG, -1)
        repeats = [sorted(rng.sample(numbers, size)) for _ in range(30)]
        compare_among_live("a backlog after it", batches(after, size)[:30])
        compare_among_live("a backlog before it", batches(before, size)[:30])
        compare_among_live("repeats", repeats, verdict="r")


seeds = iter(range(100))
for disorder in [some_late, newest_first, shuffled, repaired_in_parts]:
    for kind, reading in [("analog 0.5", "1 good"), ("switch", "1 good"), ("analog 0.5", "x bad")]:
        check(next(seeds), disorder, kind, reading)
