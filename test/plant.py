#!/usr/bin/env python3
"""Checks the built server on real sockets, with the largest datagrams:

- Several controllers send at once, some batches come late, and the server is killed partway. Then
  every sample is checked against the points that were kept.
- A backlog that comes newest first is compressed.
- RETUNE takes more changes than fit on a page, and each sample is within its own tolerance.
- UNDEFINE cancels many planned changes, and makes room in a plant that has all 100,000 signals."""
import bisect
import math
import random
from collections import namedtuple
from concurrent.futures import ThreadPoolExecutor

from client import MAX_DATAGRAM, Controller, Engineer, Server, batches

MAX_SIGNALS = 100_000
SAMPLES = 30_000
START = 1_800_000_000
END = START + SAMPLES - 1
TOLERANCES = {"steam": 20, "flue": 5, "exact": 0, "pump": None}  # A switch has none.

# No line here has over 34 bytes, so this many nearly fill the largest datagram.
BATCH_SIZE = 1900

Sample = namedtuple("Sample", "number time value quality")


def ask_together(server, requests):
    """Returns the set of replies. Many connections let the changes share syncs."""

    def ask_share(share):
        with Engineer(server) as engineer:
            return engineer.ask_all(share)

    with ThreadPoolExecutor(100) as pool:
        shares = pool.map(ask_share, [requests[i::100] for i in range(100)])
        return {header for replies in shares for [header] in replies}


def all_pages(server, command, name, step=""):
    rows, start = [], START
    while True:
        header, *page = map(str.split, server.ask(f"{command} {name} {start} {END} {step}"))
        assert header[0] == "OK", (command, name, header)
        rows += page
        if "more" not in header:
            return rows
        start = header[3]


def generate(name):
    rng, samples, value = random.Random(name), [], 0
    for number in range(SAMPLES):
        if TOLERANCES[name] is None:
            value ^= rng.random() < 0.02
        else:
            value = round(1000 * math.sin(number / 300) + rng.gauss(0, 3))
        quality = "bad" if number % 5000 >= 4950 else "good"
        if rng.random() > 0.001:  # The others are lost for good.
            samples.append(Sample(number, START + number, value, quality))
    return samples


def send_samples(server, name, sample_batches):
    """Large datagrams may be dropped while others wait, so each is sent until it's answered."""
    controller = Controller(server, tries=30, padded_size=MAX_DATAGRAM)
    for batch in sample_batches:
        lines = [f"{name} {s.number} {s.time} {s.value} {s.quality}" for s in batch]
        verdicts = controller.deliver(lines)
        assert verdicts in ("a" * len(batch), "r" * len(batch)), verdicts


def check_curve(server, name, samples, tolerance_at):
    """Returns how many points were kept."""
    rows = all_pages(server, "POINTS", name)
    points = [(int(time), int(value), mark) for time, value, mark in rows]
    times = [time for time, _, _ in points]
    good = {sample.time: sample.value for sample in samples if sample.quality == "good"}
    for time, value in good.items():
        tolerance = tolerance_at(time)
        at = bisect.bisect_left(times, time)
        (t0, v0, _), (t1, v1, mark) = points[at - 1], points[at]
        if time == t1:
            assert value == v1, (name, time)
        elif tolerance is None:
            assert mark == "joined" and value == v0, (name, time)
        else:
            error = abs((v0 - value) * (t1 - t0) + (v1 - v0) * (time - t0))
            assert mark == "joined" and error <= tolerance * (t1 - t0), (name, time)

    for (t0, _, _), (t1, _, mark) in zip(points, points[1:]):
        assert mark == "start" or all(time in good for time in range(t0, t1)), (name, t0)

    curve = all_pages(server, "CURVE", name, step=1)
    assert [int(time) for time, shown in curve if shown not in ("gap", "bad")] == list(good)
    return len(points)


def check_kill(server):
    """Half of the batches come before a kill, and then all of them come newest first."""
    samples = {name: generate(name) for name in TOLERANCES}
    sent = {name: batches(series, BATCH_SIZE) for name, series in samples.items()}
    for name, tolerance in TOLERANCES.items():
        kind = "switch" if tolerance is None else f"analog {tolerance}"
        assert server.ask(f"DEFINE {name} {kind} 60") == ["OK"]

    with ThreadPoolExecutor() as pool:
        list(pool.map(lambda name: send_samples(server, name, sent[name][::2]), sent))
        server.kill()
        server.start()
        list(pool.map(lambda name: send_samples(server, name, sent[name][::-1]), sent))

    for name, tolerance in TOLERANCES.items():
        kept = check_curve(server, name, samples[name], lambda _: tolerance)
        assert name != "steam" or kept < SAMPLES / 50, kept


def check_backlog(server):
    """A straight line comes newest first, and keeps its ends and the start of its first batch."""
    samples = [Sample(number, START + number, number, "good") for number in range(SAMPLES)]
    assert server.ask("DEFINE ramp analog 0 60") == ["OK"]
    send_samples(server, "ramp", [batch[::-1] for batch in batches(samples[::-1], BATCH_SIZE)])
    times = [int(time) for time, _, _ in all_pages(server, "POINTS", "ramp")]
    assert times == [START, samples[-BATCH_SIZE].time, END], times


def check_retuned(server):
    """A signal has more changes than fit on a page, and half of its samples come newest first."""

    def retune(change):
        with Engineer(server) as engineer:
            assert engineer.ask("RETUNE tuned %d %d" % change) == ["OK"], change

    def tolerance_at(time):
        return changes[bisect.bisect(starts, time) - 1][1]

    samples = generate("steam")
    starts = [0, *range(START + 1, START + 10_500), *range(START + 10_500, END, 500)]
    changes = [(time, (20, 0, 5, 60)[i % 4]) for i, time in enumerate(starts)]
    assert server.ask("DEFINE tuned analog 1 60") == ["OK"]
    with ThreadPoolExecutor(16) as pool:
        list(pool.map(retune, changes))
    assert [tuple(map(int, row)) for row in all_pages(server, "TOLERANCES", "tuned")] == changes

    sent = batches(samples, BATCH_SIZE)
    send_samples(server, "tuned", sent[:8] + sent[8:][::-1])
    kept = check_curve(server, "tuned", samples, tolerance_at)
    words = server.ask(f"SAVINGS tuned {START} {END} 60")[0].split()
    assert 10_000 < int(words[4]) < int(words[2]) == kept < SAMPLES * 2 / 3, words


def check_undefined(server):
    """A signal with many planned changes is taken back, and so is one in a plant that's full."""
    assert server.ask("DEFINE slip analog 1 6") == ["OK"]
    assert ask_together(server, [f"RETUNE slip {START + i} 2" for i in range(10_500)]) == {"OK"}
    room = MAX_SIGNALS - len(server.ask("SIGNALS")[1:])
    assert ask_together(server, [f"DEFINE spare{i} switch 60" for i in range(room)]) == {"OK"}

    for request, reply in [
        ("DEFINE extra switch 60", "ERR full"),
        ("UNDEFINE steam", "ERR recorded"),
        ("UNDEFINE slip", "OK"),
        ("DEFINE slip analog 1 60", "OK"),
        ("UNDEFINE spare0", "OK"),
        ("DEFINE extra switch 60", "OK"),
        ("DEFINE spare0 switch 60", "ERR full"),
    ]:
        assert server.ask(request) == [reply], request
    assert all_pages(server, "TOLERANCES", "slip") == [["0", "1"]]


def main():
    with Server() as server:
        check_kill(server)
        check_backlog(server)
        check_retuned(server)
        check_undefined(server)
        server.process.terminate()
        assert server.process.wait(timeout=20) == 0


if __name__ == "__main__":
    main()
