#!/usr/bin/env python3
"""Runs the built server on real sockets. Several controllers send the largest datagrams at once,
some of them late, and the server is killed partway. Then every sample is checked against the
points that were kept. The test runner sets PROGRAM and PORT."""
import bisect
import math
import os
import random
import socket
import subprocess
from collections import namedtuple
from concurrent.futures import ThreadPoolExecutor

ADDRESS = ("127.0.0.1", int(os.environ["PORT"]))
MAX_DATAGRAM = 65_507
MAX_SIGNALS = 100_000
SAMPLES = 30_000
START = 1_800_000_000
END = START + SAMPLES - 1
TOLERANCES = {"steam": 20, "flue": 5, "exact": 0, "pump": None}  # A switch has none.

Sample = namedtuple("Sample", "number time value quality")


def start_server():
    address = "%s:%d" % ADDRESS
    command = [os.environ["PROGRAM"], "--controllers", address, "--engineers", address]
    server = subprocess.Popen(command, stdout=subprocess.PIPE)
    assert server.stdout.readline().startswith(b"listening")
    return server


def ask(request, has_rows=False):
    with socket.create_connection(ADDRESS, timeout=60) as connection:
        connection.sendall(request.encode() + b"\n")
        reader = connection.makefile()
        header = reader.readline().split()
        assert header[0] == "OK", (request, header)
        return header, [reader.readline().split() for _ in range(int(header[1]) if has_rows else 0)]


def ask_all(requests):
    """Returns the replies in no particular order. Many connections let the changes share syncs."""

    def ask_in_turn(share):
        with socket.create_connection(ADDRESS, timeout=60) as connection:
            connection.sendall("".join(request + "\n" for request in share).encode())
            reader = connection.makefile()
            return [reader.readline().strip() for _ in share]

    count = min(len(requests), 100)
    with ThreadPoolExecutor(count) as pool:
        return sum(pool.map(ask_in_turn, [requests[i::count] for i in range(count)]), [])


def all_pages(command, name, step=""):
    rows, start = [], START
    while True:
        header, page = ask(f"{command} {name} {start} {END} {step}", has_rows=True)
        rows += page
        if "more" not in header:
            return rows
        start = header[3]


def generate(name):
    rng, samples, value = random.Random(name), [], 0
    for number in range(SAMPLES):
        if TOLERANCES[name] is None:
            value ^= rng.random() < 0.02
        else:
            value = round(1000 * math.sin(number / 300) + rng.gauss(0, 3))
        quality = "bad" if number % 5000 >= 4950 else "good"
        if rng.random() > 0.001:  # The others are lost for good.
            samples.append(Sample(number, START + number, value, quality))
    return samples


def send(name, batches):
    with socket.socket(type=socket.SOCK_DGRAM) as controller:
        controller.connect(ADDRESS)
        controller.settimeout(2)
        for batch_id, batch in enumerate(batches):
            lines = "".join(f"{name} {s.number} {s.time} {s.value} {s.quality}\n" for s in batch)
            datagram = f"BATCH {batch_id} 1\n{lines}".encode().ljust(MAX_DATAGRAM)
            verdicts = deliver(controller, batch_id, datagram)
            assert verdicts in ("a" * len(batch), "r" * len(batch)), verdicts


def deliver(controller, batch_id, datagram):
    for _ in range(30):
        controller.send(datagram)
        try:
            reply = controller.recv(MAX_DATAGRAM).decode().split()
        except socket.timeout:
            continue
        if reply[:2] == ["ACK", str(batch_id)]:
            return reply[2]
    raise AssertionError("the batch was never acknowledged")


def check(name, samples, tolerance_at):
    points = [(int(time), int(value), mark) for time, value, mark in all_pages("POINTS", name)]
    times = [time for time, _, _ in points]
    good = {sample.time: sample.value for sample in samples if sample.quality == "good"}
    for time, value in good.items():
        tolerance = tolerance_at(time)
        at = bisect.bisect_left(times, time)
        (t0, v0, _), (t1, v1, mark) = points[at - 1], points[at]
        if time == t1:
            assert value == v1, (name, time)
        elif tolerance is None:
            assert mark == "joined" and value == v0, (name, time)
        else:
            error = abs((v0 - value) * (t1 - t0) + (v1 - v0) * (time - t0))
            assert mark == "joined" and error <= tolerance * (t1 - t0), (name, time)

    for (t0, _, _), (t1, _, mark) in zip(points, points[1:]):
        assert mark == "start" or all(time in good for time in range(t0, t1)), (name, t0)

    curve = all_pages("CURVE", name, step=1)
    assert [int(time) for time, shown in curve if shown not in ("gap", "bad")] == list(good)
    return len(points)


def check_backlog():
    """A straight line comes newest first in the largest datagrams, and keeps three points."""
    samples = [Sample(number, START + number, number, "good") for number in range(SAMPLES)]
    ask("DEFINE ramp analog 0 60")
    send("ramp", [samples[max(end - 1900, 0) : end] for end in range(SAMPLES, 0, -1900)])
    times = [int(time) for time, _, _ in all_pages("POINTS", "ramp")]
    assert times == [START, END - 1899, END], times


def check_retuned():
    """A signal has more changes than fit on a page, and half of its samples come newest first."""
    samples = generate("steam")
    starts = [0, *range(START + 1, START + 10_500), *range(START + 10_500, END, 500)]
    changes = [(time, (20, 0, 5, 60)[i % 4]) for i, time in enumerate(starts)]
    ask("DEFINE tuned analog 1 60")
    with ThreadPoolExecutor(16) as pool:
        list(pool.map(lambda change: ask("RETUNE tuned %d %d" % change), changes))
    assert [tuple(map(int, row)) for row in all_pages("TOLERANCES", "tuned")] == changes

    batches = [samples[i : i + 1900] for i in range(0, len(samples), 1900)]
    send("tuned", batches[:8] + batches[8:][::-1])
    kept = check("tuned", samples, lambda time: changes[bisect.bisect(starts, time) - 1][1])
    header, _ = ask(f"SAVINGS tuned {START} {END} 60")
    assert 10_000 < int(header[4]) < int(header[2]) == kept < SAMPLES * 2 / 3, header


def check_undefined():
    """A signal with many planned changes is taken back, and so is one in a plant that's full."""
    ask("DEFINE slip analog 1 6")
    assert set(ask_all([f"RETUNE slip {START + i} 2" for i in range(10_500)])) == {"OK"}
    room = MAX_SIGNALS - int(ask("SIGNALS")[0][1])
    assert set(ask_all([f"DEFINE spare{i} switch 60" for i in range(room)])) == {"OK"}

    for request, reply in [
        ("DEFINE extra switch 60", "ERR full"),
        ("UNDEFINE steam", "ERR recorded"),
        ("UNDEFINE slip", "OK"),
        ("DEFINE slip analog 1 60", "OK"),
        ("UNDEFINE spare0", "OK"),
        ("DEFINE extra switch 60", "OK"),
        ("DEFINE spare0 switch 60", "ERR full"),
    ]:
        assert ask_all([request]) == [reply], request
    assert all_pages("TOLERANCES", "slip") == [["0", "1"]]


def main():
    samples = {name: generate(name) for name in TOLERANCES}
    batches = {
        name: [series[i : i + 1900] for i in range(0, len(series), 1900)]
        for name, series in samples.items()
    }
    server = start_server()
    try:
        for name, tolerance in TOLERANCES.items():
            ask(f"DEFINE {name} {'switch' if tolerance is None else f'analog {tolerance}'} 60")

        with ThreadPoolExecutor() as pool:
            list(pool.map(lambda name: send(name, batches[name][::2]), batches))
            server.kill()
            server.wait()
            server = start_server()
            list(pool.map(lambda name: send(name, batches[name][::-1]), batches))

        kept = {name: check(name, samples[name], lambda _: TOLERANCES[name]) for name in samples}
        assert kept["steam"] < SAMPLES / 50, kept
        check_backlog()
        check_retuned()
        check_undefined()
        server.terminate()
        assert server.wait(timeout=20) == 0
    finally:
        server.kill()


if __name__ == "__main__":
    main()
