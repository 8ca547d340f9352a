#!/usr/bin/env python3
"""Times backlogs and curves after late samples, against a server that got them in order."""
from client import Server, batches
from timing import DAY, LARGE, START, WEEK, compare_flat_page, day_newest_first, expect_unbroken
from timing import flat, repair_week, send_flat, two_servers


def check_poor_link(has_live_samples):
    """Ten samples in every 200 come late for a week, and then a day comes newest first."""
    backlog, last = [], WEEK + DAY + 1
    for batch in day_newest_first():
        backlog.append(batch)
        if has_live_samples:
            last += 1
            backlog.append(flat([last]))

    with two_servers() as servers:
        repair_week(servers, lambda n: 71 <= n % 200 <= 80)
        compare_flat_page("a page of a repaired week", servers, WEEK - 9999)
        what = "a backlog among live samples" if has_live_samples else "a backlog"
        servers.compare(f"{what} after a repaired week", backlog, Server.send)
        expect_unbroken(servers, last)
        repeats = batches(flat(range(DAY, 0, -1)), LARGE)
        servers.compare("a repaired day, sent again", repeats, lambda to, it: to.send(it, "r"))


def check_newest_first():
    """Three days come newest first, in batches of ten."""
    end = 3 * DAY
    with two_servers() as servers:
        send_flat(servers.ordered, range(1, end + 1))
        send_flat(servers.disordered, range(end, 0, -1), size=10)
        for server in servers:
            server.send(flat([end + DAY + 1]))

        compare_flat_page("a page of a backlog that came newest first", servers, 1)
        gap = f"{START + end} {START + end + DAY + 1} missing {end + 1} {end + DAY}"
        for server in servers:
            assert server.ask(f"GAPS p {START + 1} {START + end + DAY + 1}") == ["OK 1", gap]


if __name__ == "__main__":
    check_poor_link(has_live_samples=False)
    check_poor_link(has_live_samples=True)
    check_newest_first()
