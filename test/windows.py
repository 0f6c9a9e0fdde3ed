#!/usr/bin/env python3
"""Checks that no windows or freezes multiply a large morning's work."""
import datetime

from center import Center, entries, group, package_names, reports, server_names

servers, packages = server_names(5000), package_names(40)


def first_tuesday(windows=(), freezes=()):
    """Returns the briefing and its seconds, when every server needs every patch."""
    center = Center()
    center.write_site(
        groups=[group("all", servers)], patches=entries(packages, "2"), windows=windows, freezes=freezes
    )
    center.write_installed(reports("2026-03-03", servers, packages, "1"))
    return center.briefing("2026-03-03", "--first-run")


def freeze(first, last):
    return {"name": "frozen", "first_night": str(first), "last_night": str(last)}


shared = [{"name": "shared", "groups": ["all"], "nights": ["tue"], "max_servers": 160}]
one_each = [{"name": server, "servers": [server], "nights": ["sat"]} for server in servers]
for_good = [freeze("2026-03-04", "9999-12-31")]
saturdays = [datetime.date(2026, 3, 7) + datetime.timedelta(weeks=n) for n in range(521)]

# Each has its windows, its freezes, how many servers are listed and how every reason ends.
cases = {
    "one window": (shared, [], 160, "is full, next open on 2026-03-10"),
    "one window, frozen for good": (shared, for_good, 160, "the window shared is full"),
    "a window each": (one_each, [], 0, "next open on 2026-03-07"),
    "a window each, frozen for good": (one_each, for_good, 0, "outside the window {server}"),
    "a window each, frozen on ten years of Saturdays": (
        one_each, [freeze(day, day) for day in saturdays[:-1]], 0, f"next open on {saturdays[-1]}",
    ),
}

_, plain = first_tuesday()
too_slow = []
for name, (windows, freezes, listed, ending) in cases.items():
    briefing, seconds = first_tuesday(windows, freezes)
    print(f"{name}: {seconds:.1f} s, against {plain:.1f} s")
    assert [job["server"] for job in briefing["work"][::40]] == servers[:listed], name
    assert len(briefing["holds"]) == (5000 - listed) * 40, name
    assert all(hold["reason"].endswith(ending.format(**hold)) for hold in briefing["holds"]), name
    if seconds > 2 * plain + 1:
        too_slow.append(name)

assert not too_slow, too_slow
