#!/usr/bin/env python3
"""Checks that no windows or freezes multiply a large morning's work, with the built $PROGRAM."""
import datetime
import json
import os
import resource
import subprocess
import tempfile

servers = [f"server-{number:04}" for number in range(5000)]
packages = [f"package-{number}" for number in range(40)]


def morning(windows=(), freezes=()):
    """Returns the briefing and its seconds of CPU, on a Tuesday when all servers need all patches."""
    folder = tempfile.mkdtemp(dir=".")
    with open(f"{folder}/site.json", "w") as file:
        json.dump({
            "groups": [{"name": "all", "wait_days": 1, "servers": servers}],
            "patches": [{"package": package, "version": "2"} for package in packages],
            "windows": windows,
            "freezes": freezes,
        }, file)
    with open(f"{folder}/installed.csv", "w") as file:
        file.write("date,server,package,version\n")
        file.writelines(f"2026-03-03,{s},{p},1\n" for s in servers for p in packages)
    with open(f"{folder}/incidents.csv", "w") as file:
        file.write("id,server,status,closed,package,version\n")

    before = resource.getrusage(resource.RUSAGE_CHILDREN).ru_utime
    command = [os.environ["PROGRAM"], folder, "--first-run", "--json", "--date", "2026-03-03"]
    output = subprocess.check_output(command)
    seconds = resource.getrusage(resource.RUSAGE_CHILDREN).ru_utime - before
    return json.loads(output), seconds


def freeze(first, last):
    return {"name": "frozen", "first_night": str(first), "last_night": str(last)}


shared = [{"name": "shared", "groups": ["all"], "nights": ["tue"], "max_servers": 160}]
one_each = [{"name": server, "servers": [server], "nights": ["sat"]} for server in servers]
for_good = [freeze("2026-03-04", "9999-12-31")]
saturdays = [datetime.date(2026, 3, 7) + datetime.timedelta(weeks=n) for n in range(521)]

# Each has its windows, its freezes, how many servers are listed and how every reason ends.
cases = {
    "one window": (shared, [], 160, "is full, next open on 2026-03-10"),
    "one window, frozen for good": (shared, for_good, 160, "the window shared is full"),
    "a window each": (one_each, [], 0, "next open on 2026-03-07"),
    "a window each, frozen for good": (one_each, for_good, 0, "outside the window {server}"),
    "a window each, frozen on ten years of Saturdays": (
        one_each, [freeze(day, day) for day in saturdays[:-1]], 0, f"next open on {saturdays[-1]}",
    ),
}

_, plain = morning()
too_slow = []
for name, (windows, freezes, listed, ending) in cases.items():
    briefing, seconds = morning(windows, freezes)
    print(f"{name}: {seconds:.1f} s, against {plain:.1f} s")
    assert [job["server"] for job in briefing["work"][::40]] == servers[:listed], name
    assert len(briefing["holds"]) == (5000 - listed) * 40, name
    assert all(hold["reason"].endswith(ending.format(**hold)) for hold in briefing["holds"]), name
    if seconds > 2 * plain + 1:
        too_slow.append(name)

assert not too_slow, too_slow
