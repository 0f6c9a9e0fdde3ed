#!/usr/bin/env python3
"""Checks that no kind of history multiplies a morning's work, with the built program, $PROGRAM."""
import json
import os
import resource
import subprocess
import tempfile

servers = [f"server-{number:04}" for number in range(2000)]
packages = [f"package-{number}" for number in range(20)]


def morning(cluster_size, reports=(), incidents=(), freezes=()):
    """Returns the briefing and its seconds of CPU, on a day when every server needs every patch."""
    folder = tempfile.mkdtemp(dir=".")
    with open(f"{folder}/site.json", "w") as file:
        json.dump({
            "groups": [{"name": "all", "wait_days": 1, "servers": servers}],
            "backups": [servers[at:at + cluster_size] for at in range(0, 2000, cluster_size)],
            "patches": [{"package": package, "version": "2"} for package in packages],
            "freezes": freezes,
        }, file)
    with open(f"{folder}/installed.csv", "w") as file:
        file.write("date,server,package,version\n")
        file.writelines(reports)
        file.writelines(f"2026-03-01,{s},{p},1\n" for s in servers for p in packages)
    with open(f"{folder}/incidents.csv", "w") as file:
        file.write("id,server,status,closed,package,version\n")
        file.writelines(incidents)

    before = resource.getrusage(resource.RUSAGE_CHILDREN).ru_utime
    command = [os.environ["PROGRAM"], folder, "--first-run", "--date", "2026-03-01"]
    output = subprocess.check_output(command)
    return output, resource.getrusage(resource.RUSAGE_CHILDREN).ru_utime - before


def blames(server, version):
    return f"{version},{server},caused_by_patch,,package-0,{version}\n"


def had(server, version, day=1):
    return f"2026-02-{day:02},{server},package-0,{version}\n"


# All of these are over and done with, so each may cost the time to read it, but no more.
histories = {
    "one version blamed on every server": {
        "reports": [had(servers[0], "bad")],
        "incidents": [blames(server, "bad") for server in servers],
    },
    "many versions blamed": {
        "reports": [had(server, f"bad-{server}") for server in servers[:500]],
        "incidents": [blames(server, f"bad-{server}") for server in servers[:500]],
    },
    "resolved incidents": {
        "incidents": [f"{n},{s},resolved,2026-02-01,,\n" for s in servers for n in range(20)],
    },
    "resolved incidents that name a withdrawn version": {
        "reports": [had(servers[0], "bad"), had(servers[0], "worse", day=2)],
        "incidents": [blames(server, "bad") for server in servers] + [blames(servers[0], "worse")]
        + [f"{n},{s},resolved,2026-02-01,package-0,worse\n" for s in servers for n in range(20)],
    },
    "unrelated incidents": {
        "incidents": [f"{n},{s},unrelated,,,\n" for s in servers for n in range(20)],
    },
    "earlier versions": {
        "reports": [had(server, f"0.{day}", day) for server in servers for day in range(1, 21)],
    },
    "past freezes": {
        "freezes": [{"name": "old", "first_night": "2026-02-01", "last_night": "2026-02-07"}] * 100,
    },
}

too_slow = []
for cluster_size in [2, 50]:
    expected, plain = morning(cluster_size)
    for name, history in histories.items():
        output, seconds = morning(cluster_size, **history)
        print(f"clusters of {cluster_size}, {name}: {seconds:.1f} s, against {plain:.1f} s")
        assert output == expected, name
        if seconds > 3 * plain + 1:
            too_slow.append((cluster_size, name))

assert not too_slow, too_slow
