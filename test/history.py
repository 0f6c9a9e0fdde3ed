#!/usr/bin/env python3
"""Checks that old incidents don't slow a morning down, with the built program, $PROGRAM."""
import json
import os
import resource
import subprocess
import tempfile

servers = [f"server-{number:04}" for number in range(2000)]
packages = [f"package-{number}" for number in range(20)]


def morning(cluster_size, reports=(), incidents=()):
    """Returns the briefing and its seconds of CPU, on a day when every server needs every patch."""
    folder = tempfile.mkdtemp(dir=".")
    with open(f"{folder}/site.json", "w") as file:
        json.dump({
            "groups": [{"name": "all", "wait_days": 1, "servers": servers}],
            "backups": [servers[at:at + cluster_size] for at in range(0, 2000, cluster_size)],
            "patches": [{"package": package, "version": "2"} for package in packages],
        }, file)
    with open(f"{folder}/installed.csv", "w") as file:
        file.write("date,server,package,version\n")
        file.writelines(reports)
        file.writelines(f"2026-03-01,{s},{p},1\n" for s in servers for p in packages)
    with open(f"{folder}/incidents.csv", "w") as file:
        file.write("id,server,status,closed,package,version\n")
        file.writelines(incidents)

    before = resource.getrusage(resource.RUSAGE_CHILDREN).ru_utime
    output = subprocess.check_output([os.environ["PROGRAM"], folder, "--date", "2026-03-01"])
    return output, resource.getrusage(resource.RUSAGE_CHILDREN).ru_utime - before


# A bad patch once broke every server, and they've all been rolled back since.
expected, plain = morning(50)
output, seconds = morning(
    50,
    reports=[f"2026-02-01,{servers[0]},package-0,bad\n"],
    incidents=[f"A,{server},caused_by_patch,,package-0,bad\n" for server in servers],
)
print(f"{plain:.1f} s, and {seconds:.1f} s with the incident")
assert output == expected
assert seconds < 3 * plain + 1
