#!/usr/bin/env python3
"""Rolls 40 packages back on 5,000 servers, with and without fallbacks, with the built $PROGRAM."""
import json
import os
import resource
import subprocess

servers = [f"server-{number:04}" for number in range(5000)]
packages = [f"package-{number}" for number in range(40)]

os.mkdir("recall")
with open("recall/installed.csv", "w") as file:
    file.write("date,server,package,version\n")
    file.writelines(f"2026-03-03,{s},{p},1.26.2-1+deb12u2\n" for s in servers for p in packages)
with open("recall/incidents.csv", "w") as file:
    file.write("id,server,status,closed,package,version\n")
    file.writelines(f"{p},{servers[0]},caused_by_patch,,{p},1.26.2-1+deb12u2\n" for p in packages)


def morning(named):
    """Returns the briefing and its seconds of CPU, when each of these packages has a fallback."""
    with open("recall/site.json", "w") as file:
        json.dump({
            "groups": [{"name": "all", "wait_days": 1, "servers": servers}],
            "patches": [],
            "fallbacks": [{"package": package, "version": "1.26.2-1+deb12u1"} for package in named],
        }, file)

    before = resource.getrusage(resource.RUSAGE_CHILDREN).ru_utime
    command = [os.environ["PROGRAM"], "recall", "--dry-run", "--json", "--date", "2026-03-03"]
    output = subprocess.check_output(command)
    return json.loads(output), resource.getrusage(resource.RUSAGE_CHILDREN).ru_utime - before


expected, plain = morning([])
assert len(expected["work"]) == 5000 * 40 and not any("to" in job for job in expected["work"])
for job in expected["work"]:
    job["to"] = "1.26.2-1+deb12u1"

# A site may name a version for every package in its repository.
briefing, seconds = morning([f"unused-{number}" for number in range(60000)] + packages)
print(f"with fallbacks: {seconds:.1f} s, against {plain:.1f} s")
assert briefing == expected
assert seconds <= 3 * plain + 1
