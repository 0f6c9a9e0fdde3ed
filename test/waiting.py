#!/usr/bin/env python3
"""Saves a freeze while a run waits for one whose output isn't being read, with the built $PROGRAM."""
import json
import os
import subprocess
import time

servers = ["t1"] + [f"server-{number:04}" for number in range(4999)]
packages = [f"package-{number}" for number in range(40)]


def write_site(freezes):
    with open("center/site.json", "w") as file:
        json.dump({
            "groups": [
                {"name": "test", "wait_days": 1, "servers": servers[:1]},
                {"name": "residents", "wait_days": 1, "servers": servers[1:]},
            ],
            "patches": [{"package": package, "version": "2"} for package in packages],
            "freezes": freezes,
        }, file)


def write_reports(date):
    with open("center/installed.csv", "w") as file:
        file.write("date,server,package,version\n")
        file.writelines(f"{date},{s},{p},{2 if s == 't1' else 1}\n" for s in servers for p in packages)


def start(*options):
    return subprocess.Popen([os.environ["PROGRAM"], "center", *options], stdout=subprocess.PIPE)


os.mkdir("center")
with open("center/incidents.csv", "w") as file:
    file.write("id,server,status,closed,package,version\n")
write_site([])
write_reports("2027-01-02")

# Its output is more than a pipe holds, so it stays open as it would in a pager.
with start("--date", "2027-01-02", "--first-run") as paged:
    assert paged.stdout.read(1)
    waiting = start("--date", "2027-01-03", "--json")
    time.sleep(2)
    assert paged.poll() is None and waiting.poll() is None
    write_site([{"name": "vote", "first_night": "2027-01-03", "last_night": "2027-01-09"}])
    write_reports("2027-01-03")
    paged.stdout.read()

briefing = json.loads(waiting.communicate(timeout=300)[0])
assert paged.returncode == 0 and waiting.returncode == 0
assert not briefing["work"], len(briefing["work"])
assert sum(hold["reason"].startswith("frozen") for hold in briefing["holds"]) == 4999 * 40
