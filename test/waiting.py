#!/usr/bin/env python3
"""Saves a freeze while a run waits for one whose output isn't being read."""
import json
import time

from center import Center, entries, group, package_names, reports, server_names

residents, packages = server_names(4999), package_names(40)
site = {"groups": [group("test", ["t1"]), group("residents", residents)], "patches": entries(packages, "2")}
vote = {"name": "vote", "first_night": "2027-01-03", "last_night": "2027-01-09"}


def rows(date):
    return reports(date, ["t1"], packages, "2") + reports(date, residents, packages, "1")


center = Center()
center.write_site(**site, freezes=[])
center.write_installed(rows("2027-01-02"))

# Its output is more than a pipe holds, so it stays open as it would in a pager.
with center.start("2027-01-02", "--first-run") as paged:
    assert paged.stdout.read(1)
    waiting = center.start("2027-01-03", "--json")
    time.sleep(2)
    assert paged.poll() is None and waiting.poll() is None
    center.write_site(**site, freezes=[vote])
    center.write_installed(rows("2027-01-03"))
    paged.stdout.read()

briefing = json.loads(waiting.communicate(timeout=300)[0])
assert paged.returncode == 0 and waiting.returncode == 0
assert not briefing["work"], len(briefing["work"])
assert sum(hold["reason"].startswith("frozen") for hold in briefing["holds"]) == 4999 * 40
