#!/usr/bin/env python3
"""Takes 40 patches through 5,000 servers in pairs, with the built program, $PROGRAM."""
import json
import os
import subprocess
import time

servers = [f"server-{number:04}" for number in range(5000)]
groups = {"test": servers[:100], "internal": servers[100:1000], "residents": servers[1000:]}
pairs = list(zip(servers[::2], servers[1::2]))
packages = [f"package-{number}" for number in range(40)]

os.mkdir("center")
with open("center/site.json", "w") as file:
    json.dump({
        "groups": [{"name": name, "wait_days": 1, "servers": groups[name]} for name in groups],
        "backups": pairs,
        "patches": [{"package": package, "version": "2"} for package in packages],
    }, file)
with open("center/incidents.csv", "w") as file:
    file.write("id,server,status,closed,package,version\n")
    file.writelines(f"{n},{servers[n % 5000]},resolved,2026-02-01,,\n" for n in range(20000))

versions = {(server, package): "1" for server in servers for package in packages}

# Each group takes two nights for its pairs, and one more for its wait.
for day, expected in enumerate([50, 50, 0, 450, 450, 0, 2000, 2000, 0, 0], start=1):
    date = f"2026-03-{day:02}"
    with open("center/installed.csv", "w") as file:
        file.write("date,server,package,version\n")
        file.writelines(f"{date},{s},{p},{version}\n" for (s, p), version in versions.items())

    start = time.monotonic()
    command = [os.environ["PROGRAM"], "center", "--json", "--date", date]
    output = subprocess.check_output(command + (["--first-run"] if day == 1 else []))
    print(f"{date}: {time.monotonic() - start:.1f} s")

    briefing = json.loads(output)
    listed = {job["server"] for job in briefing["work"]}
    assert len(listed) == expected, (date, len(listed))
    assert not any(a in listed and b in listed for a, b in pairs)
    assert len(briefing["work"]) + len(briefing["holds"]) == list(versions.values()).count("1")
    for job in briefing["work"]:
        versions[job["server"], job["package"]] = job["to"]

assert all(patch["status"] == "complete" for patch in briefing["patches"])
