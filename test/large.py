#!/usr/bin/env python3
"""Takes 40 patches through 5,000 servers in pairs."""
from center import Center, entries, group, package_names, server_names

servers, packages = server_names(5000), package_names(40)
pairs = list(zip(servers[::2], servers[1::2]))

center = Center()
center.write_site(
    groups=[
        group("test", servers[:100]),
        group("internal", servers[100:1000]),
        group("residents", servers[1000:]),
    ],
    backups=pairs,
    patches=entries(packages, "2"),
)
center.write_incidents((n, servers[n % 5000], "resolved", "2026-02-01", "", "") for n in range(20000))

versions = {(server, package): "1" for server in servers for package in packages}

# Each group takes two nights for its pairs, and one more for its wait.
for day, expected in enumerate([50, 50, 0, 450, 450, 0, 2000, 2000, 0, 0], start=1):
    date = f"2026-03-{day:02}"
    center.write_installed((date, s, p, version) for (s, p), version in versions.items())
    briefing, seconds = center.briefing(date, *(["--first-run"] if day == 1 else []))
    print(f"{date}: {seconds:.1f} s")

    listed = {job["server"] for job in briefing["work"]}
    assert len(listed) == expected, (date, len(listed))
    assert not any(a in listed and b in listed for a, b in pairs)
    assert len(briefing["work"]) + len(briefing["holds"]) == list(versions.values()).count("1")
    for job in briefing["work"]:
        versions[job["server"], job["package"]] = job["to"]

assert all(patch["status"] == "complete" for patch in briefing["patches"])
