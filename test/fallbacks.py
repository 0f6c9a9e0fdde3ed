#!/usr/bin/env python3
"""Rolls 40 packages back on 5,000 servers, with and without fallbacks."""
from center import Center, blame, entries, group, package_names, reports, server_names

servers, packages = server_names(5000), package_names(40)
bad, good = "1.26.2-1+deb12u2", "1.26.2-1+deb12u1"

center = Center()
center.write_installed(reports("2026-03-03", servers, packages, bad))
center.write_incidents(blame(package, servers[0], package, bad) for package in packages)

center.write_site(groups=[group("all", servers)], patches=[], fallbacks=[])
expected, plain = center.briefing("2026-03-03", "--dry-run")
assert len(expected["work"]) == 5000 * 40 and not any("to" in job for job in expected["work"])
for job in expected["work"]:
    job["to"] = good

# A site may name a version for every package in its repository.
named = [f"unused-{number}" for number in range(60000)] + packages
center.write_site(groups=[group("all", servers)], patches=[], fallbacks=entries(named, good))
briefing, seconds = center.briefing("2026-03-03", "--dry-run")
print(f"with fallbacks: {seconds:.1f} s, against {plain:.1f} s")
assert briefing == expected
assert seconds <= 3 * plain + 1
