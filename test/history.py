#!/usr/bin/env python3
"""Checks that these kinds of history don't multiply a morning's work."""
from center import Center, blame, entries, group, package_names, reports, server_names

servers, packages = server_names(2000), package_names(20)


def morning_after(cluster_size, installed=(), incidents=(), freezes=()):
    """Returns the output and its seconds, on a day when every server needs every patch."""
    center = Center()
    center.write_site(
        groups=[group("all", servers)],
        backups=[servers[at:at + cluster_size] for at in range(0, 2000, cluster_size)],
        patches=entries(packages, "2"),
        freezes=freezes,
    )
    center.write_installed([*installed, *reports("2026-03-01", servers, packages, "1")])
    center.write_incidents(incidents)
    return center.run("2026-03-01", "--first-run")


def blames(server, version):
    return blame(version, server, "package-0", version)


def had(server, version, day=1):
    return (f"2026-02-{day:02}", server, "package-0", version)


def twenty_each(status, closed="", package="", version=""):
    return [(n, server, status, closed, package, version) for server in servers for n in range(20)]


# All of these are over and done with, so each may cost the time to read it, but no more.
histories = {
    "one version blamed on every server": {
        "installed": [had(servers[0], "bad")],
        "incidents": [blames(server, "bad") for server in servers],
    },
    "many versions blamed": {
        "installed": [had(server, f"bad-{server}") for server in servers[:500]],
        "incidents": [blames(server, f"bad-{server}") for server in servers[:500]],
    },
    "resolved incidents": {
        "incidents": twenty_each("resolved", "2026-02-01"),
    },
    "resolved incidents that name a withdrawn version": {
        "installed": [had(servers[0], "bad"), had(servers[0], "worse", day=2)],
        "incidents": [blames(server, "bad") for server in servers] + [blames(servers[0], "worse")]
        + twenty_each("resolved", "2026-02-01", "package-0", "worse"),
    },
    "unrelated incidents": {
        "incidents": twenty_each("unrelated"),
    },
    "earlier versions": {
        "installed": [had(server, f"0.{day}", day) for server in servers for day in range(1, 21)],
    },
    "past freezes": {
        "freezes": [{"name": "old", "first_night": "2026-02-01", "last_night": "2026-02-07"}] * 100,
    },
}

too_slow = []
for cluster_size in [2, 50]:
    expected, plain = morning_after(cluster_size)
    for name, history in histories.items():
        output, seconds = morning_after(cluster_size, **history)
        print(f"clusters of {cluster_size}, {name}: {seconds:.1f} s, against {plain:.1f} s")
        assert output == expected, name
        if seconds > 3 * plain + 1:
            too_slow.append((cluster_size, name))

assert not too_slow, too_slow
