// Maintenance windows and their places.
import server/scenarios { check_concurrent, run_command }
import ../main { with_tool }
import ./folder {
  SiteFile, entry, expect_briefing, morning, refusal, ssl_rows, village, write_incidents,
  write_installed, write_site,
}

const registry = `{"name": "registry", "servers": ["register"], "nights": ["sat"], "weeks": [2]}`

const portals_and_registry = SiteFile {
  groups: [
    `{"name": "test", "wait_days": 1, "servers": ["t1"]}`,
    `{"name": "residents", "wait_days": 2, "servers": ["r1", "r2", "r3", "r4", "r5", "register"]}`,
  ],
  backups: [`["r1", "r2"]`],
  freezes: [
    `{"name": "election week", "first_night": "2027-01-09", "last_night": "2027-01-13", "groups": ["residents"]}`,
  ],
  windows: [
    `{"name": "portals", "groups": ["residents"], "nights": ["tue", "thu"], "max_servers": 2}`,
    registry,
  ],
  patches: [entry("openssl", "3.0.15")],
}

test "two windows give out their nights and places over four runs" with scenarios {
  with_tool(() => {
    write_site(portals_and_registry)
    write_installed([
      "2027-01-03,t1,openssl,3.0.15",
      "2027-01-04,t1,openssl,3.0.15",
      "2027-01-04,r1 r2 r3 r4 register,openssl,3.0.14",
    ])
    expect_briefing(run_command("dc --date 2027-01-04 --first-run"), """
      Work list for the night of 2027-01-04
        none

      Patches
        openssl 3.0.15 waits in the group residents
          not confirmed: r1, r2, r3, r4, r5, register

      Holds
        install openssl 3.0.15 on r1, r2, r3, r4: outside the window portals, next open on 2027-01-05
        install openssl 3.0.15 on r5: no report of this package today
        install openssl 3.0.15 on register: outside the window registry, next open on 2027-02-13
      """)

    write_installed([
      "2027-01-05,t1,openssl,3.0.15",
      "2027-01-05,r1 r2 r3 r4 r5 register,openssl,3.0.14",
    ])
    expect_briefing(run_command("dc --date 2027-01-05"), """
      Work list for the night of 2027-01-05
        r1  residents  install  openssl  3.0.14 -> 3.0.15
        r3  residents  install  openssl  3.0.14 -> 3.0.15

      Patches
        openssl 3.0.15 advances in the group residents
          not confirmed: r1, r2, r3, r4, r5, register

      Holds
        install openssl 3.0.15 on r2: its backup r1 has been listed for tonight
        install openssl 3.0.15 on r4, r5: the window portals is full, next open on 2027-01-07
        install openssl 3.0.15 on register: outside the window registry, next open on 2027-02-13
      """)

    write_installed([
      "2027-01-05,t1 r3,openssl,3.0.15",
      "2027-01-05,r1 r2 r4 r5 register,openssl,3.0.14",
    ])
    expect_briefing(run_command("dc --date 2027-01-05"), """
      Work list for the night of 2027-01-05
        r1  residents  install  openssl  3.0.14 -> 3.0.15

      Patches
        openssl 3.0.15 advances in the group residents
          not confirmed: r1, r2, r4, r5, register
          0 of 2 clean days: r3

      Holds
        install openssl 3.0.15 on r2: its backup r1 has been listed for tonight
        install openssl 3.0.15 on r4, r5: the window portals is full, next open on 2027-01-07
        install openssl 3.0.15 on register: outside the window registry, next open on 2027-02-13
      """)

    write_installed([
      "2027-01-06,t1 r3,openssl,3.0.15",
      "2027-01-06,r1 r2 r4 r5 register,openssl,3.0.14",
      "2027-01-07,t1 r3,openssl,3.0.15",
      "2027-01-07,r1 r2 r4 r5 register,openssl,3.0.14",
    ])
    expect_briefing(run_command("dc --date 2027-01-07"), """
      Work list for the night of 2027-01-07
        r2  residents  install  openssl  3.0.14 -> 3.0.15
        r4  residents  install  openssl  3.0.14 -> 3.0.15

      Patches
        openssl 3.0.15 advances in the group residents
          not confirmed: r1, r2, r4, r5, register

      Holds
        install openssl 3.0.15 on r1: its backup r2 has been listed for tonight
        install openssl 3.0.15 on r5: the window portals is full, next open on 2027-01-14
        install openssl 3.0.15 on register: outside the window registry, next open on 2027-02-13
      """)
  })
}

const frozen_for_good = SiteFile {
  groups: [
    `{"name": "test", "wait_days": 0, "servers": ["t1"]}`,
    `{"name": "internal", "wait_days": 2, "servers": ["a1", "a2", "a3", "a4", "b1", "b2"]}`,
  ],
  backups: [`["a3", "b1"]`],
  freezes: [
    `{"name": "the move", "first_night": "2027-01-06", "last_night": "9999-12-31", "groups": ["internal"]}`,
  ],
  windows: [
    `{"name": "office", "servers": ["a1", "a2", "a3", "a4"], "nights": ["tue"], "max_servers": 2}`,
    `{"name": "mail", "servers": ["b2"], "nights": ["wed"]}`,
  ],
  patches: [
    entry("openssl", "3.0.15"),
    `{"package": "nginx", "version": "1.26.3", "servers": ["t1", "a1"]}`,
  ],
}

test "a hold names no next night if its window never opens again" with scenarios {
  with_tool(() => {
    write_site(frozen_for_good)
    write_installed([
      "2027-01-05,t1,openssl,3.0.15",
      "2027-01-05,a1 a2 a3 a4 b1 b2,openssl,3.0.14",
      "2027-01-05,t1,nginx,1.26.3",
      "2027-01-05,a1,nginx,1.26.1",
    ])
    expect_briefing(run_command("dc --date 2027-01-05 --first-run"), """
      Work list for the night of 2027-01-05
        a1  internal  install  openssl  3.0.14 -> 3.0.15
        a1  internal  install  nginx    1.26.1 -> 1.26.3
        a2  internal  install  openssl  3.0.14 -> 3.0.15
        b1  internal  install  openssl  3.0.14 -> 3.0.15

      Patches
        openssl 3.0.15 advances in the group internal
          not confirmed: a1, a2, a3, a4, b1, b2
        nginx 1.26.3 advances in the group internal
          not confirmed: a1

      Holds
        install openssl 3.0.15 on a3: its backup b1 has been listed for tonight
        install openssl 3.0.15 on a4: the window office is full
        install openssl 3.0.15 on b2: outside the window mail
      """)
  })
}

test "a site is refused if a server is in two windows, or a window has no places" with scenarios {
  with_tool(() => {
    (fields, problem) = each(
      (
        `"max_servers": 2, "servers": ["register"]`,
        "the windows portals and registry both name the server register",
      ),
      (`"max_servers": 0`, `"windows[0].max_servers": must be 1 or more`),
    )
    portals =
      `{"name": "portals", "groups": ["residents"], "nights": ["tue", "thu"], ` + fields + "}"
    write_site(SiteFile { ..portals_and_registry, windows: [portals, registry] })
    write_installed(["2027-01-05,t1,openssl,3.0.15"])
    expect run_command("dc --date 2027-01-05 --first-run") == refusal(1, "site.json: {problem}")
  })
}

// On March 3, a Tuesday, the patch is due on r1 and r2, and their window has one place.
fn with_one_place(scene: fn()) {
  with_tool(() => {
    window = `{"name": "late", "groups": ["residents"], "nights": ["tue"], "max_servers": 1}`
    write_site(SiteFile { ..village, windows: [window] })
    _ = morning(1, "2 1 1")
    _ = morning(2, "2 1 1")
    scene()
  })
}

test "a place is used up by a run that day, unless it's a dry run" with scenarios {
  with_one_place(() => {
    write_installed(ssl_rows(3, "2 1 -"))
    expect run_command("dc --date 2026-03-03 --dry-run").stdout.contains("r1  residents  install")
    expect morning(3, "2 - 1") == "r2"
    expect morning(3, "2 1 1") == "r2"
    expect morning(3, "2 1 2") == ""
    expect morning(10, "2 1 2") == "r1"
  })
}

test "two runs at once don't both give out the last place" with scenarios {
  with_one_place(() => {
    write_installed(ssl_rows(3, "2 1 1"))
    check_concurrent("dc --date 2026-03-03", "dc --date 2026-03-03 --json")
  })
}

test "a run for a later date doesn't free a place" with scenarios {
  with_one_place(() => {
    expect morning(3, "2 - 1") == "r2"
    expect morning(10, "- - -") == ""
    expect morning(3, "2 1 2") == ""

    // A later report does end the order, but then it's too late for that night.
    _ = morning(4, "2 1 2")
    expect run_command("dc --date 2026-03-03").exit_code == 1
  })
}

const one_place = SiteFile {
  groups: [
    `{"name": "test", "wait_days": 1, "servers": ["t1"]}`,
    `{"name": "residents", "wait_days": 2, "servers": ["r1", "r2", "r3", "register"]}`,
  ],
  windows: [
    `{"name": "portals", "groups": ["residents"], "nights": ["tue", "thu"], "max_servers": 1}`,
    `{"name": "registry", "servers": ["register"], "nights": ["fri"], "weeks": [5]}`,
  ],
  patches: [entry("nginx", "1.26.3")],
}

test "a revision gets the only place, and the other servers are rolled back" with scenarios {
  with_tool(() => {
    write_site(one_place)
    write_incidents(["INC-7,r3,caused_by_patch,,nginx,1.26.2"])
    write_installed([
      "2027-01-31,t1,nginx,1.26.2",
      "2027-01-31,r1 r2 r3 register,nginx,1.26.1",
      "2027-02-01,t1,nginx,1.26.3",
      "2027-02-01,r2 r3 register,nginx,1.26.2",
      "2027-02-01,r1,nginx,1.26.1",
      "2027-02-02,t1,nginx,1.26.3",
      "2027-02-02,r2 r3 register,nginx,1.26.2",
      "2027-02-02,r1,nginx,1.26.1",
    ])
    expect_briefing(run_command("dc --date 2027-02-02 --first-run"), """
      Work list for the night of 2027-02-02
        r2        residents  install    nginx  1.26.2 -> 1.26.3
        r3        residents  roll back  nginx  1.26.2 -> 1.26.1
        register  residents  roll back  nginx  1.26.2 -> 1.26.1

      Patches
        nginx 1.26.3 advances in the group residents
          not confirmed: r1, r2, r3, register
        nginx 1.26.2 is withdrawn because of incident INC-7

      Holds
        install nginx 1.26.3 on r1, r3: the window portals is full, next open on 2027-02-04
        install nginx 1.26.3 on register: outside the window registry, next open on 2027-04-30
      """)
  })
}
