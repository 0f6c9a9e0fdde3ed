// Rollbacks to the version that site.json names.
import server/scenarios { read_file, run_command }
import ../main { with_tool }
import ./folder {
  SiteFile, entry, expect_briefing, memory_file, refusal, village, write_incidents, write_installed,
  write_site,
}

const two_recalls = SiteFile {
  groups: [
    `{"name": "test", "wait_days": 1, "servers": ["t1", "t2"]}`,
    `{"name": "residents", "wait_days": 2, "servers": ["r1", "r2", "r3"]}`,
  ],
  backups: [`["r1", "r2"]`],
  patches: [entry("nginx", "1.26.2"), entry("openssl", "3.0.15")],
}

// On January 4, both patches have been withdrawn.
fn with_two_recalls(scene: fn()) {
  with_tool(() => {
    write_incidents([
      "INC-1,t1,caused_by_patch,,nginx,1.26.2", "INC-2,t2,caused_by_patch,,openssl,3.0.15",
    ])
    write_installed([
      "2027-01-03,t1,nginx,1.24.0",
      "2027-01-03,r1 r2,nginx,1.26.0",
      "2027-01-03,t1,openssl,3.0.14",
      "2027-01-04,t1 t2 r1 r2,nginx,1.26.2",
      "2027-01-04,r3,nginx,1.26.0",
      "2027-01-04,t1 t2,openssl,3.0.15",
      "2027-01-04,r1 r2 r3,openssl,3.0.14",
    ])
    scene()
  })
}

test "each of five runs goes by the fallbacks that it finds" with scenarios {
  with_two_recalls(() => {
    write_site(SiteFile {
      ..two_recalls,
      fallbacks: [entry("nginx", "1.26.1"), entry("curl", "8.9.1")],
    })

    expect_briefing(run_command("dc --date 2027-01-04 --first-run"), """
      Work list for the night of 2027-01-04
        r1  residents  roll back  nginx    1.26.2 -> 1.26.1
        t1  test       roll back  nginx    1.26.2 -> 1.26.1
        t1  test       roll back  openssl  3.0.15 -> 3.0.14
        t2  test       roll back  nginx    1.26.2 -> 1.26.1
        t2  test       roll back  openssl  3.0.15 -> unknown

      Patches
        nginx 1.26.2 is withdrawn because of incident INC-1
        openssl 3.0.15 is withdrawn because of incident INC-2

      Holds
        roll back nginx 1.26.2 on r2: its backup r1 has been listed for tonight
      """)

    write_site(SiteFile {
      ..two_recalls,
      fallbacks: [entry("nginx", "1.9.15"), entry("openssl", "3.0.13")],
    })

    expect_briefing(
      run_command("dc --date 2027-01-04 --json"),
      `{"night":"2027-01-04","work":[`
        + `{"server":"r1","group":"residents","action":"roll_back","package":"nginx","from":"1.26.2","to":"1.9.15"},`
        + `{"server":"t1","group":"test","action":"roll_back","package":"nginx","from":"1.26.2","to":"1.9.15"},`
        + `{"server":"t1","group":"test","action":"roll_back","package":"openssl","from":"3.0.15","to":"3.0.13"},`
        + `{"server":"t2","group":"test","action":"roll_back","package":"nginx","from":"1.26.2","to":"1.9.15"},`
        + `{"server":"t2","group":"test","action":"roll_back","package":"openssl","from":"3.0.15","to":"3.0.13"}],`
        + `"patches":[`
        + `{"package":"nginx","version":"1.26.2","status":"withdrawn","stragglers":[],"incident":"INC-1"},`
        + `{"package":"openssl","version":"3.0.15","status":"withdrawn","stragglers":[],"incident":"INC-2"}],`
        + `"holds":[{"server":"r2","action":"roll_back","package":"nginx","version":"1.26.2",`
        + `"reason":"its backup r1 has been listed for tonight"}]}`,
    )

    write_site(SiteFile { ..two_recalls, fallbacks: [entry("nginx", "1.26.10")] })
    expect_briefing(run_command("dc --date 2027-01-04"), """
      Work list for the night of 2027-01-04
        r1  residents  roll back  nginx    1.26.2 -> 1.26.0
        t1  test       roll back  nginx    1.26.2 -> 1.24.0
        t1  test       roll back  openssl  3.0.15 -> 3.0.14
        t2  test       roll back  nginx    1.26.2 -> unknown
        t2  test       roll back  openssl  3.0.15 -> unknown

      Patches
        nginx 1.26.2 is withdrawn because of incident INC-1
        openssl 3.0.15 is withdrawn because of incident INC-2

      Holds
        roll back nginx 1.26.2 on r2: its backup r1 has been listed for tonight
      """)

    // r1's rollback ends, though it didn't go to the named version.
    without_nginx = SiteFile { ..two_recalls, patches: [entry("openssl", "3.0.15")] }
    write_site(SiteFile { ..without_nginx, fallbacks: [entry("nginx", "1.26.1")] })
    write_installed([
      "2027-01-05,t1,nginx,1.26.1",
      "2027-01-05,t2 r2,nginx,1.26.2",
      "2027-01-05,r1 r3,nginx,1.26.0",
      "2027-01-05,t1 t2 r1 r2 r3,openssl,3.0.14",
    ])
    expect_briefing(run_command("dc --date 2027-01-05"), """
      Work list for the night of 2027-01-05
        r2  residents  roll back  nginx  1.26.2 -> 1.26.1
        t2  test       roll back  nginx  1.26.2 -> 1.26.1

      Patches
        openssl 3.0.15 is withdrawn because of incident INC-2
        nginx 1.26.2 is withdrawn because of incident INC-1

      Holds
        none
      """)

    write_site(without_nginx)
    expect_briefing(run_command("dc --date 2027-01-05"), """
      Work list for the night of 2027-01-05
        r2  residents  roll back  nginx  1.26.2 -> 1.26.0
        t2  test       roll back  nginx  1.26.2 -> unknown

      Patches
        openssl 3.0.15 is withdrawn because of incident INC-2
        nginx 1.26.2 is withdrawn because of incident INC-1

      Holds
        none
      """)
  })
}

test "a site is refused if a package has two fallbacks, or a fallback has no version"
    with scenarios {
  with_two_recalls(() => {
    (fallbacks, problem): (List<Text>, Str) = each(
      (
        [entry("nginx", "1.26.1"), entry("nginx", "1.26.0")],
        "the fallback for nginx is listed twice",
      ),
      ([`{"package": "nginx"}`], `"fallbacks[0].version": is needed`),
    )
    write_site(SiteFile { ..two_recalls, fallbacks })
    expect run_command("dc --date 2027-01-04 --first-run") == refusal(1, "site.json: {problem}")
  })
}

const between_two_recalls = SiteFile {
  groups: [
    `{"name": "test", "wait_days": 1, "servers": ["t1", "t2"]}`,
    `{"name": "internal", "wait_days": 1, "servers": ["i1", "i2"]}`,
    `{"name": "residents", "wait_days": 2, "servers": ["r1"]}`,
  ],
  freezes: [
    `{"name": "election week", "first_night": "2027-01-04", "last_night": "2027-01-10", "groups": ["residents"]}`,
  ],
  windows: [`{"name": "lab", "servers": ["t2"], "nights": ["thu"]}`],
  patches: [entry("nginx", "1.26.5")],
  fallbacks: [entry("nginx", "1.26.3")],
}

test "a fallback that's older than just one of two withdrawn versions applies to that one"
    with scenarios {
  with_tool(() => {
    write_site(between_two_recalls)
    write_incidents([
      "INC-1,i2,caused_by_patch,,nginx,1.26.2", "INC-2,t1,caused_by_patch,,nginx,1.26.4",
    ])
    write_installed([
      "2027-01-03,i2,nginx,1.24.0",
      "2027-01-04,t1 t2 i1 r1,nginx,1.26.4",
      "2027-01-04,i2,nginx,1.26.2",
    ])
    expect_briefing(run_command("dc --date 2027-01-04 --first-run"), """
      Work list for the night of 2027-01-04
        i1  internal  roll back  nginx  1.26.4 -> 1.26.3
        i2  internal  roll back  nginx  1.26.2 -> 1.24.0
        t1  test      install    nginx  1.26.4 -> 1.26.5
        t2  test      roll back  nginx  1.26.4 -> 1.26.3

      Patches
        nginx 1.26.5 advances in the group test
          not confirmed: t1, t2
        nginx 1.26.2 is withdrawn because of incident INC-1
        nginx 1.26.4 is withdrawn because of incident INC-2

      Holds
        roll back nginx 1.26.4 on r1: frozen for election week, through the night of 2027-01-10
        install nginx 1.26.5 on t2: outside the window lab, next open on 2027-01-07
        install nginx 1.26.5 on i1, i2, r1: the group test hasn't finished with it
      """)
  })
}

const untried_fallback = SiteFile {
  groups: [
    `{"name": "test", "wait_days": 1, "servers": ["t1"]}`,
    `{"name": "residents", "wait_days": 2, "servers": ["r1", "r2"]}`,
  ],
  patches: [entry("nginx", "1.1")],
  fallbacks: [entry("nginx", "1.1")],
}

test "a fallback that's also the revised patch waits for the test group and for an incident"
    with scenarios {
  with_tool(() => {
    recall = "INC-1,t1,caused_by_patch,,nginx,1.2"
    write_site(untried_fallback)
    write_incidents([recall])
    write_installed(["2027-01-03,t1 r1 r2,nginx,1.0", "2027-01-04,t1 r1 r2,nginx,1.2"])
    expect_briefing(run_command("dc --date 2027-01-04 --first-run"), """
      Work list for the night of 2027-01-04
        r1  residents  roll back  nginx  1.2 -> 1.0
        r2  residents  roll back  nginx  1.2 -> 1.0
        t1  test       roll back  nginx  1.2 -> 1.1

      Patches
        nginx 1.1 waits in the group test
          not confirmed: t1
        nginx 1.2 is withdrawn because of incident INC-1

      Holds
        install nginx 1.1 on t1: it would replace the newer version 1.2
        install nginx 1.1 on r1, r2: the group test hasn't finished with it
      """)

    write_installed([
      "2027-01-05,t1,nginx,1.1",
      "2027-01-06,t1,nginx,1.1",
      "2027-01-06,r1 r2,nginx,1.2",
    ])
    expect_briefing(run_command("dc --date 2027-01-06"), """
      Work list for the night of 2027-01-06
        r1  residents  roll back  nginx  1.2 -> 1.1
        r2  residents  roll back  nginx  1.2 -> 1.1

      Patches
        nginx 1.1 waits in the group residents
          not confirmed: r1, r2
        nginx 1.2 is withdrawn because of incident INC-1

      Holds
        install nginx 1.1 on r1, r2: it would replace the newer version 1.2
      """)

    write_incidents([recall, "INC-2,r1,open,,,"])
    write_installed(["2027-01-07,t1 r1,nginx,1.1", "2027-01-07,r2,nginx,1.2"])
    expect_briefing(run_command("dc --date 2027-01-07"), """
      Work list for the night of 2027-01-07
        r2  residents  roll back  nginx  1.2 -> 1.0

      Patches
        nginx 1.1 waits in the group residents
          0 of 2 clean days since incident INC-2: r1
          not confirmed: r2
        nginx 1.2 is withdrawn because of incident INC-1

      Holds
        install nginx 1.1 on r2: incident INC-2 is open on r1, which was given it
      """)
  })
}

test "a fallback leaves no trace in the memory, but for the version that a rollback went to"
    with scenarios {
  with_tool(() => {
    write_incidents(["A,t1,caused_by_patch,,ssl,2"])
    write_installed(["2026-03-01,t1,ssl,2", "2026-03-01,t1,db,5"])
    expect run_command("dc --date 2026-03-01 --first-run").stdout.contains("2 -> unknown\n")
    saved = read_file(memory_file) else panic("the run saved it")

    write_site(SiteFile { ..village, fallbacks: [entry("ssl", "1"), entry("db", "4")] })
    expect run_command("dc --date 2026-03-01").stdout.contains("2 -> 1\n")
    expect read_file(memory_file)
      == saved.replace(`"destinations":{}`, `"destinations":{"ssl":["1"]}`)
  })
}
