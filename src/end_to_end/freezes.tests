// What a freeze stops, and what it lets through.
import server/scenarios { run_command }
import ../main { with_tool }
import ./folder {
  SiteFile, entry, expect_briefing, refusal, write_incidents, write_installed, write_site,
}

const two_freezes = SiteFile {
  groups: [
    `{"name": "test", "wait_days": 0, "servers": ["t1"]}`,
    `{"name": "internal", "wait_days": 1, "servers": ["i1", "i2"]}`,
    `{"name": "residents", "wait_days": 2, "servers": ["r1"]}`,
  ],
  freezes: [
    `{"name": "the audit", "first_night": "2027-01-04", "last_night": "2027-01-05", `
      + `"groups": ["internal"], "allows_rollbacks": true}`,
    `{"name": "election week", "first_night": "2027-01-04", "last_night": "2027-01-10", `
      + `"groups": ["residents"]}`,
  ],
  patches: [
    `{"package": "curl", "version": "8.9.1", "servers": ["t1"], "allows_downgrade": true}`,
    `{"package": "openssl", "version": "3.0.15", "servers": ["t1", "i1"]}`,
    entry("nginx", "1.26.2"),
  ],
  fallbacks: [entry("nginx", "1.26.1")],
}

test "a freeze holds its groups' installations, and their rollbacks unless it allows them"
    with scenarios {
  with_tool(() => {
    write_site(two_freezes)
    write_incidents(["INC-5,t1,caused_by_patch,,nginx,1.26.2"])
    write_installed([
      "2027-01-03,i2,nginx,1.26.0",
      "2027-01-04,t1,curl,8.10.0",
      "2027-01-04,t1,openssl,3.0.15",
      "2027-01-04,i1,openssl,3.0.14",
      "2027-01-04,t1 i1 r1,nginx,1.26.2",
      "2027-01-04,i2,nginx,1.26.1",
    ])
    expect_briefing(run_command("dc --date 2027-01-04 --first-run"), """
      Work list for the night of 2027-01-04
        i1  internal  roll back  nginx  1.26.2 -> 1.26.1
        t1  test      roll back  nginx  1.26.2 -> 1.26.1
        t1  test      install    curl   8.10.0 -> 8.9.1

      Patches
        curl 8.9.1 advances in the group test
          not confirmed: t1
        openssl 3.0.15 waits in the group internal
          not confirmed: i1
        nginx 1.26.2 is withdrawn because of incident INC-5

      Holds
        roll back nginx 1.26.2 on r1: frozen for election week, through the night of 2027-01-10
        install openssl 3.0.15 on i1: frozen for the audit, through the night of 2027-01-05
      """)

    // This replaces i2's only row of the fallback, so i2 doesn't go there.
    write_installed(["2027-01-04,i2,nginx,1.26.2"])
    expect_briefing(run_command("dc --date 2027-01-04"), """
      Work list for the night of 2027-01-04
        i1  internal  roll back  nginx  1.26.2 -> 1.26.1
        i2  internal  roll back  nginx  1.26.2 -> 1.26.0
        t1  test      roll back  nginx  1.26.2 -> 1.26.1
        t1  test      install    curl   8.10.0 -> 8.9.1

      Patches
        curl 8.9.1 advances in the group test
          not confirmed: t1
        openssl 3.0.15 waits in the group internal
          not confirmed: i1
        nginx 1.26.2 is withdrawn because of incident INC-5

      Holds
        roll back nginx 1.26.2 on r1: frozen for election week, through the night of 2027-01-10
        install openssl 3.0.15 on i1: frozen for the audit, through the night of 2027-01-05
      """)

    write_installed(["2027-01-05,i2,nginx,1.26.2", "2027-01-05,i2,nginx,1.26.0"])
    expect run_command("dc --date 2027-01-05")
      == refusal(1, "installed.csv: line 3: i2 reports two versions of nginx on 2027-01-05")
  })
}
