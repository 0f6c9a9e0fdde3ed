// Servers that back each other up.
import server/scenarios { run_command, write_file }
import ../main { with_tool }
import ./folder {
  SiteFile, entry, expect_briefing, morning, refusal, village, write_incidents, write_installed,
  write_site,
}

test "a second run on the same day doesn't list the partner of a server that the first one did"
    with scenarios {
  with_tool(() => {
    write_site(SiteFile { ..village, backups: [`["r1", "r2"]`] })
    _ = morning(1, "2 1 1")
    _ = morning(2, "2 1 1")
    expect morning(3, "2 1 1") == "r1"
    expect morning(3, "2 2 1") == ""
    expect morning(4, "2 2 1") == "r2"
  })
}

const cluster_of_three = SiteFile {
  groups: [
    `{"name": "test", "wait_days": 3, "servers": ["t1", "t2"]}`,
    `{"name": "residents", "wait_days": 2, "servers": ["r1", "r2", "r3"]}`,
  ],
  backups: [`["r1", "r2", "r3"]`],
  patches: [entry("openssl", "3.0.15")],
}

// It has a gap in t2's days, a row from the future and a server that's in no group.
const spreadsheet_export = """
  server;date;os;package;version
  t1;2027-01-04;Debian 12;openssl;3.0.15
  t1;2027-01-05;Debian 12;openssl;3.0.15
  t1;2027-01-06;Debian 12;openssl;3.0.15
  t1;2027-01-07;Debian 12;openssl;3.0.15
  t1;2027-01-08;Debian 12;openssl;3.0.15
  t2;2027-01-04;Debian 12;openssl;3.0.15
  t2;2027-01-05;Debian 12;openssl;3.0.15
  t2;2027-01-08;Debian 12;openssl;3.0.15
  t2;2027-01-09;Debian 12;openssl;3.0.15
  r1;2027-01-08;Debian 12;openssl;3.0.14
  r2;2027-01-08;Debian 12;openssl;3.0.14
  r3;2027-01-08;Debian 12;openssl;3.0.14
  printer;2027-01-08;Debian 12;openssl;3.0.14
  """

test "a cluster waits until each member has reported and is well, and then one of them is listed"
    with scenarios {
  with_tool(() => {
    write_site(cluster_of_three)
    write_file("dc/installed.csv", spreadsheet_export)
    first = run_command("dc --date 2027-01-08 --first-run")
    expect first.stderr.contains("printer")
    expect_briefing(first, """
      Work list for the night of 2027-01-08
        none

      Patches
        openssl 3.0.15 waits in the group test
          2 of 3 clean days: t2

      Holds
        install openssl 3.0.15 on r1, r2, r3: the group test hasn't finished with it
      """)

    write_installed(["2027-01-09,t1 t2,openssl,3.0.15", "2027-01-09,r1 r2,openssl,3.0.14"])
    expect_briefing(run_command("dc --date 2027-01-09"), """
      Work list for the night of 2027-01-09
        none

      Patches
        openssl 3.0.15 waits in the group residents
          not confirmed: r1, r2, r3

      Holds
        install openssl 3.0.15 on r1, r2: its backup r3 hasn't reported today
        install openssl 3.0.15 on r3: no report of this package today
      """)

    write_installed(["2027-01-10,t1 t2,openssl,3.0.15", "2027-01-10,r1 r2 r3,openssl,3.0.14"])
    write_incidents(["INC-4,r2,open,,,"])
    expect_briefing(run_command("dc --date 2027-01-10"), """
      Work list for the night of 2027-01-10
        none

      Patches
        openssl 3.0.15 waits in the group residents
          not confirmed: r1, r2, r3

      Holds
        install openssl 3.0.15 on r1, r3: its backup r2 is affected by incident INC-4
        install openssl 3.0.15 on r2: incident INC-4 is open on the server
      """)

    write_incidents(["INC-4,r2,unrelated,,,"])
    expect_briefing(
      run_command("dc --date 2027-01-10 --json"),
      `{"night":"2027-01-10","work":[`
        + `{"server":"r1","group":"residents","action":"install","package":"openssl","from":"3.0.14","to":"3.0.15"}],`
        + `"patches":[{"package":"openssl","version":"3.0.15","status":"advances","group":"residents",`
        + `"wait_days":2,"stragglers":[{"server":"r1"},{"server":"r2"},{"server":"r3"}]}],`
        + `"holds":[{"server":"r2","action":"install","package":"openssl","version":"3.0.15",`
        + `"reason":"its backup r1 has been listed for tonight"},`
        + `{"server":"r3","action":"install","package":"openssl","version":"3.0.15",`
        + `"reason":"its backup r1 has been listed for tonight"}]}`,
    )

    expect run_command("dc --date 2027-01-09")
      == refusal(1, "can't plan for 2027-01-09: the memory has reports from 2027-01-10")
  })
}
