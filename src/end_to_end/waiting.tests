// Clean days, and what incidents do to them.
import server/scenarios { run_command }
import ../main { with_tool }
import ./folder {
  expect_briefing, morning, openssl_site, write_incidents, write_installed, write_site,
}

test "the wait is remembered from morning to morning" with scenarios {
  with_tool(() => {
    expect morning(1, "1 1 1") == "t1"
    expect morning(2, "1 1 1") == "t1"  // The installation didn't happen.
    expect morning(3, "2 1 1") == ""
    expect morning(4, "2 1 1") == ""
    expect morning(4, "2 1 1") == ""  // A second run adds no day.
    expect morning(5, "- 1 1") == ""
    expect morning(7, "2 1 1") == "r1 r2"
  })
}

test "an incident holds the patch, and then the wait starts again" with scenarios {
  with_tool(() => {
    _ = morning(1, "2 1 1")
    _ = morning(2, "2 1 1")
    write_incidents(["A,t1,open,,,"])
    expect morning(3, "2 1 1") == ""
    write_incidents(["A,t1,resolved,2026-03-03,,"])
    expect morning(4, "2 1 1") == ""
    expect morning(5, "2 1 1") == "r1 r2"
  })
}

test "a closing date that's mistyped as too early doesn't end the wait" with scenarios {
  with_tool(() => {
    _ = morning(3, "2 1 1")
    _ = morning(4, "2 1 1")
    write_incidents(["A,t1,open,,,"])
    expect morning(5, "2 1 1") == ""
    write_incidents(["A,t1,resolved,2025-03-06,,"])
    expect morning(6, "2 1 1") == ""
    if each(false, true) { write_incidents([]) }
    expect run_command("dc --date 2026-03-06").stdout
      .contains("1 of 2 clean days since incident A: t1\n")
    expect morning(7, "2 1 1") == "r1 r2"
  })
}

test "an incident that's closed in the wrong year counts from the first run, which had it open"
    with scenarios {
  with_tool(() => {
    write_site(openssl_site)
    write_installed(["2027-01-05,t1,openssl,3.0.14"])
    forgetful = run_command("dc --date 2027-01-05")
    expect forgetful.exit_code == 2 and forgetful.stdout == ""
    expect forgetful.stderr.contains("--first-run")

    dry = run_command("dc --date 2027-01-05 --dry-run")
    expect_briefing(dry, """
      Work list for the night of 2027-01-05
        t1  test  install  openssl  3.0.14 -> 3.0.15

      Patches
        openssl 3.0.15 advances in the group test
          not confirmed: t1

      Holds
        install openssl 3.0.15 on r1, r2: the group test hasn't finished with it
      """)
    expect dry.stderr.contains("memory")

    write_installed([
      "2027-01-03,t1,openssl,3.0.15",
      "2027-01-04,t1,openssl,3.0.15",
      "2027-01-05,t1,openssl,3.0.15",
      "2027-01-05,r1 r2,openssl,3.0.14",
    ])
    write_incidents(["INC-2,t1,open,,,"])
    first = run_command("dc --date 2027-01-05 --first-run")
    expect_briefing(first, """
      Work list for the night of 2027-01-05
        none

      Patches
        openssl 3.0.15 waits in the group test
          0 of 2 clean days since incident INC-2: t1

      Holds
        install openssl 3.0.15 on r1, r2: incident INC-2 is open on t1, which was given it
      """)

    write_installed(["2027-01-06,t1,openssl,3.0.15", "2027-01-06,r1 r2,openssl,3.0.14"])
    write_incidents(["INC-2,t1,resolved,2026-01-06,,"])
    first_again = run_command("dc --date 2027-01-06 --first-run")
    expect first_again.exit_code == 2 and first_again.stdout == ""
    expect first_again.stderr.contains("--first-run")

    resolved = run_command("dc --date 2027-01-06")
    expect_briefing(resolved, """
      Work list for the night of 2027-01-06
        none

      Patches
        openssl 3.0.15 waits in the group test
          1 of 2 clean days since incident INC-2: t1

      Holds
        install openssl 3.0.15 on r1, r2: the group test hasn't finished with it
      """)

    write_installed(["2027-01-07,t1,openssl,3.0.15", "2027-01-07,r1 r2,openssl,3.0.14"])
    next_day = run_command("dc --date 2027-01-07")
    expect_briefing(next_day, """
      Work list for the night of 2027-01-07
        r1  residents  install  openssl  3.0.14 -> 3.0.15

      Patches
        openssl 3.0.15 advances in the group residents
          not confirmed: r1, r2

      Holds
        install openssl 3.0.15 on r2: its backup r1 has been listed for tonight
      """)
  })
}

test "a morning on which an incident was only remembered counts, unless it was a dry run"
    with scenarios {
  with_tool(() => {
    write_incidents(["A,t1,open,,,"])
    _ = morning(3, "2 1 1")
    write_incidents([])
    _ = morning(4, "2 1 1")
    expect run_command("dc --date 2026-03-05 --dry-run").exit_code == 0
    write_incidents(["A,t1,resolved,2026-03-03,,"])
    expect morning(5, "2 1 1") == ""
    expect morning(6, "2 1 1") == "r1 r2"
  })
}

test "an open morning with a mistyped date in the future lasts until the incident is dismissed"
    with scenarios {
  with_tool(() => {
    write_incidents(["A,t1,open,,,"])
    _ = morning(1, "2 1 1")
    expect run_command("dc --date 2062-03-01").exit_code == 0
    write_incidents(["A,t1,resolved,2026-03-02,,"])
    for day in 2..=4 { expect morning(day, "2 1 1") == "" }

    write_incidents(["A,t1,unrelated,,,", "B,t1,resolved,2026-03-03,,"])
    expect morning(4, "2 1 1") == ""
    expect morning(5, "2 1 1") == "r1 r2"
  })
}
