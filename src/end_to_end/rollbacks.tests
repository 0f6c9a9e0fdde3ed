// Which servers a withdrawn version comes off, and where they go if there's no fallback.
import server/scenarios { read_file, run_command }
import ../main { with_tool }
import ./folder {
  SiteFile, entry, expect_briefing, memory_file, morning, openssl_site, village, write_incidents,
  write_installed, write_site,
}

test "a withdrawn patch stays withdrawn, and its revision starts with the first group"
    with scenarios {
  with_tool(() => {
    for day in 1..=3 { _ = morning(day, "2 1 1") }
    write_incidents(["A,t1,caused_by_patch,,ssl,2"])
    expect morning(4, "1 1 1") == ""
    write_incidents([])
    expect morning(5, "1 1 1") == ""
    expect run_command("dc --date 2026-03-05").stdout
      .contains("ssl 2 is withdrawn because of incident A")

    write_site(SiteFile { ..village, patches: [entry("ssl", "2.1")] })
    expect morning(6, "1 1 1") == "t1"
  })
}

test "a server that was sent a patch and then its revision may have either" with scenarios {
  with_tool(() => {
    expect morning(1, "1 1 1") == "t1"
    write_site(SiteFile { ..village, patches: [entry("ssl", "2.1")] })
    expect morning(1, "1 1 1") == "t1"
    write_incidents(["A,t1,caused_by_patch,,ssl,{each("2", "2.1")}"])
    expect morning(2, "- 1 1") == "t1"
  })
}

const without_patches = SiteFile { ..village, patches: [] }

test "a rollback is seen through after its patch and its incident have left the files"
    with scenarios {
  with_tool(() => {
    _ = morning(1, "1 1 1")
    write_incidents(["A,t1,caused_by_patch,,ssl,2"])
    expect morning(2, "2 1 1") == "t1"
    write_site(without_patches)
    write_incidents([])
    expect morning(3, "2 1 1") == "t1"
    expect morning(4, "1 1 1") == ""
  })
}

test "a withdrawn version is rolled back even if no server had reported its package before"
    with scenarios {
  with_tool(() => {
    write_incidents(["A,t1,caused_by_patch,,ssl,2"])
    expect morning(1, "- - -") == ""
    write_site(without_patches)
    write_incidents([])
    expect morning(2, "2 1 1") == "t1"
  })
}

test "a package that was never a patch is remembered once it's blamed, and not before"
    with scenarios {
  with_tool(() => {
    write_site(without_patches)
    write_incidents(["A,t1,unrelated,,ssl,2"])
    expect morning(1, "2 1 2") == ""
    expect read_file(memory_file)?.contains("ssl") == false
    write_incidents(["B,t1,caused_by_patch,,ssl,2"])
    expect morning(2, "2 1 2") == "r2 t1"
  })
}

test "a rollback doesn't go to a version from a row that was corrected" with scenarios {
  with_tool(() => {
    _ = morning(3, "1.4 1 1")
    _ = morning(4, "1. 1 1")
    write_incidents(["A,t1,caused_by_patch,,ssl,2"])
    write_installed(["2026-03-05,t1,ssl,2", "2026-03-04,t1,ssl,2"])
    expect run_command("dc --date 2026-03-05").stdout.contains("roll back  ssl  2 -> 1.4\n")
  })
}

test "a rollback passes over a row that was cut off and then corrected" with scenarios {
  with_tool(() => {
    write_site(openssl_site)
    write_installed(["2027-01-03,t1,openssl,3.0.14", "2027-01-04,t1,openssl,3.0.1"])
    cut_off = run_command("dc --date 2027-01-04 --first-run")
    expect_briefing(cut_off, """
      Work list for the night of 2027-01-04
        t1  test  install  openssl  3.0.1 -> 3.0.15

      Patches
        openssl 3.0.15 advances in the group test
          not confirmed: t1

      Holds
        install openssl 3.0.15 on r1, r2: the group test hasn't finished with it
      """)

    write_installed([
      "2027-01-03,t1,openssl,3.0.14", "2027-01-04,t1,openssl,3.0.15",
      "2027-01-05,t1,openssl,3.0.15",
    ])
    write_incidents(["INC-3,t1,caused_by_patch,,openssl,3.0.15"])
    corrected = run_command("dc --date 2027-01-05")
    expect_briefing(corrected, """
      Work list for the night of 2027-01-05
        t1  test  roll back  openssl  3.0.15 -> 3.0.14

      Patches
        openssl 3.0.15 is withdrawn because of incident INC-3

      Holds
        none
      """)
  })
}

test "a version from a replaced row is no target, but is still suspected and may be blamed"
    with scenarios {
  with_tool(() => {
    _ = morning(1, "1 2 1")
    _ = morning(1, "1 3 1")
    write_incidents(["A,r1,open,,,"])
    expect run_command("dc --date 2026-03-01").stdout
      .contains("install ssl 2 on t1, r1, r2: incident A is open on r1, which was given it\n")

    write_incidents(["A,r1,caused_by_patch,,ssl,3"])
    expect run_command("dc --date 2026-03-01").stdout.contains("roll back  ssl  3 -> unknown\n")

    _ = morning(1, "1 4 1")
    write_incidents(["B,r1,caused_by_patch,,ssl,4"])
    expect morning(1, "1 5 1") == "t1"
  })
}
