// Which versions an incident may be put down to.
import server/scenarios { read_file, run_command }
import ../main { with_tool }
import ./folder {
  SiteFile, entry, expect_briefing, frozen_village, memory_file, morning, refusal, ssl_rows,
  village, write_incidents, write_installed, write_site,
}

const nginx_on_t1 = `{"package": "nginx", "version": "1.3", "servers": ["t1"]}`

const two_patches = SiteFile {
  groups: [
    `{"name": "test", "wait_days": 1, "servers": ["t1", "t2"]}`,
    `{"name": "residents", "wait_days": 2, "servers": ["r1"]}`,
  ],
  patches: [`{"package": "openssl", "version": "3.0.15", "servers": ["t1", "r1"]}`, nginx_on_t1],
}

const two_patches_and_a_fallback = SiteFile { ..two_patches, fallbacks: [entry("nginx", "1.1")] }

const nginx_incidents: List<Text> = [
  "INC-0,r1,resolved,2027-01-03,nginx,1.2", "INC-1,t1,caused_by_patch,,nginx,1.2",
]

// On January 4, t1 has got nginx 1.3 by hand and is sent openssl 3.0.15, and t2 is rolled back to
// nginx 1.1. The scene begins with the rows of January 6, when t2 has fallen silent.
fn after_two_jobs(scene: fn()) {
  with_tool(() => {
    write_site(two_patches_and_a_fallback)
    write_incidents(nginx_incidents)
    write_installed([
      "2027-01-02,t1 t2,nginx,1.0",
      "2027-01-03,t1 t2,nginx,1.2",
      "2027-01-04,t1,nginx,1.3",
      "2027-01-04,t2,nginx,1.2",
      "2027-01-04,t1 r1,openssl,3.0.1",
    ])
    expect_briefing(run_command("dc --date 2027-01-04 --first-run"), """
      Work list for the night of 2027-01-04
        t1  test  install    openssl  3.0.1 -> 3.0.15
        t2  test  roll back  nginx    1.2 -> 1.1

      Patches
        openssl 3.0.15 advances in the group test
          not confirmed: t1
        nginx 1.3 waits in the group test
          0 of 1 clean days: t1
        nginx 1.2 is withdrawn because of incident INC-1

      Holds
        install openssl 3.0.15 on r1: the group test hasn't finished with it
      """)

    write_installed([
      "2027-01-05,t1,nginx,1.3",
      "2027-01-06,t1,nginx,1.3",
      "2027-01-05,t1,openssl,3.0.15",
      "2027-01-06,t1,openssl,3.0.15",
      "2027-01-06,r1,openssl,3.0.1",
    ])
    scene()
  })
}

test "a closed incident that names a patch is refused" with scenarios {
  after_two_jobs(() => {
    saved = read_file(memory_file)
    write_incidents(nginx_incidents + ["INC-3,t1,resolved,2027-01-05,openssl,3.0.15"])
    expect run_command("dc --date 2027-01-06") == refusal(
      1,
      "incidents.csv: INC-3: it's resolved, but names openssl 3.0.15, which isn't withdrawn: "
        + "mark it caused_by_patch, or empty its package and version",
    )
    expect read_file(memory_file) == saved
  })
}

test "blaming the version that a server had before its patch is refused" with scenarios {
  after_two_jobs(() => {
    // The patch is confirmed in this run, or was in an earlier one.
    if each(false, true) { expect run_command("dc --date 2027-01-05").exit_code == 0 }
    saved = read_file(memory_file)
    write_incidents(nginx_incidents + ["INC-3,t1,caused_by_patch,,openssl,3.0.1"])
    expect run_command("dc --date 2027-01-06") == refusal(
      1,
      "incidents.csv: INC-3: openssl 3.0.1 is blamed only on servers that were sent 3.0.15 and now "
        + "report it: correct the version, or add a row for a server that hasn't moved on",
    )
    expect read_file(memory_file) == saved
  })
}

test "the version before a patch can be withdrawn while that patch is out of site.json"
    with scenarios {
  after_two_jobs(() => {
    write_site(SiteFile { ..two_patches, patches: [nginx_on_t1] })
    write_incidents(nginx_incidents + ["INC-3,t1,caused_by_patch,,openssl,3.0.1"])
    expect run_command("dc --date 2027-01-06").stdout.contains("openssl 3.0.1 is withdrawn")

    write_site(two_patches)
    expect run_command("dc --date 2027-01-06").stdout.contains("openssl  3.0.1 -> 3.0.15\n")
  })
}

test "a fallback that took its server down is blamed after its entry has gone" with scenarios {
  after_two_jobs(() => {
    write_site(two_patches)
    write_incidents(
      nginx_incidents
        + ["INC-3,t1,caused_by_patch,,openssl,3.0.15", "INC-4,t2,caused_by_patch,,nginx,1.1"]
    )
    expect_briefing(run_command("dc --date 2027-01-06"), """
      Work list for the night of 2027-01-06
        t1  test  roll back  openssl  3.0.15 -> 3.0.1
        t2  test  roll back  nginx    1.2 -> 1.0

      Patches
        openssl 3.0.15 is withdrawn because of incident INC-3
        nginx 1.3 is complete
        nginx 1.2 is withdrawn because of incident INC-1

      Holds
        none
      """)

    write_site(two_patches_and_a_fallback)
    write_incidents(["INC-0,r1,resolved,2027-01-03,nginx,1.2"])
    write_installed(["2027-01-07,t1,nginx,1.3", "2027-01-07,t1 r1,openssl,3.0.1"])
    expect_briefing(run_command("dc --date 2027-01-07"), """
      Work list for the night of 2027-01-07
        t2  test  roll back  nginx  1.2 -> 1.0

      Patches
        openssl 3.0.15 is withdrawn because of incident INC-3
        nginx 1.3 is complete
        nginx 1.2 is withdrawn because of incident INC-1

      Holds
        none
      """)
  })
}

test "a fallback can't be blamed after a dry run, or after its rollback was held or left out"
    with scenarios {
  with_tool(() => {
    (contents, options) = each(
      (village, " --dry-run"),
      (frozen_village, ""),
      (SiteFile { ..village, patches: [entry("ssl", "3")] }, ""),
    )
    _ = morning(2, "2 - -")
    write_installed(ssl_rows(3, "2 - -"))
    write_site(SiteFile { ..contents, fallbacks: [entry("ssl", "1")] })
    write_incidents(["A,t1,caused_by_patch,,ssl,2"])
    expect run_command("dc --date 2026-03-03{options}").exit_code == 0

    write_incidents(["B,t1,caused_by_patch,,ssl,1"])
    expect run_command("dc --date 2026-03-03") == refusal(
      1,
      "incidents.csv: B: ssl 1 is neither a patch nor a version that any server has had",
    )
  })
}
