// These tests run the real main on a simulated machine. Here are those of the command itself: its
// options, its output and the files that it refuses. end_to_end/ has the rest, by subject.
import server/scenarios {
  CommandResult, move_clock, read_file, remove_file, run_command, write_file,
}
import ./end_to_end/folder {
  SiteFile, incidents_header, memory_file, morning, refusal, ssl_rows, village, write_installed,
  write_site,
}

pub fn with_tool(scene: fn()) {
  scenarios.run(
    main,
    autostart: false,
    settings: ["TZ=CET-1"],
    files: [("dc/site.json", village.text()), ("dc/incidents.csv", incidents_header)],
    scene,
  )
}

test "today is the local date" with scenarios {
  with_tool(() => {
    write_installed(ssl_rows(1, "1 1 1"))
    move_clock((time.parse("2040-03-01T23:30:00Z") else panic("that's a time")) - Clock.now())
    expect run_command("dc --first-run").stdout
      .starts_with("Work list for the night of 2040-03-02\n")
  })
}

test "a dry run prints the same plan, and saves nothing" with scenarios {
  with_tool(() => {
    write_installed(ssl_rows(1, "1 1 1"))
    dry = run_command("dc --date 2026-03-01 --dry-run")
    expect dry.stderr.contains("dry run") and read_file(memory_file) is none
    expect run_command("dc --date 2026-03-01 --first-run") == CommandResult {
      stdout: dry.stdout,
      stderr: "patchwaves: there's no memory yet, so this run starts from the reports alone\n",
    }
  })
}

test "--json prints the same briefing for a program" with scenarios {
  with_tool(() => {
    write_installed(ssl_rows(1, "1 2 1"))
    expect run_command("dc --date 2026-03-01 --json --first-run").stdout
      == `{"night":"2026-03-01",`
        + `"work":[{"server":"t1","group":"test","action":"install","package":"ssl","from":"1","to":"2"}],`
        + `"patches":[{"package":"ssl","version":"2","status":"advances","group":"test",`
        + `"wait_days":2,"stragglers":[{"server":"t1"}]}],`
        + `"holds":[{"server":"r2","action":"install","package":"ssl","version":"2",`
        + `"reason":"the group test hasn't finished with it"}]}`
        + "\n"
  })
}

const r1_twice = SiteFile {
  ..village,
  groups: [village.groups[0], `{"name": "residents", "wait_days": 1, "servers": ["r1", "r1"]}`],
}

test "a run that's refused prints no list, and leaves the memory as it was" with scenarios {
  with_tool(() => {
    _ = morning(2, "1 1 1")
    saved = read_file(memory_file)
    expect run_command("dc --date 2026-03-01")
      == refusal(1, "can't plan for 2026-03-01: the memory has reports from 2026-03-02")
    expect run_command("dc --date tomorrow").exit_code == 2
    expect run_command("other") == refusal(2, "other/site.json: no such file or folder")

    write_file("dc/installed.csv", "")
    expect run_command("dc --date 2026-03-03")
      == refusal(1, "installed.csv: the column date is missing")
    remove_file("dc/installed.csv")
    expect run_command("dc --date 2026-03-03")
      == refusal(2, "dc/installed.csv: no such file or folder")
    write_site(r1_twice)
    expect run_command("dc") == refusal(1, "site.json: the server r1 is listed twice")
    expect read_file(memory_file) == saved
  })
}

test "a wrong site is refused before the memory is looked for or made" with scenarios {
  with_tool(() => {
    options = each("", " --first-run")
    expect run_command("other{options}") == refusal(2, "other/site.json: no such file or folder")
    write_site(r1_twice)
    expect run_command("dc{options}") == refusal(1, "site.json: the server r1 is listed twice")
  })
}

test "a missing file of incidents doesn't mean that there were none" with scenarios {
  with_tool(() => {
    _ = morning(1, "1 1 1")
    remove_file("dc/incidents.csv")
    expect run_command("dc --date 2026-03-01")
      == refusal(2, "dc/incidents.csv: no such file or folder")
  })
}

test "an export in Windows-1252 has the wrong contents, and isn't unreadable" with scenarios {
  with_tool(() => {
    _ = morning(1, "1 1 1")
    umlaut: [u8] = [0xf6]
    write_file("dc/incidents.csv", concat([incidents_header, "St", umlaut, "rung,t1,open,,,\n"]))
    expect run_command("dc --date 2026-03-01") == refusal(1, "incidents.csv: it isn't UTF-8 text")
  })
}

table Input | file: Str {
  site      | "site.json"
  installed | "installed.csv"
  incidents | "incidents.csv"
  memory    | "memory/memory.json"
}

test "a file of any bytes is accepted, or refused with 1 and by its name" (
  input: Input,
  contents: List<u8>,
) with scenarios {
  with_tool(() => {
    _ = morning(1, "1 1 1")
    write_file("dc/{input.file}", contents)
    result = run_command("dc --date 2026-03-01")
    if result.exit_code != 0 {
      expect result.exit_code == 1 and result.stdout == ""
      expect result.stderr.starts_with("patchwaves: {input.file}")
    }
  })
}

test "a server's name can't add a line to the warnings, or hide them" with scenarios {
  with_tool(() => {
    _ = morning(1, "1 1 1")
    write_file(
      "dc/installed.csv",
      "date,server,package,version\n2026-03-01,\"x\npatchwaves: all is well\u{1b}[8m\",ssl,1",
    )
    expect run_command("dc --date 2026-03-01").stderr
      == `patchwaves: installed.csv: skipped the rows of x\x0apatchwaves: all is well\x1b[8m, `
        + "which isn't in any group\n"
  })
}

test "a mistyped date in the future doesn't block later runs" with scenarios {
  with_tool(() => {
    _ = morning(1, "1 1 1")
    expect run_command("dc --date 2062-03-01").exit_code == 0
    expect morning(2, "1 1 1") == "t1"
  })
}
