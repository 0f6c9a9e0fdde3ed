// These tests run the real main on a simulated machine.
import server/scenarios {
  CommandResult, check_all_or_nothing, check_concurrent, move_clock, read_file, remove_file,
  run_command, set_disk_fault, start_command, wait, write_file,
}
import ./model
import ./world { Fallbacks, Layout, Named, Package, Rota, RotaChange, Run, Server, World }

// The entries of each list in site.json. They're raw JSON, so that a test can write a wrong one.
data SiteFile {
  groups: List<Text>,
  patches: List<Text>,
  backups: List<Text> = [],
  freezes: List<Text> = [],
  windows: List<Text> = [],
  fallbacks: List<Text> = [],
}

// The optional lists are left out if they're empty.
fn SiteFile.text(self) -> Text {
  optional = [
    ("backups", @backups),
    ("freezes", @freezes),
    ("windows", @windows),
    ("fallbacks", @fallbacks),
  ]
  lists = [("groups", @groups), ("patches", @patches)] + optional.filter(list => list.1.size > 0)
  "\{" + lists.map(((name, entries)) => "\"{name}\": [{entries.join(", ")}]").join(", ") + "}"
}

fn write_site(contents: SiteFile) { write_file("dc/site.json", contents.text()) }

// Returns an entry for `patches` or `fallbacks`.
fn entry(package: Str, version: Str) -> Text {
  json.object().put("package", package).put("version", version).finish()
}

// Every test begins with this site.
const village = SiteFile {
  groups: [
    `{"name": "test", "wait_days": 2, "servers": ["t1"]}`,
    `{"name": "residents", "wait_days": 1, "servers": ["r1", "r2"]}`,
  ],
  patches: [entry("ssl", "2")],
}

const incidents_header = "id,server,status,closed,package,version\n"
const memory_file = "dc/memory/memory.json"

fn with_tool(scene: fn()) {
  scenarios.run(
    main,
    autostart: false,
    settings: ["TZ=CET-1"],
    files: [("dc/site.json", village.text()), ("dc/incidents.csv", incidents_header)],
    scene,
  )
}

// Replaces installed.csv. A line may stand for several servers, as in "2027-01-04,t1 t2,ssl,2".
fn write_installed(lines: [Text]) {
  var text = "date,server,package,version\n"
  for line in lines {
    [date, servers, package, version] = line.split(',').list() else panic("a line has four parts")
    for server in servers.words() { text.add("{date},{server},{package},{version}\n") }
  }

  write_file("dc/installed.csv", text)
}

fn write_incidents(rows: [Text]) {
  write_file("dc/incidents.csv", incidents_header + rows.map(row => "{row}\n").join(""))
}

fn in_march(day: Int) -> Text { "2026-03-{day.zero_pad(2)}" }

// Returns the rows of a day in March, from the versions of ssl on t1, r1 and r2. A dash is no row.
fn ssl_rows(day: Int, versions: Str) -> List<Text> {
  var rows = List<Text>()
  for index, server in ["t1", "r1", "r2"] {
    version = versions.words().list()[index]
    if version != "-" { rows.push("{in_march(day)},{server},ssl,{version}") }
  }

  rows
}

// Returns the command line for a date, with --first-run if there's no memory yet.
fn command_for(date: Str) -> Text {
  if read_file(memory_file) is none { "dc --date {date} --first-run" } else { "dc --date {date}" }
}

// Runs the command on that day's reports, and returns the servers on its work list.
fn morning(day: Int, versions: Str) -> Text {
  write_installed(ssl_rows(day, versions))
  result = run_command(command_for(in_march(day)))
  expect result.exit_code == 0
  work = result.stdout.lines().filter(line => line.contains(" -> "))
  work.map(line => line.words().list()[0]).join(" ")
}

fn refusal(exit_code: Int, message: Str) -> CommandResult {
  CommandResult { exit_code, stderr: "patchwaves: {message}\n" }
}

test "the wait is remembered from morning to morning" with scenarios {
  with_tool(() => {
    expect morning(1, "1 1 1") == "t1"
    expect morning(2, "1 1 1") == "t1"  // The installation didn't happen.
    expect morning(3, "2 1 1") == ""
    expect morning(4, "2 1 1") == ""
    expect morning(4, "2 1 1") == ""  // A second run adds no day.
    expect morning(5, "- 1 1") == ""
    expect morning(7, "2 1 1") == "r1 r2"
  })
}

test "today is the local date" with scenarios {
  with_tool(() => {
    write_installed(ssl_rows(1, "1 1 1"))
    move_clock((time.parse("2040-03-01T23:30:00Z") else panic("that's a time")) - Clock.now())
    expect run_command("dc --first-run").stdout
      .starts_with("Work list for the night of 2040-03-02\n")
  })
}

test "a dry run prints the same plan, and saves nothing" with scenarios {
  with_tool(() => {
    write_installed(ssl_rows(1, "1 1 1"))
    dry = run_command("dc --date 2026-03-01 --dry-run")
    expect dry.stderr.contains("dry run") and read_file(memory_file) is none
    expect run_command("dc --date 2026-03-01 --first-run") == CommandResult {
      stdout: dry.stdout,
      stderr: "patchwaves: there's no memory yet, so this run starts from the reports alone\n",
    }
  })
}

const r1_twice = SiteFile {
  ..village,
  groups: [village.groups[0], `{"name": "residents", "wait_days": 1, "servers": ["r1", "r1"]}`],
}

test "a run that's refused prints no list, and leaves the memory as it was" with scenarios {
  with_tool(() => {
    _ = morning(2, "1 1 1")
    saved = read_file(memory_file)
    expect run_command("dc --date 2026-03-01")
      == refusal(1, "can't plan for 2026-03-01: the memory has reports from 2026-03-02")
    expect run_command("dc --date tomorrow").exit_code == 2
    expect run_command("other") == refusal(2, "other/site.json: no such file or folder")

    write_file("dc/installed.csv", "")
    expect run_command("dc --date 2026-03-03")
      == refusal(1, "installed.csv: the column date is missing")
    remove_file("dc/installed.csv")
    expect run_command("dc --date 2026-03-03")
      == refusal(2, "dc/installed.csv: no such file or folder")
    write_site(r1_twice)
    expect run_command("dc") == refusal(1, "site.json: the server r1 is listed twice")
    expect read_file(memory_file) == saved
  })
}

test "an export in Windows-1252 has the wrong contents, and isn't unreadable" with scenarios {
  with_tool(() => {
    _ = morning(1, "1 1 1")
    umlaut: [u8] = [0xf6]
    write_file("dc/incidents.csv", concat([incidents_header, "St", umlaut, "rung,t1,open,,,\n"]))
    expect run_command("dc --date 2026-03-01") == refusal(1, "incidents.csv: it isn't UTF-8 text")
  })
}

table Input | file: Str {
  site      | "site.json"
  installed | "installed.csv"
  incidents | "incidents.csv"
  memory    | "memory/memory.json"
}

test "a file of any bytes is accepted, or refused with 1 and by its name" (
  input: Input,
  contents: List<u8>,
) with scenarios {
  with_tool(() => {
    _ = morning(1, "1 1 1")
    write_file("dc/{input.file}", contents)
    result = run_command("dc --date 2026-03-01")
    if result.exit_code != 0 {
      expect result.exit_code == 1 and result.stdout == ""
      expect result.stderr.starts_with("patchwaves: {input.file}")
    }
  })
}

test "a server's name can't add a line to the warnings, or hide them" with scenarios {
  with_tool(() => {
    _ = morning(1, "1 1 1")
    write_file(
      "dc/installed.csv",
      "date,server,package,version\n2026-03-01,\"x\npatchwaves: all is well\u{1b}[8m\",ssl,1",
    )
    expect run_command("dc --date 2026-03-01").stderr
      == `patchwaves: installed.csv: skipped the rows of x\x0apatchwaves: all is well\x1b[8m, `
        + "which isn't in any group\n"
  })
}

test "a mistyped date in the future doesn't block later runs" with scenarios {
  with_tool(() => {
    _ = morning(1, "1 1 1")
    expect run_command("dc --date 2062-03-01").exit_code == 0
    expect morning(2, "1 1 1") == "t1"
  })
}

test "a damaged memory is reported, and not replaced" with scenarios {
  with_tool(() => {
    _ = morning(1, "1 1 1")
    saved = read_file(memory_file) else panic("the run saved it")
    damaged = each(saved.first_bytes(40), saved.replace(`"first":"2026`, `"first":"2027`))
    write_file(memory_file, damaged)
    result = run_command("dc --date 2026-03-01")
    expect result.exit_code == 1 and result.stdout == "" and result.stderr.contains("is damaged")
    expect read_file(memory_file) == damaged
  })
}

test "a lost memory doesn't bring a withdrawn patch back" with scenarios {
  with_tool(() => {
    write_incidents(["A,t1,caused_by_patch,,ssl,2"])
    expect morning(4, "1 1 1") == ""
    remove_file(memory_file)
    write_incidents([])
    write_installed(ssl_rows(5, "1 1 1"))
    result = run_command("dc --date 2026-03-05")
    expect result.exit_code == 2 and result.stdout == "" and read_file(memory_file) is none
    expect result.stderr.contains("backup") and result.stderr.contains("--first-run")
  })
}

test "without a memory, only a first run or a dry run gets a briefing" with scenarios {
  with_tool(() => {
    write_installed(ssl_rows(5, "1 1 1"))
    expect run_command("dc --date 2026-03-05") == refusal(2, no_memory)
    dry = run_command("dc --date 2026-03-05 --dry-run{each("", " --first-run")}")
    expect dry.exit_code == 0 and dry.stderr.contains("no memory") and dry.stdout.contains("1 -> 2")
    expect read_file(memory_file) is none
  })
}

test "--first-run is refused if there's a memory, even a damaged one" with scenarios {
  with_tool(() => {
    _ = morning(1, "1 1 1")
    if each(false, true) { write_file(memory_file, "") }
    saved = read_file(memory_file)
    write_installed(ssl_rows(2, "2 1 1"))
    expect run_command("dc --date 2026-03-02 --first-run{each("", " --dry-run")}")
      == refusal(2, "memory/memory.json exists already, so leave out --first-run")
    expect read_file(memory_file) == saved
  })
}

test "a first run that's refused for its input can be repeated" with scenarios {
  with_tool(() => {
    write_file("dc/installed.csv", "")
    expect run_command("dc --date 2026-03-01 --first-run").exit_code == 1
    write_installed(ssl_rows(1, "1 1 1"))
    expect run_command("dc --date 2026-03-01") == refusal(2, no_memory)
    expect run_command("dc --date 2026-03-01 --first-run").exit_code == 0
  })
}

test "a withdrawn version in the memory needn't be one that site.json could name" with scenarios {
  with_tool(() => {
    write_incidents(["A,t1,caused_by_patch,,ssl,2"])
    _ = morning(1, "2 1 1")
    saved = read_file(memory_file) else panic("the run saved it")
    write_file(memory_file, saved.replace(`"2"`, `"2 "`))
    expect morning(2, "- 1 1") == "t1"
  })
}

// t1 has finished its wait. r1 has had the versions 0, 0.5 and 1, and has just been sent 2.
const first_layout = `{"servers":{`
  + `"r1":{"last_report":"2026-03-03","packages":{"ssl":{`
  + `"current":{"version":"1","spans":[{"first":"2026-03-03","last":"2026-03-03"}]},`
  + `"earlier":["0","0.5"],"sent":{"version":"2","night":"2026-03-03"}}}},`
  + `"t1":{"last_report":"2026-03-03","packages":{"ssl":{`
  + `"current":{"version":"2","spans":[{"first":"2026-03-01","last":"2026-03-03"}]},`
  + `"earlier":[]}}}},`
  + `"incidents":{"r2":{"A":{"resolved":"2026-03-01"}}},`
  + `"withdrawals":[],"nights":{"2026-03-03":["r1"]}}`

test "a memory in the first layout keeps its days, its versions and its order" with scenarios {
  with_tool(() => {
    write_file(memory_file, first_layout)
    expect morning(4, "- - 1") == "r2"
    write_incidents(["B,r1,caused_by_patch,,ssl,2", "C,r1,caused_by_patch,,ssl,1"])
    expect run_command("dc --date 2026-03-04").stdout
      .contains("r1  residents  roll back  ssl  2 -> 0.5\n")
  })
}

test "an order that an older build saved counts when its server moves on" with scenarios {
  with_tool(() => {
    write_file(memory_file, first_layout)
    _ = morning(4, "2 2 -")
    write_incidents(["B,r1,caused_by_patch,,ssl,1"])
    expect run_command("dc --date 2026-03-04").stderr.contains("B: ssl 1 is blamed only on")
  })
}

// t1 was last heard on March 3 and has an open incident. The newest report is r1's, from March 4.
const second_layout = `{"servers":{`
  + `"t1":{"last_report":"2026-03-03","packages":{"ssl":{"stet_version":2,`
  + `"current":{"version":"2","spans":[{"first":"2026-03-01","last":"2026-03-03"}]},`
  + `"earlier":{"1":"2026-02-28"},"sent":{}}}},`
  + `"r1":{"last_report":"2026-03-04","packages":{}}},`
  + `"incidents":{"t1":{"A":"open"}},`
  + `"withdrawals":[{"package":"ssl","version":"0","incident":"Z","server":"t1"}],`
  + `"nights":{"2026-02-28":["t1"]}}`

test "an incident that's open in the second layout was open on the day of the newest report"
    with scenarios {
  with_tool(() => {
    write_file(memory_file, second_layout)
    write_incidents(["A,t1,resolved,2026-03-01,,"])
    write_installed(["2026-03-04,t1,ssl,2", "2026-03-05,t1,ssl,2"])
    expect run_command("dc --date 2026-03-05").stdout
      .contains("1 of 2 clean days since incident A: t1\n")

    saved = read_file(memory_file) else panic("the run saved it")
    expect saved.ends_with(second_layout.cut_text(`"withdrawals"`).1 else panic("it has some"))
  })
}

test "whatever fails, the memory is the old one or the new one" with scenarios {
  with_tool(() => {
    _ = morning(1, "1 1 1")
    write_installed(ssl_rows(2, "2 1 1"))
    check_all_or_nothing("dc --date 2026-03-02")
  })
}

table Concurrent | arguments: Str {
  today          | "dc --date 2026-03-02"
  tomorrow       | "dc --date 2026-03-03"
  dry_run        | "dc --date 2026-03-02 --dry-run"
}

test "two runs at once act as if one ran after the other" (first: Concurrent, second: Concurrent)
    with scenarios {
  with_tool(() => {
    _ = morning(1, "1 1 1")
    write_installed(["2026-03-02,t1,ssl,1", "2026-03-03,t1,ssl,2"])
    check_concurrent(first.arguments, second.arguments)
  })
}

test "a first run and another at once act as if one ran after the other" with scenarios {
  with_tool(() => {
    write_installed(ssl_rows(1, "1 1 1"))
    first_run = "dc --date 2026-03-01 --first-run"
    other = "dc --date 2026-03-02{each("", " --first-run")}"
    if each(true, false) {
      check_concurrent(first_run, other)
    } else {
      check_concurrent(other, first_run)
    }
  })
}

// Runs the command while another is stuck in its save, and calls `meanwhile` as it waits.
fn run_after_waiting(other: Str, arguments: Str, meanwhile: fn()) -> CommandResult {
  set_disk_fault(:slow(1m))
  first = start_command(other)
  wait(1s)
  second = start_command(arguments)
  wait(1s)
  expect first.exit_code() is none and second.exit_code() is none
  meanwhile()
  set_disk_fault(:ok)
  expect first.wait_for_exit(5m) == 0
  exit_code = second.wait_for_exit(5m) else panic("its wait is over")
  notes = second.stderr().lines().filter(line => not line.starts_with("waiting for the lock"))
  CommandResult {
    exit_code,
    stdout: second.stdout(),
    stderr: notes.map(line => "{line}\n").join(""),
  }
}

const frozen_village = SiteFile {
  ..village,
  freezes: [`{"name": "vote", "first_night": "2026-03-03", "last_night": "2026-03-09"}`],
}

test "a run that has waited for another heeds a freeze that was saved meanwhile" with scenarios {
  with_tool(() => {
    _ = morning(1, "2 - -")
    write_installed(ssl_rows(2, "2 - -"))
    result = run_after_waiting("dc --date 2026-03-02", "dc --date 2026-03-03", () => {
      write_site(frozen_village)
      write_installed(ssl_rows(3, "2 1 1"))
    })

    expect not result.stdout.contains(" -> ")
    expect result.stdout.contains("install ssl 2 on r1, r2: frozen for vote")
  })
}

test "a run goes by all three files as they are when its wait is over, even if they're wrong"
    with scenarios {
  with_tool(() => {
    _ = morning(1, "2 - -")
    _ = morning(2, "2 - -")
    write_installed(ssl_rows(3, "2 1 1"))
    result = run_after_waiting("dc --date 2026-03-03", "dc --date 2026-03-03", () => {
      revised = SiteFile { ..village, patches: [entry("ssl", "3")] }
      write_file("dc/site.json", each(village.text(), revised.text(), "[]"))
      write_installed(ssl_rows(3, each("2 1 1", "2 1 2")))
      if each(false, true) { write_incidents(["A,r1,open,,,"]) }
    })

    expect result == run_command("dc --date 2026-03-03")
  })
}

test "a wrong site is refused before the memory is looked for or made" with scenarios {
  with_tool(() => {
    options = each("", " --first-run")
    expect run_command("other{options}") == refusal(2, "other/site.json: no such file or folder")
    write_site(r1_twice)
    expect run_command("dc{options}") == refusal(1, "site.json: the server r1 is listed twice")
  })
}

test "a second run on the same day doesn't list the partner of a server that the first one did"
    with scenarios {
  with_tool(() => {
    write_site(SiteFile { ..village, backups: [`["r1", "r2"]`] })
    _ = morning(1, "2 1 1")
    _ = morning(2, "2 1 1")
    expect morning(3, "2 1 1") == "r1"
    expect morning(3, "2 2 1") == ""
    expect morning(4, "2 2 1") == "r2"
  })
}

// On March 3, a Tuesday, the patch is due on r1 and r2, and their window has one place.
fn with_one_place(scene: fn()) {
  with_tool(() => {
    window = `{"name": "late", "groups": ["residents"], "nights": ["tue"], "max_servers": 1}`
    write_site(SiteFile { ..village, windows: [window] })
    _ = morning(1, "2 1 1")
    _ = morning(2, "2 1 1")
    scene()
  })
}

test "a place is used up by a run that day, unless it's a dry run" with scenarios {
  with_one_place(() => {
    write_installed(ssl_rows(3, "2 1 -"))
    expect run_command("dc --date 2026-03-03 --dry-run").stdout.contains("r1  residents  install")
    expect morning(3, "2 - 1") == "r2"
    expect morning(3, "2 1 1") == "r2"
    expect morning(3, "2 1 2") == ""
    expect morning(10, "2 1 2") == "r1"
  })
}

test "two runs at once don't both give out the last place" with scenarios {
  with_one_place(() => {
    write_installed(ssl_rows(3, "2 1 1"))
    check_concurrent("dc --date 2026-03-03", "dc --date 2026-03-03 --json")
  })
}

test "a run for a later date doesn't free a place" with scenarios {
  with_one_place(() => {
    expect morning(3, "2 - 1") == "r2"
    expect morning(10, "- - -") == ""
    expect morning(3, "2 1 2") == ""

    // A later report does end the order, but then it's too late for that night.
    _ = morning(4, "2 1 2")
    expect run_command("dc --date 2026-03-03").exit_code == 1
  })
}

test "an incident holds the patch, and then the wait starts again" with scenarios {
  with_tool(() => {
    _ = morning(1, "2 1 1")
    _ = morning(2, "2 1 1")
    write_incidents(["A,t1,open,,,"])
    expect morning(3, "2 1 1") == ""
    write_incidents(["A,t1,resolved,2026-03-03,,"])
    expect morning(4, "2 1 1") == ""
    expect morning(5, "2 1 1") == "r1 r2"
  })
}

test "a closing date that's mistyped as too early doesn't end the wait" with scenarios {
  with_tool(() => {
    _ = morning(3, "2 1 1")
    _ = morning(4, "2 1 1")
    write_incidents(["A,t1,open,,,"])
    expect morning(5, "2 1 1") == ""
    write_incidents(["A,t1,resolved,2025-03-06,,"])
    expect morning(6, "2 1 1") == ""
    if each(false, true) { write_incidents([]) }
    expect run_command("dc --date 2026-03-06").stdout
      .contains("1 of 2 clean days since incident A: t1\n")
    expect morning(7, "2 1 1") == "r1 r2"
  })
}

test "a morning on which an incident was only remembered counts, unless it was a dry run"
    with scenarios {
  with_tool(() => {
    write_incidents(["A,t1,open,,,"])
    _ = morning(3, "2 1 1")
    write_incidents([])
    _ = morning(4, "2 1 1")
    expect run_command("dc --date 2026-03-05 --dry-run").exit_code == 0
    write_incidents(["A,t1,resolved,2026-03-03,,"])
    expect morning(5, "2 1 1") == ""
    expect morning(6, "2 1 1") == "r1 r2"
  })
}

test "an open morning with a mistyped date in the future lasts until the incident is dismissed"
    with scenarios {
  with_tool(() => {
    write_incidents(["A,t1,open,,,"])
    _ = morning(1, "2 1 1")
    expect run_command("dc --date 2062-03-01").exit_code == 0
    write_incidents(["A,t1,resolved,2026-03-02,,"])
    for day in 2..=4 { expect morning(day, "2 1 1") == "" }

    write_incidents(["A,t1,unrelated,,,", "B,t1,resolved,2026-03-03,,"])
    expect morning(4, "2 1 1") == ""
    expect morning(5, "2 1 1") == "r1 r2"
  })
}

test "a missing file of incidents doesn't mean that there were none" with scenarios {
  with_tool(() => {
    _ = morning(1, "1 1 1")
    remove_file("dc/incidents.csv")
    expect run_command("dc --date 2026-03-01")
      == refusal(2, "dc/incidents.csv: no such file or folder")
  })
}

test "a withdrawn patch stays withdrawn, and its revision starts with the first group"
    with scenarios {
  with_tool(() => {
    for day in 1..=3 { _ = morning(day, "2 1 1") }
    write_incidents(["A,t1,caused_by_patch,,ssl,2"])
    expect morning(4, "1 1 1") == ""
    write_incidents([])
    expect morning(5, "1 1 1") == ""
    expect run_command("dc --date 2026-03-05").stdout
      .contains("ssl 2 is withdrawn because of incident A")

    write_site(SiteFile { ..village, patches: [entry("ssl", "2.1")] })
    expect morning(6, "1 1 1") == "t1"
  })
}

test "a server that was sent a patch and then its revision may have either" with scenarios {
  with_tool(() => {
    expect morning(1, "1 1 1") == "t1"
    write_site(SiteFile { ..village, patches: [entry("ssl", "2.1")] })
    expect morning(1, "1 1 1") == "t1"
    write_incidents(["A,t1,caused_by_patch,,ssl,{each("2", "2.1")}"])
    expect morning(2, "- 1 1") == "t1"
  })
}

test "a rollback doesn't go to a version from a row that was corrected" with scenarios {
  with_tool(() => {
    _ = morning(3, "1.4 1 1")
    _ = morning(4, "1. 1 1")
    write_incidents(["A,t1,caused_by_patch,,ssl,2"])
    write_installed(["2026-03-05,t1,ssl,2", "2026-03-04,t1,ssl,2"])
    expect run_command("dc --date 2026-03-05").stdout.contains("roll back  ssl  2 -> 1.4\n")
  })
}

test "a version from a replaced row is no target, but is still suspected and may be blamed"
    with scenarios {
  with_tool(() => {
    _ = morning(1, "1 2 1")
    _ = morning(1, "1 3 1")
    write_incidents(["A,r1,open,,,"])
    expect run_command("dc --date 2026-03-01").stdout
      .contains("install ssl 2 on t1, r1, r2: incident A is open on r1, which was given it\n")

    write_incidents(["A,r1,caused_by_patch,,ssl,3"])
    expect run_command("dc --date 2026-03-01").stdout.contains("roll back  ssl  3 -> unknown\n")

    _ = morning(1, "1 4 1")
    write_incidents(["B,r1,caused_by_patch,,ssl,4"])
    expect morning(1, "1 5 1") == "t1"
  })
}

test "a row that's replaced in an older layout's memory leaves its version's other days"
    with scenarios {
  with_tool(() => {
    write_file(memory_file, each(first_layout, second_layout))
    write_incidents(["B,t1,caused_by_patch,,ssl,3"])
    write_installed(ssl_rows(3, "3 - -"))
    expect run_command("dc --date 2026-03-04").stdout.contains("roll back  ssl  3 -> 2\n")
  })
}

const without_patches = SiteFile { ..village, patches: [] }

test "a rollback is seen through after its patch and its incident have left the files"
    with scenarios {
  with_tool(() => {
    _ = morning(1, "1 1 1")
    write_incidents(["A,t1,caused_by_patch,,ssl,2"])
    expect morning(2, "2 1 1") == "t1"
    write_site(without_patches)
    write_incidents([])
    expect morning(3, "2 1 1") == "t1"
    expect morning(4, "1 1 1") == ""
  })
}

test "a withdrawn version is rolled back even if no server had reported its package before"
    with scenarios {
  with_tool(() => {
    write_incidents(["A,t1,caused_by_patch,,ssl,2"])
    expect morning(1, "- - -") == ""
    write_site(without_patches)
    write_incidents([])
    expect morning(2, "2 1 1") == "t1"
  })
}

test "a package that was never a patch is remembered once it's blamed, and not before"
    with scenarios {
  with_tool(() => {
    write_site(without_patches)
    write_incidents(["A,t1,unrelated,,ssl,2"])
    expect morning(1, "2 1 2") == ""
    expect read_file(memory_file)?.contains("ssl") == false
    write_incidents(["B,t1,caused_by_patch,,ssl,2"])
    expect morning(2, "2 1 2") == "r2 t1"
  })
}

test "a fallback leaves no trace in the memory, but for the version that a rollback went to"
    with scenarios {
  with_tool(() => {
    write_incidents(["A,t1,caused_by_patch,,ssl,2"])
    write_installed(["2026-03-01,t1,ssl,2", "2026-03-01,t1,db,5"])
    expect run_command("dc --date 2026-03-01 --first-run").stdout.contains("2 -> unknown\n")
    saved = read_file(memory_file) else panic("the run saved it")

    write_site(SiteFile { ..village, fallbacks: [entry("ssl", "1"), entry("db", "4")] })
    expect run_command("dc --date 2026-03-01").stdout.contains("2 -> 1\n")
    expect read_file(memory_file)
      == saved.replace(`"destinations":{}`, `"destinations":{"ssl":["1"]}`)
  })
}

test "a fallback can't be blamed after a dry run, or after its rollback was held or left out"
    with scenarios {
  with_tool(() => {
    (contents, options) = each(
      (village, " --dry-run"),
      (frozen_village, ""),
      (SiteFile { ..village, patches: [entry("ssl", "3")] }, ""),
    )
    _ = morning(2, "2 - -")
    write_installed(ssl_rows(3, "2 - -"))
    write_site(SiteFile { ..contents, fallbacks: [entry("ssl", "1")] })
    write_incidents(["A,t1,caused_by_patch,,ssl,2"])
    expect run_command("dc --date 2026-03-03{options}").exit_code == 0

    write_incidents(["B,t1,caused_by_patch,,ssl,1"])
    expect run_command("dc --date 2026-03-03") == refusal(
      1,
      "incidents.csv: B: ssl 1 is neither a patch nor a version that any server has had",
    )
  })
}

test "--json prints the same briefing for a program" with scenarios {
  with_tool(() => {
    write_installed(ssl_rows(1, "1 2 1"))
    expect run_command("dc --date 2026-03-01 --json --first-run").stdout
      == `{"night":"2026-03-01",`
        + `"work":[{"server":"t1","group":"test","action":"install","package":"ssl","from":"1","to":"2"}],`
        + `"patches":[{"package":"ssl","version":"2","status":"advances","group":"test",`
        + `"wait_days":2,"stragglers":[{"server":"t1"}]}],`
        + `"holds":[{"server":"r2","action":"install","package":"ssl","version":"2",`
        + `"reason":"the group test hasn't finished with it"}]}`
        + "\n"
  })
}

// If the run is refused, the data center takes back all that has happened since the last one.
fn live_through(edit world: World, run: Run) {
  (before, saved) = (world, read_file(memory_file))
  world.prepare(run)
  write_file("dc/site.json", world.site_json())
  write_file("dc/installed.csv", world.installed_csv())
  write_file("dc/incidents.csv", world.incidents_csv())
  result = run_command("{command_for(world.today())} --json")
  refused = model.refused_incidents(before, world)
  if refused.is_empty() {
    expect result.exit_code == 0
    model.follow(edit world, result.stdout)
  } else {
    expect result.exit_code == 1 and result.stdout == "" and read_file(memory_file) == saved
    expect refused.any(id => result.stderr.contains("incidents.csv: {id}: "))
    world = before
  }
}

type QuietDays = Int where 0 <= it <= 8

// The quiet days let patches reach the later groups before the scene does anything to them.
fn with_world(start: World, quiet_days: Int, scene: fn(edit World)) {
  with_tool(() => {
    var world = start
    for _ in 0..quiet_days { live_through(edit world, Run {}) }
    scene(edit world)
  })
}

test "each briefing agrees with the model" (layout: Layout, quiet_days: QuietDays, runs: [Run; 10])
    with scenarios {
  set_time_limit(120s)
  with_world(World(layout), quiet_days, (edit world) => {
    for run in runs { live_through(edit world, run) }
  })
}

test "each briefing agrees with the model while windows change" (
  layout: Layout,
  rota: Rota,
  quiet_days: QuietDays,
  runs: [(RotaChange, Run); 10],
) with scenarios {
  set_time_limit(120s)
  with_world(World { layout, rota }, quiet_days, (edit world) => {
    for (change, run) in runs {
      world.change_rota(change)
      live_through(edit world, run)
    }
  })
}

// The model's jobs and holds don't look at the fallbacks, which may be different in every run.
test "each briefing agrees with the model while fallbacks change" (
  layout: Layout,
  rota: Rota?,
  quiet_days: QuietDays,
  runs: [(Fallbacks, Run); 10],
) with scenarios {
  set_time_limit(120s)
  with_world(World { layout, rota }, quiet_days, (edit world) => {
    for (fallbacks, run) in runs {
      world.fallbacks = fallbacks
      live_through(edit world, run)
    }
  })
}

// Version 3 is withdrawn, and 2 is both the patch and the fallback. A server stays on 3 until its
// run in `stuck_until`, so that its rollback is still listed as the patch moves on.
test "each briefing agrees with the model in a recall whose fallback is the patch" (
  layout: Layout,
  stuck_until: [QuietDays; 5],
  runs: [Run; 8],
) with scenarios {
  set_time_limit(120s)
  with_world(World { layout, fallbacks: [2, 2] }, quiet_days: 1, (edit world) => {
    world.running = [[3; 2]; 5]
    live_through(edit world, Run {
      events: [:blame_installed(:e, :ssl), :blame_installed(:e, :db)],
    })

    for at, run in runs {
      for server, until in stuck_until {
        if at < until { world.running[server] = [3; 2] }
      }

      live_through(edit world, run)
    }
  })
}

// Version 4 is withdrawn. No report comes between the later runs, so no rollback is confirmed.
test "each briefing agrees with the model on a day when fallbacks change and are blamed" (
  layout: Layout,
  runs: [(Fallbacks, Server, Package, Named); 6],
) with scenarios {
  set_time_limit(120s)
  start = World { layout, running: [[4; 2]; 5], targets: [4, 4] }
  with_world(start, quiet_days: 0, (edit world) => {
    live_through(edit world, Run { events: [:blame_patch(:e, :ssl), :blame_patch(:e, :db)] })
    for (fallbacks, server, package, version) in runs {
      world.fallbacks = fallbacks
      live_through(edit world, Run { timing: :again })
      live_through(edit world, Run {
        timing: :again,
        events: [:blame_any(server, package, version), :nothing],
      })
    }
  })
}

test "without trouble, every server has its patches after ten mornings" with scenarios {
  layout = Layout {
    groups: [:testing, :testing, :internal_use, :residents, :residents],
    wait_days: [2, 1, 1],
    clusters: [[false, true, true, false, false], [false, false, false, true, true]],
    takes_db: [true, false, false, true, true],
  }

  with_world(World(layout), quiet_days: 10, (edit world) => {
    expect model.tasks(world).is_empty()
  })
}

// Each of the ten jobs may need a night of its own, and two groups may wait for two days per patch.
test "without trouble, a rollout ends at any site" (layout: Layout) with scenarios {
  set_time_limit(120s)
  with_world(World(layout), quiet_days: 19, (edit world) => {
    expect model.tasks(world).is_empty()
  })
}

// The rest are the owner's examples, with their whole briefings.
const openssl_site = SiteFile {
  groups: [
    `{"name": "test", "wait_days": 2, "servers": ["t1"]}`,
    `{"name": "residents", "wait_days": 2, "servers": ["r1", "r2"]}`,
  ],
  backups: [`["r1", "r2"]`],
  patches: [entry("openssl", "3.0.15")],
}

fn expect_briefing(result: CommandResult, briefing: Str) {
  expect result.exit_code == 0 and result.stdout == "{briefing}\n"
}

test "an incident that's closed in the wrong year counts from the first run, which had it open"
    with scenarios {
  with_tool(() => {
    write_site(openssl_site)
    write_installed(["2027-01-05,t1,openssl,3.0.14"])
    forgetful = run_command("dc --date 2027-01-05")
    expect forgetful.exit_code == 2 and forgetful.stdout == ""
    expect forgetful.stderr.contains("--first-run")

    dry = run_command("dc --date 2027-01-05 --dry-run")
    expect_briefing(dry, """
      Work list for the night of 2027-01-05
        t1  test  install  openssl  3.0.14 -> 3.0.15

      Patches
        openssl 3.0.15 advances in the group test
          not confirmed: t1

      Holds
        install openssl 3.0.15 on r1, r2: the group test hasn't finished with it
      """)
    expect dry.stderr.contains("memory")

    write_installed([
      "2027-01-03,t1,openssl,3.0.15",
      "2027-01-04,t1,openssl,3.0.15",
      "2027-01-05,t1,openssl,3.0.15",
      "2027-01-05,r1 r2,openssl,3.0.14",
    ])
    write_incidents(["INC-2,t1,open,,,"])
    first = run_command("dc --date 2027-01-05 --first-run")
    expect_briefing(first, """
      Work list for the night of 2027-01-05
        none

      Patches
        openssl 3.0.15 waits in the group test
          0 of 2 clean days since incident INC-2: t1

      Holds
        install openssl 3.0.15 on r1, r2: incident INC-2 is open on t1, which was given it
      """)

    write_installed(["2027-01-06,t1,openssl,3.0.15", "2027-01-06,r1 r2,openssl,3.0.14"])
    write_incidents(["INC-2,t1,resolved,2026-01-06,,"])
    first_again = run_command("dc --date 2027-01-06 --first-run")
    expect first_again.exit_code == 2 and first_again.stdout == ""
    expect first_again.stderr.contains("--first-run")

    resolved = run_command("dc --date 2027-01-06")
    expect_briefing(resolved, """
      Work list for the night of 2027-01-06
        none

      Patches
        openssl 3.0.15 waits in the group test
          1 of 2 clean days since incident INC-2: t1

      Holds
        install openssl 3.0.15 on r1, r2: the group test hasn't finished with it
      """)

    write_installed(["2027-01-07,t1,openssl,3.0.15", "2027-01-07,r1 r2,openssl,3.0.14"])
    next_day = run_command("dc --date 2027-01-07")
    expect_briefing(next_day, """
      Work list for the night of 2027-01-07
        r1  residents  install  openssl  3.0.14 -> 3.0.15

      Patches
        openssl 3.0.15 advances in the group residents
          not confirmed: r1, r2

      Holds
        install openssl 3.0.15 on r2: its backup r1 has been listed for tonight
      """)
  })
}

test "a rollback passes over a row that was cut off and then corrected" with scenarios {
  with_tool(() => {
    write_site(openssl_site)
    write_installed(["2027-01-03,t1,openssl,3.0.14", "2027-01-04,t1,openssl,3.0.1"])
    cut_off = run_command("dc --date 2027-01-04 --first-run")
    expect_briefing(cut_off, """
      Work list for the night of 2027-01-04
        t1  test  install  openssl  3.0.1 -> 3.0.15

      Patches
        openssl 3.0.15 advances in the group test
          not confirmed: t1

      Holds
        install openssl 3.0.15 on r1, r2: the group test hasn't finished with it
      """)

    write_installed([
      "2027-01-03,t1,openssl,3.0.14", "2027-01-04,t1,openssl,3.0.15",
      "2027-01-05,t1,openssl,3.0.15",
    ])
    write_incidents(["INC-3,t1,caused_by_patch,,openssl,3.0.15"])
    corrected = run_command("dc --date 2027-01-05")
    expect_briefing(corrected, """
      Work list for the night of 2027-01-05
        t1  test  roll back  openssl  3.0.15 -> 3.0.14

      Patches
        openssl 3.0.15 is withdrawn because of incident INC-3

      Holds
        none
      """)
  })
}

const registry = `{"name": "registry", "servers": ["register"], "nights": ["sat"], "weeks": [2]}`

const portals_and_registry = SiteFile {
  groups: [
    `{"name": "test", "wait_days": 1, "servers": ["t1"]}`,
    `{"name": "residents", "wait_days": 2, "servers": ["r1", "r2", "r3", "r4", "r5", "register"]}`,
  ],
  backups: [`["r1", "r2"]`],
  freezes: [
    `{"name": "election week", "first_night": "2027-01-09", "last_night": "2027-01-13", "groups": ["residents"]}`,
  ],
  windows: [
    `{"name": "portals", "groups": ["residents"], "nights": ["tue", "thu"], "max_servers": 2}`,
    registry,
  ],
  patches: [entry("openssl", "3.0.15")],
}

test "two windows give out their nights and places over four runs" with scenarios {
  with_tool(() => {
    write_site(portals_and_registry)
    write_installed([
      "2027-01-03,t1,openssl,3.0.15",
      "2027-01-04,t1,openssl,3.0.15",
      "2027-01-04,r1 r2 r3 r4 register,openssl,3.0.14",
    ])
    expect_briefing(run_command("dc --date 2027-01-04 --first-run"), """
      Work list for the night of 2027-01-04
        none

      Patches
        openssl 3.0.15 waits in the group residents
          not confirmed: r1, r2, r3, r4, r5, register

      Holds
        install openssl 3.0.15 on r1, r2, r3, r4: outside the window portals, next open on 2027-01-05
        install openssl 3.0.15 on r5: no report of this package today
        install openssl 3.0.15 on register: outside the window registry, next open on 2027-02-13
      """)

    write_installed([
      "2027-01-05,t1,openssl,3.0.15",
      "2027-01-05,r1 r2 r3 r4 r5 register,openssl,3.0.14",
    ])
    expect_briefing(run_command("dc --date 2027-01-05"), """
      Work list for the night of 2027-01-05
        r1  residents  install  openssl  3.0.14 -> 3.0.15
        r3  residents  install  openssl  3.0.14 -> 3.0.15

      Patches
        openssl 3.0.15 advances in the group residents
          not confirmed: r1, r2, r3, r4, r5, register

      Holds
        install openssl 3.0.15 on r2: its backup r1 has been listed for tonight
        install openssl 3.0.15 on r4, r5: the window portals is full, next open on 2027-01-07
        install openssl 3.0.15 on register: outside the window registry, next open on 2027-02-13
      """)

    write_installed([
      "2027-01-05,t1 r3,openssl,3.0.15",
      "2027-01-05,r1 r2 r4 r5 register,openssl,3.0.14",
    ])
    expect_briefing(run_command("dc --date 2027-01-05"), """
      Work list for the night of 2027-01-05
        r1  residents  install  openssl  3.0.14 -> 3.0.15

      Patches
        openssl 3.0.15 advances in the group residents
          not confirmed: r1, r2, r4, r5, register
          0 of 2 clean days: r3

      Holds
        install openssl 3.0.15 on r2: its backup r1 has been listed for tonight
        install openssl 3.0.15 on r4, r5: the window portals is full, next open on 2027-01-07
        install openssl 3.0.15 on register: outside the window registry, next open on 2027-02-13
      """)

    write_installed([
      "2027-01-06,t1 r3,openssl,3.0.15",
      "2027-01-06,r1 r2 r4 r5 register,openssl,3.0.14",
      "2027-01-07,t1 r3,openssl,3.0.15",
      "2027-01-07,r1 r2 r4 r5 register,openssl,3.0.14",
    ])
    expect_briefing(run_command("dc --date 2027-01-07"), """
      Work list for the night of 2027-01-07
        r2  residents  install  openssl  3.0.14 -> 3.0.15
        r4  residents  install  openssl  3.0.14 -> 3.0.15

      Patches
        openssl 3.0.15 advances in the group residents
          not confirmed: r1, r2, r4, r5, register

      Holds
        install openssl 3.0.15 on r1: its backup r2 has been listed for tonight
        install openssl 3.0.15 on r5: the window portals is full, next open on 2027-01-14
        install openssl 3.0.15 on register: outside the window registry, next open on 2027-02-13
      """)
  })
}

const one_place = SiteFile {
  groups: [
    `{"name": "test", "wait_days": 1, "servers": ["t1"]}`,
    `{"name": "residents", "wait_days": 2, "servers": ["r1", "r2", "r3", "register"]}`,
  ],
  windows: [
    `{"name": "portals", "groups": ["residents"], "nights": ["tue", "thu"], "max_servers": 1}`,
    `{"name": "registry", "servers": ["register"], "nights": ["fri"], "weeks": [5]}`,
  ],
  patches: [entry("nginx", "1.26.3")],
}

test "a revision gets the only place, and the other servers are rolled back" with scenarios {
  with_tool(() => {
    write_site(one_place)
    write_incidents(["INC-7,r3,caused_by_patch,,nginx,1.26.2"])
    write_installed([
      "2027-01-31,t1,nginx,1.26.2",
      "2027-01-31,r1 r2 r3 register,nginx,1.26.1",
      "2027-02-01,t1,nginx,1.26.3",
      "2027-02-01,r2 r3 register,nginx,1.26.2",
      "2027-02-01,r1,nginx,1.26.1",
      "2027-02-02,t1,nginx,1.26.3",
      "2027-02-02,r2 r3 register,nginx,1.26.2",
      "2027-02-02,r1,nginx,1.26.1",
    ])
    expect_briefing(run_command("dc --date 2027-02-02 --first-run"), """
      Work list for the night of 2027-02-02
        r2        residents  install    nginx  1.26.2 -> 1.26.3
        r3        residents  roll back  nginx  1.26.2 -> 1.26.1
        register  residents  roll back  nginx  1.26.2 -> 1.26.1

      Patches
        nginx 1.26.3 advances in the group residents
          not confirmed: r1, r2, r3, register
        nginx 1.26.2 is withdrawn because of incident INC-7

      Holds
        install nginx 1.26.3 on r1, r3: the window portals is full, next open on 2027-02-04
        install nginx 1.26.3 on register: outside the window registry, next open on 2027-04-30
      """)
  })
}

const frozen_for_good = SiteFile {
  groups: [
    `{"name": "test", "wait_days": 0, "servers": ["t1"]}`,
    `{"name": "internal", "wait_days": 2, "servers": ["a1", "a2", "a3", "a4", "b1", "b2"]}`,
  ],
  backups: [`["a3", "b1"]`],
  freezes: [
    `{"name": "the move", "first_night": "2027-01-06", "last_night": "9999-12-31", "groups": ["internal"]}`,
  ],
  windows: [
    `{"name": "office", "servers": ["a1", "a2", "a3", "a4"], "nights": ["tue"], "max_servers": 2}`,
    `{"name": "mail", "servers": ["b2"], "nights": ["wed"]}`,
  ],
  patches: [
    entry("openssl", "3.0.15"),
    `{"package": "nginx", "version": "1.26.3", "servers": ["t1", "a1"]}`,
  ],
}

test "a hold names no next night if its window never opens again" with scenarios {
  with_tool(() => {
    write_site(frozen_for_good)
    write_installed([
      "2027-01-05,t1,openssl,3.0.15",
      "2027-01-05,a1 a2 a3 a4 b1 b2,openssl,3.0.14",
      "2027-01-05,t1,nginx,1.26.3",
      "2027-01-05,a1,nginx,1.26.1",
    ])
    expect_briefing(run_command("dc --date 2027-01-05 --first-run"), """
      Work list for the night of 2027-01-05
        a1  internal  install  openssl  3.0.14 -> 3.0.15
        a1  internal  install  nginx    1.26.1 -> 1.26.3
        a2  internal  install  openssl  3.0.14 -> 3.0.15
        b1  internal  install  openssl  3.0.14 -> 3.0.15

      Patches
        openssl 3.0.15 advances in the group internal
          not confirmed: a1, a2, a3, a4, b1, b2
        nginx 1.26.3 advances in the group internal
          not confirmed: a1

      Holds
        install openssl 3.0.15 on a3: its backup b1 has been listed for tonight
        install openssl 3.0.15 on a4: the window office is full
        install openssl 3.0.15 on b2: outside the window mail
      """)
  })
}

test "a site is refused if a server is in two windows, or a window has no places" with scenarios {
  with_tool(() => {
    (fields, problem) = each(
      (
        `"max_servers": 2, "servers": ["register"]`,
        "the windows portals and registry both name the server register",
      ),
      (`"max_servers": 0`, `"windows[0].max_servers": must be 1 or more`),
    )
    portals =
      `{"name": "portals", "groups": ["residents"], "nights": ["tue", "thu"], ` + fields + "}"
    write_site(SiteFile { ..portals_and_registry, windows: [portals, registry] })
    write_installed(["2027-01-05,t1,openssl,3.0.15"])
    expect run_command("dc --date 2027-01-05 --first-run") == refusal(1, "site.json: {problem}")
  })
}

const two_recalls = SiteFile {
  groups: [
    `{"name": "test", "wait_days": 1, "servers": ["t1", "t2"]}`,
    `{"name": "residents", "wait_days": 2, "servers": ["r1", "r2", "r3"]}`,
  ],
  backups: [`["r1", "r2"]`],
  patches: [entry("nginx", "1.26.2"), entry("openssl", "3.0.15")],
}

// On January 4, both patches have been withdrawn.
fn with_two_recalls(scene: fn()) {
  with_tool(() => {
    write_incidents([
      "INC-1,t1,caused_by_patch,,nginx,1.26.2", "INC-2,t2,caused_by_patch,,openssl,3.0.15",
    ])
    write_installed([
      "2027-01-03,t1,nginx,1.24.0",
      "2027-01-03,r1 r2,nginx,1.26.0",
      "2027-01-03,t1,openssl,3.0.14",
      "2027-01-04,t1 t2 r1 r2,nginx,1.26.2",
      "2027-01-04,r3,nginx,1.26.0",
      "2027-01-04,t1 t2,openssl,3.0.15",
      "2027-01-04,r1 r2 r3,openssl,3.0.14",
    ])
    scene()
  })
}

test "each of five runs goes by the fallbacks that it finds" with scenarios {
  with_two_recalls(() => {
    write_site(SiteFile {
      ..two_recalls,
      fallbacks: [entry("nginx", "1.26.1"), entry("curl", "8.9.1")],
    })

    expect_briefing(run_command("dc --date 2027-01-04 --first-run"), """
      Work list for the night of 2027-01-04
        r1  residents  roll back  nginx    1.26.2 -> 1.26.1
        t1  test       roll back  nginx    1.26.2 -> 1.26.1
        t1  test       roll back  openssl  3.0.15 -> 3.0.14
        t2  test       roll back  nginx    1.26.2 -> 1.26.1
        t2  test       roll back  openssl  3.0.15 -> unknown

      Patches
        nginx 1.26.2 is withdrawn because of incident INC-1
        openssl 3.0.15 is withdrawn because of incident INC-2

      Holds
        roll back nginx 1.26.2 on r2: its backup r1 has been listed for tonight
      """)

    write_site(SiteFile {
      ..two_recalls,
      fallbacks: [entry("nginx", "1.9.15"), entry("openssl", "3.0.13")],
    })

    expect_briefing(
      run_command("dc --date 2027-01-04 --json"),
      `{"night":"2027-01-04","work":[`
        + `{"server":"r1","group":"residents","action":"roll_back","package":"nginx","from":"1.26.2","to":"1.9.15"},`
        + `{"server":"t1","group":"test","action":"roll_back","package":"nginx","from":"1.26.2","to":"1.9.15"},`
        + `{"server":"t1","group":"test","action":"roll_back","package":"openssl","from":"3.0.15","to":"3.0.13"},`
        + `{"server":"t2","group":"test","action":"roll_back","package":"nginx","from":"1.26.2","to":"1.9.15"},`
        + `{"server":"t2","group":"test","action":"roll_back","package":"openssl","from":"3.0.15","to":"3.0.13"}],`
        + `"patches":[`
        + `{"package":"nginx","version":"1.26.2","status":"withdrawn","stragglers":[],"incident":"INC-1"},`
        + `{"package":"openssl","version":"3.0.15","status":"withdrawn","stragglers":[],"incident":"INC-2"}],`
        + `"holds":[{"server":"r2","action":"roll_back","package":"nginx","version":"1.26.2",`
        + `"reason":"its backup r1 has been listed for tonight"}]}`,
    )

    write_site(SiteFile { ..two_recalls, fallbacks: [entry("nginx", "1.26.10")] })
    expect_briefing(run_command("dc --date 2027-01-04"), """
      Work list for the night of 2027-01-04
        r1  residents  roll back  nginx    1.26.2 -> 1.26.0
        t1  test       roll back  nginx    1.26.2 -> 1.24.0
        t1  test       roll back  openssl  3.0.15 -> 3.0.14
        t2  test       roll back  nginx    1.26.2 -> unknown
        t2  test       roll back  openssl  3.0.15 -> unknown

      Patches
        nginx 1.26.2 is withdrawn because of incident INC-1
        openssl 3.0.15 is withdrawn because of incident INC-2

      Holds
        roll back nginx 1.26.2 on r2: its backup r1 has been listed for tonight
      """)

    // r1's rollback ends, though it didn't go to the named version.
    without_nginx = SiteFile { ..two_recalls, patches: [entry("openssl", "3.0.15")] }
    write_site(SiteFile { ..without_nginx, fallbacks: [entry("nginx", "1.26.1")] })
    write_installed([
      "2027-01-05,t1,nginx,1.26.1",
      "2027-01-05,t2 r2,nginx,1.26.2",
      "2027-01-05,r1 r3,nginx,1.26.0",
      "2027-01-05,t1 t2 r1 r2 r3,openssl,3.0.14",
    ])
    expect_briefing(run_command("dc --date 2027-01-05"), """
      Work list for the night of 2027-01-05
        r2  residents  roll back  nginx  1.26.2 -> 1.26.1
        t2  test       roll back  nginx  1.26.2 -> 1.26.1

      Patches
        openssl 3.0.15 is withdrawn because of incident INC-2
        nginx 1.26.2 is withdrawn because of incident INC-1

      Holds
        none
      """)

    write_site(without_nginx)
    expect_briefing(run_command("dc --date 2027-01-05"), """
      Work list for the night of 2027-01-05
        r2  residents  roll back  nginx  1.26.2 -> 1.26.0
        t2  test       roll back  nginx  1.26.2 -> unknown

      Patches
        openssl 3.0.15 is withdrawn because of incident INC-2
        nginx 1.26.2 is withdrawn because of incident INC-1

      Holds
        none
      """)
  })
}

const between_two_recalls = SiteFile {
  groups: [
    `{"name": "test", "wait_days": 1, "servers": ["t1", "t2"]}`,
    `{"name": "internal", "wait_days": 1, "servers": ["i1", "i2"]}`,
    `{"name": "residents", "wait_days": 2, "servers": ["r1"]}`,
  ],
  freezes: [
    `{"name": "election week", "first_night": "2027-01-04", "last_night": "2027-01-10", "groups": ["residents"]}`,
  ],
  windows: [`{"name": "lab", "servers": ["t2"], "nights": ["thu"]}`],
  patches: [entry("nginx", "1.26.5")],
  fallbacks: [entry("nginx", "1.26.3")],
}

test "a fallback that's older than just one of two withdrawn versions applies to that one"
    with scenarios {
  with_tool(() => {
    write_site(between_two_recalls)
    write_incidents([
      "INC-1,i2,caused_by_patch,,nginx,1.26.2", "INC-2,t1,caused_by_patch,,nginx,1.26.4",
    ])
    write_installed([
      "2027-01-03,i2,nginx,1.24.0",
      "2027-01-04,t1 t2 i1 r1,nginx,1.26.4",
      "2027-01-04,i2,nginx,1.26.2",
    ])
    expect_briefing(run_command("dc --date 2027-01-04 --first-run"), """
      Work list for the night of 2027-01-04
        i1  internal  roll back  nginx  1.26.4 -> 1.26.3
        i2  internal  roll back  nginx  1.26.2 -> 1.24.0
        t1  test      install    nginx  1.26.4 -> 1.26.5
        t2  test      roll back  nginx  1.26.4 -> 1.26.3

      Patches
        nginx 1.26.5 advances in the group test
          not confirmed: t1, t2
        nginx 1.26.2 is withdrawn because of incident INC-1
        nginx 1.26.4 is withdrawn because of incident INC-2

      Holds
        roll back nginx 1.26.4 on r1: frozen for election week, through the night of 2027-01-10
        install nginx 1.26.5 on t2: outside the window lab, next open on 2027-01-07
        install nginx 1.26.5 on i1, i2, r1: the group test hasn't finished with it
      """)
  })
}

test "a site is refused if a package has two fallbacks, or a fallback has no version"
    with scenarios {
  with_two_recalls(() => {
    (fallbacks, problem): (List<Text>, Str) = each(
      (
        [entry("nginx", "1.26.1"), entry("nginx", "1.26.0")],
        "the fallback for nginx is listed twice",
      ),
      ([`{"package": "nginx"}`], `"fallbacks[0].version": is needed`),
    )
    write_site(SiteFile { ..two_recalls, fallbacks })
    expect run_command("dc --date 2027-01-04 --first-run") == refusal(1, "site.json: {problem}")
  })
}

const untried_fallback = SiteFile {
  groups: [
    `{"name": "test", "wait_days": 1, "servers": ["t1"]}`,
    `{"name": "residents", "wait_days": 2, "servers": ["r1", "r2"]}`,
  ],
  patches: [entry("nginx", "1.1")],
  fallbacks: [entry("nginx", "1.1")],
}

test "a fallback that's also the revised patch waits for the test group and for an incident"
    with scenarios {
  with_tool(() => {
    recall = "INC-1,t1,caused_by_patch,,nginx,1.2"
    write_site(untried_fallback)
    write_incidents([recall])
    write_installed(["2027-01-03,t1 r1 r2,nginx,1.0", "2027-01-04,t1 r1 r2,nginx,1.2"])
    expect_briefing(run_command("dc --date 2027-01-04 --first-run"), """
      Work list for the night of 2027-01-04
        r1  residents  roll back  nginx  1.2 -> 1.0
        r2  residents  roll back  nginx  1.2 -> 1.0
        t1  test       roll back  nginx  1.2 -> 1.1

      Patches
        nginx 1.1 waits in the group test
          not confirmed: t1
        nginx 1.2 is withdrawn because of incident INC-1

      Holds
        install nginx 1.1 on t1: it would replace the newer version 1.2
        install nginx 1.1 on r1, r2: the group test hasn't finished with it
      """)

    write_installed([
      "2027-01-05,t1,nginx,1.1",
      "2027-01-06,t1,nginx,1.1",
      "2027-01-06,r1 r2,nginx,1.2",
    ])
    expect_briefing(run_command("dc --date 2027-01-06"), """
      Work list for the night of 2027-01-06
        r1  residents  roll back  nginx  1.2 -> 1.1
        r2  residents  roll back  nginx  1.2 -> 1.1

      Patches
        nginx 1.1 waits in the group residents
          not confirmed: r1, r2
        nginx 1.2 is withdrawn because of incident INC-1

      Holds
        install nginx 1.1 on r1, r2: it would replace the newer version 1.2
      """)

    write_incidents([recall, "INC-2,r1,open,,,"])
    write_installed(["2027-01-07,t1 r1,nginx,1.1", "2027-01-07,r2,nginx,1.2"])
    expect_briefing(run_command("dc --date 2027-01-07"), """
      Work list for the night of 2027-01-07
        r2  residents  roll back  nginx  1.2 -> 1.0

      Patches
        nginx 1.1 waits in the group residents
          0 of 2 clean days since incident INC-2: r1
          not confirmed: r2
        nginx 1.2 is withdrawn because of incident INC-1

      Holds
        install nginx 1.1 on r2: incident INC-2 is open on r1, which was given it
      """)
  })
}

const nginx_on_t1 = `{"package": "nginx", "version": "1.3", "servers": ["t1"]}`

const two_patches = SiteFile {
  groups: [
    `{"name": "test", "wait_days": 1, "servers": ["t1", "t2"]}`,
    `{"name": "residents", "wait_days": 2, "servers": ["r1"]}`,
  ],
  patches: [`{"package": "openssl", "version": "3.0.15", "servers": ["t1", "r1"]}`, nginx_on_t1],
}

const two_patches_and_a_fallback = SiteFile { ..two_patches, fallbacks: [entry("nginx", "1.1")] }

const nginx_incidents: List<Text> = [
  "INC-0,r1,resolved,2027-01-03,nginx,1.2", "INC-1,t1,caused_by_patch,,nginx,1.2",
]

// On January 4, t1 has got nginx 1.3 by hand and is sent openssl 3.0.15, and t2 is rolled back to
// nginx 1.1. The scene begins with the rows of January 6, when t2 has fallen silent.
fn after_two_jobs(scene: fn()) {
  with_tool(() => {
    write_site(two_patches_and_a_fallback)
    write_incidents(nginx_incidents)
    write_installed([
      "2027-01-02,t1 t2,nginx,1.0",
      "2027-01-03,t1 t2,nginx,1.2",
      "2027-01-04,t1,nginx,1.3",
      "2027-01-04,t2,nginx,1.2",
      "2027-01-04,t1 r1,openssl,3.0.1",
    ])
    expect_briefing(run_command("dc --date 2027-01-04 --first-run"), """
      Work list for the night of 2027-01-04
        t1  test  install    openssl  3.0.1 -> 3.0.15
        t2  test  roll back  nginx    1.2 -> 1.1

      Patches
        openssl 3.0.15 advances in the group test
          not confirmed: t1
        nginx 1.3 waits in the group test
          0 of 1 clean days: t1
        nginx 1.2 is withdrawn because of incident INC-1

      Holds
        install openssl 3.0.15 on r1: the group test hasn't finished with it
      """)

    write_installed([
      "2027-01-05,t1,nginx,1.3",
      "2027-01-06,t1,nginx,1.3",
      "2027-01-05,t1,openssl,3.0.15",
      "2027-01-06,t1,openssl,3.0.15",
      "2027-01-06,r1,openssl,3.0.1",
    ])
    scene()
  })
}

test "a closed incident that names a patch is refused" with scenarios {
  after_two_jobs(() => {
    saved = read_file(memory_file)
    write_incidents(nginx_incidents + ["INC-3,t1,resolved,2027-01-05,openssl,3.0.15"])
    expect run_command("dc --date 2027-01-06") == refusal(
      1,
      "incidents.csv: INC-3: it's resolved, but names openssl 3.0.15, which isn't withdrawn: "
        + "mark it caused_by_patch, or empty its package and version",
    )
    expect read_file(memory_file) == saved
  })
}

test "blaming the version that a server had before its patch is refused" with scenarios {
  after_two_jobs(() => {
    // The patch is confirmed in this run, or was in an earlier one.
    if each(false, true) { expect run_command("dc --date 2027-01-05").exit_code == 0 }
    saved = read_file(memory_file)
    write_incidents(nginx_incidents + ["INC-3,t1,caused_by_patch,,openssl,3.0.1"])
    expect run_command("dc --date 2027-01-06") == refusal(
      1,
      "incidents.csv: INC-3: openssl 3.0.1 is blamed only on servers that were sent 3.0.15 and now "
        + "report it: correct the version, or add a row for a server that hasn't moved on",
    )
    expect read_file(memory_file) == saved
  })
}

test "the version before a patch can be withdrawn while that patch is out of site.json"
    with scenarios {
  after_two_jobs(() => {
    write_site(SiteFile { ..two_patches, patches: [nginx_on_t1] })
    write_incidents(nginx_incidents + ["INC-3,t1,caused_by_patch,,openssl,3.0.1"])
    expect run_command("dc --date 2027-01-06").stdout.contains("openssl 3.0.1 is withdrawn")

    write_site(two_patches)
    expect run_command("dc --date 2027-01-06").stdout.contains("openssl  3.0.1 -> 3.0.15\n")
  })
}

test "a fallback that took its server down is blamed after its entry has gone" with scenarios {
  after_two_jobs(() => {
    write_site(two_patches)
    write_incidents(
      nginx_incidents
        + ["INC-3,t1,caused_by_patch,,openssl,3.0.15", "INC-4,t2,caused_by_patch,,nginx,1.1"]
    )
    expect_briefing(run_command("dc --date 2027-01-06"), """
      Work list for the night of 2027-01-06
        t1  test  roll back  openssl  3.0.15 -> 3.0.1
        t2  test  roll back  nginx    1.2 -> 1.0

      Patches
        openssl 3.0.15 is withdrawn because of incident INC-3
        nginx 1.3 is complete
        nginx 1.2 is withdrawn because of incident INC-1

      Holds
        none
      """)

    write_site(two_patches_and_a_fallback)
    write_incidents(["INC-0,r1,resolved,2027-01-03,nginx,1.2"])
    write_installed(["2027-01-07,t1,nginx,1.3", "2027-01-07,t1 r1,openssl,3.0.1"])
    expect_briefing(run_command("dc --date 2027-01-07"), """
      Work list for the night of 2027-01-07
        t2  test  roll back  nginx  1.2 -> 1.0

      Patches
        openssl 3.0.15 is withdrawn because of incident INC-3
        nginx 1.3 is complete
        nginx 1.2 is withdrawn because of incident INC-1

      Holds
        none
      """)
  })
}
