// Helpers that fill the folder dc/ on the simulated machine, and run the command on it.
import json
import server/scenarios { CommandResult, read_file, run_command, write_file }

// The entries of each list in site.json. They're raw JSON, so that a test can write a wrong one.
pub data SiteFile {
  groups: List<Text>,
  patches: List<Text>,
  backups: List<Text> = [],
  freezes: List<Text> = [],
  windows: List<Text> = [],
  fallbacks: List<Text> = [],
}

// The optional lists are left out if they're empty.
pub fn SiteFile.text(self) -> Text {
  optional = [
    ("backups", @backups),
    ("freezes", @freezes),
    ("windows", @windows),
    ("fallbacks", @fallbacks),
  ]
  lists = [("groups", @groups), ("patches", @patches)] + optional.filter(list => list.1.size > 0)
  "\{" + lists.map(((name, entries)) => "\"{name}\": [{entries.join(", ")}]").join(", ") + "}"
}

pub fn write_site(contents: SiteFile) { write_file("dc/site.json", contents.text()) }

// Returns an entry for `patches` or `fallbacks`.
pub fn entry(package: Str, version: Str) -> Text {
  json.object().put("package", package).put("version", version).finish()
}

// Every test begins with this site.
pub const village = SiteFile {
  groups: [
    `{"name": "test", "wait_days": 2, "servers": ["t1"]}`,
    `{"name": "residents", "wait_days": 1, "servers": ["r1", "r2"]}`,
  ],
  patches: [entry("ssl", "2")],
}

pub const frozen_village = SiteFile {
  ..village,
  freezes: [`{"name": "vote", "first_night": "2026-03-03", "last_night": "2026-03-09"}`],
}

pub const incidents_header = "id,server,status,closed,package,version\n"

// Replaces installed.csv. A line may stand for several servers, as in "2027-01-04,t1 t2,ssl,2".
pub fn write_installed(lines: [Text]) {
  var text = "date,server,package,version\n"
  for line in lines {
    [date, servers, package, version] = line.split(',').list() else panic("a line has four parts")
    for server in servers.words() { text.add("{date},{server},{package},{version}\n") }
  }

  write_file("dc/installed.csv", text)
}

pub fn write_incidents(rows: [Text]) {
  write_file("dc/incidents.csv", incidents_header + rows.map(row => "{row}\n").join(""))
}

fn in_march(day: Int) -> Text { "2026-03-{day.zero_pad(2)}" }

// Returns the rows of a day in March, from the versions of ssl on t1, r1 and r2. A dash is no row.
pub fn ssl_rows(day: Int, versions: Str) -> List<Text> {
  var rows = List<Text>()
  for index, server in ["t1", "r1", "r2"] {
    version = versions.words().list()[index]
    if version != "-" { rows.push("{in_march(day)},{server},ssl,{version}") }
  }

  rows
}

pub const memory_file = "dc/memory/memory.json"

// Returns the command line for a date, with --first-run if there's no memory yet.
pub fn command_for(date: Str) -> Text {
  if read_file(memory_file) is none { "dc --date {date} --first-run" } else { "dc --date {date}" }
}

// Runs the command on that day's reports, and returns the servers on its work list.
pub fn morning(day: Int, versions: Str) -> Text {
  write_installed(ssl_rows(day, versions))
  result = run_command(command_for(in_march(day)))
  expect result.exit_code == 0
  work = result.stdout.lines().filter(line => line.contains(" -> "))
  work.map(line => line.words().list()[0]).join(" ")
}

pub fn refusal(exit_code: Int, message: Str) -> CommandResult {
  CommandResult { exit_code, stderr: "patchwaves: {message}\n" }
}

pub fn expect_briefing(result: CommandResult, briefing: Str) {
  expect result.exit_code == 0 and result.stdout == "{briefing}\n"
}

pub const openssl_site = SiteFile {
  groups: [
    `{"name": "test", "wait_days": 2, "servers": ["t1"]}`,
    `{"name": "residents", "wait_days": 2, "servers": ["r1", "r2"]}`,
  ],
  backups: [`["r1", "r2"]`],
  patches: [entry("openssl", "3.0.15")],
}
