const valid = `
  {
    "groups": [
      {"name": "test", "wait_days": 2, "servers": ["t1"]},
      {"name": "residents", "wait_days": 3, "servers": ["r1", "r2"]}
    ],
    "backups": [["r2", "r1"]],
    "freezes": [
      {"name": "election", "first_night": "2026-03-02", "last_night": "2026-03-08", "groups": ["test"]}
    ],
    "patches": [
      {"package": "ssl", "version": "2"},
      {"package": "db", "version": "5", "servers": ["t1", "r2"]}
    ]
  }
  `

// Returns what's wrong with the valid site once a part of it has been replaced.
fn problem_with(part: Str, replacement: Str) -> Text {
  _ = parse(valid.replace(part, replacement)) catch e { return e.message }
  "nothing"
}

test "a patch is for the servers that it lists, or else for all" {
  site = parse(valid)
  expect site.servers().keys() == ["t1", "r1", "r2"]
  expect site.patches[0].is_for("r1")
  expect site.patches[1].is_for("r2") and not site.patches[1].is_for("r1")
}

test "a site has groups, and lists nothing twice" {
  expect parse(`{"groups": [], "patches": []}`) fails Invalid { message: "there are no groups" }
  expect problem_with(`"residents"`, `"test"`) == "the group test is listed twice"
  expect problem_with(`"r1"`, `"t1"`) == "the server t1 is listed twice"
  expect problem_with(`"db"`, `"ssl"`) == "the package ssl is listed twice"
}

test "a patch's servers have to exist" {
  expect problem_with(`["t1", "r2"]`, `["t1", "r9"]`)
    == "the patch for db names the unknown server r9"
  expect problem_with(`["t1", "r2"]`, "[]") == "the patch for db has an empty list of servers"
}

test "a misspelled field or a bad value is refused" {
  expect problem_with(`"5", "servers"`, `"5", "server"`).contains("server")
  expect problem_with(`"wait_days": 2`, `"wait_days": -1`).contains("can't be negative")
  expect problem_with(`"r1"`, each(`""`, `"r1 "`, `"r\n1"`, `"r\u001b"`))
    .contains("must be printable")
}

test "a name may have spaces inside it" {
  expect problem_with(`"ssl"`, `"Office 2024"`) == "nothing"
}

test "a patch needs a server in the first group" {
  expect problem_with(`["t1", "r2"]`, `["r2"]`)
    == "the patch for db has no server in the first group"
}

test "a freeze that could never apply is refused" {
  expect problem_with("03-08", "03-01").contains("last_night is before first_night")
  expect problem_with(`["test"]`, `["tset"]`) == "the freeze election names the unknown group tset"
  expect problem_with(`["test"]`, "[]") == "the freeze election has an empty list of groups"
}

test "a backup that would protect nothing is refused" {
  expect problem_with(`["r2", "r1"]`, `["r2"]`) == "a backup needs at least two servers"
  expect problem_with(`["r2", "r1"]`, `["r2", "r2"]`) == "the backup server r2 is listed twice"
  expect problem_with(`["r2", "r1"]`, `["r2", "R1"]`) == "a backup names the unknown server R1"
}

// Returns what's wrong with the valid site once it has these windows.
fn problem_with_windows(windows: Str) -> Text {
  problem_with(`"patches"`, `"windows": [` + windows + `], "patches"`)
}

// The same for one window, which is called "late".
fn problem_with_window(fields: Str) -> Text {
  problem_with_windows(`{"name": "late", ` + fields + "}")
}

test "a site may have no windows, and a window may say a thing twice" {
  expect problem_with_windows("") == "nothing"
  expect problem_with_window(
    `"groups": ["test", "test"], "servers": ["t1", "r1", "r1"], "nights": ["mon", "sun", "mon"], `
      + `"weeks": [1, 5, 1], "max_servers": 1`
  ) == "nothing"
}

test "a window's groups, servers and nights have to exist" {
  expect problem_with_window(`"groups": ["r1"], "nights": ["mon"]`)
    == "the window late names the unknown group r1"
  expect problem_with_window(`"servers": ["r1", "r9"], "nights": ["mon"]`)
    == "the window late names the unknown server r9"
  night = each("monday", "Mon", "mo")
  expect problem_with_window(`"servers": ["r1"], "nights": ["sun", "` + night + `"]`)
    == "the window late names the unknown night {night}"
}

test "a window that's for no server or no night is refused" {
  expect problem_with_window(`"nights": ["mon"]`)
    == "the window late has neither groups nor servers"
  expect problem_with_window(`"servers": ["r1"]`) == `"windows[0].nights": is needed`
  (fields, kind) = each(
    (`"groups": [], "servers": ["r1"], "nights": ["mon"]`, "groups"),
    (`"groups": ["test"], "servers": [], "nights": ["mon"]`, "servers"),
    (`"servers": ["r1"], "nights": []`, "nights"),
    (`"servers": ["r1"], "nights": ["mon"], "weeks": []`, "weeks"),
  )
  expect problem_with_window(fields) == "the window late has an empty list of {kind}"
}

test "a window's numbers have to be in range, and its fields spelled right" {
  start = `"servers": ["r1"], "nights": ["mon"], `
  expect problem_with_window(start + each(`"weeks": [1, 0]`, `"weeks": [5, 6]`))
    == `"windows[0].weeks[1]": must be from 1 to 5`
  expect problem_with_window(start + each(`"max_servers": 0`, `"max_servers": -1`))
    == `"windows[0].max_servers": must be 1 or more`
  expect problem_with_window(start + `"max_server": 1`).contains("max_server")
}

test "two windows share no name, server or group, but one may name a server of the other's group" {
  early = `{"name": "early", "groups": ["residents"], "servers": ["t1"], "nights": ["mon"]}, `
  (fields, problem) = each(
    (`"name": "early", "servers": ["r1"]`, "the window early is listed twice"),
    (`"name": "late", "servers": ["t1"]`, "the windows early and late both name the server t1"),
    (
      `"name": "late", "groups": ["residents"]`,
      "the windows early and late both name the group residents",
    ),
    (`"name": "late", "groups": ["test"], "servers": ["r1"]`, "nothing"),
  )
  expect problem_with_windows(early + `{"nights": ["tue"], ` + fields + "}") == problem
}

// Returns what's wrong with the valid site once it has these fallbacks.
fn problem_with_fallbacks(fallbacks: Str) -> Text {
  problem_with(`"patches"`, `"fallbacks": [` + fallbacks + `], "patches"`)
}

test "a site may have no fallbacks, or one for any package, but not two" {
  ssl = `{"package": "ssl", "version": "1"}`
  expect problem_with_fallbacks("") == "nothing"
  expect problem_with_fallbacks(ssl + `, {"package": "curl", "version": "1"}`) == "nothing"
  expect problem_with_fallbacks(ssl + ", " + each(ssl, `{"package": "ssl", "version": "0"}`))
    == "the fallback for ssl is listed twice"
}

test "a fallback has just a package and a version, such as a patch could have" {
  expect problem_with_fallbacks(`{"package": "ssl"}`) == `"fallbacks[0].version": is needed`
  expect problem_with_fallbacks(`{"version": "1"}`) == `"fallbacks[0].package": is needed`
  expect problem_with_fallbacks(`{"package": "ssl", "version": "1", "servers": ["t1"]}`)
    .contains("fallbacks[0].servers")

  name = each(`""`, `" 1"`, `"1\n2"`)
  expect problem_with_fallbacks(`{"package": "ssl", "version": ` + name + "}")
    == `"fallbacks[0].version": must be printable, with no spaces around it`
  expect problem_with_fallbacks(`{"version": "1", "package": ` + name + "}")
    == `"fallbacks[0].package": must be printable, with no spaces around it`
}
