import ./fixtures { march }

const header = "date,server,package,version\n"

fn scope() -> Scope {
  Scope { servers: Set.of(["t1", "t2"]), packages: Set.of(["ssl"]), today: march(9) }
}

fn remembered(text: Str) -> Memory {
  var memory = Memory()
  parse(text, scope()).take_in(edit memory)
  memory
}

fn problem_with(text: Str) -> Text {
  _ = remembered(text) catch e { return e.message }
  "nothing"
}

test "rows are read in the order of their dates, and may be repeated" {
  memory = remembered(
    "{header}2026-03-09,t1,ssl,2\n2026-03-07,t1,ssl,1\n2026-03-08,t1,ssl,2\n2026-03-09,t1,ssl,2"
  )
  expect memory
    == remembered("{header}2026-03-07,t1,ssl,1\n2026-03-08,t1,ssl,2\n2026-03-09,t1,ssl,2")
  expect memory.installation("t1", "ssl")?.current.confirmed() == march(8)
}

test "a row for another package only shows that the server is up" {
  memory = remembered("{header}2026-03-09,t1,editor,\n2026-03-08,t2,ssl,1")
  expect memory.has_reported("t1", march(9)) and not memory.has_reported("t2", march(9))
  expect memory.packages().keys() == ["ssl"] and memory.latest_report() == march(9)
}

test "an old row after today's doesn't make a server silent" {
  memory = remembered("{header}2026-03-09,t1,editor,1\n2026-03-08,t1,{each("ssl", "editor")},1")
  expect memory.has_reported("t1", march(9))
}

test "unknown servers and future dates are skipped with a warning" {
  text = "{header}2026-03-09,x,ssl,1\n2062-03-09,t1,ssl,2"
  expect parse(text, scope()).warnings.keys() == [
    "skipped the rows of x, which isn't in any group",
    "skipped the rows dated after 2026-03-09",
  ]
  expect remembered(text) == Memory()
}

test "a German spreadsheet's export is read" {
  expect remembered("\u{feff}server; date; os; package; version\r\nt1; 2026-03-09; x; ssl; 1,5\r\n")
    == remembered("{header}2026-03-09,t1,ssl,\"1,5\"")
}

test "a damaged or contradictory file is refused" {
  expect problem_with("") == "the column date is missing"
  expect problem_with("{header}2026-03-09,t1,ssl,1\n2026-03-09,t1,ssl,2")
    == "line 3: t1 reports two versions of ssl on 2026-03-09"
  expect problem_with("{header}2026-03-09,t1,ssl,")
    == "line 2: the version is blank or has a control character"
  expect problem_with("{header}2026-02-30,t1,ssl,1").contains("line 2")
  expect problem_with("{header}2026-03-09,t1").contains("line 2")
}
