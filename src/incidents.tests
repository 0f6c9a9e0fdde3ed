import ./fixtures { march, report, ssl, town }
import ./site { Patch }
import ./waves

fn read_rows(edit memory: Memory, rows: Str, day: Int = 9) {
  parse("id,server,status,closed,package,version\n{rows}").take_in(town(), march(day), edit memory)
}

fn problem_with(rows: Str) -> Text {
  var memory = Memory()
  read_rows(edit memory, rows) catch e { return e.message }
  "nothing"
}

test "an incident stays open until a row closes it" {
  var memory = Memory()
  read_rows(edit memory, "A,t1,open,,,")
  read_rows(edit memory, "")
  expect memory.open_incident("t1") == "A"

  read_rows(edit memory, each("A,t1,resolved,2026-03-09,,", "A,t1,unrelated,,,"))
  expect memory.open_incident("t1") is none
}

test "an incident may be on several servers, and is closed on each" {
  var memory = Memory()
  read_rows(edit memory, "A,t1,open,,,\nA,t2,open,,,")
  expect memory.open_incident("t1") == "A" and memory.open_incident("t2") == "A"
  read_rows(edit memory, "A,t1,unrelated,,,")
  expect memory.open_incident("t1") is none and memory.open_incident("t2") == "A"
}

test "a row that can't be acted on is refused" {
  expect problem_with("A,t9,open,,,") == "A: the server t9 is unknown"
  expect problem_with("A,t9,unrelated,,,") == "nothing"
  expect problem_with("A,t1,resolved,,,") == "A: it's resolved, so it needs a date in closed"
  expect problem_with("A,t1,resolved,2026-03-10,,")
    == "A: it's closed on 2026-03-10, which is after 2026-03-09"
  expect problem_with("A,t1,open,,,\nA,t1,unrelated,,,") == "line 3: A is listed twice for t1"
  expect problem_with("A,t1,done,,,").contains("status")
}

test "a patch that caused an incident is withdrawn for good" {
  var memory = Memory()
  read_rows(edit memory, "A,t1,open,,,")
  read_rows(edit memory, "A,t1,caused_by_patch,,ssl,2")
  expect memory.open_incident("t1") is none

  read_rows(edit memory, each("", "A,t1,unrelated,,,", "A,t1,caused_by_patch,,ssl,2"))
  expect memory.blames == [Blame { package: "ssl", version: "2", incident: "A", server: "t1" }]
}

test "only a known version can be blamed" {
  expect problem_with("A,t1,caused_by_patch,,ssl,")
    == "A: a patch caused it, so it needs a package and a version"
  expect problem_with("A,t1,caused_by_patch,,ssl,1")
    == "A: ssl 1 is neither a patch nor a version that any server has had"

  var memory = Memory()
  report(edit memory, each("t1", "i1"), "1", [1])
  read_rows(edit memory, "A,t1,caused_by_patch,,ssl,1")
  expect memory.withdrawals().has(("ssl", "1"))
}

test "a resolved row may name a version only if that's withdrawn, already or by any row" {
  resolved = "A,t1,resolved,2026-03-09,ssl,2\n"
  blamed = "B,t2,caused_by_patch,,ssl,2\n"
  expect problem_with(resolved).starts_with("A: it's resolved, but names ssl 2,")
  expect problem_with(each(resolved + blamed, blamed + resolved)) == "nothing"
  expect problem_with(blamed + resolved.replace("ssl,2", each("ssl,1", "db,2"))).starts_with("A: ")

  var memory = Memory()
  read_rows(edit memory, blamed)
  read_rows(edit memory, resolved)
  expect memory.calm_since("t1", march(1)) == march(9)
}

test "a package and version are ignored if one is missing, or the row is open or unrelated" {
  rest =
    each("resolved,2026-03-09,ssl,", "resolved,2026-03-09,,2", "open,,ssl,2", "unrelated,,ssl,2")
  expect problem_with("A,t1,{rest}") == "nothing"
}

// t1 and t2 went from version 1 to the patch, but only t1 was sent it. i1 was sent it in vain.
fn patched() -> Memory {
  var memory = Memory()
  report(edit memory, "t1 t2 i1", "1", [1])
  for server in ["t1", "i1"] { memory.note_sent(server, "ssl", "2", march(1)) }
  report(edit memory, "t1 t2", "2", [2, 3])
  memory
}

const blames_old = "A,t1,caused_by_patch,,ssl,1\n"

test "a version isn't withdrawn if every server that it's blamed on has moved on" {
  var memory = patched()
  others =
    each("", "B,t1,caused_by_patch,,ssl,1", "B,t2,open,,ssl,1", "B,t2,caused_by_patch,,ssl,0")
  report(edit memory, "t2", "0", [1])
  expect read_rows(edit memory, blames_old + others) fails Invalid { .. }
}

test "one server that hasn't moved on is enough, and a withdrawal isn't judged again" {
  var memory = patched()
  other = "A,{each("t2", "i1", "r1")},caused_by_patch,,ssl,1\n"
  read_rows(edit memory, each(blames_old + other, other + blames_old))
  expect memory.withdrawals().has(("ssl", "1"))
  read_rows(edit memory, "B,t1,caused_by_patch,,ssl,1")
}

test "a server hasn't moved on if the patch is withdrawn, already or by this file" {
  var memory = patched()
  blames_patch = "B,t1,caused_by_patch,,ssl,2\n"
  (earlier, later) = each((blames_patch, ""), ("", blames_patch))
  read_rows(edit memory, earlier)
  read_rows(edit memory, blames_old + later)
  expect memory.withdrawals().has(("ssl", "1"))
}

test "a server hasn't moved on if its newest report isn't of the current patch" {
  var memory = patched()
  (version, patch) =
    each(("3", ssl("2")), ("2", ssl("3")), ("2", Patch { ..ssl("2"), package: "db" }))
  report(edit memory, "t1", version, [4])
  rows = parse("id,server,status,closed,package,version\n{blames_old}")
  rows.take_in(Site { ..town(), patches: [patch] }, march(9), edit memory)
  expect memory.withdrawals().has(("ssl", "1"))
}

test "a file is refused for a wrong row first, then for a resolved one, and last for a blame" {
  var rows: List<Text> = [
    blames_old.trim(),
    "B,t2,resolved,2026-03-09,ssl,2.5",
    "C,t2,caused_by_patch,,ssl,9",
    "D,t9,open,,,",
  ]
  for (id, at) in [("C", 2), ("D", 2), ("B", 1), ("A", 0)] {
    var memory = patched()
    read_rows(edit memory, rows.join("\n")) catch e {
      expect e.message.starts_with("{id}: ") and memory == patched()
      _ = rows.remove(at)
    }
  }

  expect rows.is_empty()
}

type Day = Int where 1 <= it <= 9

// What one run's file says of an incident.
type Entry = dropped | open | resolved(closed: Day) | unrelated | caused_by_patch

// The runs' dates come in any order, as they may while no newer report has arrived.
test "a day is clean just if it's after the closing date and every morning that had the incident open" (
  runs: List<(Day, Entry)>,
) {
  var memory = Memory(), is_open = false, closed: List<Int> = [], mornings: List<Int> = []
  report(edit memory, "t1", "2", List.filled_by(12, at => at + 1))
  for (day, entry) in runs {
    match entry {
      :dropped => read_rows(edit memory, "", day)
      :open => {
        read_rows(edit memory, "A,t1,open,,,", day)
        is_open = true
      }
      :resolved(date) => {
        read_rows(edit memory, "A,t1,resolved,{march(min(date, day))},,", day)
        (is_open, closed) = (false, [min(date, day)])
      }
      :unrelated | :caused_by_patch => {
        status = if entry is :unrelated { "unrelated" } else { "caused_by_patch" }
        read_rows(edit memory, "A,t1,{status},,ssl,2", day)
        (is_open, closed, mornings) = (false, [], [])
      }
    }

    if is_open { mornings.push(day) }
    start = (closed + mornings).max() else 1
    expect waves.clean_days(memory, "t1", ssl("2")) == if is_open { 0 } else { 12 - start }
  }
}
