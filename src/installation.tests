fn day(number: Int) -> Date { Date.from_day_number(20_000 + number) }

fn observed(reports: [(Int, Str)]) -> Installation {
  var installation = Installation(reports[0].1, day(reports[0].0))
  for (number, version) in reports[1..] { installation.observe(version, day(number)) }
  installation
}

test "a change of version starts the wait again, even for a version that ran before" {
  installation = observed([(1, "a"), (2, "b"), (3, "b"), (4, "a"), (5, "b")])
  expect installation.current == Stint("b", day(5))
  expect installation.earlier == Map.of_pairs([("b", day(3)), ("a", day(4))])
  expect installation.history() == ["b", "a", "b"]
}

test "a corrected report replaces the same day's" {
  expect observed([(1, "a"), (2, "b"), (2, "a")]).current == Stint("a", day(2))
  expect observed([(1, "a"), (2, "b"), (2, "a"), (3, "c")]).history() == ["a", "c"]
}

test "a replaced version still counts by its other days, even one that came late or lost its wait" {
  expect observed([(1, "a"), (2, "b"), (4, "b"), (4, "c")]).history() == ["a", "b", "c"]
  expect observed([(1, "b"), (2, "a"), (4, "b"), (4, "c")]).history() == ["b", "a", "c"]
  expect observed([(1, "a"), (4, "b"), (2, "b"), (4, "c")]).history() == ["a", "b", "c"]
  expect observed([(1, "b"), (3, "b"), (4, "b"), (2, "a"), (4, "c")]).history() == ["a", "b", "c"]
}

test "an older row still counts after it's corrected" {
  expect observed([(1, "a"), (2, "b"), (3, "c"), (2, "c")]).history().has("b")
}

test "a late report of another version restarts the wait, if it falls inside it" {
  expect observed([(1, "b"), (3, "b"), (4, "b"), (2, "a")]).current == Stint("b", day(4))
  expect observed([(3, "b"), (4, "b"), (2, "a")]).current == observed([(3, "b"), (4, "b")]).current
}

test "the day of confirmation is inside the wait" {
  expect observed([(3, "b"), (4, "b"), (5, "b"), (3, "a")]).current == Stint("b", day(5))
}

test "an order is dropped once a later report confirms it, and just its version is kept" {
  var installation = observed([(1, "a")])
  installation.note_sent("b", day(1))
  installation.observe("b", day(2))
  expect installation == Installation { ..observed([(1, "a"), (2, "b")]), delivered: ["b"] }
}

table Seen | version: Str? {
  silent   | none
  first    | "a"
  second   | "b"
}

test "reading the same reports again changes nothing" (days: List<Seen>) {
  var reports: List<(Int, Str)> = [(0, "a")]
  for index, seen in days {
    if seen.version is some(version) { reports.push((index + 1, version)) }
  }

  expect observed(reports + reports) == observed(reports)
}

type FewDays = Int where 0 <= it <= 4
type Version = a | b | c | d

// Returns each version once, in the order in which a rollback would try them.
fn preference(versions: [Text]) -> List<Text> {
  var found = List<Text>()
  for version in versions.reversed() { found.push_unique(version) }
  found
}

test "a rollback goes by every row that wasn't replaced while it was the newest, and by no other" (
  later: List<(FewDays, Version)>,
) {
  var reports: List<(Int, Str)> = [(1, "a")], standing = reports
  for (number, version) in later {
    if standing.all(row => row.0 <= number) { standing.retain(row => row.0 != number) }
    standing.push((number, version.name))
    reports.push((number, version.name))

    installation = observed(reports)
    expect preference(installation.history())
      == preference(standing.sorted_by(row => row.0).map(row => Text(row.1)))
    expect reports.all(row => installation.was_given(row.1))
  }
}
