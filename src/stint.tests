fn day(number: Int) -> Date { Date.from_day_number(20_000 + number) }

fn reported_on(days: [Int]) -> Stint {
  var stint = Stint("2", day(days[0]))
  for number in days[1..] { stint.add_report(day(number)) }
  stint
}

fn days_run(days: [Int]) -> Int {
  stint = reported_on(days)
  stint.days_after(stint.confirmed())
}

test "the wait starts at the report that confirms the installation" {
  expect days_run([5]) == 0
  expect days_run([5, 6, 7]) == 2
}

test "a day without a report doesn't count" { expect days_run([5, 6, 9, 10, 400]) == 4 }

test "a repeated or older report adds nothing" { expect days_run([5, 5, 7, 7, 6, 1]) == 1 }

test "a year of daily reports is one span" {
  expect reported_on(List.filled_by(365, number => number)).spans.size == 1
}

test "the count agrees with a plain list of days" (was_reported: List<Bool>, start: u8) {
  var days: List<Int> = [0]
  for index, is_reported in was_reported {
    if is_reported { days.push(index + 1) }
  }

  after = Int(start) % 12
  expect reported_on(days).days_after(day(after)) == days.count(each => each > after)
}
