import ./fixtures { election, march, portals, town }
import ./site { Week }

fn date(text: Str) -> Date { Date.parse(text) else panic("that's a date") }

fn open_days_in_march(window: Window) -> List<Int> {
  march(1).through(march(31)).filter(night => window.is_open(night)).map(night => Int(night.day))
}

// Returns the next night of a window for the residents' servers.
fn next_night(window: Window, freezes: [Freeze], today: Date) -> Date? {
  site = Site { ..town(), windows: [window], freezes: copy freezes }
  Windows(site).next_nights(today)[(0, 2)]
}

test "a window is open on its nights, in the weeks that it keeps" {
  for at, night in ["sun", "mon", "tue", "wed", "thu", "fri", "sat"] {
    expect open_days_in_march(Window { ..portals(night), weeks: [1, 4] }) == [at + 1, at + 22]
  }

  expect open_days_in_march(portals("sat mon")) == [2, 7, 9, 14, 16, 21, 23, 28, 30]
  expect open_days_in_march(Window { ..portals("sat sun"), weeks: [2] }) == [8, 14]
  expect open_days_in_march(Window { ..portals("sat sun"), weeks: [5] }) == [29]
}

test "a server's own window goes before its group's, wherever that's listed" {
  own = Window { name: "own", servers: ["r2", "t1"], nights: ["sat"] }
  site = Site { ..town(), windows: each([own, portals("tue")], [portals("tue"), own]) }
  windows = Windows(site)
  (server, name) =
    each(("r1", "portals"), ("r2", "own"), ("t1", "own"), ("t2", "none"), ("gone", "none"))
  expect (windows.of_server(server).map(at => site.windows[at].name) else "none") == name
}

test "the next night is after tonight, and in no freeze of the group" {
  window = portals("tue")
  expect next_night(window, [], march(3)) == march(10)
  expect next_night(window, [election(4, 9), election(11, 20)], march(3)) == march(10)
  expect next_night(window, [election(17, 17), election(1, 12), election(5, 6)], march(3))
    == march(24)
  expect next_night(window, [Freeze { ..election(10, 10), allows_rollbacks: true }], march(3))
    == march(17)
  expect next_night(window, [Freeze { ..election(1, 31), groups: Set.of(["test"]) }], march(3))
    == march(10)
}

test "each group in a window has its own next night" {
  site = Site {
    ..town(),
    windows: [Window { ..portals("tue"), servers: ["i1"] }],
    freezes: [Freeze { ..election(1, 12), groups: Set.of(["internal"]) }],
  }

  nights = Windows(site).next_nights(march(3))
  expect nights[(0, 1)] == march(17) and nights[(0, 2)] == march(10)
}

test "the calendar ends with Friday, 9999-12-31" {
  last = date("9999-12-31")
  long = Freeze { ..election(1, 1), last_night: date("9999-12-30") }
  expect next_night(portals("fri"), [long], march(3)) == last
  expect next_night(portals("thu"), [long], march(3)) is none
  expect next_night(portals("fri"), [Freeze { ..long, last_night: last }], march(3)) is none
  expect next_night(portals("fri"), [], last) is none
}

type Days = Int where 0 <= it <= 60

test "the next night is the one that a walk through the calendar finds" (
  night: u8,
  week: Week?,
  spans: [(Days, Days); 4],
  today: Days,
) {
  day = march(1).day_number()
  window = Window { ..portals(site.night_names[night % 7]), weeks: week.map(each => [each]) }
  freezes = spans.map(((first, length)) => Freeze {
    name: "drawn",
    first_night: Date.from_day_number(day + first),
    last_night: Date.from_day_number(day + first + length / 4),
  })

  later = Date.from_day_number(day + today + 1).through(date("2026-12-31"))
  expect next_night(window, freezes, Date.from_day_number(day + today))
    == later.first_where(each => {
      window.is_open(each) and not freezes.any(freeze => freeze.covers("residents", each))
    })
}
