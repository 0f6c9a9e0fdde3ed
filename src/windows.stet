// Finds each server's maintenance window, and the night on which it's next open.
import time { Date, DayNumber }
import ./site { Freeze, Name, Site, Window }
import ./window_rules

const last_day = 2_932_896  // the number of 9999-12-31

// The site's windows, indexed by server. Windows and groups go by their positions in the site.
pub type Windows {
  pub readonly site: read Site,
  by_server: Map<Text, Size>,
  by_group: Map<Text, Size>,
  groups: Map<Text, Size>,  // by server
}
  claim every name: Text {
    @by_server.get(name)
        == @site.windows.find_where(window => window_rules.lists(window.servers, name))
      and @by_group.get(name)
        == @site.windows.find_where(window => window_rules.lists(window.groups, name))
      and @groups.get(name)
        == @site.groups.find_where(group => window_rules.lists(group.servers, name))
  }

pub fn Windows.new(site: Site) -> Windows {
  claim identical(result.site, site)

  Windows {
    site,
    by_server: first_positions(site.windows.map(window => window.servers else [])),
    by_group: first_positions(site.windows.map(window => window.groups else [])),
    groups: first_positions(site.groups.map(group => group.servers)),
  }
}

// It has, for each name, the position of the first list that has it.
spec fn are_first(positions: Map<Text, Size>, lists: [List<Name>]) -> Bool {
  every name: Text {
    if positions.get(name) is some(at) {
      at < lists.size
        and window_rules.lists(lists[at], name)
        and every earlier in 0..at { not window_rules.lists(lists[earlier], name) }
    } else {
      every names in lists { not window_rules.lists(names, name) }
    }
  }
}

fn first_positions(lists: [List<Name>]) -> Map<Text, Size> {
  claim are_first(result, lists)

  var positions = Map<Text, Size>()
  for at, names in lists {
    spec before = positions
    for done, name in names {
      invariant every other: Text {
        positions.get(other)
          == if not before.has(other) and any each in names[..done] { each == other } {
            some(at)
          } else {
            before.get(other)
          }
      }

      if not positions.has(name) { positions[name] = at }
    }
  }

  positions
}

// Returns the window that names the server, or else the one that names its group.
pub fn Windows.of_server(self, server: Str) -> Size? {
  claim result == window_rules.window_of(@site, server)

  @by_server.get(server) else @by_group.get(@site.groups[try @groups.get(server)].name)
}

// Returns `next_open` for each window and each group that has a server in it.
pub fn Windows.next_nights(self, today: Date) -> Map<(Size, Size), Date?> {
  claim window_rules.are_next_nights(@site, result, today)
  claim every index, group in @site.groups {
    window_rules.has_next_nights(@site, result, index, group.servers)
  }

  var nights = Map<(Size, Size), Date?>()
  for index, group in @site.groups {
    freezes = freezes_ahead(@site, group.name, today)
    for done, server in group.servers {
      invariant every earlier in 0..index {
        window_rules.has_next_nights(@site, nights, earlier, @site.groups[earlier].servers)
      }

      invariant window_rules.has_next_nights(@site, nights, index, group.servers[..done])

      if @of_server(server) is some(at) and not nights.has((at, index)) {
        next = next_open(@site.windows[at], freezes, today)
        prove window_rules.is_next_open(@site, @site.windows[at], group.name, next, today)
        nights[(at, index)] = next
      }
    }
  }

  nights
}

// Returns the group's freezes that go on after today, in the order that they begin.
fn freezes_ahead(site: Site, group: Str, today: Date) -> List<Freeze> {
  claim are_in_order(result)
  claim every night: Date {
    if night > today {
      is_frozen(result, night) == window_rules.is_frozen(site, group, night)
    }
  }

  site.freezes
    .filter(freeze => freeze.last_night > today and freeze.is_for(group))
    .sorted_by(freeze => freeze.first_night)
}

spec fn are_in_order(freezes: [Freeze]) -> Bool {
  every i in 0..freezes.size, j in i..freezes.size {
    freezes[i].first_night <= freezes[j].first_night
  }
}

spec fn is_frozen(freezes: [Freeze], night: Date) -> Bool {
  any freeze in freezes { freeze.first_night <= night <= freeze.last_night }
}

spec fn is_free(window: Window, freezes: [Freeze], night: Date) -> Bool {
  window_rules.is_night_of(window, night) and not is_frozen(freezes, night)
}

// Returns the window's first night after today that's in none of the freezes, which are in the
// order that they begin. A freeze may last for thousands of years, so each is passed in one step.
// It goes by day numbers, since the day before a freeze or after one may be outside the calendar.
fn next_open(window: Window, freezes: [Freeze], today: Date) -> Date? {
  proved require are_in_order(freezes)
  claim if result is some(first) { first > today and is_free(window, freezes, first) }

  claim every night: Date {
    if night > today and is_free(window, freezes, night) {
      result is some(first) and first <= night
    }
  }

  var passed = today.day_number()
  for at, freeze in freezes {
    invariant passed >= today.day_number()
    invariant every done in freezes[..at] { done.last_night.day_number() <= passed }
    invariant every night: Date {
      if today.day_number() < night.day_number() <= passed { not is_free(window, freezes, night) }
    }

    if first_open(window, passed, freeze.first_night.day_number() - 1) is some(night) {
      return night
    }

    passed = max(passed, freeze.last_night.day_number())
  }

  first_open(window, passed, last_day)
}

fn first_open(window: Window, after: DayNumber, through: Int) -> Date? {
  require through <= last_day
  claim if result is some(first) {
    after < first.day_number() <= through and window_rules.is_night_of(window, first)
  }

  claim every night: Date {
    if after < night.day_number() <= through and window_rules.is_night_of(window, night) {
      result is some(first) and first <= night
    }
  }

  for day in after + 1..through + 1 {
    night = Date.from_day_number(day)
    if window.is_open(night) { return night }
  }

  none
}
