// Finds each server's maintenance window, and the night on which it's next open.
import time { Date, DayNumber }
import ./site { Freeze, Name, Site, Window }

const last_day = 2_932_896  // the number of 9999-12-31

// The site's windows, indexed by server. Windows and groups go by their positions in the site.
pub type Windows {
  pub readonly site: read Site,
  by_server: Map<Text, Size>,
  by_group: Map<Text, Size>,
  groups: Map<Text, Size>,  // by server
}

pub fn Windows.new(site: Site) -> Windows {
  Windows {
    site,
    by_server: first_positions(site.windows.map(window => window.servers else [])),
    by_group: first_positions(site.windows.map(window => window.groups else [])),
    groups: first_positions(site.groups.map(group => group.servers)),
  }
}

// Returns, for each name, the position of the first list that has it.
fn first_positions(lists: [List<Name>]) -> Map<Text, Size> {
  var positions = Map<Text, Size>()
  for at, names in lists {
    for name in names {
      if not positions.has(name) { positions[name] = at }
    }
  }

  positions
}

// Returns the window that names the server, or else the one that names its group.
pub fn Windows.of_server(self, server: Str) -> Size? {
  @by_server.get(server) else @by_group.get(@site.groups[try @groups.get(server)].name)
}

// Returns `next_open` for each window and each group that has a server in it.
pub fn Windows.next_nights(self, today: Date) -> Map<(Size, Size), Date?> {
  freezes = @site.freezes
    .filter(freeze => freeze.last_night > today)
    .sorted_by(freeze => freeze.first_night.day_number())
  var nights = Map<(Size, Size), Date?>()
  for index, group in @site.groups {
    own = freezes.filter(freeze => freeze.is_for(group.name))
    for server in group.servers {
      if @of_server(server) is some(at) and not nights.has((at, index)) {
        nights[(at, index)] = next_open(@site.windows[at], own, today)
      }
    }
  }

  nights
}

// Returns the window's first night after today that's in none of the freezes, which are in the
// order that they begin. A freeze may last for thousands of years, so each is passed in one step.
fn next_open(window: Window, freezes: [Freeze], today: Date) -> Date? {
  var passed = today.day_number()
  for freeze in freezes {
    if first_open(window, passed, freeze.first_night.day_number() - 1) is some(night) {
      return night
    }

    passed = max(passed, freeze.last_night.day_number())
  }

  first_open(window, passed, last_day)
}

fn first_open(window: Window, after: DayNumber, through: Int) -> Date? {
  require through <= last_day

  for day in after + 1..through + 1 {
    night = Date.from_day_number(day)
    if window.is_open(night) { return night }
  }

  none
}
