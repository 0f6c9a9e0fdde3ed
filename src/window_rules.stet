// The terms for claims about maintenance windows.
import time { Date }
import ./memory { Memory }
import ./memory_rules { had_place }
import ./plan { Decision, Job }
import ./site { Name, Site, Window }

// ## A server's window

// The position of the window that names the server, or else of the one that names its group.
pub spec fn window_of(site: Site, server: Str) -> Int? {
  opaque

  claim if result is some(at) { 0 <= at < site.windows.size }

  own = site.windows.find_where(window => lists(window.servers, server))
  if own is not none { return own }
  group = site.groups.first_where(each => lists(each.servers, server)) else return none
  site.windows.find_where(window => lists(window.groups, group.name))
}

pub spec fn lists(names: List<Name>?, name: Str) -> Bool {
  names is some(given) and any each in given { each == name }
}

pub spec fn is_night_of(window: Window, night: Date) -> Bool {
  opaque
  name = match night.weekday() {
    1 => "mon"
    2 => "tue"
    3 => "wed"
    4 => "thu"
    5 => "fri"
    6 => "sat"
    else => "sun"
  }

  lists(window.nights, name)
    and if window.weeks is some(weeks) {
      any week in weeks { 7 * (week - 1) < night.day <= 7 * week }
    }
}

pub spec fn is_in_its_window(site: Site, server: Str, night: Date) -> Bool {
  if window_of(site, server) is some(at) { is_night_of(site.windows[at], night) }
}

// ## The night on which it's next open

pub spec fn is_frozen(site: Site, group: Str, night: Date) -> Bool {
  any freeze in site.freezes {
    freeze.first_night <= night <= freeze.last_night
      and (freeze.groups is none or (freeze.groups is some(names) and names.has(group)))
  }
}

pub spec fn is_usable(site: Site, window: Window, group: Str, night: Date) -> Bool {
  is_night_of(window, night) and not is_frozen(site, group, night)
}

// It's the first usable night after today, or none if the calendar has none.
pub spec fn is_next_open(site: Site, window: Window, group: Str, next: Date?, today: Date) -> Bool {
  opaque
  (if next is some(first) { first > today and is_usable(site, window, group, first) })
    and every night: Date {
      if night > today and is_usable(site, window, group, night) {
        next is some(first) and first <= night
      }
    }
}

// Each entry is that night for a window and a group, which go by their positions.
pub spec fn are_next_nights(site: Site, nights: Map<(Size, Size), Date?>, today: Date) -> Bool {
  every key, next in nights {
    key.0 < site.windows.size
      and key.1 < site.groups.size
      and is_next_open(site, site.windows[key.0], site.groups[key.1].name, next, today)
  }
}

// There's an entry for each of these servers of the group that has a window.
pub spec fn has_next_nights(
  site: Site,
  nights: Map<(Size, Size), Date?>,
  group: Size,
  servers: [Name],
) -> Bool {
  every server in servers {
    if window_of(site, server) is some(at) { nights.has((at, group)) }
  }
}

// A reason has the name of the server's window, and its next night for the server's group.
pub spec fn tells_of_window(site: Site, job: Job, name: Str, next: Date?, today: Date) -> Bool {
  window_of(site, job.server) is some(at)
    and site.windows[at].name == name
    and job.group < site.groups.size
    and is_next_open(site, site.windows[at], site.groups[job.group].name, next, today)
}

// ## Places

pub spec fn is_listed_installation(decision: Decision) -> Bool {
  decision.hold is none and decision.job.action is :install
}

// For each window, it has just those of its servers that get an installation tonight, by this list
// or by an earlier one.
pub spec fn are_the_holders(
  site: Site,
  memory: Memory,
  decisions: [Decision],
  holders: [Set<Text>],
  night: Date,
) -> Bool {
  holders.size == site.windows.size and every at, servers in holders {
    every server: Text {
      servers.has(server)
        == (window_of(site, server) == at
          and (had_place(memory, server, night) or any decision in decisions {
            is_listed_installation(decision) and decision.job.server == server
          }))
    }
  }
}

// The server's window has no more holders than places.
pub spec fn is_within_limit(site: Site, holders: [Set<Text>], server: Str) -> Bool {
  if window_of(site, server) is some(at) and site.windows[at].max_servers is some(limit) {
    at < holders.size and holders[at].size <= limit
  }
}

// All the places in the server's window have gone to other servers.
pub spec fn is_shut_out(site: Site, holders: [Set<Text>], server: Str) -> Bool {
  window_of(site, server) is some(at)
    and site.windows[at].max_servers is some(limit)
    and at < holders.size
    and holders[at].size >= limit
    and not holders[at].has(server)
}

// The server has joined the holders in its window, if it wasn't one, and nothing else has changed.
pub spec fn gives_place(site: Site, before: [Set<Text>], after: [Set<Text>], server: Str) -> Bool {
  before.size == after.size and every at, servers in after {
    is_new = window_of(site, server) == at and not before[at].has(server)
    servers.size == before[at].size + Int(is_new) and every other: Text {
      servers.has(other) == (before[at].has(other) or (is_new and other == server))
    }
  }
}

// Counting tonight's earlier lists too, a window that gives out a new place stays within its limit,
// and one that's called full has none left.
pub spec fn shares_places(
  site: Site,
  memory: Memory,
  decisions: [Decision],
  holders: [Set<Text>],
  night: Date,
) -> Bool {
  are_the_holders(site, memory, decisions, holders, night) and every decision in decisions {
    server = decision.job.server
    (if is_listed_installation(decision) and not had_place(memory, server, night) {
      is_within_limit(site, holders, server)
    }) and if decision.hold is some(:window_full(_, _)) { is_shut_out(site, holders, server) }
  }
}
