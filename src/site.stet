// What the operators decide, as they write it in site.json.
import json { Json }
import time { Date }
import ./fallback_rules
import ./rules
import ./window_rules

// The name of a server, a group or a package, or a version. Names are compared exactly.
pub type Name = Text where is_name(it), "must be printable, with no spaces around it"

pub type DayCount = Int where it >= 0, "can't be negative"

pub data Group { name: Name, wait_days: DayCount, servers: List<Name> }

// A version of a package to bring to `servers`, or to every server if that's left out. To revise a
// patch is to change its version.
pub data Patch {
  package: Name,
  version: Name,
  servers: Set<Name>? = none,
  allows_downgrade: Bool = false,
}

// Stops the work in `groups`, or in every group if that's left out. A night has the date on which
// it begins.
pub data Freeze {
  name: Name,
  first_night: Date,
  last_night: Date,
  groups: Set<Name>? = none,
  allows_rollbacks: Bool = false,
} where first_night <= last_night, "last_night is before first_night"

// The names of the nights, from Monday on. A night has the day on which it begins.
pub const night_names: List<Name> = ["mon", "tue", "wed", "thu", "fri", "sat", "sun"]

pub type Week = Int where 1 <= it <= 5, "must be from 1 to 5"
pub type ServerCount = Int where it >= 1, "must be 1 or more"

// The nights on which its servers may get installations, and how many of them may in one night.
// `weeks` keeps only those occurrences in the month, so "sat" with [2] is the second Saturday.
pub data Window {
  name: Name,
  groups: List<Name>? = none,
  servers: List<Name>? = none,
  nights: List<Name>,
  weeks: List<Week>? = none,
  max_servers: ServerCount? = none,
}

// The approved version for a package's rollbacks to go to. The package needn't be a patch.
pub data Fallback { package: Name, version: Name }

// Patches move through the groups in the order that they're listed. Each of the `backups` is a pair
// of servers that back each other up, or a larger cluster.
pub data Site {
  groups: List<Group>,
  patches: List<Patch>,
  freezes: List<Freeze> = [],
  backups: List<List<Name>> = [],
  windows: List<Window> = [],
  fallbacks: List<Fallback> = [],
}

pub Site is Json

// A file that can be read, but says something that can't be right.
pub data Invalid { message: Text }

fn is_name(text: Str) -> Bool {
  not text.is_empty()
    and text == text.trim()
    and text.char_list().all(char => char >= ' ' and not char.is_unsafe_to_print())
}

pub fn Patch.is_for(self, server: Str) -> Bool {
  if @servers is some(servers) { servers.has(server) } else { true }
}

pub fn Freeze.is_for(self, group: Str) -> Bool {
  if @groups is some(groups) { groups.has(group) } else { true }
}

pub fn Freeze.covers(self, group: Str, night: Date) -> Bool {
  @first_night <= night <= @last_night and @is_for(group)
}

pub fn Window.is_open(self, night: Date) -> Bool {
  claim result == window_rules.is_night_of(self, night)

  @nights.has(night_names[night.weekday() - 1])
    and if @weeks is some(weeks) { weeks.any(week => week == night.day.ceil_div(7)) } else { true }
}

pub fn Site.servers(self) -> Set<Text> {
  claim every name: Text {
    result.has(name) == any group in @groups {
      any server in group.servers { server == name }
    }
  }

  var servers = Set<Text>()
  for group in @groups {
    for server in group.servers { servers.add(server) }
  }

  servers
}

pub fn Site.has_patch(self, package: Str, version: Str) -> Bool {
  @patches.any(patch => patch.package == package and patch.version == version)
}

// Returns the version that's named for each package.
pub fn Site.fallback_versions(self) -> Map<Text, Text> {
  claim fallback_rules.are_the_fallbacks(self, result)

  var named = Map<Text, Text>()
  for at, entry in @fallbacks {
    invariant every package: Text {
      named.get(package) == @fallbacks[..at].last_where(each => each.package == package)?.version
    }

    named[entry.package] = entry.version
  }

  named
}

// Unknown fields and names are refused, since a misspelled one would switch a safeguard off.
pub fn parse(text: Str) -> Site fails Invalid {
  // No patch can go past the first group for want of a server there to try it on.
  claim if succeeds {
    result.groups.size > 0 and every patch in result.patches {
      any server in result.groups[0].servers { rules.takes(server, patch) }
    }
  }

  site = json.decode_strict<Site>(text) catch e { fail Invalid { message: describe(e) } }
  if site.groups.is_empty() { fail Invalid { message: "there are no groups" } }
  check_distinct("group", site.groups.map(group => group.name))
  check_distinct("server", site.groups.flat_map(group => group.servers))
  check_distinct("package", site.patches.map(patch => patch.package))
  check_distinct("fallback for", site.fallbacks.map(fallback => fallback.package))

  servers = site.servers()
  for patch in site.patches {
    if patch.servers is some(names) {
      check_known("the patch for {patch.package}", "server", names.keys(), servers)
    }

    if not site.groups[0].servers.any(server => patch.is_for(server)) {
      fail Invalid { message: "the patch for {patch.package} has no server in the first group" }
    }
  }

  for members in site.backups {
    if members.size < 2 {
      fail Invalid { message: "a backup needs at least two servers" }
    }

    check_distinct("backup server", members)
    check_known("a backup", "server", members, servers)
  }

  groups = Set<Text>.of(site.groups.map(group => group.name))
  for freeze in site.freezes {
    if freeze.groups is some(names) {
      check_known("the freeze {freeze.name}", "group", names.keys(), groups)
    }
  }

  check_windows(site.windows, groups, servers)
  site
}

// The usual message may give just the column of an unknown field. A fallback's has to be named.
fn describe(problem: json.Error) -> Text {
  if problem.path.starts_with("fallbacks[") { problem.public_message() } else { "{problem}" }
}

fn check_windows(windows: [Window], groups: Set<Text>, servers: Set<Text>) {
  check_distinct("window", windows.map(window => window.name))
  nights = Set<Text>.of(night_names)
  for window in windows {
    owner = "the window {window.name}"
    if window.groups is none and window.servers is none {
      fail Invalid { message: "{owner} has neither groups nor servers" }
    }

    if window.groups is some(names) { check_known(owner, "group", names, groups) }
    if window.servers is some(names) { check_known(owner, "server", names, servers) }
    check_known(owner, "night", window.nights, nights)
    if window.weeks is some([]) {
      fail Invalid { message: "{owner} has an empty list of weeks" }
    }
  }

  check_unshared("group", windows, window => window.groups else [])
  check_unshared("server", windows, window => window.servers else [])
}

fn check_unshared(kind: Str, windows: [Window], names_in: fn(Window) -> List<Name>) {
  var owners = Map<Text, Text>()
  for window in windows {
    for name in names_in(window) {
      owner = owners.get_or_insert(name, window.name)
      if owner != window.name {
        fail Invalid {
          message: "the windows {owner} and {window.name} both name the {kind} {name}",
        }
      }
    }
  }
}

fn check_distinct(kind: Str, names: [Name]) {
  var seen = Set<Text>()
  for name in names {
    if seen.has(name) {
      fail Invalid { message: "the {kind} {name} is listed twice" }
    }

    seen.add(name)
  }
}

fn check_known(owner: Str, kind: Str, names: [Name], known: Set<Text>) {
  if names.is_empty() {
    fail Invalid { message: "{owner} has an empty list of {kind}s" }
  }

  if names.first_where(name => not known.has(name)) is some(unknown) {
    fail Invalid { message: "{owner} names the unknown {kind} {unknown}" }
  }
}
