// Judges a briefing by the rules in README.md and NOTES.md, from the plain facts of a pretend data
// center, without calling any of the program's logic.
import json
import ./briefing { Briefing, Standing, Work }
import ./waves { Straggler }
import ./world { Blame, Fact, Group, Package, Server, Shift, Task, World, date }

fn reports_of(world: World, server: Server, package: Package) -> List<Fact> {
  world.reports.filter(each => each.server == server and each.package == package)
}

// Returns the reports that count for the version that's installed now, from its confirmation on.
fn stint(world: World, server: Server, package: Package) -> List<Fact> {
  var kept = List<Fact>()
  for report in reports_of(world, server, package) {
    newest = kept.last() else report
    if kept.is_empty() or (report.version == newest.version and report.day > newest.day) {
      kept.push(report)
    } else if report.version != newest.version and report.day >= kept[0].day {
      kept = [if report.day >= newest.day { report } else { newest }]
    }
  }

  kept
}

// Returns the reports by their dates, without those that were replaced while they were the newest.
fn standing_reports(world: World, server: Server, package: Package) -> List<Fact> {
  var kept = List<Fact>()
  for report in reports_of(world, server, package) {
    if kept.all(each => each.day <= report.day) { kept.retain(each => each.day != report.day) }
    kept.push(report)
  }

  kept.sorted_by(each => each.day)
}

fn open_incidents(world: World, server: Server) -> List<Text> {
  world.incidents.filter(each => each.server == server and each.closed is none).map(each => each.id)
}

// Returns the first incident that was put down to this version.
fn blame_for(world: World, package: Package, version: Int) -> Text? {
  world.blamed.first_where(each => each.package == package and each.version == version)?.id
}

// Returns the days on which a list had the server install this version.
fn orders(world: World, server: Server, package: Package, version: Int) -> List<Int> {
  order = Task { server, package, version, installs: true }
  world.listed.filter(each => each.1 == order).map(each => each.0)
}

fn was_given(world: World, server: Server, package: Package, version: Int) -> Bool {
  reports_of(world, server, package).any(each => each.version == version)
    or not orders(world, server, package, version).is_empty()
}

fn may_have(world: World, server: Server, package: Package, version: Int) -> Bool {
  latest = stint(world, server, package).last() else return false
  latest.version == version or orders(world, server, package, version).any(day => day >= latest.day)
}

fn progress(world: World, server: Server, package: Package) -> Straggler {
  reports = stint(world, server, package)
  if reports.last()?.version != world.targets[Int(package)] {
    return Straggler { server: server.name, clean_days: none }
  }

  if open_incidents(world, server).first() is some(id) {
    return Straggler { server: server.name, clean_days: 0, incident: id }
  }

  var start = reports[0].day, incident: Text? = none
  for each in world.incidents {
    if each.server != server { continue }
    mornings = world.open_mornings.filter(open => open.1 == each.id).map(open => open.0)
    for day in mornings + [each.closed else panic("none is open on this server")] {
      if day > start { (start, incident) = (day, each.id) }
    }
  }

  Straggler { server: server.name, clean_days: reports.count(each => each.day > start), incident }
}

fn stragglers(world: World, group: Group, package: Package) -> List<Straggler> {
  world.members(group)
    .filter(server => world.takes(server, package))
    .map(server => progress(world, server, package))
    .filter(each => (each.clean_days else -1) < world.layout.wait_days[Int(group)])
}

fn first_unfinished_group(world: World, package: Package) -> Group? {
  Group.all.first_where(group => not stragglers(world, group, package).is_empty())
}

// Returns all that needs doing, in the order that settles a tie between partners.
pub fn tasks(world: World) -> List<Task> {
  var found = List<Task>()
  for blame in world.blamed {
    Blame { package, version, .. } = blame
    for server in world.servers() {
      if may_have(world, server, package, version) {
        found.push_unique(Task { server, package, version, installs: false })
      }
    }
  }

  for package in Package.all {
    version = world.targets[Int(package)] else continue
    if blame_for(world, package, version) is not none { continue }
    for server in world.servers() {
      if world.takes(server, package) and stint(world, server, package).last()?.version != version {
        found.push(Task { server, package, version, installs: true })
      }
    }
  }

  found
}

fn is_silent(world: World, server: Server) -> Bool { not world.heard.has((world.day, server)) }

fn ailments(world: World, server: Server) -> List<Text> {
  if is_silent(world, server) { ["hasn't reported today"] } else { breakages(world, server) }
}

fn breakages(world: World, server: Server) -> List<Text> {
  harms = world.blamed
    .filter(each => each.server == server and may_have(world, server, each.package, each.version))
    .map(each => each.id)
  (open_incidents(world, server) + harms).map(id => "is affected by incident {id}")
}

fn freezes(world: World, task: Task) -> List<Text> {
  world.freezes
    .filter(each => each.first <= world.day <= each.last)
    .filter(each => each.only is none or each.only == world.group_of(task.server))
    .filter(each => task.installs or not each.allows_rollbacks)
    .map(each => "frozen for vote, through the night of {date(each.last)}")
}

fn window_of(world: World, server: Server) -> Shift? {
  rota = try world.rota
  rota.servers[Int(server)] else rota.groups[Int(world.group_of(server))]
}

// Day 1 is a Monday.
fn is_open(world: World, shift: Shift, day: Int) -> Bool {
  window = (world.rota else panic("the site has windows")).windows[Int(shift)]
  month = date(day).first_bytes(7)
  occurrence = [0, 7, 14, 21, 28].count(back => date(day - back).starts_with(month))
  not window.closed.any(each => each == (day - 1) % 7) and window.skipped_week != occurrence
}

fn next_open(world: World, shift: Shift, server: Server) -> Text {
  freezes = world.freezes.filter(each => each.only is none or each.only == world.group_of(server))
  var day = world.day + 1
  while not is_open(world, shift, day) or freezes.any(each => each.first <= day <= each.last) {
    day += 1
  }

  "next open on {date(day)}"
}

// Returns why the current patch, which has this version, can't go to the server's group yet.
fn doubts_about(world: World, server: Server, package: Package, version: Int) -> List<Text> {
  suspicions = Server.all
    .filter(other => was_given(world, other, package, version))
    .flat_map(
      other => open_incidents(world, other)
        .map(id => "incident {id} is open on {other.name}, which was given it")
    )
  if not suspicions.is_empty() { return suspicions }
  if first_unfinished_group(world, package) is some(group)
      and Int(group) < Int(world.group_of(server)) {
    return ["the group {group.name} hasn't finished with it"]
  }

  []
}

// Returns the true reasons of the first kind that applies, apart from a partner that's listed. The
// briefing may give any of them.
fn obstacles(world: World, task: Task) -> List<Text> {
  Task { server, package, version, installs } = task
  frozen = freezes(world, task)
  uncovered = world.partners_of(server)
    .flat_map(other => ailments(world, other).map(each => "its backup {other.name} {each}"))
  if not installs {
    if not frozen.is_empty() or not breakages(world, server).is_empty() { return frozen }
    if not is_silent(world, server) { return uncovered }
    return world.partners_of(server)
      .flat_map(other => breakages(world, other).map(each => "its backup {other.name} {each}"))
  }

  doubts = doubts_about(world, server, package, version)
  if not doubts.is_empty() { return doubts }
  if not frozen.is_empty() { return frozen }
  latest = stint(world, server, package).last_where(each => each.day == world.day)
    else return ["no report of this package today"]
  if latest.version > version and not world.layout.allows_downgrade {
    return ["it would replace the newer version {latest.version}"]
  }

  incidents = open_incidents(world, server).map(id => "incident {id} is open on the server")
  if not incidents.is_empty() { return incidents }
  if not uncovered.is_empty() { return uncovered }
  shift = window_of(world, server) else return []
  if is_open(world, shift, world.day) { return [] }
  ["outside the window {shift.name}, {next_open(world, shift, server)}"]
}

fn last_listed(world: World, server: Server) -> Int {
  world.listed.last_where(each => each.1.server == server and each.0 < world.day)?.0 else 0
}

// Returns the partners that are on this list, or were on an earlier one for tonight.
fn listed_partners(world: World, server: Server, work: [Task]) -> List<Server> {
  tonight = world.listed.filter(each => each.0 == world.day).map(each => each.1) + work
  world.partners_of(server).filter(other => tonight.any(each => each.server == other))
}

// Returns the server's window, if this list and tonight's earlier ones leave it no place there.
fn full_window(world: World, server: Server, work: [Task]) -> Shift? {
  shift = try window_of(world, server)
  limit = try (try world.rota).windows[Int(shift)].max_servers
  tonight = world.listed.filter(each => each.0 == world.day).map(each => each.1) + work
  placed = Server.all.filter(other => {
    window_of(world, other) == shift and tonight.any(each => each.installs and each.server == other)
  })

  if placed.size >= limit and not placed.has(server) { shift } else { none }
}

// Returns the tasks that get their turn tonight.
fn chosen(world: World) -> List<Task> {
  ready = tasks(world).filter(task => obstacles(world, task).is_empty())
  var taken = List<Task>()
  for first in ready.sorted_by(each => (each.installs, last_listed(world, each.server))) {
    server = first.server
    if not listed_partners(world, server, taken).is_empty() { continue }
    has_place = full_window(world, server, taken) is none
    for task in ready {
      if task.server == server and (has_place or not task.installs) { taken.push_unique(task) }
    }
  }

  taken
}

// Returns the version that site.json names, if it applies to this rollback.
fn named_target(world: World, task: Task) -> Int? {
  Task { server, package, version, .. } = task
  named = try world.fallbacks[Int(package)]
  was_replaced = reports_of(world, server, package).any(each => each.version == named)
    and standing_reports(world, server, package).all(each => each.version != named)
  if named >= version or blame_for(world, package, named) is not none or was_replaced {
    return none
  }

  is_patch = world.targets[Int(package)] == named
  if is_patch and not doubts_about(world, server, package, named).is_empty() { return none }
  named
}

fn work_for(world: World, task: Task) -> Work {
  Task { server, package, version, installs } = task
  reports = standing_reports(world, server, package)
  good = reports.last_where(each => blame_for(world, package, each.version) is none)
  target = named_target(world, task) else good?.version
  Work {
    server: server.name,
    group: world.group_of(server).name,
    action: if installs { :install } else { :roll_back },
    package: package.name,
    from: "{if installs { reports[reports.size - 1].version } else { version }}",
    to: if installs { some("{version}") } else { target.map(each => "{each}") },
  }
}

fn standing(world: World, package: Package, version: Int, work: [Task]) -> Standing {
  complete = Standing { package: package.name, version: "{version}", status: :complete }
  if blame_for(world, package, version) is some(id) {
    return Standing { ..complete, status: :withdrawn, incident: id }
  }

  group = first_unfinished_group(world, package) else return complete
  advances = work.any(task => task.installs and task.package == package)
  Standing {
    ..complete,
    status: if advances { :advances } else { :waits },
    group: group.name,
    wait_days: world.layout.wait_days[Int(group)],
    stragglers: stragglers(world, group, package),
  }
}

fn check_hold(world: World, task: Task, work: [Task], briefing: Briefing) {
  var reasons = obstacles(world, task)
  if reasons.is_empty() {
    reasons = listed_partners(world, task.server, work)
      .map(other => "its backup {other.name} has been listed for tonight")
  }

  if reasons.is_empty() and task.installs and full_window(world, task.server, work) is some(shift) {
    reasons = ["the window {shift.name} is full, {next_open(world, shift, task.server)}"]
  }

  holds = briefing.holds.filter(hold => {
    (hold.server, hold.package, hold.version, hold.action is :install)
      == (Text(task.server.name), Text(task.package.name), "{task.version}", task.installs)
  })

  expect holds.size == 1 and reasons.has(holds[0].reason)
}

fn is_known(world: World, package: Package, version: Int) -> Bool {
  world.targets[Int(package)] == version
    or world.destinations.has((package, version))
    or Server.all.any(server => was_given(world, server, package, version))
}

fn has_moved_on(world: World, server: Server, package: Package) -> Bool {
  patch = world.targets[Int(package)] else return false
  not orders(world, server, package, patch).is_empty()
    and stint(world, server, package).last()?.version == patch
    and blame_for(world, package, patch) is none
}

fn may_withdraw(world: World, package: Package, version: Int) -> Bool {
  is_known(world, package, version) and world.blamed.any(each => {
    each.package == package
      and each.version == version
      and not has_moved_on(world, each.server, package)
  })
}

// Returns the incidents for which the run has to be refused. It may name any of them. `before` is
// the data center as the last run left it.
pub fn refused_incidents(before: World, world: World) -> List<Text> {
  closed = world.incidents.filter(each => {
    each.named is some((package, version)) and blame_for(world, package, version) is none
  })

  blames = world.blamed
    .filter(each => blame_for(before, each.package, each.version) is none)
    .filter(each => not may_withdraw(world, each.package, each.version))
  closed.map(each => each.id) + blames.map(each => each.id)
}

// Checks every part of the briefing, and then does the night's work.
pub fn follow(edit world: World, output: Str) {
  briefing = json.decode<Briefing>(output) catch e { panic("{e}") }
  expect "{briefing.night}" == world.today()

  turns = chosen(world)
  needed = tasks(world).filter(task => {
    task.installs or not turns.any(each => {
      each.installs and each.server == task.server and each.package == task.package
    })
  })

  work = needed.filter(task => turns.has(task))
  expect briefing.work == work.map(task => work_for(world, task)).sorted_by(each => each.server)

  held = needed.filter(task => not turns.has(task))
  expect briefing.holds.size == held.size
  for task in held { check_hold(world, task, work, briefing) }

  var shown = Package.all.filter_map(package => (package, try world.targets[Int(package)]))
  for task in needed { shown.push_unique((task.package, task.version)) }
  expect briefing.patches == shown.map(each => standing(world, each.0, each.1, work))

  for task in work { world.carry_out(task, work_for(world, task).to?.to_int()) }
}
