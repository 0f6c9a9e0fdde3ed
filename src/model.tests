// A pretend data center that carries out the work lists, with mishaps. It keeps every fact in plain
// lists and judges each briefing by the README's rules, without calling any of the program's logic.
import json
import ./briefing { Briefing }

pub table Server | group: Int {
  t1             | 0
  t2             | 0
  i1             | 1
  r1             | 2
  r2             | 2
}

pub type Package = ssl | db

const wait_days = [2, 1, 1]
const partners: List<(Server, Server)> = [(:t2, :i1), (:r1, :r2)]

fn takes(server: Server, package: Package) -> Bool { package == :ssl or server is :t1 | :r1 | :r2 }

fn back_each_other_up(a: Server, b: Server) -> Bool { partners.has((a, b)) or partners.has((b, a)) }

// Something that happens on one day, beside the usual reports.
pub type Event =
  | nothing
  | silence(Server)
  | failed_job(Server)
  | incident(Server)
  | resolution
  | blame(Server, Package)
  | revision(Package)
  | freeze(allows_rollbacks: Bool)

data Fact { day: Int, server: Server, package: Package, version: Int }
data Incident { server: Server, closed: Int? }

// A job, by whether it installs or rolls back the version.
data Task { server: Server, package: Package, version: Int, installs: Bool }

pub type World {
  day: Int = 0,
  targets: [Int; 2] = [2, 2],
  running: [[Int; 2]; 5] = [[1; 2]; 5],
  freeze_allows_rollbacks: Bool? = none,  // none unless tonight is frozen
  failing: Server? = none,
  reports: List<Fact> = [],
  sent: List<Fact> = [],
  blamed: List<Fact> = [],
  incidents: List<Incident> = [],
}

pub fn World.new() -> World { World {} }

pub fn World.begin_day(edit self, event: Event) {
  (@day, @freeze_allows_rollbacks, @failing) = (@day + 1, none, none)
  for server in Server.all {
    if event == :silence(server) { continue }
    for package in Package.all {
      version = @running[Int(server)][Int(package)]
      @reports.push(Fact { day: @day, server, package, version })
    }
  }

  match event {
    :nothing | :silence(_) => {}
    :failed_job(server) => @failing = server
    :incident(server) => @incidents.push(Incident { server, closed: none })
    :resolution => for edit each in @incidents { each.closed = each.closed else @day }
    :blame(server, package) => {
      @blamed.push(Fact { day: @day, server, package, version: @targets[Int(package)] })
    }
    :revision(package) => @targets[Int(package)] += 1
    :freeze(allows_rollbacks) => @freeze_allows_rollbacks = allows_rollbacks
  }
}

fn date(day: Int) -> Text { "2026-03-{day.zero_pad(2)}" }

pub fn World.today(self) -> Text { date(@day) }

pub fn World.site_json(self) -> Text {
  freeze = if @freeze_allows_rollbacks is some(allows) {
    """
      \{"name": "vote", "first_night": "{@today()}", "last_night": "{@today()}",
      "allows_rollbacks": {allows}}
      """
  } else {
    ""
  }

  """
    \{"groups": [\{"name": "test", "wait_days": {wait_days[0]}, "servers": ["t1", "t2"]},
    \{"name": "internal", "wait_days": {wait_days[1]}, "servers": ["i1"]},
    \{"name": "residents", "wait_days": {wait_days[2]}, "servers": ["r1", "r2"]}],
    "backups": [["t2", "i1"], ["r1", "r2"]], "freezes": [{freeze}],
    "patches": [\{"package": "ssl", "version": "{@targets[0]}"},
    \{"package": "db", "version": "{@targets[1]}", "servers": ["t1", "r1", "r2"]}]}
    """
}

// Has just today's reports, so that the program has to remember the rest.
pub fn World.installed_csv(self) -> Text {
  rows = @reports
    .filter(each => each.day == @day)
    .map(each => "{@today()},{each.server.name},{each.package.name},{each.version}\n")
  "date,server,package,version\n" + rows.join("")
}

pub fn World.incidents_csv(self) -> Text {
  var text = "id,server,status,closed,package,version\n"
  for id, each in @incidents {
    status = if each.closed is some(day) { "resolved,{date(day)}" } else { "open," }
    text.add("{id},{each.server.name},{status},,\n")
  }

  for each in @blamed.filter(fact => fact.day == @day) {
    text.add("b{@day},{each.server.name},caused_by_patch,,{each.package.name},{each.version}\n")
  }

  text
}

fn facts_on(facts: [Fact], server: Server, package: Package) -> List<Fact> {
  facts.filter(each => each.server == server and each.package == package)
}

fn World.is_silent(self, server: Server) -> Bool {
  not @reports.any(each => each.server == server and each.day == @day)
}

fn World.has_open_incident(self, server: Server) -> Bool {
  @incidents.has(Incident { server, closed: none })
}

fn World.is_withdrawn(self, package: Package, version: Int) -> Bool {
  @blamed.any(each => each.package == package and each.version == version)
}

fn World.may_have(self, server: Server, package: Package, version: Int) -> Bool {
  latest = facts_on(@reports, server, package).last() else return false
  latest.version == version
    or facts_on(@sent, server, package)
      .any(each => each.version == version and each.day >= latest.day)
}

fn World.is_unwell(self, server: Server) -> Bool {
  @is_silent(server)
    or @has_open_incident(server)
    or @blamed.any(each => each.server == server and @may_have(server, each.package, each.version))
}

fn World.has_waited(self, server: Server, package: Package) -> Bool {
  var days = List<Int>()
  for report in facts_on(@reports, server, package) {
    if report.version == @targets[Int(package)] { days.push(report.day) } else { days.clear() }
  }

  troubles = @incidents.filter(each => each.server == server)
  clean = days.count(day => day > days[0] and troubles.all(each => day > (each.closed else @day)))
  clean >= wait_days[server.group]
}

fn World.tasks(self) -> List<Task> {
  var tasks = List<Task>()
  for server in Server.all {
    for package in Package.all {
      for version in 1..=@targets[Int(package)] {
        if @is_withdrawn(package, version) {
          if @may_have(server, package, version) {
            tasks.push(Task { server, package, version, installs: false })
          }
        } else if version == @targets[Int(package)]
            and takes(server, package)
            and facts_on(@reports, server, package).last()?.version != version {
          tasks.push(Task { server, package, version, installs: true })
        }
      }
    }
  }

  tasks
}

// Says whether the task may be done tonight, if no partner of its server is listed.
fn World.allows(self, task: Task) -> Bool {
  Task { server, package, version, installs } = task
  has_cover = not Server.all.any(other => back_each_other_up(server, other) and @is_unwell(other))
  if not installs {
    return @freeze_allows_rollbacks != false and (has_cover or @is_unwell(server))
  }

  is_suspect = (@reports + @sent).any(each => {
    each.package == package and each.version == version and @has_open_incident(each.server)
  })

  is_due = Server.all.all(other => {
    other.group >= server.group or not takes(other, package) or @has_waited(other, package)
  })

  is_due
    and has_cover
    and not is_suspect
    and @freeze_allows_rollbacks is none
    and not @is_silent(server)
    and not @has_open_incident(server)
}

fn task_of(server: Str, package: Str, version: Str?, installs: Bool) -> Task {
  Task {
    server: Server.from_name(server) else panic("an unknown server"),
    package: Package.from_name(package) else panic("an unknown package"),
    version: version?.to_int() else panic("an unknown version"),
    installs,
  }
}

// Checks the briefing, and then does the night's work.
pub fn World.follow(edit self, output: Str) {
  briefing = json.decode<Briefing>(output) catch e { panic("{e}") }
  held = briefing.holds.map(
    each => task_of(each.server, each.package, each.version, each.action is :install)
  )
  listed = briefing.work.map(each => {
    installs = each.action is :install
    task_of(each.server, each.package, if installs { each.to } else { some(each.from) }, installs)
  })

  var accounted_for = 0
  for task in @tasks() {
    is_replaced = not task.installs
      and listed.any(
        each => each.installs and each.server == task.server and each.package == task.package
      )
    if is_replaced { continue }
    has_partner_listed = listed.any(each => back_each_other_up(each.server, task.server))
    expect listed.has(task) == (@allows(task) and not has_partner_listed)
    expect held.has(task) != listed.has(task)
    accounted_for += 1
  }

  expect listed.size + held.size == accounted_for
  for task in listed { @carry_out(task) }
}

fn World.carry_out(edit self, task: Task) {
  Task { server, package, version, installs } = task
  if installs { @sent.push(Fact { day: @day, server, package, version }) }
  if @failing != server {
    @running[Int(server)][Int(package)] = if installs { version } else { 1 }
  }
}

pub fn World.is_up_to_date(self) -> Bool { @tasks().is_empty() }
