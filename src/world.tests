// A pretend data center, with mishaps. It writes the command's files, carries out its work lists,
// and keeps every fact in plain lists for the model to judge by.

import json
import time { Date }

pub type Server = e | d | c | b | a  // Their order in site.json isn't that of the work list.
pub type Group = testing | internal_use | residents
pub type Package = ssl | db

type FewDays = Int where 0 <= it <= 2
type Version = Int where 1 <= it <= 4

// What installed.csv and incidents.csv hold.
pub type Export = only_news | everything | newest_first

// The site and its habits. Each array of five has an entry for each server.
pub data Layout {
  groups: [Group; 5],
  wait_days: [FewDays; 3],
  clusters: [[Bool; 5]; 2],  // which servers back each other up, if there are at least two
  takes_db: [Bool; 5],
  allows_downgrade: Bool = false,
  export: Export = :only_news,
}

pub type Shift = early | late

type Weekday = Int where 0 <= it <= 6  // from Monday on
type Week = Int where 1 <= it <= 5
type Limit = Int where 1 <= it <= 2

// A window goes by what it leaves out, so that it's open on most nights.
pub data Window { closed: [Weekday; 2], skipped_week: Week?, max_servers: Limit? }

// The site's two windows, and the groups and servers that each one names.
pub data Rota { windows: [Window; 2], groups: [Shift?; 3], servers: [Shift?; 5] }

// A change to the windows before a run of the command.
pub type RotaChange = nothing | limit(Shift, Limit?) | assignment(Server, Shift?)

pub fn World.change_rota(edit self, change: RotaChange) {
  edit rota = @rota else return
  match change {
    :nothing => {}
    :limit(shift, limit) => rota.windows[Int(shift)].max_servers = limit
    :assignment(server, shift) => rota.servers[Int(server)] = shift
  }
}

// The version that site.json names for each package's rollbacks. No server starts with version 0.
pub type Fallbacks = [Named?; 2]

pub type Named = Int where 0 <= it <= 4

// Something that happens before a run of the command, beside the usual reports.
pub type Event =
  | nothing
  | silence(Server)
  | missing_row(Server, Package)
  | late_row(Server, Package, Version, days_ago: FewDays)  // which may correct an earlier one
  | by_hand(Server, Package, Version)
  | failed_job(Server)
  | incident(Server)
  | resolution(days_ago: FewDays)
  | misdated_resolution(days_ago: u8)
  | amendment(Amendment)
  | dismissal
  | blame_patch(Server, Package)
  | blame_installed(Server, Package)
  | blame_any(Server, Package, Named)
  | closed_blame(Server, Package, Version)  // a new incident that's resolved, and names the version
  | revision(Package, Version)
  | removal(Package)
  | freeze(only: Group?, allows_rollbacks: Bool)  // for tomorrow's night and the next
  | transfer(Server, Group)

// A change to the row of the newest incident, whatever its status.
pub type Amendment = reopened | closed(days_ago: FewDays) | unrelated

// When the command is run, after the last time.
pub table Timing | days: Int | has_reports: Bool {
  next_day       | 1         | true
  after_a_gap    | 2         | true
  again          | 0         | false
  later_that_day | 0         | true
}

pub data Run { timing: Timing = :next_day, events: [Event; 2] = [:nothing, :nothing] }

pub data Fact { day: Int, server: Server, package: Package, version: Int }
pub data Incident { id: Text, server: Server, closed: Int?, named: (Package, Int)? = none }
pub data Blame { id: Text, server: Server, package: Package, version: Int }
pub data Freeze { first: Int, last: Int, only: Group?, allows_rollbacks: Bool }

// A job, by whether it installs or rolls back the version.
pub data Task { server: Server, package: Package, version: Int, installs: Bool }

pub data World {
  layout: Layout,
  rota: Rota? = none,
  fallbacks: Fallbacks = [none, none],
  day: Int = 3,  // which leaves room for the days before the first run
  targets: [Int?; 2] = [2, 2],
  running: [[Int; 2]; 5] = [[1; 2]; 5],
  freezes: List<Freeze> = [],
  failing: Server? = none,
  incidents: List<Incident> = [],
  blamed: List<Blame> = [],
  last_id: Int = 0,

  // The files' rows for this run. Those of incidents.csv each come with their id.
  rows: List<Fact> = [],
  incident_rows: List<(Text, Text)> = [],

  // What has passed between the data center and the command, in order.
  heard: List<(Int, Server)> = [],
  open_mornings: List<(Int, Text)> = [],    // with the incident's id
  reports: List<Fact> = [],                 // of the packages that it follows
  listed: List<(Int, Task)> = [],           // with the day of the list
  destinations: List<(Package, Int)> = [],  // where the lists have sent servers
}

pub fn World.new(layout: Layout) -> World { World { layout } }

// A site is refused unless each patch has a server in the first group, so e is that server.
pub fn World.group_of(self, server: Server) -> Group {
  if server is :e { :testing } else { @layout.groups[Int(server)] }
}

pub fn World.takes(self, server: Server, package: Package) -> Bool {
  package is :ssl or server is :e or @layout.takes_db[Int(server)]
}

pub fn World.members(self, group: Group) -> List<Server> {
  Server.all.filter(server => @group_of(server) == group)
}

// Returns the servers in the order of site.json.
pub fn World.servers(self) -> List<Server> { Group.all.flat_map(group => @members(group)) }

fn World.clusters(self) -> List<List<Server>> {
  @layout.clusters
    .map(is_member => Server.all.filter(server => is_member[Int(server)]))
    .filter(members => members.size >= 2)
}

pub fn World.partners_of(self, server: Server) -> List<Server> {
  @clusters().filter(members => members.has(server)).join([]).filter(other => other != server)
}

pub fn World.prepare(edit self, run: Run) {
  (@day, @failing) = (@day + run.timing.days, none)
  if @layout.export is :only_news { (@rows, @incident_rows) = ([], []) }
  for server in Server.all {
    for package in Package.all {
      is_missing = run.events.has(:silence(server)) or run.events.has(:missing_row(server, package))
      if run.timing.has_reports and not is_missing {
        @put_row(Fact { day: @day, server, package, version: @running[Int(server)][Int(package)] })
      }
    }
  }

  for event in run.events { @change_servers(event) }
  for event in run.events { @change_incidents(event) }
  for each in @incidents {
    if each.closed is none { @open_mornings.push((@day, each.id)) }
  }

  for row in @rows.sorted_by(each => each.day) {
    @heard.push_unique((row.day, row.server))
    if @is_followed(row.package) { @reports.push(row) }
  }
}

fn World.is_followed(self, package: Package) -> Bool {
  @targets[Int(package)] is not none
    or @blamed.any(each => each.package == package)
    or @reports.any(each => each.package == package)
}

// A file is refused if it has two versions for one day, so a new row replaces the old one.
fn World.put_row(edit self, row: Fact) {
  @rows.retain(each => Fact { ..each, version: row.version } != row)
  @rows.push(row)
}

fn World.change_servers(edit self, event: Event) {
  match event {
    :late_row(server, package, version, days_ago) => {
      @put_row(Fact { day: @day - days_ago, server, package, version })
    }
    :by_hand(server, package, version) => @running[Int(server)][Int(package)] = version
    :failed_job(server) => @failing = server
    :revision(package, version) => @targets[Int(package)] = version
    :removal(package) => @targets[Int(package)] = none
    :freeze(only, allows_rollbacks) => {
      @freezes.push(Freeze { first: @day + 1, last: @day + 2, only, allows_rollbacks })
    }
    :transfer(server, group) => @layout.groups[Int(server)] = group
    else => {}
  }
}

// Most blames are for a version that's known, so this goes by the site and the rows as they end up.
fn World.change_incidents(edit self, event: Event) {
  oldest_open = @incidents.find_where(each => each.closed is none)
  match event {
    :incident(server) => {
      id = @new_id()
      @incidents.push(Incident { id, server, closed: none })
      @put_incident_row(id, server, "open,,,")
    }
    :resolution(days_ago) => if oldest_open is some(at) { @amend(at, @day - days_ago) }
    :misdated_resolution(days_ago) => if oldest_open is some(at) {
      @amend(at, @day - Int(days_ago))
    }
    :dismissal => if oldest_open is some(at) { @dismiss(at) }
    :amendment(change) => if not @incidents.is_empty() {
      newest = @incidents.size - 1
      match change {
        :reopened => @amend(newest, none)
        :closed(days_ago) => @amend(newest, @day - days_ago)
        :unrelated => @dismiss(newest)
      }
    }
    :blame_patch(server, package) => if @targets[Int(package)] is some(version) {
      @blame(server, package, version)
    }
    :blame_installed(server, package) => {
      row = @rows.last_where(each => each.server == server and each.package == package) else return
      @blame(server, package, row.version)
    }
    :blame_any(server, package, version) => @blame(server, package, version)
    :closed_blame(server, package, version) => {
      id = @new_id()
      @incidents.push(Incident { id, server, closed: none })
      @amend(@incidents.size - 1, @day, (package, version))
    }
    else => {}
  }
}

fn World.amend(edit self, at: Int, closed: Int?, named: (Package, Int)? = none) {
  @incidents[at] = Incident { ..@incidents[at], closed, named }
  Incident { id, server, .. } = @incidents[at]
  fields = if named is some((package, version)) { "{package.name},{version}" } else { "," }
  @put_incident_row(
    id,
    server,
    if closed is some(day) { "resolved,{date(day)},{fields}" } else { "open,,," },
  )
}

fn World.dismiss(edit self, at: Int) {
  Incident { id, server, .. } = @incidents.remove(at)
  @put_incident_row(id, server, "unrelated,,,")
}

// Puts the server's open incident, or else a new one, down to this version.
fn World.blame(edit self, server: Server, package: Package, version: Int) {
  open = @incidents.find_where(each => each.server == server and each.closed is none)
  id = if open is some(at) { @incidents.remove(at).id } else { @new_id() }
  @blamed.push(Blame { id, server, package, version })
  @put_incident_row(id, server, "caused_by_patch,,{package.name},{version}")
}

fn World.new_id(edit self) -> Text {
  @last_id += 1
  "INC-{@last_id}"
}

fn World.put_incident_row(edit self, id: Text, server: Server, rest: Str) {
  @incident_rows.retain(each => each.0 != id)
  @incident_rows.push((id, "{id},{server.name},{rest}\n"))
}

pub fn date(day: Int) -> Text { "{Date.from_day_number(20_800 + day)}" }

pub fn World.today(self) -> Text { date(@day) }

fn names(servers: [Server]) -> Text { json.encode(servers.map(server => Text(server.name))) }

fn World.window_json(self, shift: Shift) -> Text? {
  rota = try @rota
  Window { closed, skipped_week, max_servers } = rota.windows[Int(shift)]
  groups = Group.all.filter(group => rota.groups[Int(group)] == shift).map(each => Text(each.name))
  servers = Server.all.filter(server => rota.servers[Int(server)] == shift)
  if groups.is_empty() and servers.is_empty() { return none }

  var nights = List<Text>()
  for at, night in ["mon", "tue", "wed", "thu", "fri", "sat", "sun"] {
    if not closed.any(each => each == at) { nights.push(night) }
  }

  var fields = json.object().put("name", shift.name).put("nights", nights)
  if not groups.is_empty() { fields = fields.put("groups", groups) }
  if not servers.is_empty() {
    fields = fields.put("servers", servers.map(each => Text(each.name)))
  }

  if skipped_week is some(skipped) {
    fields = fields.put("weeks", [1, 2, 3, 4, 5].filter(week => week != skipped))
  }

  if max_servers is some(limit) { fields = fields.put("max_servers", limit) }
  fields.finish()
}

pub fn World.site_json(self) -> Text {
  groups = Group.all.map(group => """
    \{"name": "{group.name}", "wait_days": {@layout.wait_days[Int(group)]},
    "servers": {names(@members(group))}}
    """)
  freezes = @freezes.map(freeze => {
    only = if freeze.only is some(group) { `, "groups": ["` + group.name + `"]` } else { "" }
    """
      \{"name": "vote", "first_night": "{date(freeze.first)}", "last_night": "{date(freeze.last)}",
      "allows_rollbacks": {freeze.allows_rollbacks}{only}}
      """
  })

  db_servers = names(Server.all.filter(server => @takes(server, :db)))
  patches = Package.all.filter_map(package => {
    version = try @targets[Int(package)]
    servers = if package is :db { `, "servers": ` + db_servers } else { "" }
    """
      \{"package": "{package.name}", "version": "{version}",
      "allows_downgrade": {@layout.allows_downgrade}{servers}}
      """
  })

  fallbacks = Package.all.filter_map(package => {
    version = try @fallbacks[Int(package)]
    json.object().put("package", package.name).put("version", "{version}").finish()
  })

  """
    \{"groups": [{groups.join(", ")}], "freezes": [{freezes.join(", ")}],
    "backups": [{@clusters().map(members => names(members)).join(", ")}],
    "windows": [{Shift.all.filter_map(shift => @window_json(shift)).join(", ")}],
    "patches": [{patches.join(", ")}], "fallbacks": [{fallbacks.join(", ")}]}
    """
}

pub fn World.installed_csv(self) -> Text {
  var lines =
    @rows.map(each => "{date(each.day)},{each.server.name},{each.package.name},{each.version}\n")
  if @layout.export is :newest_first { lines.reverse() }
  "date,server,package,version\n" + lines.join("")
}

pub fn World.incidents_csv(self) -> Text {
  "id,server,status,closed,package,version\n" + @incident_rows.map(each => each.1).join("")
}

// Does a job of tonight's list, which leaves the server with the version `to`, or else 1.
pub fn World.carry_out(edit self, task: Task, to: Int?) {
  @listed.push((@day, task))
  if to is some(version) { @destinations.push((task.package, version)) }
  if @failing != task.server { @running[Int(task.server)][Int(task.package)] = to else 1 }
}
