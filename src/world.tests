// A pretend data center, with mishaps. It writes the command's files, carries out its work lists,
// and keeps every fact in plain lists for the model to judge by.

import json

pub type Server = e | d | c | b | a  // Their order in site.json isn't that of the work list.
pub type Group = testing | internal_use | residents
pub type Package = ssl | db

type WaitDays = Int where 0 <= it <= 2

// The site. Each array of five has an entry for each server.
pub data Layout {
  groups: [Group; 5],
  wait_days: [WaitDays; 3],
  clusters: [[Bool; 5]; 2],  // which servers back each other up, if there are at least two
  takes_db: [Bool; 5],
}

// Something that happens on one day, beside the usual reports.
pub type Event =
  | nothing
  | silence(Server)
  | failed_job(Server)
  | incident(Server)
  | resolution
  | blame(Server, Package)
  | revision(Package)
  | freeze(only: Group?, allows_rollbacks: Bool)  // for tomorrow's night and the next
  | transfer(Server, Group)

pub data Fact { day: Int, server: Server, package: Package, version: Int }
pub data Incident { id: Text, server: Server, closed: Int? }
pub data Freeze { first: Int, last: Int, only: Group?, allows_rollbacks: Bool }

// A job, by whether it installs or rolls back the version.
pub data Task { server: Server, package: Package, version: Int, installs: Bool }

pub data World {
  layout: Layout,
  day: Int = 0,
  targets: [Int; 2] = [2, 2],
  running: [[Int; 2]; 5] = [[1; 2]; 5],
  freezes: List<Freeze> = [],
  failing: Server? = none,
  reports: List<Fact> = [],
  listed: List<(Int, Task)> = [],  // with the day of the list
  blamed: List<Fact> = [],
  incidents: List<Incident> = [],
}

pub fn World.new(layout: Layout) -> World { World { layout } }

// A site is refused unless each patch has a server in the first group, so e is that server.
pub fn World.group_of(self, server: Server) -> Group {
  if server is :e { :testing } else { @layout.groups[Int(server)] }
}

pub fn World.takes(self, server: Server, package: Package) -> Bool {
  package is :ssl or server is :e or @layout.takes_db[Int(server)]
}

pub fn World.members(self, group: Group) -> List<Server> {
  Server.all.filter(server => @group_of(server) == group)
}

// Returns the servers in the order of site.json.
pub fn World.servers(self) -> List<Server> { Group.all.flat_map(group => @members(group)) }

fn World.clusters(self) -> List<List<Server>> {
  @layout.clusters
    .map(is_member => Server.all.filter(server => is_member[Int(server)]))
    .filter(members => members.size >= 2)
}

pub fn World.partners_of(self, server: Server) -> List<Server> {
  @clusters().filter(members => members.has(server)).join([]).filter(other => other != server)
}

pub fn World.begin_day(edit self, event: Event) {
  (@day, @failing) = (@day + 1, none)
  for server in Server.all {
    if event == :silence(server) { continue }
    for package in Package.all {
      version = @running[Int(server)][Int(package)]
      @reports.push(Fact { day: @day, server, package, version })
    }
  }

  match event {
    :nothing | :silence(_) => {}
    :failed_job(server) => @failing = server
    :incident(server) => @incidents.push(Incident { id: "{@day}", server, closed: none })
    :resolution => for edit each in @incidents { each.closed = each.closed else @day }
    :blame(server, package) => {
      @blamed.push(Fact { day: @day, server, package, version: @targets[Int(package)] })
    }
    :revision(package) => @targets[Int(package)] += 1
    :freeze(only, allows_rollbacks) => {
      @freezes.push(Freeze { first: @day + 1, last: @day + 2, only, allows_rollbacks })
    }
    :transfer(server, group) => @layout.groups[Int(server)] = group
  }
}

pub fn date(day: Int) -> Text { "2026-03-{day.zero_pad(2)}" }

pub fn World.today(self) -> Text { date(@day) }

fn names(servers: [Server]) -> Text { json.encode(servers.map(server => Text(server.name))) }

pub fn World.site_json(self) -> Text {
  groups = Group.all.map(group => """
    \{"name": "{group.name}", "wait_days": {@layout.wait_days[Int(group)]},
    "servers": {names(@members(group))}}
    """)
  freezes = @freezes.map(freeze => {
    only = if freeze.only is some(group) { `, "groups": ["` + group.name + `"]` } else { "" }
    """
      \{"name": "vote", "first_night": "{date(freeze.first)}", "last_night": "{date(freeze.last)}",
      "allows_rollbacks": {freeze.allows_rollbacks}{only}}
      """
  })

  db_servers = Server.all.filter(server => @takes(server, :db))
  """
    \{"groups": [{groups.join(", ")}], "freezes": [{freezes.join(", ")}],
    "backups": [{@clusters().map(members => names(members)).join(", ")}],
    "patches": [\{"package": "ssl", "version": "{@targets[0]}"},
    \{"package": "db", "version": "{@targets[1]}", "servers": {names(db_servers)}}]}
    """
}

// Has just today's reports, so that the program has to remember the rest.
pub fn World.installed_csv(self) -> Text {
  rows = @reports
    .filter(each => each.day == @day)
    .map(each => "{@today()},{each.server.name},{each.package.name},{each.version}\n")
  "date,server,package,version\n" + rows.join("")
}

pub fn World.incidents_csv(self) -> Text {
  var text = "id,server,status,closed,package,version\n"
  for each in @incidents {
    status = if each.closed is some(day) { "resolved,{date(day)}" } else { "open," }
    text.add("{each.id},{each.server.name},{status},,\n")
  }

  for each in @blamed.filter(fact => fact.day == @day) {
    text.add("b{@day},{each.server.name},caused_by_patch,,{each.package.name},{each.version}\n")
  }

  text
}

// Does a job of tonight's list, which leaves the server with the version `outcome`.
pub fn World.carry_out(edit self, task: Task, outcome: Int) {
  @listed.push((@day, task))
  if @failing != task.server { @running[Int(task.server)][Int(task.package)] = outcome }
}
