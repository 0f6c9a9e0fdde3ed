// A pretend data center, with mishaps. It writes the command's files, carries out its work lists,
// and keeps every fact in plain lists for the model to judge by.

pub table Server | group: Int {
  t1             | 0
  t2             | 0
  i1             | 1
  r1             | 2
  r2             | 2
}

pub type Package = ssl | db

pub const group_names: List<Text> = ["test", "internal", "residents"]
pub const wait_days = [2, 1, 1]
const partners: List<(Server, Server)> = [(:t2, :i1), (:r1, :r2)]

// Something that happens on one day, beside the usual reports.
pub type Event =
  | nothing
  | silence(Server)
  | failed_job(Server)
  | incident(Server)
  | resolution
  | blame(Server, Package)
  | revision(Package)
  | freeze(allows_rollbacks: Bool)

pub data Fact { day: Int, server: Server, package: Package, version: Int }
pub data Incident { id: Text, server: Server, closed: Int? }

// A job, by whether it installs or rolls back the version.
pub data Task { server: Server, package: Package, version: Int, installs: Bool }

pub data World {
  day: Int = 0,
  targets: [Int; 2] = [2, 2],
  running: [[Int; 2]; 5] = [[1; 2]; 5],
  freeze_allows_rollbacks: Bool? = none,  // none unless tonight is frozen
  failing: Server? = none,
  reports: List<Fact> = [],
  listed: List<(Int, Task)> = [],  // with the day of the list
  blamed: List<Fact> = [],
  incidents: List<Incident> = [],
}

pub fn World.takes(self, server: Server, package: Package) -> Bool {
  package == :ssl or server is :t1 | :r1 | :r2
}

pub fn World.partners_of(self, server: Server) -> List<Server> {
  Server.all.filter(other => partners.has((server, other)) or partners.has((other, server)))
}

pub fn World.new() -> World { World {} }

pub fn World.begin_day(edit self, event: Event) {
  (@day, @freeze_allows_rollbacks, @failing) = (@day + 1, none, none)
  for server in Server.all {
    if event == :silence(server) { continue }
    for package in Package.all {
      version = @running[Int(server)][Int(package)]
      @reports.push(Fact { day: @day, server, package, version })
    }
  }

  match event {
    :nothing | :silence(_) => {}
    :failed_job(server) => @failing = server
    :incident(server) => @incidents.push(Incident { id: "{@day}", server, closed: none })
    :resolution => for edit each in @incidents { each.closed = each.closed else @day }
    :blame(server, package) => {
      @blamed.push(Fact { day: @day, server, package, version: @targets[Int(package)] })
    }
    :revision(package) => @targets[Int(package)] += 1
    :freeze(allows_rollbacks) => @freeze_allows_rollbacks = allows_rollbacks
  }
}

pub fn date(day: Int) -> Text { "2026-03-{day.zero_pad(2)}" }

pub fn World.today(self) -> Text { date(@day) }

pub fn World.site_json(self) -> Text {
  freeze = if @freeze_allows_rollbacks is some(allows) {
    """
      \{"name": "vote", "first_night": "{@today()}", "last_night": "{@today()}",
      "allows_rollbacks": {allows}}
      """
  } else {
    ""
  }

  """
    \{"groups": [\{"name": "test", "wait_days": {wait_days[0]}, "servers": ["t1", "t2"]},
    \{"name": "internal", "wait_days": {wait_days[1]}, "servers": ["i1"]},
    \{"name": "residents", "wait_days": {wait_days[2]}, "servers": ["r1", "r2"]}],
    "backups": [["t2", "i1"], ["r1", "r2"]], "freezes": [{freeze}],
    "patches": [\{"package": "ssl", "version": "{@targets[0]}"},
    \{"package": "db", "version": "{@targets[1]}", "servers": ["t1", "r1", "r2"]}]}
    """
}

// Has just today's reports, so that the program has to remember the rest.
pub fn World.installed_csv(self) -> Text {
  rows = @reports
    .filter(each => each.day == @day)
    .map(each => "{@today()},{each.server.name},{each.package.name},{each.version}\n")
  "date,server,package,version\n" + rows.join("")
}

pub fn World.incidents_csv(self) -> Text {
  var text = "id,server,status,closed,package,version\n"
  for each in @incidents {
    status = if each.closed is some(day) { "resolved,{date(day)}" } else { "open," }
    text.add("{each.id},{each.server.name},{status},,\n")
  }

  for each in @blamed.filter(fact => fact.day == @day) {
    text.add("b{@day},{each.server.name},caused_by_patch,,{each.package.name},{each.version}\n")
  }

  text
}

// Does a job of tonight's list, which leaves the server with the version `outcome`.
pub fn World.carry_out(edit self, task: Task, outcome: Int) {
  @listed.push((@day, task))
  if @failing != task.server { @running[Int(task.server)][Int(task.package)] = outcome }
}
