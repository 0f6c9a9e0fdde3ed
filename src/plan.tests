import ./fixtures { blame, election, march, portals, report, ssl, town }
import ./site { Group, Name, ServerCount, Window }

// Returns the servers on the work list, as in "t1 t2".
fn listed(decisions: [Decision]) -> Text {
  decisions.filter(each => each.hold is none).map(each => each.job.server).join(" ")
}

fn hold_on(decisions: [Decision], server: Str) -> Reason? {
  decision = decisions.first_where(each => each.job.server == server) else panic("it has a job")
  decision.hold
}

// On March 3, the test group has finished with version 2 and the others have version 1.
fn tested() -> Memory {
  var memory = Memory()
  report(edit memory, "t1 t2", "2", [1, 2, 3])
  report(edit memory, "i1 r1 r2", "1", [3])
  memory
}

test "a new patch goes to the first group, and the others are held" {
  var memory = Memory()
  report(edit memory, "t1 t2 i1 r1 r2", "1", [1])
  decisions = decide(town(), memory, march(1))
  expect listed(decisions) == "t1 t2"
  expect hold_on(decisions, each("i1", "r1", "r2")) == :earlier_group("test")
}

test "a patch advances by one group when the wait is over" {
  decisions = decide(town(), tested(), march(3))
  expect listed(decisions) == "i1"
  expect hold_on(decisions, "r1") == :earlier_group("internal")
}

test "a server is listed until it confirms the patch, on each day that it reports" {
  var memory = tested()
  expect hold_on(decide(town(), memory, march(4)), "i1") == :no_report
  report(edit memory, "i1", "1", [5])
  expect listed(decide(town(), memory, march(5))) == "i1"
  report(edit memory, "i1", "2", [6])
  expect listed(decide(town(), memory, march(6))) == ""
}

test "a server that has never reported is held" {
  expect hold_on(decide(town(), Memory(), march(1)), "t1") == :no_report
}

test "a revised patch goes back to the first group" {
  decisions = decide(Site { ..town(), patches: [ssl("2.1")] }, tested(), march(3))
  expect listed(decisions) == "t1 t2"
  expect hold_on(decisions, "i1") == :earlier_group("test")
}

test "a freeze includes its first and last nights" {
  (first, last, is_frozen) =
    each((1, 2, false), (1, 3, true), (3, 3, true), (3, 9, true), (4, 9, false))
  freeze = election(first, last)
  hold = hold_on(decide(Site { ..town(), freezes: [freeze] }, tested(), march(3)), "i1")
  expect hold == if is_frozen { some(Reason.frozen(freeze)) } else { none }
}

test "a freeze of some groups lets the others go on" {
  (group, expected) = each(("residents", "i1"), ("internal", ""))
  freeze = Freeze { ..election(1, 9), groups: Set.of([group]) }
  expect listed(decide(Site { ..town(), freezes: [freeze] }, tested(), march(3))) == expected
}

// On March 3, only the residents' servers still have version 1.
fn nearly_done() -> Memory {
  var memory = Memory()
  report(edit memory, "t1 t2 i1", "2", [1, 2, 3])
  report(edit memory, "r1 r2", "1", [3])
  memory
}

fn paired() -> Site { Site { ..town(), backups: [["r1", "r2"]] } }

test "partners take turns, even if an installation keeps failing" {
  var memory = nearly_done()
  expect hold_on(decide(paired(), memory, march(3)), "r2") == :partner_listed("r1")
  for (day, expected) in [(3, "r1"), (3, "r1"), (4, "r2"), (4, "r2"), (5, "r1")] {
    report(edit memory, "r1 r2", "1", [day])
    decisions = decide(paired(), memory, march(day))
    expect listed(decisions) == expected
    remember(edit memory, decisions, march(day))
  }
}

test "partners are kept apart across groups and patches" {
  var memory = tested()
  for server in ["t1", "t2"] { memory.observe(server, "db", "4", march(3)) }
  db = Patch { package: "db", version: "5", servers: Set.of(["t1", "t2"]) }
  decisions =
    decide(Site { ..town(), patches: [ssl("2"), db], backups: [["t1", "i1"]] }, memory, march(3))
  expect listed(decisions) == "i1 t2" and hold_on(decisions, "t1") == :partner_listed("i1")
}

test "a server waits while its partner is silent" {
  var memory = nearly_done()
  report(edit memory, "r2", "1", [4])
  expect hold_on(decide(paired(), memory, march(4)), "r2") == :partner_unwell("r1", :silent)
}

test "an open incident on a server that has the patch holds it everywhere" {
  var memory = nearly_done()
  server = each("t1", "r1")
  report(edit memory, "r1", "2", [3])
  memory.note_incident(server, "A", :open)
  expect hold_on(decide(town(), memory, march(3)), "r2")
    == :suspected(Suspicion { incident: "A", server })
}

test "an open incident holds a patch if its server was sent it and fell silent, or was put back" {
  var memory = nearly_done()
  if each(true, false) {
    remember(edit memory, decide(paired(), memory, march(3)), march(3))
  } else {
    report(edit memory, "r1", "2", [3])
    report(edit memory, "r1", "1", [4])
  }

  report(edit memory, "r2", "1", [4])
  memory.note_incident("r1", "A", :open)
  expect hold_on(decide(town(), memory, march(4)), "r2") is :suspected(_)
}

test "an open incident holds a patch even if its server's report of that patch came late" {
  var memory = nearly_done()
  report(edit memory, "r1", "2", [2])
  memory.note_incident("r1", "A", :open)
  expect hold_on(decide(town(), memory, march(3)), "r2") is :suspected(_)
}

test "an open incident on a server without the patch holds just that server and its partner" {
  var memory = nearly_done()
  memory.note_incident("r1", "A", :open)
  decisions = decide(town(), memory, march(3))
  expect listed(decisions) == "r2" and hold_on(decisions, "r1") == :incident("A")
  expect hold_on(decide(paired(), memory, march(3)), "r2") == :partner_unwell("r1", :incident("A"))
}

test "a withdrawn patch comes off each server that has it, once" {
  var memory = nearly_done()
  blame(edit memory, "t1")
  blame(edit memory, "i1")
  decisions = decide(town(), memory, march(3))
  expect listed(decisions) == "t1 t2 i1" and decisions.all(each => each.job.action is :roll_back)
}

test "a withdrawn patch comes off a server that was sent it, until that server reports otherwise" {
  var memory = tested()
  remember(edit memory, decide(town(), memory, march(3)), march(3))
  blame(edit memory, "i1")
  report(edit memory, "t1 t2", "1", [4])
  expect listed(decide(town(), memory, march(4))) == "i1"
  report(edit memory, "i1", "1", [4])
  expect listed(decide(town(), memory, march(4))) == ""
}

test "a rollback waits for every freeze that doesn't allow it" {
  var memory = tested()
  blame(edit memory, "t1")
  lenient = Freeze { ..election(1, 9), allows_rollbacks: true }
  expect listed(decide(Site { ..town(), freezes: [lenient] }, memory, march(3))) == "t1 t2"
  both = Site { ..town(), freezes: [lenient, election(3, 4)] }
  expect hold_on(decide(both, memory, march(3)), "t1") == :frozen(election(3, 4))
}

test "the broken partner is rolled back first, and if both are broken, one of them is" {
  site = Site { ..town(), backups: [["t1", "t2"]] }
  var memory = tested()
  blame(edit memory, "t2")
  decisions = decide(site, memory, march(3))
  expect listed(decisions) == "t2"
    and hold_on(decisions, "t1") == :partner_unwell("t2", :incident("A"))

  blame(edit memory, "t1")
  expect listed(decide(site, memory, march(3))) == "t1"
}

test "the broken partner is rolled back first, even if the other's report is missing" {
  var memory = tested()
  blame(edit memory, "t2")
  report(edit memory, each("t2", ""), "2", [4])
  decisions = decide(Site { ..town(), backups: [["t1", "t2"]] }, memory, march(4))
  expect listed(decisions) == "t2"
    and hold_on(decisions, "t1") == :partner_unwell("t2", :incident("A"))
}

test "a silent server's rollback waits for an incident on its partner, until it has one too" {
  site = Site { ..town(), backups: [["t1", "i1"]] }
  var memory = tested()
  blame(edit memory, "t2")
  expect listed(decide(site, memory, march(4))) == "t1 t2"

  memory.note_incident("i1", "B", :open)
  expect hold_on(decide(site, memory, march(4)), "t1") == :partner_unwell("i1", :incident("B"))

  memory.note_incident("t1", "C", :open)
  expect listed(decide(site, memory, march(4))) == "t1 t2"
}

test "a rollback goes before its partner's installation, even out of turn" {
  var memory = Memory()
  report(edit memory, "t1", "1", [3])
  report(edit memory, "t2", "2", [3])
  memory.note_listed("t2", march(2))
  blame(edit memory, "i1")
  site = Site {
    ..town(),
    patches: [Patch { ..ssl("3"), servers: Set.of(["t1"]) }],
    backups: [["t1", "t2"]],
  }

  expect listed(decide(site, memory, march(3))) == "t2"
}

test "an emergency fix that was installed by hand isn't undone, unless the patch says so" {
  var memory = tested()
  report(edit memory, "i1", "10", [3])
  expect hold_on(decide(town(), memory, march(3)), "i1") == :has_newer("10")
  downgrade = Patch { ..ssl("2"), allows_downgrade: true }
  expect listed(decide(Site { ..town(), patches: [downgrade] }, memory, march(3))) == "i1"
}

test "a server waits for every other member of its cluster" {
  cluster = Site { ..town(), backups: [["r1", "r2", "i1"]] }
  var memory = nearly_done()
  report(edit memory, "r1 r2", "1", [4])
  expect hold_on(decide(cluster, memory, march(4)), "r1") == :partner_unwell("i1", :silent)

  report(edit memory, "i1", "2", [4])
  expect listed(decide(cluster, memory, march(4))) == "r1"

  memory.observe("i1", "db", "5", march(4))
  memory.note_blame(Blame { package: "db", version: "5", incident: "A", server: "i1" })
  expect hold_on(decide(cluster, memory, march(4)), "r1") == :partner_unwell("i1", :incident("A"))
}

test "a report of another package doesn't stand in for today's report of this one" {
  var memory = tested()
  memory.observe("i1", "db", "4", march(4))
  expect hold_on(decide(town(), memory, march(4)), "i1") == :no_report
}

test "an installation waits for a night of its window, and holds the later groups" {
  window = Window { ..portals("wed"), groups: ["internal"] }
  site = Site { ..town(), windows: [window] }
  var memory = tested()
  decisions = decide(site, memory, march(3))
  expect listed(decisions) == ""
  expect hold_on(decisions, "i1") == :outside_window("portals", march(4))
  expect hold_on(decisions, "r1") == :earlier_group("internal")

  report(edit memory, "i1", "1", [4])
  expect listed(decide(site, memory, march(4))) == "i1"
}

test "a window lifts no hold, and gives way to every reason but a listed partner" {
  site = Site { ..paired(), windows: [portals(each("tue", "wed"))] }
  var memory = nearly_done()
  frozen = Site { ..site, freezes: [election(3, 3)] }
  expect hold_on(decide(frozen, memory, march(3)), "r1") == :frozen(election(3, 3))

  memory.note_incident("r2", "A", :open)
  expect hold_on(decide(site, memory, march(3)), "r1") == :partner_unwell("r2", :incident("A"))
}

test "a server that's outside its window doesn't keep its partner off the list" {
  (closed, other) = each(("r1", "r2"), ("r2", "r1"))
  site = Site { ..paired(), windows: [Window { name: "own", servers: [closed], nights: ["sat"] }] }
  decisions = decide(site, nearly_done(), march(3))
  expect listed(decisions) == other
    and hold_on(decisions, closed) == :outside_window("own", march(7))
}

test "a rollback ignores the window, and is listed in place of a revision that's outside it" {
  var memory = Memory()
  report(edit memory, "t1 t2 i1", "3", [1, 2, 3])
  report(edit memory, "r1", "2", [3])
  blame(edit memory, "t1")
  (night, action) = each(("tue", Action.install), ("wed", Action.roll_back))
  site = Site { ..town(), patches: [ssl("3")], windows: [portals(night)] }
  work = decide(site, memory, march(3)).filter(each => each.hold is none)
  expect work.map(each => (each.job.server, each.job.action)) == [("r1", action)]
}

// On March 3, all five servers are in one group, and need the patch.
fn flat() -> Site {
  Site { ..town(), groups: [Group { name: "residents", wait_days: 1, servers: everyone }] }
}

const everyone: List<Name> = ["t1", "t2", "i1", "r1", "r2"]

fn unpatched() -> Memory {
  var memory = Memory()
  report(edit memory, "t1 t2 i1 r1 r2", "1", [3])
  memory
}

test "one server of a cluster is chosen" {
  cluster = Site { ..flat(), backups: [["t2", "r1", "r2"]] }
  var memory = unpatched()
  expect listed(decide(cluster, memory, march(3))) == "t1 t2 i1"
  memory.note_listed("r2", march(3))
  expect listed(decide(cluster, memory, march(3))) == "t1 i1 r2"
}

test "two servers with a partner in common may share a night" {
  chain = Site { ..flat(), backups: [["t1", "t2"], ["t2", "i1"]] }
  expect listed(decide(chain, unpatched(), march(3))) == "t1 i1 r1 r2"
}

fn limited(max_servers: ServerCount) -> Site {
  Site { ..flat(), windows: [Window { ..portals("tue wed thu"), max_servers }] }
}

const full = Reason.window_full("portals", march(4))

// Decides and remembers, and returns the servers on the work list.
fn run(site: Site, edit memory: Memory, day: Int) -> Text {
  decisions = decide(site, memory, march(day))
  remember(edit memory, decisions, march(day))
  listed(decisions)
}

test "the places go round, even if the installations keep failing" {
  var memory = unpatched()
  expect hold_on(decide(limited(2), memory, march(3)), each("i1", "r1", "r2")) == full
  for (day, expected) in [(3, "t1 t2"), (3, "t1 t2"), (4, "i1 r1"), (5, "t1 r2")] {
    report(edit memory, "t1 t2 i1 r1 r2", "1", [day])
    expect run(limited(2), edit memory, day) == expected
  }
}

test "a server takes one place for all its patches, and a held one takes none" {
  var memory = unpatched()
  for server in everyone { memory.observe(server, "db", "4", march(3)) }
  memory.note_incident("t1", "A", :open)
  site = Site { ..limited(2), patches: [ssl("2"), Patch { package: "db", version: "5" }] }
  expect listed(decide(site, memory, march(3))) == "t2 i1 t2 i1"
}

test "a server without a place lets its partner be listed, and is then held for that partner" {
  own = Window { name: "own", servers: ["r2"], nights: ["tue"] }
  site = Site { ..limited(1), backups: [["t2", "r2"]], windows: limited(1).windows + [own] }
  decisions = decide(site, unpatched(), march(3))
  expect listed(decisions) == "t1 r2"
  expect hold_on(decisions, "t2") == :partner_listed("r2") and hold_on(decisions, "i1") == full
}

test "a place is kept for the day, even if its job is dropped or the limit lowered" {
  var memory = unpatched()
  expect run(limited(2), edit memory, 3) == "t1 t2"
  expect run(limited(1), edit memory, 3) == "t1 t2"
  report(edit memory, "t1", "2", [3])
  expect run(limited(2), edit memory, 3) == "t2"
  expect run(limited(3), edit memory, 3) == "t2 i1"

  for server in everyone { memory.observe(server, "db", "4", march(3)) }
  other = Site { ..limited(3), patches: [Patch { package: "db", version: "5" }] }
  expect run(other, edit memory, 3) == "t1 t2 i1"
}

test "a place counts for the window that the server has now, and doesn't open that window" {
  var memory = unpatched()
  expect run(limited(1), edit memory, 3) == "t1"
  (night, expected) = each(("tue", "t1 t2"), ("wed", "t2"))
  own = Window { name: "own", servers: ["t1", "r2"], nights: [night], max_servers: 1 }
  expect run(Site { ..flat(), windows: limited(1).windows + [own] }, edit memory, 3) == expected
}

test "an installation that was sent before there were windows has its place" {
  var memory = Memory()
  report(edit memory, "r1", "1", [3])
  expect run(flat(), edit memory, 3) == "r1"
  report(edit memory, "t1 t2", "1", [3])
  expect run(limited(2), edit memory, 3) == "t1 r1"
}

test "a rollback takes no place, but puts its server first in line for one" {
  var memory = unpatched()
  for server in ["r1", "r2"] { memory.observe(server, "db", "5", march(3)) }
  memory.note_blame(Blame { package: "db", version: "5", incident: "A", server: "r1" })
  expect run(Site { ..limited(1), patches: [] }, edit memory, 3) == "r1 r2"

  work = decide(limited(1), memory, march(3)).filter(each => each.hold is none)
  expect work.map(each => "{each.job.server} {each.job.action.name}")
    == ["r1 roll_back", "r2 roll_back", "r1 install"]
}
