// What the command remembers from one morning to the next.
//
// An *order* is an installation on a saved work list: it sends one server a version on one night. A
// rollback isn't an order. The lists leave four kinds of record, each for its own rules:
// - `Installation.sent` has an order's version and night, until a report from a later day shows
//   that version. It says who has a place tonight, and who may have a version that it hasn't
//   reported.
// - `Installation.delivered` has just the version from then on. With `sent`, it tells a server that
//   has moved on from one that was patched by hand.
// - `Memory.destinations` has each version that a job went to, a rollback's too, but not the
//   server. It only makes a version known, so that it may be blamed.
// - `Memory.nights` has the servers that had a job of either kind, so that partners take turns.
import json { Json }
import time { Date }
import ./installation { Installation }
import ./memory_rules
import ./report_rules
import ./reports { Report }

pub data ServerLog { last_report: Date, packages: Map<Text, Installation> = Map() }

// An order is kept until a report from a later day, and from then on no run can plan for its night.
pub fn ServerLog.was_sent_any(self, night: Date) -> Bool {
  claim result == any package: Text, version: Text {
    @packages.get(package) is some(found) and found.sent.get(version) == night
  }

  @packages.any((_, installation) => installation.sent.any((_, last) => last == night))
}

pub type Trouble = open | resolved(Date)

// One incident on one server. `last_open` is the latest morning on which a run had it open.
pub data IncidentLog { trouble: Trouble, last_open: Date? = none }

fn IncidentLog.after_morning(self, today: Date) -> IncidentLog {
  if @trouble is not :open { return self }
  IncidentLog { ..self, last_open: max(@last_open else today, today) }
}

// Returns the day from which the wait starts again, or none while the incident is open.
fn IncidentLog.ended(self) -> Date? {
  :resolved(closed) = @trouble else return none
  if @last_open is some(morning) and morning > closed { return morning }
  closed
}

// An incident on one server that was put down to a version. A version is *withdrawn*, for good,
// once it has a blame, and it may have thousands.
pub data Blame { package: Text, version: Text, incident: Text, server: Text }

pub fn Blame.key(self) -> (Text, Text) { (@package, @version) }

// The first blame of each withdrawn package and version, in the order that they were withdrawn.
pub type Withdrawals = Map<(Text, Text), Blame>

pub type Memory {
  pub readonly servers: Map<Text, ServerLog> = Map(),
  pub readonly incidents: Map<Text, Map<Text, IncidentLog>> = Map(),  // by server, and then by id
  pub readonly destinations: Map<Text, Set<Text>> = Map(),            // versions, by package
  pub readonly blames: List<Blame> = [],
  pub readonly nights: Map<Date, Set<Text>> = Map(),  // the servers on any list for each night
}
  // No blame, no night's list and no version that a server was given is ever forgotten.
  claim every method { memory_rules.keeps(old self, self) }

pub Memory is Json {
  is_saved = true
  version = 2
  blames as "withdrawals"

  // An open incident was open on the day of the newest report, if not later.
  fn upgrade(take old: MemoryV1) -> Memory {
    morning = old.servers.map((_, log) => log.last_report).max()
    var incidents = Map<Text, Map<Text, IncidentLog>>()
    for server, troubles in old.incidents {
      edit logs = incidents.get_or_insert(server, Map())
      for id, trouble in troubles {
        last_open = if trouble is :open { morning } else { none }
        logs[id] = IncidentLog { trouble, last_open }
      }
    }

    Memory { servers: old.servers, incidents, blames: old.withdrawals, nights: old.nights }
  }
}

// The layout that didn't keep the mornings on which an incident was open.
data MemoryV1 {
  servers: Map<Text, ServerLog> = Map(),
  incidents: Map<Text, Map<Text, Trouble>> = Map(),
  withdrawals: List<Blame> = [],
  nights: Map<Date, Set<Text>> = Map(),
}

pub MemoryV1 is Json

pub fn Memory.new() -> Memory { Memory {} }

pub fn Memory.installation(self, server: Str, package: Str) -> read Installation? {
  (try @servers.get(server)).packages.get(package)
}

pub fn Memory.version(self, server: Str, package: Str) -> Str? {
  (try @installation(server, package)).current.version
}

pub fn Memory.has_reported(self, server: Str, today: Date) -> Bool {
  @servers.get(server) is some(log) and log.last_report == today
}

pub fn Memory.latest_report(self) -> Date? { @servers.map((_, log) => log.last_report).max() }

// Returns the packages to go on following, even once they've left site.json and incidents.csv.
pub fn Memory.packages(self) -> Set<Text> {
  claim every each in @blames { result.has(each.package) }
  claim every _, log in @servers {
    every package, _ in log.packages { result.has(package) }
  }

  var packages = Set.of(@blames.map(each => each.package))
  for _, log in @servers {
    for package, _ in log.packages { packages.add(package) }
  }

  packages
}

// Notes that the server was up, whatever it reported.
pub fn Memory.hear_from(edit self, server: Str, date: Date) {
  claim every other: Text, day: Int {
    memory_rules.was_heard(self, other, day)
      == (memory_rules.was_heard(old self, other, day)
        or (other == server and day <= date.day_number()))
  }

  claim every other: Text, package: Text {
    identical(
      memory_rules.installation_of(self, other, package),
      memory_rules.installation_of(old self, other, package),
    )
  }

  edit log = @servers.get_or_insert(server, ServerLog { last_report: date })
  if date > log.last_report { log.last_report = date }
}

pub fn Memory.observe(edit self, server: Str, package: Str, version: Str, date: Date) {
  // Only this day is credited, and only to this server, package and version.
  claim every other: Report {
    if report_rules.credits(self, other) and not report_rules.credits(old self, other) {
      other == Report { date, server, package, version }
    }
  }

  claim every other: Report {
    report_rules.dates_versions([Report { date, server, package, version }], old self, self, other)
  }

  // The report is heeded, and outranks only a report of another version for the same day.
  claim report_rules.heeds(self, Report { date, server, package, version })
  claim every other: Report {
    if report_rules.heeds(old self, other) and not report_rules.heeds(self, other) {
      other.version != version and other == Report { date, server, package, version: other.version }
    }
  }

  claim every other: Text, day: Int {
    memory_rules.was_heard(self, other, day)
      == (memory_rules.was_heard(old self, other, day)
        or (other == server and day <= date.day_number()))
  }

  claim every night: Date {
    if date <= night { memory_rules.have_same_orders(old self, self, night) }
  }

  @hear_from(server, date)
  edit log = @servers[server]
  log.packages.get_or_insert_by(package, () => Installation(version, date)).observe(version, date)

  prove every other: Text, other_package: Text {
    (other == server and other_package == package)
      or identical(
        memory_rules.installation_of(self, other, other_package),
        memory_rules.installation_of(old self, other, other_package),
      )
  }

  prove every other: Text {
    if memory_rules.was_given(old self, server, package, other) {
      memory_rules.was_given(self, server, package, other)
    }
  }

  prove every other: Report {
    if other.server == server
        and other.package == package
        and report_rules.heeds(old self, other)
        and (other.version == version or other.date != date) {
      report_rules.heeds(self, other)
    }
  } by {
    time.epoch_day_round_trip(other.date)
    time.epoch_day_round_trip(date)
  }
}

pub fn Memory.listed_on(self, night: Date) -> Set<Text> {
  claim every server: Text {
    result.has(server) == memory_rules.was_listed(self, server, night)
  }

  @nights.get(night) else Set()
}

// Returns the night on which each server was last listed, before this one.
pub fn Memory.last_nights(self, before: Date) -> Map<Text, Date> {
  var last = Map<Text, Date>()
  for night in @nights.keys().filter(each => each < before).sorted() {
    for server in @nights[night] { last[server] = night }
  }

  last
}

pub fn Memory.note_listed(edit self, server: Str, night: Date) {
  @nights.get_or_insert(night, Set()).add(server)
}

pub fn Memory.note_sent(edit self, server: Str, package: Str, version: Str, night: Date) {
  claim every other: Text, other_package: Text, other_version: Text {
    memory_rules.was_sent(self, other, other_package, other_version, night)
      == (memory_rules.was_sent(old self, other, other_package, other_version, night)
        or (other == server and other_package == package and other_version == version))
  }

  edit log = @servers.get(server) else panic("a patch is only sent to a server that has reported")
  edit installation = log.packages.get(package)
    else panic("a patch is only sent to a server that has reported its package")
  installation.note_sent(version, night)
}

// A version that takes its server down is never reported, but may have to be blamed.
pub fn Memory.note_destination(edit self, package: Str, version: Str) {
  @destinations.get_or_insert(package, Set()).add(version)
}

// A server has had the version, or a list has sent one to it.
pub fn Memory.knows(self, package: Str, version: Str) -> Bool {
  claim result == memory_rules.knows(self, package, version)

  (@destinations.get(package) is some(versions) and versions.has(version))
    or @servers.any(
      (_, log) => log.packages.get(package) is some(found) and found.was_given(version)
    )
}

pub fn Memory.note_incident(edit self, server: Str, id: Str, trouble: Trouble) {
  claim every other: Text, other_id: Text {
    memory_rules.trouble(self, other, other_id)
      == if other == server and other_id == id {
        some(trouble)
      } else {
        memory_rules.trouble(old self, other, other_id)
      }
  }

  claim every other: Text, other_id: Text {
    memory_rules.last_open(self, other, other_id)
      == memory_rules.last_open(old self, other, other_id)
  }

  edit logs = @incidents.get_or_insert(server, Map())
  logs.get_or_insert(id, IncidentLog { trouble }).trouble = trouble
}

// Notes this morning for each incident that's open. A run for an earlier date takes no morning
// back.
pub fn Memory.note_open_morning(edit self, today: Date) {
  claim every server: Text, id: Text {
    memory_rules.trouble(self, server, id) == memory_rules.trouble(old self, server, id)
  }

  claim memory_rules.tracks_open_mornings(old self, self, today)

  for _, edit logs in @incidents { note_morning(edit logs, today) }
}

fn note_morning(edit logs: Map<Text, IncidentLog>, today: Date) {
  claim every id: Text {
    logs.get(id) == (old logs).get(id).map(log => log.after_morning(today))
  }

  for _, edit log in logs { log = log.after_morning(today) }
}

pub fn Memory.forget_incident(edit self, server: Str, id: Str) {
  claim every other: Text, other_id: Text {
    memory_rules.trouble(self, other, other_id)
      == if other == server and other_id == id {
        none
      } else {
        memory_rules.trouble(old self, other, other_id)
      }
  }

  claim every other: Text, other_id: Text {
    (other == server and other_id == id)
      or memory_rules.last_open(self, other, other_id)
        == memory_rules.last_open(old self, other, other_id)
  }

  if edit @incidents.get(server) is some(logs) { logs.retain((each, _) => each != id) }
}

// Returns the id of an incident that's open on the server.
pub fn Memory.open_incident(self, server: Str) -> Str? {
  claim (result is not none) == memory_rules.has_open_incident(self, server)
  claim if result is some(id) { memory_rules.is_open(self, server, id) }

  for id, log in try @incidents.get(server) {
    if log.trouble is :open { return id }
  }

  none
}

// Returns `start`, or the day on which the server's last resolved incident ended if that's later.
pub fn Memory.calm_since(self, server: Str, start: Date) -> Date {
  claim result >= start
  claim result == start
    or (@incidents.get(server) is some(known) and any _, log in known {
      log.trouble is :resolved(closed) and (closed == result or log.last_open == result)
    })

  claim if @incidents.get(server) is some(known) {
    every _, log in known {
      if log.trouble is :resolved(closed) {
        result >= closed and if log.last_open is some(morning) { result >= morning }
      }
    }
  }

  logs = @incidents.get(server) else return start
  var since = start
  for _, log in logs {
    if log.ended() is some(day) and day > since { since = day }
  }

  since
}

// Returns the id of the incident that has stopped the server's wait for this package, or that last
// started it again.
pub fn Memory.setback(self, server: Str, package: Str) -> Text? {
  if @open_incident(server) is some(id) { return id }
  confirmed = (try @installation(server, package)).current.confirmed()
  since = @calm_since(server, confirmed)
  for id, log in try @incidents.get(server) {
    if log.ended() == since and since > confirmed { return id }
  }

  none
}

pub fn Memory.note_blame(edit self, take blame: Blame) { @blames.push_unique(blame) }

// This walks through every blame, so keep the result for looking many versions up.
pub fn Memory.withdrawals(self) -> Withdrawals {
  claim memory_rules.are_the_withdrawn(self, result)

  var withdrawals = Withdrawals()
  for blame in @blames {
    if not withdrawals.has(blame.key()) { withdrawals[blame.key()] = blame }
  }

  withdrawals
}

pub fn Memory.may_have(self, server: Str, blame: Blame) -> Bool {
  @installation(server, blame.package) is some(found) and found.may_have(blame.version)
}

// Returns an incident for each server on which one is open, or may still have its cause.
pub fn Memory.broken_servers(self) -> Map<Text, Text> {
  claim memory_rules.are_the_broken(self, result)

  var broken = Map<Text, Text>()
  for server, _ in @incidents {
    if @open_incident(server) is some(id) { broken[server] = id }
  }

  for each in @blames {
    if not broken.has(each.server) and @may_have(each.server, each) {
      broken[each.server] = each.incident
    }
  }

  broken
}
