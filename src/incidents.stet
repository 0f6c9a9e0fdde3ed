// Reads incidents.csv, which has a row for each incident with its latest status.
part incident_rules

import csv
import time { Date }
import ./memory { Blame, Memory, Trouble, Withdrawals }
import ./memory_rules
import ./reports
import ./site { Invalid, Name, Site }

type Status = open | resolved | unrelated | caused_by_patch

// `closed` is only used if it was resolved. The package and version are what caused it.
data Row { id: Name, server: Name, status: Status, closed: Date?, package: Name?, version: Name? }

Row is csv.Csv

pub type Incidents { rows: List<Row> }
  claim every i, row in @rows {
    every other in @rows[..i] { other.id != row.id or other.server != row.server }
  }

pub fn parse(text: Str) -> Incidents fails Invalid {
  var rows = List<Row>(), seen = Set<(Text, Text)>()
  reports.each_row<Row>(text, (row, line) => {
    invariant every each in rows { seen.has((each.id, each.server)) }

    if seen.has((row.id, row.server)) {
      fail Invalid { message: "line {line}: {row.id} is listed twice for {row.server}" }
    }

    seen.add((row.id, row.server))
    rows.push(row)
  })

  Incidents { rows }
}

pub fn Incidents.blamed_packages(self) -> List<Text> {
  claim every package: Text {
    result.has(package)
      == any row in @rows { row.status is :caused_by_patch and row.package == package }
  }

  @rows.filter(row => row.status is :caused_by_patch).filter_map(row => row.package)
}

// Returns the row's incident as the memory keeps it, or none if that's to be forgotten.
fn Row.trouble(self) -> Trouble? {
  match @status {
    :open => :open
    :resolved => :resolved(try @closed)
    :unrelated | :caused_by_patch => none
  }
}

fn Row.blame(self) -> Blame? {
  if @status is not :caused_by_patch { return none }
  Blame { package: try @package, version: try @version, incident: @id, server: @server }
}

// A row replaces what was known of that incident on that server. One that has dropped out of the
// file is remembered as it was, so a cut-off export can't end a hold.
pub fn Incidents.take_in(self, site: Site, today: Date, edit memory: Memory) fails Invalid {
  claim succeeds == are_acceptable(@rows, site, old memory, today)
  claim if fails { identical(memory, old memory) }
  claim memory_rules.keeps(old memory, memory)
  claim identical(memory.servers, old memory.servers)
  claim if succeeds { @account_for(old memory, memory) }
  claim if succeeds { memory_rules.tracks_open_mornings(old memory, memory, today) }
  claim if succeeds {
    every row in @rows { not row.lets_blamed_version_go(memory) }
  }

  claim if succeeds {
    every blame in memory.blames {
      memory_rules.is_withdrawn(old memory, blame.package, blame.version)
        or memory_rules.is_credibly_blamed(site, memory, blame.package, blame.version)
    }
  }

  check(@rows, site, memory, today)
  for at, row in @rows {
    invariant account_for(@rows[..at], old memory, memory)
    invariant every server: Text, id: Text {
      memory_rules.trouble(memory, server, id) is none
        or memory_rules.last_open(memory, server, id)
          == memory_rules.last_open(old memory, server, id)
    }

    if row.blame() is some(blame) { memory.note_blame(blame) }
    match row.trouble() {
      some(trouble) => memory.note_incident(row.server, row.id, trouble)
      none => memory.forget_incident(row.server, row.id)
    }
  }

  memory.note_open_morning(today)
  proof blames_are_credible(@rows, site, old memory, memory, today)
}

// Each row is judged by itself first, and then by all that the file would leave withdrawn.
fn check(rows: [Row], site: Site, memory: Memory, today: Date) fails Invalid {
  claim succeeds == are_acceptable(rows, site, memory, today)

  servers = site.servers()
  var withdrawals = memory.withdrawals()
  new_blames = rows.filter_map(row => row.blame()).filter(blame => not withdrawals.has(blame.key()))
  prove are_the_new_blames(new_blames, rows, memory)
  for at, row in rows {
    invariant every done in rows[..at] { done.is_sound(site, memory, today) }
    invariant has_the_withdrawn(withdrawals, rows[..at], memory)

    row.check_fields(servers, memory, today)
    if row.blame() is some(blame) and not withdrawals.has(blame.key()) {
      row.check_known(blame, site, memory)
      withdrawals[blame.key()] = blame
    }
  }

  for at, row in rows {
    invariant every done in rows[..at] { not done.names_live_version(rows, memory) }

    row.check_resolved(withdrawals)
  }

  proof judging_new_blames_is_enough(new_blames, rows, site, memory, withdrawals)
  check_credible(new_blames, site, memory, withdrawals)
}

fn Row.check_fields(self, servers: Set<Text>, memory: Memory, today: Date) {
  if @status is :unrelated { return }
  if not servers.has(@server) and not memory.servers.has(@server) {
    fail @problem("the server {@server} is unknown")
  }

  if @status is :resolved {
    closed = @closed else fail @problem("it's resolved, so it needs a date in closed")
    if closed > today {
      fail @problem("it's closed on {closed}, which is after {today}")
    }
  }

  if @status is :caused_by_patch and (@package is none or @version is none) {
    fail @problem("a patch caused it, so it needs a package and a version")
  }
}

// A misspelled version would end the hold and withdraw nothing, so it has to be a known one.
fn Row.check_known(self, blame: Blame, site: Site, memory: Memory) {
  Blame { package, version, .. } = blame
  if not site.has_patch(package, version) and not memory.knows(package, version) {
    fail @problem("{package} {version} is neither a patch nor a version that any server has had")
  }
}

// A ticket that's put down to a patch and closed between two runs arrives as a resolved row.
fn Row.check_resolved(self, withdrawals: Withdrawals) {
  (:resolved, some(package), some(version)) = (@status, @package, @version) else return
  if not withdrawals.has((package, version)) {
    fail @problem(
      "it's resolved, but names {package} {version}, which isn't withdrawn: "
        + "mark it caused_by_patch, or empty its package and version"
    )
  }
}

// Blaming the version that a server had before its patch would withdraw the good one for good, and
// end the hold on the bad one.
fn check_credible(new_blames: [Blame], site: Site, memory: Memory, withdrawals: Withdrawals) {
  claim succeeds == have_witnesses(new_blames, site, memory, withdrawals)

  for _, blames in new_blames.group_by(blame => blame.key()) {
    if blames.any(blame => not has_moved_on(blame, site, memory, withdrawals)) { continue }
    Blame { incident, server, package, version } = blames[0]
    patch = memory.version(server, package) else panic("a server that has moved on has reported")
    fail Invalid {
      message: "{incident}: {package} {version} is blamed only on servers that were sent {patch} and "
        + "now report it: correct the version, or add a row for a server that hasn't moved on",
    }
  }
}

// The blame's server was sent the package's patch and now reports it, and that isn't withdrawn.
fn has_moved_on(blame: Blame, site: Site, memory: Memory, withdrawals: Withdrawals) -> Bool {
  found = memory.installation(blame.server, blame.package) else return false
  (package, version) = (blame.package, found.current.version)
  found.was_ever_sent(version)
    and not withdrawals.has((package, version))
    and site.has_patch(package, version)
}

fn Row.problem(self, message: Str) -> Invalid { Invalid { message: "{@id}: {message}" } }
