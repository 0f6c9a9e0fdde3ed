// Reads incidents.csv, which has a row for each incident with its latest status.
import csv
import time { Date }
import ./memory { Blame, Memory, Withdrawals }
import ./memory_rules
import ./reports
import ./site { Invalid, Name, Site }

type Status = open | resolved | unrelated | caused_by_patch

// `closed` is only used if it was resolved. The package and version are what caused it.
data Row { id: Name, server: Name, status: Status, closed: Date?, package: Name?, version: Name? }

Row is csv.Csv

pub type Incidents { rows: List<Row> }
  claim every i, row in @rows {
    every other in @rows[..i] { other.id != row.id or other.server != row.server }
  }

spec fn Row.states(self, blame: Blame) -> Bool {
  @status is :caused_by_patch
    and @id == blame.incident
    and @server == blame.server
    and @package == blame.package
    and @version == blame.version
}

spec fn Row.is_in(self, memory: Memory) -> Bool {
  trouble = memory_rules.trouble(memory, @server, @id)
  match @status {
    :open => trouble is some(:open)
    :resolved => trouble is some(:resolved(closed)) and @closed == closed
    :unrelated => trouble is none
    :caused_by_patch => trouble is none and any each in memory.blames { @states(each) }
  }
}

// Each row is in the later memory, and no other incident has changed or version been withdrawn.
spec fn account_for(rows: [Row], earlier: Memory, later: Memory) -> Bool {
  (every row in rows { row.is_in(later) })
    and (every server: Text, id: Text {
      memory_rules.trouble(later, server, id) == memory_rules.trouble(earlier, server, id)
        or any row in rows { row.server == server and row.id == id }
    })
    and every each in later.blames {
      earlier.blames.has(each) or any row in rows { row.states(each) }
    }
}

pub spec fn Incidents.account_for(self, earlier: Memory, later: Memory) -> Bool {
  account_for(@rows, earlier, later)
}

// A row that's closed with a package and a version says that this version did harm.
spec fn Row.lets_blamed_version_go(self, memory: Memory) -> Bool {
  @status is :resolved | :caused_by_patch
    and @package is some(package)
    and @version is some(version)
    and not memory_rules.is_withdrawn(memory, package, version)
}

pub fn parse(text: Str) -> Incidents fails Invalid {
  var rows = List<Row>(), seen = Set<(Text, Text)>()
  reports.each_row<Row>(text, (row, line) => {
    invariant every each in rows { seen.has((each.id, each.server)) }

    if seen.has((row.id, row.server)) {
      fail Invalid { message: "line {line}: {row.id} is listed twice for {row.server}" }
    }

    seen.add((row.id, row.server))
    rows.push(row)
  })

  Incidents { rows }
}

pub fn Incidents.blamed_packages(self) -> List<Text> {
  claim every package: Text {
    result.has(package)
      == any row in @rows { row.status is :caused_by_patch and row.package == package }
  }

  @rows.filter(row => row.status is :caused_by_patch).filter_map(row => row.package)
}

// A row replaces what was known of that incident on that server. One that has dropped out of the
// file is remembered as it was, so a cut-off export can't end a hold.
pub fn Incidents.take_in(self, site: Site, today: Date, edit memory: Memory) fails Invalid {
  claim memory_rules.keeps(old memory, memory)
  claim identical(memory.servers, old memory.servers)
  claim if succeeds { @account_for(old memory, memory) }
  claim if succeeds { memory_rules.tracks_open_mornings(old memory, memory, today) }
  claim if succeeds {
    every row in @rows { not row.lets_blamed_version_go(memory) }
  }

  claim if succeeds {
    every each in memory.blames {
      memory_rules.is_withdrawn(old memory, each.package, each.version)
        or memory_rules.is_credibly_blamed(site, memory, each.package, each.version)
    }
  }

  servers = site.servers()
  was_withdrawn = Set.of(memory.withdrawals().keys())
  for at, row in @rows {
    invariant account_for(@rows[..at], old memory, memory)
    invariant every server: Text, id: Text {
      memory_rules.trouble(memory, server, id) is none
        or memory_rules.last_open(memory, server, id)
          == memory_rules.last_open(old memory, server, id)
    }

    is_known = servers.has(row.server) or memory.servers.has(row.server)
    if not is_known and row.status is not :unrelated {
      fail row.problem("the server {row.server} is unknown")
    }

    match row.status {
      :open => memory.note_incident(row.server, row.id, :open)
      :resolved => {
        closed = row.closed else fail row.problem("it's resolved, so it needs a date in closed")
        if closed > today {
          fail row.problem("it's closed on {closed}, which is after {today}")
        }

        memory.note_incident(row.server, row.id, :resolved(closed))
      }
      :unrelated => memory.forget_incident(row.server, row.id)
      :caused_by_patch => {
        memory.note_blame(row.blame(site, memory))
        memory.forget_incident(row.server, row.id)
      }
    }
  }

  @check_resolved(memory)
  check_blames(site, memory, was_withdrawn)
  memory.note_open_morning(today)
}

// A ticket that's put down to a patch and closed between two runs arrives as a resolved row.
fn Incidents.check_resolved(self, memory: Memory) {
  claim fails == any row in @rows {
    row.status is :resolved and row.lets_blamed_version_go(memory)
  }

  withdrawn = memory.withdrawals()
  for row in @rows {
    (:resolved, some(package), some(version)) = (row.status, row.package, row.version) else continue
    if not withdrawn.has((package, version)) {
      fail row.problem(
        "it's resolved, but names {package} {version}, which isn't withdrawn: "
          + "mark it caused_by_patch, or empty its package and version"
      )
    }
  }
}

// Blaming the version that a server had before its patch would withdraw the good one for good, and
// end the hold on the bad one. The versions in `was_withdrawn` aren't judged again.
fn check_blames(site: Site, memory: Memory, was_withdrawn: Set<(Text, Text)>) {
  claim succeeds == every each in memory.blames {
    was_withdrawn.has((each.package, each.version))
      or memory_rules.is_credibly_blamed(site, memory, each.package, each.version)
  }

  withdrawn = memory.withdrawals()
  var credible = was_withdrawn
  for at, each in memory.blames {
    invariant every package: Text, version: Text {
      credible.has((package, version))
        == (was_withdrawn.has((package, version)) or any done in memory.blames[..at] {
          done.package == package
            and done.version == version
            and not memory_rules.has_moved_on(site, memory, done.server, package)
        })
    }

    key = (each.package, each.version)
    if not credible.has(key) and moved_on_to(site, memory, withdrawn, each) is none {
      credible.add(key)
    }
  }

  for each in memory.blames {
    if not credible.has((each.package, each.version))
        and moved_on_to(site, memory, withdrawn, each) is some(patch) {
      fail Invalid {
        message: "{each.incident}: {each.package} {each.version} is blamed only on servers that "
          + "were sent {patch} and now report it: "
          + "correct the version, or add a row for a server that hasn't moved on",
      }
    }
  }
}

// Returns the version of the package's patch, if the blame's server has moved on to that.
fn moved_on_to(site: Site, memory: Memory, withdrawn: Withdrawals, blame: Blame) -> Text? {
  proved require memory_rules.are_the_withdrawn(memory, withdrawn)
  claim (result is not none) == memory_rules.has_moved_on(site, memory, blame.server, blame.package)

  found = try memory.installation(blame.server, blame.package)
  (package, version) = (blame.package, found.current.version)
  if not found.was_ever_sent(version) or withdrawn.has((package, version)) { return none }
  if site.has_patch(package, version) { version } else { none }
}

// A misspelled version would end the hold and withdraw nothing, so it has to be a known one.
fn Row.blame(self, site: Site, memory: Memory) -> Blame {
  claim succeeds
    == (@package is some(package)
      and @version is some(version)
      and (memory_rules.knows(memory, package, version)
        or memory_rules.is_withdrawn(memory, package, version)
        or any patch in site.patches { patch.package == package and patch.version == version }))

  (some(package), some(version)) = (@package, @version)
    else fail @problem("a patch caused it, so it needs a package and a version")
  is_known = site.has_patch(package, version)
    or memory.blames.any(blame => blame.package == package and blame.version == version)
    or memory.knows(package, version)
  if not is_known {
    fail @problem("{package} {version} is neither a patch nor a version that any server has had")
  }

  Blame { package, version, incident: @id, server: @server }
}

fn Row.problem(self, message: Str) -> Invalid { Invalid { message: "{@id}: {message}" } }
