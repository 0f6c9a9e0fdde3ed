// Terms for the claims on what gets into the memory, and on what has to stay there. Nothing here
// runs, and days are counted by their numbers.
import time { Date }
import ./installation { Installation }
import ./memory { Memory, Trouble }
import ./reports { Report, Scope }
import ./rules
import ./site { Site }
import ./stint { Stint }

// Nothing is forgotten that keeps a withdrawn patch off, a suspected one held or partners apart, or
// that a blame is judged by.
pub spec fn keeps(earlier: Memory, later: Memory) -> Bool {
  (every each in earlier.withdrawals { later.withdrawals.has(each) })
    and (every server: Text, night: Date {
      if rules.was_listed(earlier, server, night) { rules.was_listed(later, server, night) }
    })
    and (every package: Text, version: Text {
      if is_destination(earlier, package, version) { is_destination(later, package, version) }
    })
    and (every server: Text, package: Text, version: Text {
      if rules.was_ever_sent(earlier, server, package, version) {
        rules.was_ever_sent(later, server, package, version)
      }
    })
    and every server: Text, package: Text, version: Text {
      if rules.was_given(earlier, server, package, version) {
        rules.was_given(later, server, package, version)
      }
    }
}

// The same versions were sent to the same servers for this night, so the same places are taken.
pub spec fn have_same_orders(one: Memory, other: Memory, night: Date) -> Bool {
  opaque
  every server: Text, package: Text, version: Text {
    rules.was_sent(one, server, package, version, night)
      == rules.was_sent(other, server, package, version, night)
  }
}

// The report's day counts toward that version's time on that server.
pub spec fn credits(memory: Memory, report: Report) -> Bool {
  rules.installation_of(memory, report.server, report.package) is some(found)
    and found.current.version == report.version
    and found.current.was_reported(report.date.day_number())
}

// The server's newest report, of any package, is from this day or a later one.
pub spec fn was_heard(memory: Memory, server: Str, day: Int) -> Bool {
  memory.servers.get(server) is some(log) and log.last_report.day_number() >= day
}

// The report has had its effect: the server counts as having had that version, and the wait that's
// running is either for that version, or began on a later day.
pub spec fn heeds(memory: Memory, report: Report) -> Bool {
  rules.was_given(memory, report.server, report.package, report.version)
    and rules.installation_of(memory, report.server, report.package) is some(found)
    and agrees(found.current, report.version, report.date.day_number())
}

pub spec fn agrees(stint: Stint, version: Str, day: Int) -> Bool {
  stint.confirmed().day_number() > day
    or (stint.version == version and stint.last_report().day_number() >= day)
}

// A row of the version that counts for a rollback is from this day or a later one.
pub spec fn had_since(found: Installation, version: Str, day: Int) -> Bool {
  (found.current.version == version and found.current.last_report().day_number() >= day)
    or (found.earlier.get(version) is some(last) and last.day_number() >= day)
}

// The same without the newest row, which is the only one that may yet be replaced. A Stint's
// previous report has claims of its own.
pub spec fn settled_since(found: Installation, version: Str, day: Int) -> Bool {
  (found.current.version == version
      and found.current.previous_report() is some(previous)
      and previous.day_number() >= day)
    or (found.earlier.get(version) is some(last) and last.day_number() >= day)
}

// A row of that server, package and version counts, from the report's date or a later one.
pub spec fn has_seen(memory: Memory, report: Report) -> Bool {
  rules.installation_of(memory, report.server, report.package) is some(found)
    and had_since(found, report.version, report.date.day_number())
}

pub spec fn has_settled(memory: Memory, report: Report) -> Bool {
  rules.installation_of(memory, report.server, report.package) is some(found)
    and settled_since(found, report.version, report.date.day_number())
}

// The day of the newest row for the report's server and package.
pub spec fn newest_day(memory: Memory, report: Report) -> Int {
  found = rules.installation_of(memory, report.server, report.package) else return Int.min_value()
  found.current.last_report().day_number()
}

// They're of the same package on the same server.
pub spec fn is_same_installation(row: Report, report: Report) -> Bool {
  row.server == report.server and row.package == report.package
}

// It's a report of the same server, package and version, and isn't older.
pub spec fn implies(newer: Report, report: Report) -> Bool {
  is_same_installation(newer, report)
    and newer.version == report.version
    and newer.date.day_number() >= report.date.day_number()
}

// What counts for a rollback is these rows and what counted before, except that a row for the day
// of the newest one replaces it. All but the row that's then the newest count for good.
pub spec fn dates_versions(rows: [Report], earlier: Memory, later: Memory, report: Report) -> Bool {
  opaque
  before = newest_day(earlier, report)
  after = newest_day(later, report)
  stands = has_seen(earlier, report) and not any row in rows {
    is_same_installation(row, report) and row.date.day_number() == before
  }

  has_seen(later, report)
      == (has_settled(earlier, report) or stands or any row in rows { implies(row, report) })
    and has_settled(later, report)
      == (has_settled(earlier, report)
        or (stands and before < after)
        or any row in rows { implies(row, report) and row.date.day_number() < after })
    and after >= before
    and (every row in rows {
      if is_same_installation(row, report) { row.date.day_number() <= after }
    })
    and (after == before or any row in rows {
      is_same_installation(row, report) and row.date.day_number() == after
    })
}

// Rows may be taken in one by one, oldest first.
pub proof fn one_more_row(
  rows: [Report],
  row: Report,
  first: Memory,
  second: Memory,
  third: Memory,
  report: Report,
) {
  require dates_versions(rows, first, second, report), dates_versions([row], second, third, report)
  require every done in rows {
    if is_same_installation(done, row) { done.date.day_number() < row.date.day_number() }
  }

  claim dates_versions(rows + [row], first, third, report)
}

// Neither the order of the rows nor their repeats matter.
pub proof fn same_rows(
  one: [Report],
  other: [Report],
  earlier: Memory,
  later: Memory,
  report: Report,
) {
  require dates_versions(one, earlier, later, report)
  require every row in one { other.has(row) }
  require every row in other { one.has(row) }
  claim dates_versions(other, earlier, later, report)
}

pub spec fn trouble(memory: Memory, server: Str, incident: Str) -> Trouble? {
  logs = memory.incidents.get(server) else return none
  logs.get(incident)?.trouble
}

pub spec fn last_open(memory: Memory, server: Str, incident: Str) -> Date? {
  logs = memory.incidents.get(server) else return none
  log = logs.get(incident) else return none
  log.last_open
}

// Today is a morning of each incident that's open, whether or not it has a row. An incident's last
// morning never goes back, and is kept for as long as the incident is.
pub spec fn tracks_open_mornings(earlier: Memory, later: Memory, today: Date) -> Bool {
  every server: Text, id: Text {
    known = last_open(earlier, server, id)
    match trouble(later, server, id) {
      some(:open) => last_open(later, server, id)
        == if known is some(morning) and morning > today { morning } else { today }
      some(:resolved(_)) => last_open(later, server, id) == known
      none => true
    }
  }
}

// The memory has come across the version, so a blame of it isn't a misspelling.
pub spec fn knows(memory: Memory, package: Str, version: Str) -> Bool {
  is_destination(memory, package, version)
    or any server, _ in memory.servers { rules.was_given(memory, server, package, version) }
}

pub spec fn is_destination(memory: Memory, package: Str, version: Str) -> Bool {
  memory.destinations.get(package) is some(versions) and versions.has(version)
}

// The server was sent the package's patch and reported it last, and that patch isn't withdrawn.
pub spec fn has_moved_on(site: Site, memory: Memory, server: Str, package: Str) -> Bool {
  any patch in site.patches {
    patch.package == package
      and rules.was_ever_sent(memory, server, package, patch.version)
      and rules.runs(memory, server, package, patch.version)
      and not rules.is_withdrawn(memory, package, patch.version)
  }
}

// The version is blamed on a server that hasn't moved on.
pub spec fn is_credibly_blamed(site: Site, memory: Memory, package: Str, version: Str) -> Bool {
  any each in memory.withdrawals {
    each.package == package
      and each.version == version
      and not has_moved_on(site, memory, each.server, package)
  }
}

// The scope has the site's servers, and each package that's a patch, has a withdrawn version or is
// being followed already.
pub spec fn is_wide_enough(scope: Scope, site: Site, memory: Memory) -> Bool {
  (every group in site.groups {
    every server in group.servers { scope.servers.has(server) }
  })
    and (every patch in site.patches { scope.packages.has(patch.package) })
    and (every each in memory.withdrawals { scope.packages.has(each.package) })
    and every _, log in memory.servers {
      every package, _ in log.packages { scope.packages.has(package) }
    }
}

// They have the same reports, incidents and withdrawals.
pub spec fn have_same_facts(one: Memory, other: Memory) -> Bool {
  identical(one.incidents, other.incidents)
    and identical(one.withdrawals, other.withdrawals)
    and (every server: Text, day: Int {
      was_heard(one, server, day) == was_heard(other, server, day)
    })
    and every server: Text, package: Text {
      rules.installation_of(one, server, package)?.current
          == rules.installation_of(other, server, package)?.current
        and identical(
          rules.installation_of(one, server, package)?.earlier,
          rules.installation_of(other, server, package)?.earlier,
        )
    }
}
