// The terms for claims about what the rows of installed.csv do to the memory.
import ./installation { Installation }
import ./memory { Memory }
import ./memory_rules { installation_of, was_given }
import ./reports { Report, Scope }
import ./site { Site }
import ./stint { Stint }

// ## Which rows are read

// The scope has the site's servers, and each package that's a patch, has a withdrawn version or is
// being followed already.
pub spec fn is_wide_enough(scope: Scope, site: Site, memory: Memory) -> Bool {
  (every group in site.groups {
    every server in group.servers { scope.servers.has(server) }
  })
    and (every patch in site.patches { scope.packages.has(patch.package) })
    and (every each in memory.blames { scope.packages.has(each.package) })
    and every _, log in memory.servers {
      every package, _ in log.packages { scope.packages.has(package) }
    }
}

// ## What a row does to a wait

// The report's day counts toward that version's time on that server.
pub spec fn credits(memory: Memory, report: Report) -> Bool {
  installation_of(memory, report.server, report.package) is some(found)
    and found.current.version == report.version
    and found.current.was_reported(report.date.day_number())
}

// The report has had its effect: the server counts as having had that version, and the wait that's
// running is either for that version, or began on a later day.
pub spec fn heeds(memory: Memory, report: Report) -> Bool {
  was_given(memory, report.server, report.package, report.version)
    and installation_of(memory, report.server, report.package) is some(found)
    and agrees(found.current, report.version, report.date.day_number())
}

pub spec fn agrees(stint: Stint, version: Str, day: Int) -> Bool {
  stint.confirmed().day_number() > day
    or (stint.version == version and stint.last_report().day_number() >= day)
}

// ## The dates that a rollback goes by

// A row of the version that counts for a rollback is from this day or a later one.
pub spec fn had_since(found: Installation, version: Str, day: Int) -> Bool {
  (found.current.version == version and found.current.last_report().day_number() >= day)
    or (found.earlier.get(version) is some(last) and last.day_number() >= day)
}

// The same without the newest row, which is the only one that may yet be replaced. A Stint's
// previous report has claims of its own.
pub spec fn settled_since(found: Installation, version: Str, day: Int) -> Bool {
  (found.current.version == version
      and found.current.previous_report() is some(previous)
      and previous.day_number() >= day)
    or (found.earlier.get(version) is some(last) and last.day_number() >= day)
}

// A row of that server, package and version counts, from the report's date or a later one.
pub spec fn has_seen(memory: Memory, report: Report) -> Bool {
  installation_of(memory, report.server, report.package) is some(found)
    and had_since(found, report.version, report.date.day_number())
}

pub spec fn has_settled(memory: Memory, report: Report) -> Bool {
  installation_of(memory, report.server, report.package) is some(found)
    and settled_since(found, report.version, report.date.day_number())
}

// The day of the newest row for the report's server and package.
pub spec fn newest_day(memory: Memory, report: Report) -> Int {
  found = installation_of(memory, report.server, report.package) else return Int.min_value()
  found.current.last_report().day_number()
}

// They're of the same package on the same server.
pub spec fn is_same_installation(row: Report, report: Report) -> Bool {
  row.server == report.server and row.package == report.package
}

// It's a report of the same server, package and version, and isn't older.
pub spec fn implies(newer: Report, report: Report) -> Bool {
  is_same_installation(newer, report)
    and newer.version == report.version
    and newer.date >= report.date
}

// What counts for a rollback is these rows and what counted before, except that a row for the day
// of the newest one replaces it. All but the row that's then the newest count for good.
pub spec fn dates_versions(rows: [Report], earlier: Memory, later: Memory, report: Report) -> Bool {
  opaque
  before = newest_day(earlier, report)
  after = newest_day(later, report)
  stands = has_seen(earlier, report) and not any row in rows {
    is_same_installation(row, report) and row.date.day_number() == before
  }

  has_seen(later, report)
      == (has_settled(earlier, report) or stands or any row in rows { implies(row, report) })
    and has_settled(later, report)
      == (has_settled(earlier, report)
        or (stands and before < after)
        or any row in rows { implies(row, report) and row.date.day_number() < after })
    and after >= before
    and (every row in rows {
      if is_same_installation(row, report) { row.date.day_number() <= after }
    })
    and (after == before or any row in rows {
      is_same_installation(row, report) and row.date.day_number() == after
    })
}

// Rows may be taken in one by one, oldest first.
pub proof fn one_more_row(
  rows: [Report],
  row: Report,
  first: Memory,
  second: Memory,
  third: Memory,
  report: Report,
) {
  require dates_versions(rows, first, second, report), dates_versions([row], second, third, report)
  require every done in rows {
    if is_same_installation(done, row) { done.date < row.date }
  }

  claim dates_versions(rows + [row], first, third, report)
}

// Neither the order of the rows nor their repeats matter.
pub proof fn same_rows(
  one: [Report],
  other: [Report],
  earlier: Memory,
  later: Memory,
  report: Report,
) {
  require dates_versions(one, earlier, later, report)
  require every row in one { other.has(row) }
  require every row in other { one.has(row) }
  claim dates_versions(other, earlier, later, report)
}
