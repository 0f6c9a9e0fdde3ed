// Reads installed.csv, in which a row says that a server had a version of a package on a date.
import csv
import time { Date }
import ./memory { Memory }
import ./memory_rules
import ./report_rules
import ./site { Invalid, Name }

pub data Report { date: Date, server: Text, package: Text, version: Text }

Report is csv.Csv

// The servers and packages to remember. An inventory has many others, and their rows are skipped.
pub data Scope { servers: Set<Text>, packages: Set<Text>, today: Date }

// Passes each row of a CSV file to `handle`, with its line number.
pub fn each_row<T: csv.Csv + Owned>(text: Str, handle: fn(T, Int) fails Invalid) fails Invalid {
  {
    var reader = csv.named_reader(text, csv.guess_separator(text))

    // An export that broke off before its header mustn't pass for one with nothing to report.
    for column in csv.column_names<T>() {
      if not reader.names.any(name => name.trim() == column) {
        fail Invalid { message: "the column {column} is missing" }
      }
    }

    while reader.next() {
      handle(reader.decode<T>(csv.RecordOptions { trim_cells: true }), reader.line)
    }
  } catch e {
    fail match e {
      csv.ParseError(cause) => Invalid { message: "{cause}" }
      csv.RecordError(cause) => Invalid { message: "{cause}" }
      Invalid(cause) => cause
    }
  }
}

// The row is from a known server, and isn't dated in the future.
spec fn Scope.admits(self, row: Report) -> Bool { @servers.has(row.server) and row.date <= @today }

spec fn Scope.follows(self, row: Report) -> Bool { @admits(row) and @packages.has(row.package) }

// What the file says, within a scope. It may be huge, so only the proofs keep all of its rows.
pub type Reports {
  pub readonly scope: Scope,
  rows: ProofOnly<List<Report>> = proof_only([]),
  newest: Map<Text, Date> = Map(),                  // by server
  versions: Map<(Date, Text, Text), Name> = Map(),  // by date, server and package
  pub readonly warnings: Set<Text> = Set(),         // about the rows that were skipped
}
  claim every server, date in @newest {
    any row in @rows {
      @scope.admits(row) and row.server == server and row.date == date
    }
  }

  claim every key, version in @versions {
    row = Report { date: key.0, server: key.1, package: key.2, version }
    @rows.has(row) and @scope.follows(row)
  }

  claim every row in @rows {
    if @scope.admits(row) { @newest.get(row.server) is some(date) and date >= row.date }
  }

  claim every row in @rows {
    if @scope.follows(row) {
      @versions.get((row.date, row.server, row.package)) == row.version
    }
  }

pub fn parse(text: Str, scope: Scope) -> Reports fails Invalid {
  claim if succeeds { identical(result.scope, scope) }

  var reports = Reports { scope }
  each_row<Report>(text, (row, line) => reports.add(row, line))

  reports
}

fn Reports.add(edit self, row: Report, line: Int) fails Invalid {
  claim if succeeds { @rows == old @rows + [row] }

  if not @scope.servers.has(row.server) {
    @warnings.add("skipped the rows of {row.server}, which isn't in any group")
  } else if row.date > @scope.today {
    @warnings.add("skipped the rows dated after {@scope.today}")
  } else {
    if @scope.packages.has(row.package) { add_version(edit @versions, row, line) }
    edit newest = @newest.get_or_insert(row.server, row.date)
    if row.date > newest { newest = row.date }
  }

  @rows = proof_only(@rows + [row])
}

fn add_version(edit versions: Map<(Date, Text, Text), Name>, row: Report, line: Int) {
  version = Name.of(row.version)
    else fail Invalid { message: "line {line}: the version is blank or has a control character" }
  if versions.get_or_insert((row.date, row.server, row.package), version) != version {
    fail Invalid {
      message: "line {line}: {row.server} reports two versions of {row.package} on {row.date}",
    }
  }
}

// A day is credited only to the server, package and version of a row with that date, and no row is
// passed over, in whatever order they come. A version's last date is that of its newest row that
// wasn't replaced.
pub spec fn Reports.account_for(self, earlier: Memory, later: Memory) -> Bool {
  (every report: Report {
    if report_rules.credits(later, report) and not report_rules.credits(earlier, report) {
      @rows.has(report) and @scope.follows(report)
    }
  })
    and (every row in @rows {
      if @scope.follows(row) { report_rules.heeds(later, row) }
    })
    and (every report: Report {
      report_rules.dates_versions(@rows.filter(row => @scope.follows(row)), earlier, later, report)
    })
    and every server: Text, day: Int {
      memory_rules.was_heard(later, server, day)
        == (memory_rules.was_heard(earlier, server, day) or any row in @rows {
          @scope.admits(row) and row.server == server and row.date.day_number() >= day
        })
    }
}

spec fn Reports.report_at(self, key: (Date, Text, Text)) -> Report {
  Report { date: key.0, server: key.1, package: key.2, version: @versions[key] }
}

// Adds the reports to the memory, oldest first.
pub fn Reports.take_in(self, edit memory: Memory) {
  claim @account_for(old memory, memory)
  claim memory_rules.keeps(old memory, memory)
  claim memory_rules.have_same_orders(old memory, memory, @scope.today)
  claim identical(memory.incidents, old memory.incidents)
  claim identical(memory.blames, old memory.blames)

  for server, date in @newest {
    invariant memory_rules.keeps(old memory, memory)
    invariant every other: Text, package: Text {
      identical(
        memory_rules.installation_of(memory, other, package),
        memory_rules.installation_of(old memory, other, package),
      )
    }

    invariant every other: Text, day: Int {
      memory_rules.was_heard(memory, other, day)
        == (memory_rules.was_heard(old memory, other, day)
          or (not _rest.has(other)
            and @newest.get(other) is some(last)
            and last.day_number() >= day))
    }

    memory.hear_from(server, date)
  }

  spec heard = memory
  keys = @versions.keys().sorted_by(each => each.0)
  spec var taken: [Report] = []
  for at, key in keys {
    invariant taken == keys[..at].map(done => @report_at(done))
    invariant memory_rules.keeps(old memory, memory)
    invariant memory_rules.have_same_orders(old memory, memory, @scope.today)
    invariant every report: Report {
      if report_rules.credits(memory, report) and not report_rules.credits(old memory, report) {
        @rows.has(report) and @scope.follows(report)
      }
    }

    invariant every report: Report {
      report_rules.dates_versions(taken, old memory, memory, report)
    }

    invariant every done in keys[..at] { report_rules.heeds(memory, @report_at(done)) }

    invariant every other: Text, day: Int {
      memory_rules.was_heard(memory, other, day) == memory_rules.was_heard(heard, other, day)
    }

    (date, server, package) = key
    prove memory_rules.was_heard(heard, server, date.day_number())
    spec before = memory
    memory.observe(server, package, @versions[key], date)
    prove every report: Report {
      report_rules.dates_versions(taken + [@report_at(key)], old memory, memory, report)
    } by {
      report_rules.one_more_row(taken, @report_at(key), old memory, before, memory, report)
    }

    spec taken = taken + [@report_at(key)]
  }

  spec followed = @rows.filter(row => @scope.follows(row))
  prove every key in keys { followed.has(@report_at(key)) } by {
    prove @versions.has(key)
    prove @rows.has(@report_at(key)) and @scope.follows(@report_at(key))
  }

  prove every row in taken { followed.has(row) }
  prove every key in keys { taken.has(@report_at(key)) }
  prove every row in followed { taken.has(row) } by {
    spec key = (row.date, row.server, row.package)
    prove keys.has(key) and @report_at(key) == row
  }

  prove every report: Report {
    report_rules.dates_versions(followed, old memory, memory, report)
  } by {
    report_rules.same_rows(taken, followed, old memory, memory, report)
  }
}
