// Reads installed.csv, in which a row says that a server had a version of a package on a date.
import csv
import time { Date }
import ./memory { Memory }
import ./memory_rules
import ./site { Invalid, Name }

pub data Report { date: Date, server: Text, package: Text, version: Text }

Report is csv.Csv

// The servers and packages to remember. An inventory has many others, and their rows are skipped.
pub data Scope { servers: Set<Text>, packages: Set<Text>, today: Date }

// Passes each row of a CSV file to `handle`, with its line number.
pub fn each_row<T: csv.Csv + Owned>(text: Str, handle: fn(T, Int) fails Invalid) fails Invalid {
  {
    var reader = csv.named_reader(text, csv.guess_separator(text))

    // An export that broke off before its header mustn't pass for one with nothing to report.
    for column in csv.column_names<T>() {
      if not reader.names.any(name => name.trim() == column) {
        fail Invalid { message: "the column {column} is missing" }
      }
    }

    while reader.next() {
      handle(reader.decode<T>(csv.RecordOptions { trim_cells: true }), reader.line)
    }
  } catch e {
    fail match e {
      csv.ParseError(cause) => Invalid { message: "{cause}" }
      csv.RecordError(cause) => Invalid { message: "{cause}" }
      Invalid(cause) => cause
    }
  }
}

// Adds the reports to the memory, oldest first, and returns warnings about those that it skipped.
pub fn take_in(text: Str, scope: Scope, edit memory: Memory) -> List<Text> fails Invalid {
  claim memory_rules.keeps(old memory, memory)

  var versions = Map<(Date, Text, Text), Name>(), warnings = Set<Text>()
  each_row<Report>(text, (row, line) => {
    if not scope.servers.has(row.server) {
      warnings.add("skipped the rows of {row.server}, which isn't in any group")
    } else if row.date > scope.today {
      warnings.add("skipped the rows dated after {scope.today}")
    } else {
      memory.hear_from(row.server, row.date)
      if scope.packages.has(row.package) { add_version(edit versions, row, line) }
    }
  })

  for key in versions.keys().sorted_by(each => each.0) {
    (date, server, package) = key
    memory.observe(server, package, versions[key], date)
  }

  warnings.keys()
}

fn add_version(edit versions: Map<(Date, Text, Text), Name>, row: Report, line: Int) {
  version = Name.of(row.version)
    else fail Invalid { message: "line {line}: the version is blank or has a control character" }
  if versions.get_or_insert((row.date, row.server, row.package), version) != version {
    fail Invalid {
      message: "line {line}: {row.server} reports two versions of {row.package} on {row.date}",
    }
  }
}
