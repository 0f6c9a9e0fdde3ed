// Terms for the claims on what gets into the memory, and on what has to stay there. Nothing here
// runs, and days are counted by their numbers.
import time { Date }
import ./memory { Memory, Trouble }
import ./reports { Report }
import ./rules
import ./stint { Stint }

// Nothing is forgotten that keeps a withdrawn patch off, a suspected one held or partners apart.
pub spec fn keeps(earlier: Memory, later: Memory) -> Bool {
  (every each in earlier.withdrawals { later.withdrawals.has(each) })
    and (every server: Text, night: Date {
      if rules.was_listed(earlier, server, night) { rules.was_listed(later, server, night) }
    })
    and every server: Text, package: Text, version: Text {
      if rules.was_given(earlier, server, package, version) {
        rules.was_given(later, server, package, version)
      }
    }
}

// The report's day counts toward that version's time on that server.
pub spec fn credits(memory: Memory, report: Report) -> Bool {
  rules.known(memory, report.server, report.package) is some(found)
    and found.current.version == report.version
    and found.current.was_reported(report.date.day_number())
}

// The server's newest report, of any package, is from this day or a later one.
pub spec fn was_heard(memory: Memory, server: Str, day: Int) -> Bool {
  memory.servers.get(server) is some(log) and log.last_report.day_number() >= day
}

// The report has had its effect: the server counts as having had that version, and the wait that's
// running is either for that version, or began on a later day.
pub spec fn heeds(memory: Memory, report: Report) -> Bool {
  rules.was_given(memory, report.server, report.package, report.version)
    and rules.known(memory, report.server, report.package) is some(found)
    and agrees(found.current, report.version, report.date.day_number())
}

pub spec fn agrees(stint: Stint, version: Str, day: Int) -> Bool {
  stint.confirmed().day_number() > day
    or (stint.version == version and stint.last_report().day_number() >= day)
}

pub spec fn trouble(memory: Memory, server: Str, incident: Str) -> Trouble? {
  troubles = memory.incidents.get(server) else return none
  troubles.get(incident)
}
