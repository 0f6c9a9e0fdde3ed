// What's known of one package on one server.
import json { Json }
import time { Date }
import ./stint { Stint }

data Order { version: Text, night: Date }

pub type Installation {
  pub readonly current: Stint,
  earlier: List<Text> = [],  // the versions that the server had before, with the latest last
  sent: Order? = none,       // the last installation that was on a work list
}

pub Installation is Json

pub fn Installation.new(version: Str, date: Date) -> Installation {
  Installation { current: Stint(version, date) }
}

// Takes in a report. The same reports may be given again, as when they're kept in one growing file.
pub fn Installation.observe(edit self, version: Str, date: Date) {
  // A version is credited only with days on which that very version was reported.
  claim every day: Int {
    if @current.was_reported(day) {
      (day == date.day_number() and @current.version == version)
        or ((old @current).was_reported(day) and @current.version == (old @current).version)
    }
  }

  // The newest report says what's installed, and a change of version starts the wait again.
  claim if date.day_number() >= (old @current).last_report().day_number() {
    @current.version == version
      and @current.confirmed()
        == if version == (old @current).version { (old @current).confirmed() } else { date }
  }

  last_report = @current.last_report()
  if version == @current.version {
    @current.add_report(date)
  } else if date.day_number() >= last_report.day_number() {
    replaced = replace(edit @current, Stint(version, date))
    @earlier.retain(each => each != replaced.version)
    @earlier.push(replaced.version)
  } else if date >= @current.confirmed() {
    // A late report shows that the version wasn't there all along.
    @current = Stint(@current.version, last_report)
  }
}

pub fn Installation.note_sent(edit self, version: Str, night: Date) {
  @sent = Order { version, night }
}

// A patch that takes its server down is never confirmed, so it's enough that it was sent.
pub fn Installation.was_exposed_to(self, version: Str) -> Bool {
  @current.version == version or @earlier.has(version) or @sent?.version == version
}

// It's the version last reported, or it was sent and there has been no report since.
pub fn Installation.may_have(self, version: Str) -> Bool {
  @current.version == version
    or (@sent is some(order) and order.version == version and order.night >= @current.last_report())
}

// Returns the versions that the server has had, with the latest last.
pub fn Installation.history(self) -> List<Text> { @earlier + [@current.version] }
