// What's known of one package on one server.
import json { Json }
import time { Date }
import ./report_rules
import ./stint { Stint }

pub type Installation {
  pub readonly current: Stint,

  // Each version's last report outside the current stint, leaving out the rows that were replaced.
  pub readonly earlier: Map<Text, Date> = Map(),

  // The night of each version's last order, until a later report confirms it. See memory.stet.
  pub readonly sent: Map<Text, Date> = Map(),

  // The versions of the orders that were confirmed. Older builds didn't keep these.
  pub readonly delivered: List<Text> = [],

  // The versions of the rows that were replaced while they were the newest.
  pub readonly replaced: List<Text> = [],
}

pub Installation is Json {
  version = 2

  // All that's known of an undated version is that it was gone once the current one was confirmed.
  fn upgrade(take old: InstallationV1) -> Installation {
    earlier = Map.of(old.earlier, version => (version, old.current.confirmed()))
    var sent = Map<Text, Date>()
    if old.sent is some(order) { sent[order.version] = order.night }
    Installation { current: old.current, earlier, sent }
  }
}

// The layout that was first saved, which kept only the last order.
data InstallationV1 { current: Stint, earlier: List<Text> = [], sent: Order? = none }
data Order { version: Text, night: Date }

pub InstallationV1 is Json

pub fn Installation.new(version: Str, date: Date) -> Installation {
  Installation { current: Stint(version, date) }
}

// Takes in a report. The same reports may be given again, as when they're kept in one growing file.
pub fn Installation.observe(edit self, version: Str, date: Date) {
  // A version is credited only with days on which that very version was reported.
  claim every day: Int {
    if @current.was_reported(day) {
      (day == date.day_number() and @current.version == version)
        or ((old @current).was_reported(day) and @current.version == (old @current).version)
    }
  }

  // The newest report says what's installed, and a change of version starts the wait again.
  claim if date >= (old @current).last_report() {
    @current.version == version
      and @current.confirmed()
        == if version == (old @current).version { (old @current).confirmed() } else { date }
  }

  // No wait runs across a day on which another version was reported. Only another report for the
  // same day can undo that.
  claim report_rules.agrees(@current, version, date.day_number())
  claim every other: Text, day: Int {
    if report_rules.agrees(old @current, other, day)
        and (other == version or day != date.day_number()) {
      report_rules.agrees(@current, other, day)
    }
  }

  // The server counts as having had the version, however late the report is.
  claim every other: Text {
    @was_given(other) == (other == version or (old self).was_given(other))
  }

  // A rollback goes by each version's last row. A row for the newest day takes the place of the one
  // that was there, and every other row counts for good.
  claim every other: Text, day: Int {
    report_rules.had_since(self, other, day)
      == (report_rules.settled_since(old self, other, day)
        or (other == version and day <= date.day_number())
        or (report_rules.had_since(old self, other, day) and date != (old @current).last_report()))
  }

  claim every other: Text, day: Int {
    report_rules.settled_since(self, other, day)
      == (report_rules.settled_since(old self, other, day)
        or (other == version
          and day <= date.day_number() < (old @current).last_report().day_number())
        or (report_rules.had_since(old self, other, day) and date > (old @current).last_report()))
  }

  claim @current.last_report().day_number()
    == max((old @current).last_report().day_number(), date.day_number())

  // An order is kept until a report from after its night.
  claim every other: Text, night: Date {
    if date <= night {
      (@sent.get(other) == night) == ((old @sent).get(other) == night)
    }
  }

  claim every other: Text { @was_ever_sent(other) == (old self).was_ever_sent(other) }

  last_report = @current.last_report()
  if date < last_report {
    @note_late(version, date)
  } else if version == @current.version {
    @current.add_report(date)
  } else if date == last_report {
    @replaced.push_unique(@current.version)
    @restart(version)
  } else {
    ended = replace(edit @current, Stint(version, date))
    @note_earlier(ended.version, last_report)
  }

  @confirm_order(version, date)
}

// A late report adds no day to the wait, but a rollback may have to go by it.
fn Installation.note_late(edit self, version: Str, date: Date) {
  if version == @current.version {
    if @current.previous_report() is some(known) and known >= date { return }
  } else if date >= @current.confirmed() {
    // The current version wasn't there all along.
    @restart(@current.version)
  }

  @note_earlier(version, date)
}

// Starts the wait again from the newest report's day, which is now of this version.
fn Installation.restart(edit self, version: Str) {
  // The days before it are lost to the wait, but not to a rollback.
  claim every other: Text, day: Int {
    report_rules.settled_since(self, other, day) == report_rules.settled_since(old self, other, day)
  }

  if @current.previous_report() is some(date) { @note_earlier(@current.version, date) }
  @current = Stint(version, @current.last_report())
}

// An order's night is only kept until the version has been reported after it.
fn Installation.confirm_order(edit self, version: Str, date: Date) {
  claim every other: Text {
    @sent.get(other) == (old @sent).get(other)
      or (other == version and not @sent.has(other) and (old @sent)[other] < date)
  }

  claim every other: Text { @was_ever_sent(other) == (old self).was_ever_sent(other) }

  if @sent.get(version) is some(night) and night < date {
    @sent.retain((each, _) => each != version)
    @delivered.push_unique(version)
  }
}

// The entry goes last, so that a corrected older report outranks the one that it corrects.
fn Installation.note_earlier(edit self, version: Str, date: Date) {
  claim @earlier.get(version) == max((old @earlier).get(version) else date, date)
  claim every other: Text {
    other == version or @earlier.get(other) == (old @earlier).get(other)
  }

  if @earlier.get(version) is some(known) and known > date { return }
  @earlier.retain((each, _) => each != version)
  @earlier[version] = date
}

pub fn Installation.note_sent(edit self, version: Str, night: Date) { @sent[version] = night }

pub fn Installation.was_ever_sent(self, version: Str) -> Bool {
  @sent.has(version) or @delivered.has(version)
}

// A patch that takes its server down is never confirmed, so it's enough that it was sent.
pub fn Installation.was_given(self, version: Str) -> Bool {
  @current.version == version
    or @earlier.has(version)
    or @sent.has(version)
    or @replaced.has(version)
}

pub fn Installation.had_only_in_replaced_rows(self, version: Str) -> Bool {
  @replaced.has(version) and @current.version != version and not @earlier.has(version)
}

// It's the version last reported, or it was sent and there has been no report since.
pub fn Installation.may_have(self, version: Str) -> Bool {
  @current.version == version
    or (@sent.get(version) is some(night) and night >= @current.last_report())
}

// Returns the versions that a rollback may go to, with the latest last.
pub fn Installation.history(self) -> List<Text> {
  claim result.size == @earlier.size + 1 and result.last() == @current.version
  claim every version: Text {
    result[..@earlier.size].has(version) == @earlier.has(version)
  }

  claim every i in 0..@earlier.size, j in i..@earlier.size {
    @earlier[result[i]] <= @earlier[result[j]]
  }

  @earlier.keys().sorted_by(version => @earlier[version]) + [@current.version]
}
