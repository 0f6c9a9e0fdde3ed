// The clock of a waiting period: the days on which one server reported one version.
//
// This module counts days, so it goes by their numbers throughout, and so do the terms that are
// built on it: a `day: Int` is a `day_number()`. Two Dates are otherwise compared directly.
import json { Json }
import time { Date }

// Consecutive days with a report. Keeping spans, and not days, keeps the memory small.
data Span { first: Date, last: Date } where first.day_number() <= last.day_number()

// The time for which a server has had a version, from the report that confirmed its installation.
pub type Stint { pub readonly version: Text, spans: List<Span> }
  claim @spans.size > 0
  claim every i in 1..@spans.size {
    @spans[i - 1].last.day_number() < @spans[i].first.day_number()
  }

pub Stint is Json

spec fn covers(spans: [Span], day: Int) -> Bool {
  any span in spans { span.first.day_number() <= day <= span.last.day_number() }
}

pub spec fn Stint.was_reported(self, day: Int) -> Bool { covers(@spans, day) }

pub spec fn Stint.reports_after(self, start: Date) -> Int {
  range_list(start.day_number() + 1, @last_report().day_number() + 1)
    .count(day => @was_reported(day))
}

pub fn Stint.new(version: Str, confirmed: Date) -> Stint {
  claim result.version == version and result.confirmed() == confirmed
  claim every day: Int { result.was_reported(day) == (day == confirmed.day_number()) }

  Stint { version, spans: [Span { first: confirmed, last: confirmed }] }
}

pub fn Stint.confirmed(self) -> Date {
  claim @was_reported(result.day_number())
  claim every day: Int {
    if @was_reported(day) { day >= result.day_number() }
  }

  proof first_is_earliest(@spans)
  @spans[0].first
}

pub fn Stint.last_report(self) -> Date {
  claim @was_reported(result.day_number())
  claim every day: Int {
    if @was_reported(day) { day <= result.day_number() }
  }

  proof last_is_latest(@spans)
  @spans[@spans.size - 1].last
}

// Returns the report before the last one.
pub fn Stint.previous_report(self) -> Date? {
  claim if result is some(date) {
    @was_reported(date.day_number()) and date.day_number() < @last_report().day_number()
  }

  claim every day: Int {
    if @was_reported(day) and day < @last_report().day_number() {
      result is some(date) and day <= date.day_number()
    }
  }

  if @spans.size > 1 {
    proof last_is_latest(@spans[..@spans.size - 1])
  }

  Span { first, last } = @spans[@spans.size - 1]
  if first.day_number() < last.day_number() { return Date.from_day_number(last.day_number() - 1) }
  if @spans.size > 1 { @spans[@spans.size - 2].last } else { none }
}

// Notes a report of the same version, unless it's no newer than the last one.
pub fn Stint.add_report(edit self, date: Date) {
  claim @version == old @version and @confirmed() == (old self).confirmed()
  claim every day: Int {
    @was_reported(day)
      == ((old self).was_reported(day)
        or (day == date.day_number() and day > (old self).last_report().day_number()))
  }

  gap = date.day_number() - @last_report().day_number()
  if gap == 1 {
    @spans[@spans.size - 1].last = date
  } else if gap > 1 {
    @spans.push(Span { first: date, last: date })
  }
}

// Counts the days after `start` on which the version was reported.
pub fn Stint.days_after(self, start: Date) -> Int {
  claim result == @reports_after(start)

  // No day counts twice, so a wait never takes less than its length on the calendar.
  claim 0 <= result <= max(@last_report().day_number() - start.day_number(), 0)
  claim every earlier: Date {
    if earlier.day_number() <= start.day_number() { result <= @reports_after(earlier) }
  }

  after = start.day_number()
  proof overlaps_count_days(@spans, after, @last_report().day_number())
  proof last_is_latest(@spans)
  var days = 0
  for at, span in @spans {
    invariant days == @spans[..at].sum(each => overlap(each, after, @last_report().day_number()))
    invariant 0
      <= days
      <= if at == 0 { 0 } else { max(@spans[at - 1].last.day_number() - after, 0) }

    days += max(span.last.day_number() - max(span.first.day_number() - 1, after), 0)
  }

  days
}

spec fn are_in_order(spans: [Span]) -> Bool {
  every i in 1..spans.size { spans[i - 1].last.day_number() < spans[i].first.day_number() }
}

// How many of a span's days are after `start`, and no later than `end`.
spec fn overlap(span: Span, start: Int, end: Int) -> Int {
  max(min(span.last.day_number(), end) - max(span.first.day_number() - 1, start), 0)
}

proof fn first_is_earliest(spans: [Span]) {
  require are_in_order(spans), spans.size > 0
  claim every span in spans { span.first.day_number() >= spans[0].first.day_number() }

  if spans.size > 1 { first_is_earliest(spans[..spans.size - 1]) }
}

proof fn last_is_latest(spans: [Span]) {
  require are_in_order(spans), spans.size > 0
  claim every span in spans {
    span.last.day_number() <= spans[spans.size - 1].last.day_number()
  }

  if spans.size > 1 { last_is_latest(spans[..spans.size - 1]) }
}

proof fn a_day_adds_at_most_one(spans: [Span], start: Int, end: Int) {
  require are_in_order(spans), start < end
  claim spans.sum(span => overlap(span, start, end))
    == spans.sum(span => overlap(span, start, end - 1)) + Int(covers(spans, end))

  if spans.size > 0 { a_day_adds_at_most_one(spans[..spans.size - 1], start, end) }
  if spans.size > 1 { last_is_latest(spans[..spans.size - 1]) }
}

proof fn overlaps_count_days(spans: [Span], start: Int, end: Int) {
  require are_in_order(spans)
  decreases end - start
  claim spans.sum(span => overlap(span, start, end))
    == range_list(start + 1, end + 1).count(day => covers(spans, day))

  if start < end {
    overlaps_count_days(spans, start, end - 1)
    a_day_adds_at_most_one(spans, start, end)
  }
}
