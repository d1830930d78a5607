// Times within one day, which are counted in minutes from midnight.
import json { Json }
import time { Date }

pub const quarter = 15
pub const hour = 60
pub const midnight = 24 * hour

pub type Minute = Int where 0 <= it <= midnight

// A span includes `from` and stops short of `until`, so one turn can begin as another ends.
pub data Span { from: Minute, until: Minute } where from < until
Span is Json

pub fn Span.length(self) -> Int { @until - @from }

pub fn Span.covers(self, minute: Int) -> Bool { @from <= minute < @until }

pub fn Span.overlaps(self, other: Span) -> Bool { @from < other.until and other.from < @until }

pub fn Span.contains(self, other: Span) -> Bool { @from <= other.from and other.until <= @until }

// The rules and the claims about them both use these two, so here they're held to their meaning.
pub proof fn spans_are_compared_by_their_minutes(one: Span, other: Span) {
  claim one.overlaps(other)
    == any minute in one.from..one.until { other.from <= minute < other.until }
  claim one.contains(other)
    == every minute in other.from..other.until { one.from <= minute < one.until }
}

pub fn Span.minutes_before(self, minute: Minute) -> Int { max(0, min(@until, minute) - @from) }

// The part that's still to come at `now`, if there is any.
pub fn Span.rest(self, now: Minute) -> Span? {
  if now < @until { Span { from: max(@from, now), until: @until } } else { none }
}

pub fn Span.label(self) -> Text { "{clock(@from)}–{clock(@until)}" }

pub data WallTime { date: Date, minute: Minute }

// How much of a day has passed by this time.
pub fn WallTime.minute_of(self, date: Date) -> Minute {
  if @date < date { 0 } else if @date > date { midnight } else { @minute }
}

// The clock of a day that hasn't begun stands at 0, so nothing is shown as running until 00:01.
pub fn has_day_begun(now: Minute) -> Bool { now > 0 }

pub fn round_up_to_quarter(minute: Minute) -> Minute { minute.ceil_div(quarter) * quarter }

pub fn clock(minute: Int) -> Text {
  "{(minute / hour).zero_pad(2)}:{(minute % hour).zero_pad(2)}"
}

pub fn duration(minutes: Int) -> Text {
  if minutes < hour { return "{minutes} min" }
  if minutes % hour == 0 { return "{minutes / hour} h" }
  "{minutes / hour} h {minutes % hour} min"
}
