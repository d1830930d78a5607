import time { Date }
import ../rules/times { Minute }

const weekdays = ["Monday", "Tuesday", "Wednesday", "Thursday", "Friday", "Saturday", "Sunday"]

pub fn weekday(date: Date) -> Text { weekdays[date.weekday() - 1] }

pub fn short(date: Date) -> Text { "{weekday(date).first_bytes(3)} {date.day}" }

pub fn day_and_time(date: Date, now: Minute) -> Text {
  if not times.has_day_begun(now) { return "{weekday(date)}'s plan" }
  if now == times.midnight { return "{weekday(date)} is over" }
  "{weekday(date)} {times.clock(now)}"
}

expect weekday(Date { year: 2027, month: 5, day: 10 }) == "Monday"
expect weekday(Date { year: 2027, month: 5, day: 16 }) == "Sunday"
