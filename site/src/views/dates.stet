import time { Date }

const weekdays = ["Monday", "Tuesday", "Wednesday", "Thursday", "Friday", "Saturday", "Sunday"]

pub fn weekday(date: Date) -> Text { weekdays[date.weekday() - 1] }

pub fn short(date: Date) -> Text { "{weekday(date).first_bytes(3)} {date.day}" }

expect weekday(Date { year: 2027, month: 5, day: 10 }) == "Monday"
expect weekday(Date { year: 2027, month: 5, day: 16 }) == "Sunday"
