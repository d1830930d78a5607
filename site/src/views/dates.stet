import time { Date }

const weekdays = ["Monday", "Tuesday", "Wednesday", "Thursday", "Friday", "Saturday", "Sunday"]

pub fn weekday(date: Date) -> Text { weekdays[date.weekday() - 1] }

expect weekday(Date { year: 2027, month: 5, day: 10 }) == "Monday"
expect weekday(Date { year: 2027, month: 5, day: 16 }) == "Sunday"
