const morning = Span { from: 420, until: 720 }

expect morning.label() == "07:00–12:00"
expect [0, 45, 60, 135].map(duration) == ["0 min", "45 min", "1 h", "2 h 15 min"]
expect round_up_to_quarter(420) == 420 and round_up_to_quarter(421) == 435

test "a span includes its first minute, and not its last" {
  expect morning.covers(420) and not morning.covers(720)
  expect morning.overlaps(Span { from: 719, until: 780 })
  expect not morning.overlaps(Span { from: 720, until: 780 })
}

test "any minute splits a span into what has passed and the rest" (span: Span, now: Minute) {
  expect span.minutes_before(now) + (span.rest(now)?.length() else 0) == span.length()
}
