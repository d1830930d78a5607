import ./fixtures { hours, job_of, saw, turn_of }

const ripping = job_of(1, "Carpenters", [saw], 120, hours(8, 12))

fn is_allowed(spans: [Span], now: Minute = 0) -> Bool {
  first_unwanted([ripping], spans.map(span => turn_of(ripping, span, ["1"])), now) is none
}

test "a turn may reach both ends of its job's hours, and not a minute beyond" {
  expect is_allowed([hours(8, 9), hours(11, 12)])
  expect not is_allowed([Span { from: 479, until: 540 }])
  expect not is_allowed([Span { from: 660, until: 721 }])
}

test "the time that a job has had counts against what it asked for" {
  too_long = [hours(8, 9), Span { from: 600, until: 661 }]
  expect not is_allowed(too_long, now: 660)
  expect is_allowed(too_long, now: 661)
}

test "only the rest of a turn that's under way has to be in its job's hours" {
  expect not is_allowed([hours(7, 9)], now: 479)
  expect is_allowed([hours(7, 9)], now: 480)
}
