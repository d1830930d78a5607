import ./edits
import ./fixtures { big_pump, hours, job_of }
import ./jobs { Minutes }
import ./sample
import ./setup { Setup }
import ./times

// The concreters have the pump's outlet from 10:00 to 12:00, and are told before the roofers come.
fn with_roofers_wanting(minutes: Minutes) -> Plan {
  pouring = job_of(1, "Concreters", [big_pump], 120, hours(10, 12))
  first = edits.apply(Plan(Setup { supply: sample.supply }, 540), :save_job(pouring))
  roofing = job_of(2, "Roofers", [big_pump], minutes, hours(10, 12))
  edits.apply(first, :save_job(roofing), promised: first.turns)
}

test "a gain is worth saying from 30 min, and only while it's still to be had" {
  expect gains_for_the_worst_off(with_roofers_wanting(29)) == []
  var plan = with_roofers_wanting(30)
  expect gains_for_the_worst_off(plan) == [Gain { crew: "Roofers", minutes: 30 }]
  plan.advance(670)
  expect gains_for_the_worst_off(plan) == []
}

test "another crew's gain isn't mentioned, if the crew that does worst can't be helped" {
  var plan = with_roofers_wanting(180)
  plan = edits.apply(
    plan,
    :save_job(job_of(3, "Roofers", [fixtures.saw], 60, hours(12, 13))),
    promised: plan.turns,
  )
  expect gains_for_the_worst_off(plan) == [Gain { crew: "Roofers", minutes: 60 }]
  plan.advance(560)
  too_late = job_of(4, "Tilers", [big_pump], 15, times.Span { from: 540, until: 555 })
  plan = edits.apply(plan, :save_job(too_late), promised: plan.turns)
  expect gains_for_the_worst_off(plan) == []
}
