import ./fixtures { board, carpentry, heater, hours, job_of }
import ./jobs { Job }
import ./setup { Setup }

const drying = job_of(2, "Plasterers", [heater], 240, hours(7, 17))

fn at(plan: Plan, minute: Minute) -> Plan {
  var later = copy plan
  later.advance(minute)
  later
}

fn morning() -> Plan {
  at(Plan(Setup { supply: board, jobs: [carpentry, drying] }, 420), 490)
}

test "a change can be undone until the first minute that a crew has worked to it" {
  step = Step(morning(), :revise(:save_job(Job { ..carpentry, minutes: 120 }), []))
  expect step.undone(at(step.after, 540)) == at(morning(), 540)
  expect step.undone(at(step.after, 541)) is none
}

test "a pin that moved nobody can be undone after it has run, though it reordered the turns" {
  step = Step(morning(), :pin(2, Span { from: 490, until: 540 }))
  expect step.after.turns_at(500).map(turn => turn.job) == [2, 1]
  expect step.undone(at(step.after, 600)) == at(morning(), 600)
}

test "a change can't be undone from under a later one" {
  step = Step(morning(), :revise(:set_dead("6", true), []))
  expect step.undone(Step(step.after, :pin(1, hours(12, 13))).after) is none
}

test "a change of crew can't be undone once the job has had power" {
  step = Step(
    Plan(Setup { supply: board, jobs: [carpentry] }, 400),
    :revise(:save_job(Job { ..carpentry, crew: "Roofers" }), []),
  )
  expect step.undone(at(step.after, 420)) is not none
  expect step.undone(at(step.after, 421)) is none
}

test "a fresh plan can be taken, and then undone, until the first minute that it would differ in" {
  turns = [
    fixtures.turn_of(carpentry, hours(7, 8), ["1"]),
    fixtures.turn_of(carpentry, hours(9, 12), ["1"]),
  ]
  offer = Step.afresh(fixtures.plan_of([carpentry], turns, now: 430))
  expect offer.after.turns_of(1).map(turn => turn.span) == [hours(7, 11)]
  taken = offer.taken(at(offer.before, 480)) else panic("it was refused")
  expect taken == at(offer.after, 480) and offer.undone(taken) == at(offer.before, 480)
  expect offer.taken(at(offer.before, 481)) is none
}
