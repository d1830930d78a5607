import ./edits
import ./fixtures { extractor, hours, job_of, plan_of, saw, turn_of }

const cutting = job_of(1, "Tilers", [saw], 240, hours(7, 17))
const drying = job_of(2, "Plasterers", [extractor, extractor], 240, hours(7, 17))

fn told_tilers() -> Told {
  Told(plan_of([cutting], [turn_of(cutting, hours(10, 12), ["1"])]), "Tilers")
}

fn difference(job: Job, turns: [Turn], now: Minute = 420) -> Minute? {
  told_tilers().first_difference(plan_of([job], turns, now: now))
}

test "a lost or gained minute, another outlet or another machine is a difference, until it has passed" {
  shorter = turn_of(cutting, times.Span { from: 600, until: 719 }, ["1"])
  expect difference(cutting, [shorter]) == 719
  expect difference(cutting, [shorter], now: 719) == 719
  expect difference(cutting, [shorter], now: 720) is none
  expect difference(cutting, [turn_of(cutting, hours(9, 12), ["1"])]) == 540
  expect difference(cutting, [turn_of(cutting, hours(10, 12), ["2"])], now: 610) == 610
  lighter = Job { ..cutting, machines: [Machine { ..saw, draw: extractor.draw }] }
  expect difference(lighter, [turn_of(lighter, hours(10, 12), ["1"])]) == 600
}

test "a pin, a new name, or the same machine under a new job is no difference" {
  pin = Turn { ..turn_of(cutting, hours(11, 12), ["1"]), is_pinned: true }
  expect difference(cutting, [pin, turn_of(cutting, hours(10, 11), ["1"])]) is none
  again = Job { ..cutting, id: 5, crew: "TILERS", name: "Cut again" }
  expect difference(again, [turn_of(again, hours(10, 12), ["1"])]) is none
}

test "two like machines that change places are no difference to their crew" {
  told = Told(plan_of([drying], [turn_of(drying, hours(7, 8), ["1", "3"])]), "Plasterers")
  swapped = plan_of([drying], [turn_of(drying, hours(7, 8), ["3", "1"])])
  expect told.first_difference(swapped) is none
}

test "the soonest difference comes first, even for a crew that's no longer on the plan" {
  plasterers = Told(plan_of([drying], [turn_of(drying, hours(8, 9), ["1", "3"])]), "Plasterers")
  told: List<Told> = [told_tilers(), plasterers]
  plan = plan_of([cutting, job_of(3, "Roofers", [saw], 60, hours(7, 17))], [])
  expect to_tell_again(plan, told).map(it => it.crew) == ["Plasterers", "Tilers"]
  expect not_told_yet(plan, told).map(crew => crew.name) == ["Roofers"]
}

test "a crew isn't waiting to be told if it has no jobs" {
  plan = edits.apply(plan_of([cutting], []), :drop_job(1))
  expect plan.setup.crews.size == 1 and not_told_yet(plan, []) == []
}
