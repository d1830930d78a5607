import ./fixtures { board, extractor, heater, hours, job_of, pump, saw, turn_of }

const all_day = hours(7, 17)
const cutting = job_of(1, "Tilers", [saw, extractor], 60, all_day)
const ripping = job_of(2, "Carpenters", [saw], 60, all_day)
const drying = job_of(3, "Plasterers", [heater], 60, all_day)
const pouring = job_of(4, "Concreters", [pump], 60, all_day)

fn fault_in(turns: [Turn], now: Minute = 0) -> Fault? {
  first_fault(board, [cutting, ripping, drying, pouring], turns, now)
}

test "a load that's exactly at the limit is allowed" {
  turns = [turn_of(pouring, all_day, ["7"])]
  tight = Supply { ..board, generator: pump.draw }
  expect first_fault(tight, [pouring], turns, 0) is none
}

test "an overload is found at the minute when it begins" {
  turns = [turn_of(pouring, hours(8, 10), ["7"]), turn_of(drying, hours(9, 11), ["1"])]
  overload = Overload { circuit: :generator, stage: :running, load: 9000, limit: 8000 }
  expect fault_in(turns) == :overloaded(540, overload)
  expect fault_in(turns, now: 599) == :overloaded(599, overload)
  expect fault_in(turns, now: 600) is none
}

test "two saws that could run on one phase can't both start on it" {
  overload = Overload { circuit: :l1, stage: :starting, load: 8000, limit: 7000 }
  tilers = turn_of(cutting, all_day, ["1", "3"])
  expect fault_in([tilers, turn_of(ripping, hours(9, 10), ["2"])]) == :overloaded(540, overload)
  expect fault_in([tilers, turn_of(ripping, hours(9, 10), ["5"])]) is none
}

test "a turn needs all of its machines, each at an outlet of its own that suits it" {
  expect fault_in([turn_of(cutting, all_day, ["1"])]) is :unsound(_)
  expect fault_in([turn_of(cutting, all_day, ["1", "1"])]) is :unsound(_)
  expect fault_in([turn_of(cutting, all_day, ["1", "7"])]) is :unsound(_)
  expect fault_in([turn_of(cutting, all_day, ["1", "99"])]) is :unsound(_)
}

test "a dead outlet can only appear in hours that have passed" {
  var supply = copy board
  supply.outlets[0].is_dead = true
  turns = [turn_of(ripping, hours(8, 9), ["1"])]
  expect first_fault(supply, [ripping], turns, 539) is :unsound(_)
  expect first_fault(supply, [ripping], turns, 540) is none
}

test "neither an outlet nor a job is in two turns at once" {
  first = turn_of(ripping, hours(8, 10), ["1"])
  expect fault_in([first, turn_of(drying, hours(9, 11), ["1"])]) == :clashing
  expect fault_in([first, turn_of(ripping, hours(9, 11), ["3"])]) == :clashing
  expect fault_in([first, turn_of(drying, hours(10, 11), ["1"])]) is none
}

test "turns are joined only if they carry straight on at the same outlets" {
  turns = [
    turn_of(ripping, hours(9, 10), ["1"]),
    turn_of(ripping, hours(10, 11), ["2"]),
    turn_of(ripping, hours(8, 9), ["1"]),
    turn_of(ripping, hours(12, 13), ["2"]),
  ]
  expect jobs.joined(turns).map(turn => turn.span) == [hours(8, 10), hours(10, 11), hours(12, 13)]
}
