import ./fixtures { board, extractor, heater, hours, job_of, pump, saw, turn_of, watts }
import ./power { Machine, Supply }

const cutting = job_of(1, "Tilers", [saw, extractor], 240, hours(7, 17))
const drying = job_of(2, "Plasterers", [heater], 240, hours(7, 17))
const ripping = job_of(3, "Carpenters", [saw], 240, hours(7, 17))

fn kept(
  supply: Supply,
  wanted: [Job],
  promised: [Turn],
  now: Minute = 420,
  pins: [Turn] = [],
) -> List<Text> {
  setup = Setup { supply, jobs: wanted.list() }
  fixed = within(promised, 0, now) + pins
  kept_turns(setup, fixed, promised, now, [])
    .sorted_by(turn => (turn.job, turn.span.from))
    .map(
      turn => "{turn.job}: {turn.span.label()} at {turn.plugs.map(plug => plug.outlet).join("+")}"
    )
}

fn with_dead(labels: [Str]) -> Supply {
  var supply = copy board
  for edit outlet in supply.outlets { outlet.is_dead = labels.has(outlet.label) }

  supply
}

fn pinned(job: Job, span: Span, outlets: [Str]) -> Turn {
  Turn { ..turn_of(job, span, outlets), is_pinned: true }
}

test "a job keeps the earliest minutes that it still asks for" {
  promised = [turn_of(drying, hours(8, 10), ["5"]), turn_of(drying, hours(12, 14), ["6"])]
  expect kept(board, [], promised) == []
  expect kept(board, [Job { ..drying, minutes: 150 }], promised, now: 500)
    == ["2: 08:20–10:00 at 5", "2: 12:00–12:30 at 6"]
  expect kept(board, [Job { ..drying, minutes: 120, window: hours(9, 17) }], promised)
    == ["2: 09:00–10:00 at 5", "2: 12:00–13:00 at 6"]
  expect kept(board, [drying], promised, pins: [pinned(drying, hours(9, 11), ["5"])])
    == ["2: 08:00–09:00 at 5", "2: 12:00–13:00 at 6"]
}

test "only the machine whose outlet died moves, and to an outlet that's free for all of its turn" {
  promised = [turn_of(cutting, hours(8, 12), ["3", "1"]), turn_of(ripping, hours(10, 11), ["4"])]
  expect kept(with_dead(["3", "5", "6"]), [cutting, ripping], promised)
    == ["1: 08:00–12:00 at 2+1", "3: 10:00–11:00 at 4"]
}

test "a turn with nowhere else to go loses only the minutes that clash" {
  promised = [turn_of(drying, hours(8, 12), ["1"]), turn_of(ripping, hours(9, 10), ["3"])]
  expect kept(with_dead(["1", "2", "4", "5", "6"]), [drying, ripping], promised)
    == ["2: 08:00–09:00 at 3", "2: 10:00–12:00 at 3", "3: 09:00–10:00 at 3"]
}

test "a job whose machines grow is the one that gives way, though its crew does worse" {
  promised = [turn_of(ripping, hours(8, 10), ["1"]), turn_of(drying, hours(9, 13), ["3"])]
  expect kept(board, [Job { ..ripping, machines: [pump] }, drying], promised)
    == ["2: 09:00–13:00 at 3", "3: 08:00–09:00 at 7"]
}

test "the machines that a job still has keep their outlets" {
  promised = [turn_of(cutting, hours(8, 9), ["4", "6"])]
  expect kept(board, [Job { ..cutting, machines: [extractor] }], promised)
    == ["1: 08:00–09:00 at 6"]
  expect kept(board, [Job { ..cutting, machines: [extractor, heater] }], promised)
    == ["1: 08:00–09:00 at 6+4"]
}

test "an outlet that's put on another phase is still the same outlet" {
  var rewired = copy board
  rewired.outlets[1].wiring = :l3
  expect kept(rewired, [drying], [turn_of(drying, hours(8, 9), ["2"])]) == ["2: 08:00–09:00 at 2"]
}

const one_at_a_time = Supply { ..board, generator: watts(3000, 4000) }

test "a new limit spares a turn under way, and then the crew that does worst" {
  promised = [turn_of(drying, hours(8, 12), ["1"]), turn_of(ripping, hours(11, 12), ["3"])]
  expect kept(one_at_a_time, [drying, ripping], promised, now: 490) == ["2: 08:10–12:00 at 1"]
  expect kept(one_at_a_time, [drying, ripping], promised)
    == ["2: 08:00–11:00 at 1", "3: 11:00–12:00 at 3"]
}

test "two crews that do equally well share a long clash between them" {
  promised = [turn_of(drying, hours(8, 12), ["1"]), turn_of(ripping, hours(8, 12), ["3"])]
  expect kept(one_at_a_time, [drying, ripping], promised)
    == ["2: 08:00–09:00 at 1", "2: 11:00–12:00 at 1", "3: 09:00–11:00 at 3"]
}
