import random
import ./fixtures { board, extractor, heater, hours, job_of, pump, saw, supply_of, turn_of, watts }
import ./generated
import ./jobs { Job }

const all_day = hours(7, 17)

fn outlets_for(
  supply: Supply,
  machines: [Machine],
  others: [Turn],
  usual: [Text] = [],
) -> List<Text> {
  pair(supply, machines, all_day, others, usual).map(plug => plug.outlet)
}

fn running(machine: Machine, outlet: Str, span: Span = all_day) -> Turn {
  turn_of(job_of(9, "Others", [machine], 60, all_day), span, [outlet])
}

test "machines go on the phases that carry least" {
  expect outlets_for(board, [extractor, extractor, extractor], []) == ["1", "3", "5"]
  expect outlets_for(
    board,
    [extractor],
    [running(saw, "1"), running(extractor, "3"), running(saw, "5")],
  ) == ["4"]
}

test "a machine keeps its usual outlet if that's free" {
  expect outlets_for(board, [saw], [], usual: ["6"]) == ["6"]
  expect outlets_for(board, [saw], [running(heater, "6")], usual: ["6"]) == ["1"]
}

test "a newcomer takes an idle outlet before one that someone may still want" {
  others = [running(heater, "1", hours(6, 7))]
  expect outlets_for(supply_of([:l1, :l1]), [saw], others) == ["2"]
}

test "a small machine leaves the large outlet free" {
  var supply = supply_of([:l1, :l1])
  supply.outlets[0].limit = watts(7000, 9000)
  expect outlets_for(supply, [saw], []) == ["2"]
}

test "turns that don't overlap each other aren't added together" {
  others = [running(heater, "1", hours(7, 9)), running(heater, "3", hours(9, 11))]
  expect outlets_for(board, [heater], others) == ["5"]
}

test "a refusal says what's in the way" {
  var dead = copy board
  dead.outlets[6].is_dead = true
  expect outlets_for(supply_of([:l1]), [pump], []) fails Obstacle.no_outlet_suits(_)
  expect outlets_for(dead, [pump], []) fails Obstacle.outlets_dead(_)
  expect outlets_for(supply_of([:l1]), [saw, extractor], []) fails Obstacle.outlets_taken(_)
  expect outlets_for(board, [pump], [running(heater, "1")]) fails Obstacle.overload(Overload {
    circuit: :generator,
    stage: :running,
    load: 9000,
    limit: 8000,
  })

  expect outlets_for(supply_of([:l1, :l1]), [saw], [running(saw, "1")]) fails Obstacle.overload(
    Overload { circuit: :l1, stage: :starting, load: 8000, limit: 7000 }
  )
}

// Tries every outlet for every machine.
fn can_be_done(supply: Supply, job: Job, plugs: [Plug]) -> Bool {
  machine = job.machines.get(plugs.size)
    else return safety.first_fault(supply, [job], [Turn { job: job.id, span: all_day, plugs }], 0)
      is none

  supply.outlets.any(outlet => {
    can_be_done(
      supply,
      job,
      plugs.list() + [Plug { machine, outlet: outlet.label, wiring: outlet.wiring }],
    )
  })
}

test "a job is refused only if there's no way to plug it in" (seed: u16) {
  var dice = random.new(seed)
  supply = generated.random_supply(edit dice)
  job = job_of(1, "Tilers", generated.random_machines(edit dice), 60, all_day)
  plugs = pair(supply, job.machines, all_day, []) catch _ {
    expect not can_be_done(supply, job, [])
    return
  }

  expect plugs.size == job.machines.size and can_be_done(supply, job, plugs)
}
