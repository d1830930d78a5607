import ./edits
import ./fixtures { big_pump, hours, job_of, plan_with, pumping, saw, watts }
import ./jobs { Job }
import ./plan { Plan }
import ./power { Machine }
import ./setup { Crew }
import ./times { Span }

// Everyone on the plan has been told.
fn with_latecomer(plan: Plan, job: Job) -> Plan {
  edits.apply(plan, :save_job(job), promised: plan.turns)
}

fn outline(plan: Plan) -> List<Text> {
  jobs.joined(plan.turns).map(turn => "{turn.job}: {turn.span.label()}")
}

test "a latecomer with no more credit gets only what's left" {
  plan = plan_with([pumping("Crew 0", 3, 10, 14)], [30, 30], now: 540)
  expect outline(with_latecomer(plan, pumping("Crew 1", 4, 10, 14, id: 1)))
    == ["0: 10:00–13:00", "1: 13:00–14:00"]
}

test "a crew that's owed power takes one round, or less if that's all it needs" {
  plan = plan_with([pumping("Crew 0", 4, 10, 14)], [0, 600], now: 540)
  expect outline(with_latecomer(plan, pumping("Crew 1", 4, 10, 14, id: 1)))
    == ["1: 10:00–11:00", "0: 11:00–14:00"]
  brief = job_of(1, "Crew 1", [big_pump], 15, Span { from: 675, until: 720 })
  expect outline(with_latecomer(plan, brief))
    == ["0: 10:00–11:15", "1: 11:15–11:30", "0: 11:30–14:00"]
}

test "a crew that's owed power takes no kept turn if there's any room beside them" {
  plan = plan_with([Job { ..pumping("Crew 0", 4, 10, 14), minutes: 225 }], [0, 600], now: 540)
  expect outline(with_latecomer(plan, pumping("Crew 1", 4, 10, 14, id: 1)))
    == ["0: 10:00–13:45", "1: 13:45–14:00"]
}

test "an owed turn spares a crew's only turn, a turn under way, and crews with as much credit" {
  wanted = [
    pumping("Crew 0", 1, 10, 11),
    pumping("Crew 1", 2, 11, 13, id: 1),
    pumping("Crew 2", 2, 13, 15, id: 2),
  ]
  latecomer = pumping("Crew 3", 1, 10, 15, id: 3)
  var plan = plan_with(wanted, [0, 0, 0, 60], now: 540)
  expect outline(with_latecomer(plan, latecomer)).has("3: 11:00–12:00")
  expect outline(with_latecomer(plan_with(wanted, [0, 60, 0, 60], now: 540), latecomer))
    .has("3: 13:00–14:00")
  plan.advance(670)
  expect outline(with_latecomer(plan, latecomer)).has("3: 13:00–14:00")
}

test "a crew that's left with nothing by an owed turn may be owed one itself" {
  plan = plan_with(
    [pumping("Crew 0", 1, 10, 13), pumping("Crew 1", 2, 11, 13, id: 1)],
    [30, 0, 60],
    now: 540,
  )
  expect outline(with_latecomer(plan, pumping("Crew 2", 1, 10, 11, id: 2)))
    == ["2: 10:00–11:00", "0: 11:00–12:00", "1: 12:00–13:00"]
}

test "a kept turn that's only in an owed crew's outlet moves over, and loses no time" {
  var supply = fixtures.supply_of([:l1, :l2])
  supply.outlets[0].limit = watts(4000, 7000)
  ripping = job_of(0, "Crew 0", [saw], 120, hours(10, 12))
  heavy = job_of(1, "Crew 1", [Machine { ..saw, draw: watts(4000, 4000) }], 60, hours(11, 12))
  setup = Setup { supply, crews: [Crew { name: "Crew 1", credit: 60 }], jobs: [ripping, heavy] }
  proposal = propose(setup, [], [fixtures.turn_of(ripping, hours(10, 12), ["1"])], 540, [])
  expect proposal.turns.map(turn => "{turn.job}: {turn.span.label()} at {turn.plugs[0].outlet}")
    == ["0: 10:00–11:00 at 1", "0: 11:00–12:00 at 2", "1: 11:00–12:00 at 1"]
}

test "a pin takes outlets that disturb no kept turn, whether it's another job's or its own" {
  wanted = List.filled_by(2, id => job_of(id, "Crew {id}", [saw], 60, hours(9, 13)))
  promised = List.filled_by(2, id => fixtures.turn_of(wanted[id], hours(10 + id, 11 + id), ["6"]))
  for (span, outlet) in [(hours(11, 12), "1"), (Span { from: 570, until: 630 }, "6")] {
    var plan = fixtures.plan_of(wanted, promised)
    plan.pin(0, span, promised)
    expect plan.pins()[0].plugs[0].outlet == outlet and plan.turns_of(1) == [promised[1]]
  }
}

test "a job that goes to another crew doesn't take its turn along" {
  ripping = job_of(0, "Crew 0", [saw], 60, hours(10, 14))
  plan = fixtures.plan_of([ripping], [fixtures.turn_of(ripping, hours(13, 14), ["1"])])
  for (crew, span) in [("CREW 0", "13:00–14:00"), ("Roofers", "10:00–11:00")] {
    expect outline(with_latecomer(plan, Job { ..ripping, crew })) == ["0: {span}"]
  }
}

test "when a told crew's pin has to move, only the machine whose outlet died does" {
  cutting = job_of(0, "Crew 0", [saw, fixtures.extractor], 60, hours(10, 11))
  ripping = job_of(1, "Crew 1", [saw], 60, hours(10, 11))
  pin = Turn { ..fixtures.turn_of(cutting, hours(10, 11), ["5", "1"]), is_pinned: true }
  var plan =
    fixtures.plan_of([cutting, ripping], [pin, fixtures.turn_of(ripping, hours(10, 11), ["3"])])
  for outlet in ["2", "4", "6", "1"] {
    change = edits.Edit.set_dead(outlet, true)
    plan = edits.apply(plan, change, edits.pins_in_the_way(plan, change), plan.turns)
  }

  expect plan.pins()[0].plugs.map(plug => plug.outlet) == ["5", "3"]
}

test "a pin that has to take somebody's outlet spares the crew that does worst" {
  wanted: List<Job> = [
    job_of(0, "Crew 0", [saw], each(60, 240), hours(7, 11)),
    job_of(1, "Crew 1", [saw], 120, hours(7, 11)),
    job_of(2, "Crew 2", [saw], 60, hours(10, 11)),
  ]
  promised = List.filled_by(2, id => fixtures.turn_of(wanted[id], hours(10, 11), [["1", "3"][id]]))
  var before = fixtures.plan_of(wanted, promised, now: 600)
  for outlet in ["2", "4", "5", "6"] {
    before = edits.apply(before, :set_dead(outlet, true), promised: promised)
  }

  var plan = copy before
  plan.pin(2, hours(10, 11), promised)
  spared = if wanted[0].minutes == 240 { 0 } else { 1 }
  expect plan.turns_of(spared) == before.turns_of(spared) and plan.turns_of(1 - spared) == []
}
