import random
import ./edits
import ./fixtures { extractor, hours, job_of, saw, turn_of }
import ./generated

const cutting = job_of(1, "Tilers", [saw, extractor], 180, hours(7, 12))

test "a crew stays plugged in across a pin's edge, and is told only which machine has to move" {
  turns: List<Turn> = [
    turn_of(cutting, hours(7, 8), ["1", "3"]),
    Turn { ..turn_of(cutting, hours(8, 9), ["1", "3"]), is_pinned: true },
    turn_of(cutting, hours(9, 10), ["1", "5"]),
  ]
  told = JobBriefing { name: "Cut", opens: 420, turns, waits: [], goes_short: false }
  expect told.status(430).headline() == "Power on until 09:00"
  expect told.afterward(430) == "Then move Extractor to outlet 5."
}

// The plan is only as safe as what the crews are told of it.
test "a crew is told to be plugged in just when and where the plan has it" (seed: u16) {
  var dice = random.new(seed)
  var plan = Plan(generated.random_setup(edit dice), 420)
  for job in copy plan.setup.jobs {
    from = job.window.from + 5 * dice.below(12)
    plan.pin(job.id, times.Span { from, until: from + 20 }) catch _ { continue }
  }

  plan.advance(420 + dice.below(120))
  change = edits.Edit.set_dead("{1 + dice.below(3)}", true)
  plan = edits.apply(plan, change, agreed: edits.pins_in_the_way(plan, change))
  for job in plan.setup.jobs {
    told = job_briefing(plan, [], job)
    own = plan.turns.filter(turn => turn.job == job.id)
    expect (told.status(plan.now).headline() == "No turn today") == own.is_empty()
    for minute in own.flat_map(
      turn => [
        turn.span.from - 1,
        Int(turn.span.from),
        turn.span.until - 1,
        Int(turn.span.until),
      ].list()
    ) {
      planned = own.first_where(turn => turn.span.from <= minute < turn.span.until)?.plugs
      next_start = own.map(turn => turn.span.from).filter(from => from > minute).min()
      match told.status(minute) {
        :on(turn) => {
          expect planned == turn.plugs
          expect own.any(it => it.span.until == turn.span.until and it.plugs == turn.plugs)
        }
        :next(turn) => expect planned is none and next_start == turn.span.from
        :no_turn | :out_of_turns | :done => expect planned is none and next_start is none
      }
    }
  }
}

test "a crew whose two like machines only change places is told to carry on" {
  drying = job_of(1, "Plasterers", [extractor, extractor], 120, hours(7, 12))
  turns: List<Turn> = [
    turn_of(drying, hours(7, 8), ["1", "3"]),
    turn_of(drying, hours(8, 9), ["3", "1"]),
  ]
  told = JobBriefing { name: "Dry", opens: 420, turns, waits: [], goes_short: false }
  expect told.afterward(430) == "Then carry on at the same outlets."
}

test "a crew is told to move just when its next turn has an outlet that it isn't in" {
  outlets = [each("1", "2", "3"), each("1", "2", "3")]
  if outlets[0] == outlets[1] { return }
  drying = job_of(1, "Plasterers", [extractor, extractor], 120, hours(7, 12))
  turns: List<Turn> = [
    turn_of(drying, hours(7, 8), ["1", "2"]),
    turn_of(drying, hours(8, 9), outlets),
  ]
  told = JobBriefing { name: "Dry", opens: 420, turns, waits: [], goes_short: false }.afterward(430)
  expect told.starts_with("Then move") == outlets.has("3")
  expect told.ends_with("Extractor to outlet 3.") == outlets.has("3")
}
