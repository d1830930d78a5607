// A row in the form for the limits is one socket, whatever it's called.
import random
import ./diary { Day }
import ./edits { Edit }
import ./entries { PowerEntry }
import ./fixtures
import ./generated { random_day }
import ./jobs { Turn }
import ./plan { Plan }
import ./supply_entry { SupplyEntry }
import ./telling { Told }
import ./times
import ./undoing { Change, Step }

fn saving(entry: SupplyEntry, plan: Plan) -> Edit {
  :set_supply(entry.checked(plan.setup, plan.setup.round))
}

fn make(edit day: Day, change: Edit) {
  agreed = edits.pins_in_the_way(day.plan, change)
  day.plan = Step(day.plan, :revise(change, agreed), day.promised()).after
}

// These are often the labels that other rows had, as in a swap.
fn give_other_labels(edit entry: SupplyEntry, edit dice: random.Rng) {
  var labels = List.filled_by(9, at => "{at + 1}")
  dice.shuffle(edit labels)
  if labels[0] == entry.outlets[0].label { labels.swap(0, 8) }
  for at in 0..entry.outlets.size { entry.outlets[at].label = labels[at] }
}

// The rest of the day, with each outlet given by its row and not by its label.
fn by_row(plan: Plan) -> List<Text> {
  outlets = plan.setup.supply.outlets
  var lines = outlets.map(it => "{it.wiring.label} {it.limit.running} {it.is_dead}")
  for minute in plan.now..900 {
    for turn in plan.turns_at(minute).sorted_by(turn => turn.job) {
      for plug in turn.plugs {
        row = outlets.find_where(it => it.label == plug.outlet) else panic("it's on the board")
        lines.push("{minute}: job {turn.job} in row {row}, {plug.wiring.label} {turn.is_pinned}")
      }
    }
  }

  lines
}

// A pin that the foreman lets go of is no longer marked, even where it has run.
fn elapsed(plan: Plan) -> List<Turn> {
  jobs.within(plan.turns, 0, plan.now).map(turn => Turn { ..turn, is_pinned: false, is_cut: false })
}

// The seed decides what's done, so that both days get the same.
fn work_on(edit day: Day, seed: Int) {
  var dice = random.new(seed)
  for crew in copy day.plan.setup.crews {
    if dice.below(6) == 0 { day.tell(Told(day.plan, crew.name)) }
  }

  (id, outlets) = (dice.below(8), copy day.plan.setup.supply.outlets)
  match dice.below(4) {
    0 => make(edit day, :set_dead(outlets[dice.below(outlets.size)].label, dice.below(3) > 0))
    1 => make(edit day, :save_job(generated.crowded_job(edit dice, 20 + dice.below(1000))))
    else => {
      from = max(day.plan.now + 1, day.plan.setup.job(id)?.window.from else 0)
      pin = Change.pin(id, times.Span { from, until: from + 1 + dice.below(45) })
      day.plan = (Step(day.plan, pin, day.promised()) catch _ { return }).after
    }
  }

  day.plan.advance(day.plan.now + dice.below(2) * (15 - day.plan.now % 15) + dice.below(2) * 15)
}

fn change_something_else(edit entry: SupplyEntry, seed: Int) {
  var dice = random.new(seed)
  row = dice.below(entry.outlets.size)
  match dice.below(3) {
    0 if entry.outlets.size > 1 => _ = entry.outlets.remove(row)
    1 => entry.outlets[row].wiring = if entry.outlets[row].wiring == :l1 { :l2 } else { :l1 }
    else => entry.generator = PowerEntry.from(fixtures.watts(2001 + seed % 9000, 12_000))
  }
}

fn compare_twin_days(seed: u32) {
  var dice = random.new(seed)
  var plain = random_day(edit dice)
  var relabeled = copy plain
  for _ in 0..4 {
    shared = dice.below(1_000_000)
    work_on(edit plain, shared)
    work_on(edit relabeled, shared)
    expect by_row(relabeled.plan) == by_row(plain.plan)

    before = copy relabeled.plan
    var entry = SupplyEntry.from(before.setup)
    if dice.below(2) == 0 {
      var same_labels = SupplyEntry.from(plain.plan.setup)
      change_something_else(edit same_labels, shared)
      make(edit plain, saving(same_labels, plain.plan))
      change_something_else(edit entry, shared)
      give_other_labels(edit entry, edit dice)
    } else {
      give_other_labels(edit entry, edit dice)
      expect edits.pins_in_the_way(before, saving(entry, before)) == []
    }

    make(edit relabeled, saving(entry, before))
    expect by_row(relabeled.plan) == by_row(plain.plan)
    expect elapsed(relabeled.plan) == elapsed(before)
  }
}

test "a day whose labels keep changing goes just like one whose labels never do" (seed: u32) {
  compare_twin_days(seed)
}

test "new labels make no difference to a pin that's under way, and has to move in the same minute" {
  compare_twin_days(1_473_333_107)
}

test "a pin that's relabeled and let go of in the same minute still runs to the end of its round" {
  wanted = [
    fixtures.job_of(1, "Tilers", [fixtures.saw], 60, fixtures.hours(10, 12)),
    fixtures.job_of(2, "Welders", [fixtures.saw], 60, fixtures.hours(10, 11)),
  ]
  var plan = Plan(setup.Setup { supply: fixtures.supply_of([:l1]), jobs: wanted }, 0)
  plan.pin(1, fixtures.hours(10, 11))
  plan.advance(630)
  var entry = SupplyEntry.from(plan.setup)
  entry.outlets[0].label = "A"
  plan = edits.apply(plan, saving(entry, plan))
  plan.unpin(copy plan.pins()[0])
  expect plan.turns_of(1).map(turn => (turn.span.label(), turn.plugs[0].outlet, turn.is_pinned))
    == [("10:00–10:30", "1", true), ("10:30–11:00", "A", false)]
}

test "a removed row's pin goes to no other row, even one that's labeled to look like it" {
  var plan = fixtures.plan_with([fixtures.sawing("Crew 0", 2, 10, 12)], [0])
  plan.pin(0, fixtures.hours(10, 12))
  var entry = SupplyEntry.from(plan.setup)
  _ = entry.outlets.remove(0)
  entry.outlets[0].label = each("1", " 1", "1 (removed)")
  expect edits.pins_in_the_way(plan, saving(entry, plan)) == plan.pins()
}
