// The changes that the foreman makes to a day's setup, and what they mean for his pins.
import unicode
import ./jobs { Job, Minutes, Turn, minutes_given }
import ./plan { ChangesHands, Plan, keeps_the_past, keeps_the_pins }
import ./power { Outlet, Supply, has_unique_labels }
import ./relabeling { NewLabel, Relabeling, Rows, rows_of }
import ./safety { Fault }
import ./setup { Crew, Round, Setup }

pub const crew_colors = 8

pub type Edit =
  | save_job(Job)
  | drop_job(Int)
  | set_dead(outlet: Text, is_dead: Bool)
  | set_supply(Limits)

// The form was opened with the rows in `seen`. `labels` has the new label of each that's still
// there, under the label that it had.
pub data Limits { supply: Supply, round: Round, seen: Rows, labels: Map<Text, Text> }

pub data RowsChanged {}

// The form doesn't show which outlets are dead, so that comes from the plan as it's saved.
fn Limits.with_dead_marks(self, current: Supply) -> Supply {
  Supply {
    ..@supply,
    outlets: @supply.outlets.map(it => Outlet {
      ..it,
      is_dead: it.is_dead
        or current.outlets.any(was => was.is_dead and @labels.get(was.label) == it.label),
    }),
  }
}

// An outlet that's removed gets a label too long for the form, so that its turns can't be taken for
// those of a row that has been given its label.
pub fn Edit.relabeling(self, plan: Plan) -> Relabeling {
  :set_supply(limits) = self else return Relabeling { at: plan.now }
  changed = plan.setup.supply.outlets.filter(it => limits.labels.get(it.label) != it.label)
  labels = changed.map(it => NewLabel {
    was: it.label,
    becomes: limits.labels.get(it.label) else "{it.label} (removed)",
  })

  Relabeling { at: plan.now, labels }
}

pub fn Edit.only_relabels(self, plan: Plan) -> Bool {
  :set_supply(limits) = self else return false
  relabeling = @relabeling(plan)
  not relabeling.labels.is_empty()
    and limits.with_dead_marks(plan.setup.supply) == relabeling.of_supply(plan.setup.supply)
    and limits.round == plan.setup.round
}

// A plan is safe only by its own setup, so that has to be what the foreman entered.
spec fn Edit.is_made(self, before: Setup, after: Setup) -> Bool {
  match self {
    :save_job(job) => after.supply == before.supply
      and after.job(job.id) is some(saved)
      and saved == Job { ..job, crew: saved.crew }
    :drop_job(_) => after.supply == before.supply
    :set_dead(label, is_dead) => after.supply == Supply {
      ..before.supply,
      outlets: before.supply.outlets.map(it => if it.label == label {
        Outlet { ..it, is_dead }
      } else {
        it
      }),
    }
    :set_supply(limits) => after.round == limits.round
      and after.supply == Supply {
        ..limits.supply,
        outlets: limits.supply.outlets.map(it => Outlet {
          ..it,
          is_dead: it.is_dead or any was in before.supply.outlets {
            was.is_dead and limits.labels.get(was.label) == it.label
          },
        }),
      }
  }
}

// New limits strand just the jobs that were in the queue, had begun their hours and can't run now.
// No other edit strands a job or lets one go, and a new job isn't stranded.
spec fn Edit.strands_the_right_jobs(self, before: Plan, after: Setup) -> Bool {
  was = before.setup
  if self is not :set_supply(_) or @only_relabels(before) {
    return every job in after.jobs {
      after.is_stranded(job) == (was.job(job.id) is not none and was.is_stranded(job))
    }
  }

  if has_unique_labels(was.supply.outlets) and has_unique_labels(after.supply.outlets) {
    every job: Job {
      after.stranded.has(job)
        == (was.jobs.has(job)
          and (was.could_ever_run(job) or was.is_stranded(job))
          and job.window.from < before.now
          and not after.could_ever_run(job))
    }
  }
}

// Whether the thing that this edit is about has changed since the foreman saw it.
pub fn Edit.is_overtaken(self, seen: Setup, current: Setup) -> Bool {
  match self {
    :save_job(job) => seen.job(job.id) != current.job(job.id)
    :drop_job(id) => seen.job(id) != current.job(id)
    :set_dead(label, _) => seen.supply.outlet(label) != current.supply.outlet(label)
      or seen.relabelings != current.relabelings
    :set_supply(_) => seen.supply != current.supply
  }
}

// A day keeps the minute, the histories and the credit that it started with, and a new crew has no
// credit.
pub spec fn keeps_the_start(before: Setup, after: Setup) -> Bool {
  after.started_at == before.started_at
    and after.histories == before.histories
    and (every name: Text { after.crew(name).credit == before.crew(name).credit })
    and if before.lists_each_crew_once() { after.lists_each_crew_once() }
}

// Under their new labels, the promised turns are kept. If nothing else changes, every turn is.
pub spec fn Edit.keeps(self, promised: [Turn], before: Plan, after: Plan) -> Bool {
  relabeling = @relabeling(before)
  if @only_relabels(before) { return after.turns == relabeling.of_turns(before.turns) }
  after.keeps(relabeling.of_turns(with_the_same_crew(promised, before.setup, after.setup)))
}

// Each pin is as it was, apart from new labels for what's left of it.
pub spec fn Edit.spares_the_pins(self, agreed: [Turn], before: Plan, after: Plan) -> Bool {
  every turn in before.turns {
    if turn.is_pinned and not agreed.has(turn) {
      (self is :set_supply(_) or after.turns.has(turn))
        and every part in @relabeling(before).of_turn(turn) { after.turns.has(part) }
    }
  }
}

// A dead outlet is still dead once the limits are saved, unless the foreman has removed its row. It
// can't be missing from the form for any other reason, since the form was opened with these rows.
pub spec fn Edit.revives_nothing(self, before: Setup, after: Setup) -> Bool {
  :set_supply(limits) = self else return true
  limits.seen == rows_of(before) and every was in before.supply.outlets {
    every it in after.supply.outlets {
      if was.is_dead and limits.labels.get(was.label) == it.label { it.is_dead }
    }
  }
}

// Replanning never moves a pin. So the pins in `agreed`, which the foreman has let go of, are taken
// out first, and then put back at their own times if there's still a way. Each of those
// steps starts from the same promised turns, so nothing is lost to a plan that nobody sees.
pub fn apply(plan: Plan, change: Edit, agreed: [Turn] = [], promised: [Turn] = []) -> Plan
    fails Fault | ChangesHands | RowsChanged {
  claim if succeeds { keeps_the_past(plan, result) and result.now == plan.now }
  claim if succeeds { change.is_made(plan.setup, result.setup) }
  claim if succeeds { change.strands_the_right_jobs(plan, result.setup) }
  claim if succeeds { keeps_the_start(plan.setup, result.setup) }
  claim if succeeds { change.revives_nothing(plan.setup, result.setup) }
  claim if succeeds { change.keeps(promised, plan, result) }
  claim if succeeds { change.spares_the_pins(agreed, plan, result) }

  if change is :set_supply(limits) and limits.seen != rows_of(plan.setup) { fail RowsChanged {} }
  relabeling = change.relabeling(plan)
  var next = copy plan
  if change.only_relabels(plan) {
    next.relabel(relabeling)
    return next
  }

  for pin in agreed { next.unpin(pin, promised) }

  prove every turn in plan.turns {
    not turn.is_pinned or agreed.has(turn) or next.turns.has(turn)
  }

  next.relabel(relabeling)
  prove change.spares_the_pins(agreed, plan, next)
  spec relabeled = next.turns
  setup = edited(plan, change)
  still_promised = relabeling.of_turns(with_the_same_crew(promised, plan.setup, setup))
  next.replan(setup, still_promised)
  for pin in agreed.filter(pin => plan.turns.has(pin)) {
    invariant keeps_the_pins(relabeled, next.turns)

    next.pin(pin.job, pin.span.rest(next.now) else continue, still_promised) catch _ { continue }
  }

  next
}

// A turn was promised to a crew, so a job that goes to another crew doesn't take it along.
fn with_the_same_crew(turns: [Turn], before: Setup, after: Setup) -> List<Turn> {
  turns.filter(turn => after.job(turn.job)?.crew == before.job(turn.job)?.crew)
}

// The pins that couldn't stay as they are. Where two overload something together, the earlier
// stays.
pub fn pins_in_the_way(plan: Plan, change: Edit) -> List<Turn> {
  (next, relabeling) = (edited(plan, change), change.relabeling(plan))
  var staying = List<Turn>(), in_the_way = List<Turn>()
  for pin in plan.pins() {
    together = copy staying + [pin]
    is_safe =
      safety.first_fault(next.supply, next.jobs, relabeling.of_turns(together), plan.now) is none
    if is_safe and is_still_wanted(plan, next, pin, together) {
      staying.push(pin)
    } else {
      in_the_way.push(pin)
    }
  }

  in_the_way
}

fn is_still_wanted(plan: Plan, next: Setup, pin: Turn, pins: [Turn]) -> Bool {
  job = next.job(pin.job) else return false
  rest = pin.span.rest(plan.now) else return true
  pinned_ahead = minutes_given(pins, job.id) - minutes_given(pins, job.id, before: plan.now)
  job.window.contains(rest)
    and minutes_given(plan.turns, job.id, before: plan.now) + pinned_ahead <= job.minutes
}

fn edited(plan: Plan, change: Edit) -> Setup {
  claim change.is_made(plan.setup, result) and keeps_the_start(plan.setup, result)
  claim change.only_relabels(plan) or change.strands_the_right_jobs(plan, result)

  var next = change.relabeling(plan).of_setup(plan.setup)
  match change {
    :save_job(job) => save_job(edit next, job)
    :drop_job(id) => drop_job(edit next, id, minutes_given(plan.turns, id, before: plan.now))
    :set_dead(label, is_dead) => for edit outlet in next.supply.outlets {
      if outlet.label == label { outlet.is_dead = is_dead }
    }
    :set_supply(limits) => {
      (next.supply, next.round) = (limits.with_dead_marks(plan.setup.supply), limits.round)
      next.stranded = stranded_by(next, plan)
    }
  }

  next
}

// New limits can't take back the waiting that a job has done under the old ones.
fn stranded_by(next: Setup, plan: Plan) -> List<Job> {
  plan.setup.jobs.filter(
    job => job.window.from < plan.now
      and plan.setup.is_in_the_queue(job)
      and next.why_impossible(job) is not none
  )
}

// "tilers" are the same crew as "Tilers", and so share its place in the queue and its credit.
pub fn save_job(edit day: Setup, job: Job) {
  claim keeps_the_start(old day, day) and day.supply == old day.supply

  crew =
    day.crews.first_where(crew => unicode.name_key(crew.name) == unicode.name_key(job.crew))?.name
  if crew is none {
    day.crews.push(Crew { name: job.crew, color: least_used_color(day.crews) })
  }

  saved = Job { ..job, crew: crew else job.crew }
  if day.jobs.find_where(other => other.id == job.id) is some(at) {
    day.jobs[at] = saved
  } else {
    // A new job can have the number of one that was stranded and then removed.
    day.stranded.retain(other => other.id != job.id)
    day.jobs.push(saved)
  }
}

fn least_used_color(crews: [Crew]) -> Int {
  uses = List.filled_by(crew_colors, color => crews.count(crew => crew.color == color))
  uses.find_min_by(count => count) else 0
}

// A job that has had power stays on the plan as finished, so that its hours still count.
fn drop_job(edit day: Setup, id: Int, minutes_run: Int) {
  at = day.jobs.find_where(job => job.id == id) else return
  if Minutes.of(minutes_run) is some(minutes) {
    day.jobs[at].minutes = minutes
  } else {
    _ = day.jobs.remove(at)
  }
}
