// Saves the form for the limits. It's the one edit that can give outlets other labels, or strand a
// job.
import ./edits { keeps_the_start }
import ./jobs { Job, Turn }
import ./plan { ChangesHands, Plan, keeps_the_past }
import ./power { Outlet, Supply, has_unique_labels }
import ./relabeling {
  NewLabel, Relabeling, Rows, RowsChanged, can_be_on_the_board, off_the_board, rows_of,
}
import ./repinning
import ./safety { Fault }
import ./setup { Round, Setup }

// The form was opened with the rows in `seen`. `labels` has the new label of each that's still
// there, under the label that it had.
pub data Limits { supply: Supply, round: Round, seen: Rows, labels: Map<Text, Text> }
  where supply.outlets.all(it => can_be_on_the_board(it.label))

pub fn Limits.apply(self, plan: Plan, agreed: [Turn], promised: [Turn]) -> Plan
    fails Fault | ChangesHands | RowsChanged {
  claim if succeeds { keeps_the_past(plan, result) and result.now == plan.now }
  claim if succeeds { @is_made(plan.setup, result.setup) }
  claim if succeeds { @strands_the_right_jobs(plan, result.setup) }
  claim if succeeds { keeps_the_start(plan.setup, result.setup) }
  claim if succeeds { @revives_nothing(plan.setup, result.setup) }
  claim if succeeds { @keeps(promised, plan, result) }
  claim if succeeds { @spares_the_pins(agreed, plan, result) }

  @seen.check_against(plan.setup)
  (relabeling, needs_a_replan) = (@relabeling(plan), not @only_relabels(plan))
  var next = copy plan

  // The foreman was shown the pins under their old labels, so they're taken out before those go.
  released = if needs_a_replan { repinning.release(edit next, agreed, promised) } else { [] }
  next.relabel(relabeling)
  if needs_a_replan {
    repinning.replan(edit next, @setup_for(plan), released, relabeling.of_turns(promised))
  }

  next
}

pub fn Limits.relabeling(self, plan: Plan) -> Relabeling {
  changed = plan.setup.supply.outlets.filter(it => @labels.get(it.label) != it.label)
  labels = changed.map(it => NewLabel {
    was: it.label,
    becomes: @labels.get(it.label) else off_the_board(it.label),
  })

  Relabeling { at: plan.now, labels }
}

pub fn Limits.only_relabels(self, plan: Plan) -> Bool {
  relabeling = @relabeling(plan)
  not relabeling.labels.is_empty()
    and @with_dead_marks(plan.setup.supply) == relabeling.of_supply(plan.setup.supply)
    and @round == plan.setup.round
}

pub fn Limits.setup_for(self, plan: Plan) -> Setup {
  claim @is_made(plan.setup, result) and keeps_the_start(plan.setup, result)
  claim @only_relabels(plan) or @strands_the_right_jobs(plan, result)

  var next = @relabeling(plan).of_setup(plan.setup)
  (next.supply, next.round) = (@with_dead_marks(plan.setup.supply), @round)
  next.stranded = stranded_by(next, plan)
  next
}

// The form doesn't show which outlets are dead, so that comes from the plan as it's saved.
fn Limits.with_dead_marks(self, current: Supply) -> Supply {
  Supply {
    ..@supply,
    outlets: @supply.outlets.map(it => Outlet {
      ..it,
      is_dead: it.is_dead
        or current.outlets.any(was => was.is_dead and @labels.get(was.label) == it.label),
    }),
  }
}

// New limits can't take back the waiting that a job has done under the old ones.
fn stranded_by(next: Setup, plan: Plan) -> List<Job> {
  plan.setup.jobs.filter(
    job => job.window.from < plan.now
      and plan.setup.is_in_the_queue(job)
      and next.why_impossible(job) is not none
  )
}

pub spec fn Limits.is_made(self, before: Setup, after: Setup) -> Bool {
  after.round == @round
    and after.supply == Supply {
      ..@supply,
      outlets: @supply.outlets.map(it => Outlet {
        ..it,
        is_dead: it.is_dead or any was in before.supply.outlets {
          was.is_dead and @labels.get(was.label) == it.label
        },
      }),
    }
}

// New limits strand just the jobs that were in the queue, had begun their hours and can't run now.
pub spec fn Limits.strands_the_right_jobs(self, before: Plan, after: Setup) -> Bool {
  was = before.setup
  if @only_relabels(before) { return edits.strands_the_same_jobs(was, after) }
  if has_unique_labels(was.supply.outlets) and has_unique_labels(after.supply.outlets) {
    every job: Job {
      after.stranded.has(job)
        == (was.jobs.has(job)
          and (was.could_ever_run(job) or was.is_stranded(job))
          and job.window.from < before.now
          and not after.could_ever_run(job))
    }
  }
}

// A dead outlet is still dead once the limits are saved, unless the foreman has removed its row. It
// can't be missing from the form for any other reason, since the form was opened with these rows.
pub spec fn Limits.revives_nothing(self, before: Setup, after: Setup) -> Bool {
  @seen == rows_of(before) and every was in before.supply.outlets {
    every it in after.supply.outlets {
      if was.is_dead and @labels.get(was.label) == it.label { it.is_dead }
    }
  }
}

// Under their new labels, the promised turns are kept. If nothing else changes, every turn is.
pub spec fn Limits.keeps(self, promised: [Turn], before: Plan, after: Plan) -> Bool {
  relabeling = @relabeling(before)
  if @only_relabels(before) { return after.turns == relabeling.of_turns(before.turns) }
  after.keeps(relabeling.of_turns(promised))
}

// Each pin is as it was, apart from new labels for what's left of it.
pub spec fn Limits.spares_the_pins(self, agreed: [Turn], before: Plan, after: Plan) -> Bool {
  every turn in before.turns {
    if turn.is_pinned and not agreed.has(turn) {
      every part in @relabeling(before).of_turn(turn) { after.turns.has(part) }
    }
  }
}
