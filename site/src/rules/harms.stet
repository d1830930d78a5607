// What must never happen to anyone on the site. These are worded without the helpers that the
// safety check uses, so that a slip in one of those can't hide here too.
import time { Date }
import unicode { name_key }
import ./briefing { JobBriefing }
import ./diary { Day }
import ./edits { Edit }
import ./jobs { Job, Plug, Turn }
import ./limits { Limits }
import ./names
import ./plan { Plan }
import ./power { Outlet, Power, Stage, Wiring }
import ./relabeling
import ./renaming { Rename }
import ./setup { Crew }
import ./telling { Told }
import ./times { WallTime }

pub proof fn nobody_is_sent_to_an_outlet_that_cannot_take_them(plan: Plan, turn: Turn, plug: Plug) {
  require plan.turns.has(turn) and plan.now < turn.span.until and turn.plugs.has(plug)
  claim any outlet in plan.setup.supply.outlets {
    outlet.label == plug.outlet
      and outlet.wiring == plug.wiring
      and not outlet.is_dead
      and plug.machine.draw.running <= outlet.limit.running
      and plug.machine.draw.starting <= outlet.limit.starting
      and plug.machine.is_three_phase == (outlet.wiring == :three_phase)
  }
}

pub proof fn no_saw_runs_without_its_extractor(plan: Plan, turn: Turn) {
  require plan.turns.has(turn) and plan.now < turn.span.until
  claim any job in plan.setup.jobs {
    job.id == turn.job
      and turn.plugs.size == job.machines.size
      and every at in 0..job.machines.size { turn.plugs[at].machine == job.machines[at] }
  }
}

pub proof fn two_crews_never_meet_at_one_outlet(
  plan: Plan,
  first: Size,
  second: Size,
  minute: Int,
) {
  require first < second < plan.turns.size and plan.now <= minute
  require plan.turns[first].span.from <= minute < plan.turns[first].span.until
  require plan.turns[second].span.from <= minute < plan.turns[second].span.until
  claim every mine in plan.turns[first].plugs {
    every theirs in plan.turns[second].plugs { mine.outlet != theirs.outlet }
  }
}

pub proof fn no_two_linked_machines_share_an_outlet(
  plan: Plan,
  turn: Turn,
  first: Size,
  second: Size,
) {
  require plan.turns.has(turn) and plan.now < turn.span.until and first < second < turn.plugs.size
  claim turn.plugs[first].outlet != turn.plugs[second].outlet
}

pub proof fn no_job_is_in_two_places_at_once(plan: Plan, first: Size, second: Size, minute: Int) {
  require first < second < plan.turns.size and plan.now <= minute
  require plan.turns[first].span.from <= minute < plan.turns[first].span.until
  require plan.turns[second].span.from <= minute < plan.turns[second].span.until
  claim plan.turns[first].job != plan.turns[second].job
}

pub proof fn no_crew_is_called_outside_its_hours(plan: Plan, turn: Turn, minute: Int) {
  require plan.turns.has(turn) and plan.now <= minute and turn.span.from <= minute < turn.span.until
  claim any job in plan.setup.jobs {
    job.id == turn.job and job.window.from <= minute < job.window.until
  }
}

pub proof fn no_job_holds_power_that_it_did_not_ask_for(plan: Plan, turn: Turn) {
  require plan.turns.has(turn) and plan.now < turn.span.until
  claim any job in plan.setup.jobs {
    job.id == turn.job and time_of(job.id, plan.turns) <= job.minutes
  }
}

// One day's plan knows nothing of the turns that are still running on the day before.
pub proof fn no_crew_is_told_to_plug_in_before_its_day(
  told: JobBriefing,
  date: Date,
  now: WallTime,
) {
  require now.date < date
  claim told.status(now.minute_of(date)) is not :on(_)
}

// A crew that plugs in where it was told, but isn't expected, could overload the generator.
pub proof fn no_crew_is_left_to_plug_in_where_it_is_not_expected(
  plan: Plan,
  told: Told,
  turn: Turn,
  plug: Plug,
  minute: Int,
) {
  require told.turns.has(turn) and turn.plugs.has(plug)
  require plan.now <= minute and turn.span.from <= minute < turn.span.until
  claim told.is_out_of_date(plan) or any planned in plan.turns {
    planned.span.from <= minute < planned.span.until
      and any it in planned.plugs { it.machine == plug.machine and it.outlet == plug.outlet }
  }

  (place, own) = ((plug.machine, plug.outlet), telling.turns_of_crew(plan, told.crew_in(plan).name))
  prove telling.in_use(told.turns, minute).has(place)
  prove told.is_out_of_date(plan)
    or is_permutation(telling.in_use(told.turns, minute), telling.in_use(own, minute))
  prove told.is_out_of_date(plan) or telling.in_use(own, minute).has(place)
}

// At the starting stage, this is every machine that's plugged in starting at the same instant.
pub proof fn the_generator_never_trips(plan: Plan, minute: Int, stage: Stage) {
  require plan.now <= minute < times.midnight
  claim drawn(plan.turns, minute, stage) <= watts(plan.setup.supply.generator, stage)

  prove drawn(plan.turns, minute, stage) == jobs.total_load(plan.turns, minute, :generator, stage)
}

pub proof fn no_phase_trips(plan: Plan, minute: Int, stage: Stage) {
  require plan.now <= minute < times.midnight
  claim drawn_from(:l1, plan.turns, minute, stage) <= watts(plan.setup.supply.l1, stage)
  claim drawn_from(:l2, plan.turns, minute, stage) <= watts(plan.setup.supply.l2, stage)
  claim drawn_from(:l3, plan.turns, minute, stage) <= watts(plan.setup.supply.l3, stage)

  turns = plan.turns
  prove drawn_from(:l1, turns, minute, stage) == jobs.total_load(turns, minute, :l1, stage)
  prove drawn_from(:l2, turns, minute, stage) == jobs.total_load(turns, minute, :l2, stage)
  prove drawn_from(:l3, turns, minute, stage) == jobs.total_load(turns, minute, :l3, stage)
}

pub proof fn a_crew_with_hardly_any_power_loses_no_credit(plan: Plan, crew: Crew) {
  require plan.setup.crews.has(crew) and crew.credit > 0
  require plan.setup.jobs.sum(job => if job.crew == crew.name {
    time_of(job.id, plan.turns)
  } else {
    0
  }) < 15

  claim any tomorrow in diary.crews_for_tomorrow(plan) {
    tomorrow.name == crew.name and tomorrow.credit >= crew.credit
  }

  prove diary.share_in(plan, crew).given < 15
  prove names.crews_in(plan).has(crew)
}

pub proof fn no_crew_gains_more_credit_than_it_asked_for_time(plan: Plan, crew: Text) {
  asked = plan.setup.jobs.sum(job => if job.crew == crew { Int(job.minutes) } else { 0 })
  claim diary.credit_after(plan, crew) <= plan.setup.crew(crew).credit + asked
}

pub proof fn no_crew_earns_credit_for_time_before_its_day_was_started(plan: Plan, crew: Text) {
  time_there = plan.setup.jobs.sum(job => if job.crew == crew {
    max(0, job.window.until - plan.setup.started_at)
  } else {
    0
  })

  claim diary.credit_after(plan, crew) <= plan.setup.crew(crew).credit + time_there
}

pub proof fn a_job_that_went_short_is_not_forgotten(plan: Plan, job: Job) {
  require plan.setup.jobs.has(job)
  require plan.setup.could_ever_run(job) or was_stranded(job, plan)
  claim time_of(job.id, plan.turns) + diary.credit_after(plan, job.crew)
    >= min(job.minutes, job.window.until - plan.setup.started_at)
}

pub proof fn asking_for_the_impossible_earns_nothing(plan: Plan, crew: Text) {
  require every job in plan.setup.jobs {
    job.crew != crew or not (plan.setup.could_ever_run(job) or was_stranded(job, plan))
  }

  claim diary.credit_after(plan, crew) <= plan.setup.crew(crew).credit
}

// Every row is still there, with the figures that it had, and at least one has another label.
// The form leaves out the dead marks, and refuses two rows with one label.
spec fn changes_only_labels(limits: Limits, plan: Plan) -> Bool {
  (was, now) = (plan.setup.supply, limits.supply)
  limits.round == plan.setup.round
    and (now.generator, now.l1, now.l2, now.l3) == (was.generator, was.l1, was.l2, was.l3)
    and now.outlets.size == was.outlets.size
    and (any row in 0..was.outlets.size { now.outlets[row].label != was.outlets[row].label })
    and (every later in 0..now.outlets.size {
      every earlier in 0..later { now.outlets[earlier].label != now.outlets[later].label }
    })
    and every row in 0..was.outlets.size {
      now.outlets[row]
          == Outlet { ..was.outlets[row], label: now.outlets[row].label, is_dead: false }
        and limits.labels.get(was.outlets[row].label) == now.outlets[row].label
    }
}

proof fn only_labels_are_noticed(limits: Limits, plan: Plan) {
  was = plan.setup.supply.outlets

  require changes_only_labels(limits, plan) and limits.only_relabels(plan) returns _

  claim limits.only_relabels(plan)
  claim every row in 0..was.size {
    limits.relabeling(plan).of(was[row].label) == limits.supply.outlets[row].label
  }

  prove every row in 0..was.size {
    limits.relabeling(plan).of(was[row].label) == limits.supply.outlets[row].label
  }

  prove every row in 0..was.size {
    was[row].is_dead == any it in was {
      it.is_dead and limits.labels.get(it.label) == limits.supply.outlets[row].label
    }
  }
}

pub proof fn new_labels_move_no_machine(limits: Limits, before: Plan, after: Plan, minute: Int) {
  (change, was, now) = (Edit.set_supply(limits), before.setup.supply.outlets, limits.supply.outlets)

  // Every change that's saved has `keeps`.
  require changes_only_labels(limits, before) and change.keeps([], before, after)
  require before.now <= minute

  // A proof can't otherwise tell that these come to an end.
  require limits.only_relabels(before) returns _
  require limits.relabeling(before).of_turns(before.turns) returns _

  claim relabeling.have_the_same_times_and_loads(after.turns, before.turns)
  claim every turn in before.turns {
    if turn.span.from <= minute < turn.span.until {
      any it in after.turns {
        it.span.from <= minute < it.span.until
          and (it.job, it.is_pinned, it.plugs.size) == (turn.job, turn.is_pinned, turn.plugs.size)
          and every at in 0..turn.plugs.size {
            every row in 0..was.size {
              if turn.plugs[at].outlet == was[row].label {
                it.plugs[at] == Plug { ..turn.plugs[at], outlet: now[row].label }
              }
            }
          }
      }
    }
  }

  only_labels_are_noticed(limits, before)
  labels = limits.relabeling(before)
  prove every turn in before.turns {
    if turn.span.from <= minute < turn.span.until {
      any it in labels.of_turn(turn) {
        it.span.from <= minute < it.span.until
          and (it.job, it.is_pinned, it.plugs)
            == (turn.job, turn.is_pinned, labels.of_plugs(turn.plugs))
      }
    }
  }
}

// Whatever labels are typed, and however long they are.
pub proof fn no_row_inherits_the_turns_of_one_that_is_removed(
  limits: Limits,
  plan: Plan,
  removed: Text,
) {
  require (any it in plan.setup.supply.outlets { it.label == removed })
    and limits.labels.get(removed) is none
  claim every outlet in limits.supply.outlets {
    limits.relabeling(plan).of(removed) != outlet.label
  }
}

// A Renaming has `is_made` for today and for each earlier day, so these four hold of them all.
pub proof fn no_crew_is_left_with_its_old_name(
  rename: Rename,
  before: Day,
  after: Day,
  name: Text,
) {
  require rename.is_made(before, after)
  require (any crew in after.plan.setup.crews { crew.name == name })
    or (any job in after.plan.setup.jobs { job.crew == name })
    or any told in after.told { told.crew == name }
  claim name == rename.to or name_key(name) != name_key(rename.from)
}

pub proof fn a_rename_never_joins_or_splits_crews(
  rename: Rename,
  before: Day,
  after: Day,
  one: Size,
  other: Size,
) {
  (was, now) = (before.plan.setup.jobs, after.plan.setup.jobs)

  require rename.is_made(before, after) and one < was.size and other < was.size

  claim (name_key(now[one].crew) == name_key(now[other].crew))
    == (name_key(was[one].crew) == name_key(was[other].crew))
}

// The page lists a crew just once, whatever its capitals, but storage could have been edited by
// hand.
pub proof fn no_crew_loses_its_credit_or_its_color_to_a_rename(
  rename: Rename,
  before: Day,
  after: Day,
  crew: Crew,
) {
  (was, now, name) = (before.plan.setup, after.plan.setup, rename.called(crew.name))

  require rename.is_made(before, after) and names.crews_in(before.plan).has(crew)
  require every other in was.crews { name_key(other.name) != name_key(crew.name) or other == crew }

  claim now.crew(name).credit == crew.credit and now.crew(name).color == crew.color
}

// This too supposes that a day has just one spelling of the crew's name.
pub proof fn a_rename_neither_lists_a_told_crew_nor_hides_it(
  rename: Rename,
  before: Day,
  after: Day,
  at: Size,
) {
  require rename.is_made(before, after) and at < before.told.size

  (told, renamed) = (before.told[at], after.told[at])
  (old_name, new_name) = (told.crew_in(before.plan).name, renamed.crew_in(after.plan).name)

  require every job in before.plan.setup.jobs {
    job.crew == old_name or name_key(job.crew) != name_key(told.crew)
  }

  require every crew in before.plan.setup.crews {
    crew.name == old_name or name_key(crew.name) != name_key(told.crew)
  }

  // A proof can't otherwise tell that finding a crew by its name comes to an end.
  require told.crew_in(before.plan) returns _ and renamed.crew_in(after.plan) returns _

  claim renamed.is_out_of_date(after.plan) == told.is_out_of_date(before.plan)

  (was, now) = (before.plan.setup.jobs, after.plan.setup.jobs)
  prove renamed.crew == rename.called(told.crew) and renamed.turns == told.turns
  (listed, wanted) = (told.crew_in(before.plan), rename.called(old_name))
  prove name_key(wanted) == name_key(renamed.crew)

  prove old_name == told.crew or after.plan.setup.crews.has(Crew { ..listed, name: wanted })
  prove new_name == wanted
  prove every i in 0..was.size {
    now[i].id == was[i].id and now[i].crew == rename.called(was[i].crew)
  }

  prove every i in 0..was.size { (now[i].crew == new_name) == (was[i].crew == old_name) }
  the_same_jobs_have_the_same_turns(before.plan, old_name, after.plan, new_name)
}

proof fn the_same_jobs_have_the_same_turns(
  before: Plan,
  old_name: Text,
  after: Plan,
  new_name: Text,
) {
  (was, now) = (before.setup.jobs, after.setup.jobs)

  require after.turns == before.turns and now.size == was.size
  require every i in 0..was.size {
    now[i].id == was[i].id and (now[i].crew == new_name) == (was[i].crew == old_name)
  }

  claim telling.turns_of_crew(after, new_name) == telling.turns_of_crew(before, old_name)

  filter_same(
    before.turns,
    turn => any job in now { job.id == turn.job and job.crew == new_name },
    turn => any job in was { job.id == turn.job and job.crew == old_name },
  )
}

// It has to be that very job, with the machines that it had then.
spec fn was_stranded(job: Job, plan: Plan) -> Bool {
  any listed in plan.setup.stranded { listed.id == job.id and listed.machines == job.machines }
}

spec fn time_of(job: Int, turns: [Turn]) -> Int {
  turns.sum(turn => if turn.job == job { turn.span.until - turn.span.from } else { 0 })
}

spec fn watts(figures: Power, stage: Stage) -> Int {
  if stage == :starting { figures.starting } else { figures.running }
}

spec fn drawn(turns: [Turn], minute: Int, stage: Stage) -> Int {
  turns.sum(turn => if turn.span.from <= minute < turn.span.until {
    turn.plugs.sum(plug => watts(plug.machine.draw, stage))
  } else {
    0
  })
}

spec fn drawn_from(phase: Wiring, turns: [Turn], minute: Int, stage: Stage) -> Int {
  turns.sum(turn => if turn.span.from <= minute < turn.span.until {
    turn.plugs.sum(plug => part_on(phase, plug, stage))
  } else {
    0
  })
}

spec fn part_on(phase: Wiring, plug: Plug, stage: Stage) -> Int {
  whole = watts(plug.machine.draw, stage)
  if plug.wiring == phase {
    whole
  } else if plug.wiring == :three_phase {
    (whole + 2) / 3
  } else {
    0
  }
}
