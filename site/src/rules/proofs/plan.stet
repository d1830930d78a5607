part of plan

// The limit on the size only leaves room in the list for one more turn.
pub proof fn only_the_rules_forbid_a_pin(plan: Plan, job: Int, span: Span) {
  require plan.now <= span.from and plan.turns.size < Size.max_items()

  fixed = pins_and_past(plan.turns, plan.now)
  claim plan.can_pin(job, span) == any plugs: List<Plug> {
    is_allowed(plan.setup, fixed + [Turn { job, span, plugs, is_pinned: true }], plan.now)
  }

  what_is_fixed_is_allowed(plan.setup, plan.turns, plan.now)
  prove every plugs: List<Plug> {
    is_allowed(plan.setup, fixed + [Turn { job, span, plugs, is_pinned: true }], plan.now)
      == can_add(plan.setup, fixed, Turn { job, span, plugs, is_pinned: true })
  } by {
    adding_a_turn(plan.setup, fixed, Turn { job, span, plugs, is_pinned: true }, plan.now)
  }
}

proof fn what_is_fixed_is_allowed(setup: Setup, turns: [Turn], now: Minute) {
  require turns.size < Size.max_items() and is_allowed(setup, turns, now)
  claim is_allowed(setup, pins_and_past(turns, now), now)

  fixed = pins_and_past(turns, now)
  prove every turn in fixed { turn.span.until <= now or turns.has(turn) }
  prove every id: Int {
    jobs.minutes_given(fixed, id) <= jobs.minutes_given(turns, id)
  }

  prove wanted.is_all_wanted(setup.jobs, fixed, now)
  prove every minute in now..times.midnight {
    every circuit: power.Circuit {
      every stage: power.Stage {
        jobs.total_load(fixed, minute, circuit, stage)
          <= jobs.total_load(turns, minute, circuit, stage)
      }
    }
  }
}

spec fn can_add(setup: Setup, turns: [Turn], turn: Turn) -> Bool {
  job = setup.job(turn.job) else return false
  has_time_for(job, turn.span, turns)
    and pairing.is_a_way(setup.supply, job.machines, turn.span, turns, turn.plugs)
}

proof fn adding_a_turn(setup: Setup, turns: [Turn], turn: Turn, now: Minute) {
  require turns.size < Size.max_items() and is_allowed(setup, turns, now) and now <= turn.span.from
  claim is_allowed(setup, turns + [turn], now) == can_add(setup, turns, turn)
}
