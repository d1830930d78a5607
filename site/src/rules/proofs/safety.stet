part of safety

proof fn load_only_rises_at_a_start(turns: [Turn], minute: Int, circuit: Circuit, stage: Stage) {
  require minute > 0 and every turn in turns { turn.span.from != minute }
  claim total_load(turns, minute, circuit, stage) <= total_load(turns, minute - 1, circuit, stage)
}

// By induction on the minute: either a turn starts then, or the load is no more than a minute ago.
proof fn starts_are_enough(supply: Supply, turns: [Turn], now: Minute, minute: Int) {
  require now <= minute
  require every turn in turns {
    if now < turn.span.until { is_within_limits(supply, turns, max(turn.span.from, now)) }
  }

  claim is_within_limits(supply, turns, minute)

  if minute > now and every turn in turns { turn.span.from != minute } {
    starts_are_enough(supply, turns, now, minute - 1)
    prove every circuit: Circuit, stage: Stage {
      total_load(turns, minute, circuit, stage) <= total_load(turns, minute - 1, circuit, stage)
    } by {
      load_only_rises_at_a_start(turns, minute, circuit, stage)
    }
  }
}
