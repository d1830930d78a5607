part of safety

// By induction on the minute: either a turn starts then, or the load is no more than a minute ago.
proof fn starts_are_enough(supply: Supply, turns: [Turn], now: Minute, minute: Int) {
  require now <= minute
  require every turn in turns {
    if now < turn.span.until { is_within_limits(supply, turns, max(turn.span.from, now)) }
  }

  claim is_within_limits(supply, turns, minute)

  if minute > now and every turn in turns { turn.span.from != minute } {
    starts_are_enough(supply, turns, now, minute - 1)
  }
}
