part of pairing

// The room has just the outlets that work and are free, and the highest load on every circuit.
spec fn Room.is_left_by(self, supply: Supply, span: Span, others: [Turn]) -> Bool {
  (every outlet in @free {
    supply.outlets.has(outlet) and not outlet.is_dead and is_free(outlet.label, span, others)
  })
    and (every outlet in supply.outlets {
      if not outlet.is_dead and is_free(outlet.label, span, others) { @free.has(outlet) }
    })
    and (every peak in @peaks { peak.is_true_of(supply, span, others) })
    and every circuit: Circuit {
      every stage: Stage {
        any peak in @peaks { peak.circuit == circuit and peak.stage == stage }
      }
    }
}

spec fn Peak.is_true_of(self, supply: Supply, span: Span, others: [Turn]) -> Bool {
  @limit == supply.limit(@circuit).at(@stage)
    and (every minute in span.from..span.until {
      total_load(others, minute, @circuit, @stage) <= @load
    })
    and any minute in span.from..span.until {
      total_load(others, minute, @circuit, @stage) >= @load
    }
}

// The first few machines each have a free outlet of their own, whatever that does to the load.
spec fn Room.can_begin_with(self, machines: [Machine], plugs: [Plug]) -> Bool {
  plugs.size <= machines.size
    and (every at in 0..plugs.size { plugs[at].machine == machines[at] })
    and are_apart(plugs)
    and every plug in plugs { @has_outlet_for(plug) }
}

spec fn Room.has_outlet_for(self, plug: Plug) -> Bool {
  any outlet in @free {
    outlet.label == plug.outlet and outlet.wiring == plug.wiring and outlet.suits(plug.machine)
  }
}

spec fn Room.takes(self, machines: [Machine], plugs: [Plug]) -> Bool {
  plugs.size == machines.size and @can_begin_with(machines, plugs) and every peak in @peaks {
    peak.load + plugs_load(plugs, peak.circuit, peak.stage) <= peak.limit
  }
}

spec fn Room.can_finish(self, machines: [Machine], plugs: [Plug]) -> Bool {
  any whole: List<Plug> { @takes(machines, whole) and begins_with(whole, plugs) }
}

spec fn begins_with(whole: [Plug], plugs: [Plug]) -> Bool {
  plugs.size <= whole.size and whole[..plugs.size] == plugs
}

spec fn Room.is_open(self, outlet: Outlet, machine: Machine, plugs: [Plug]) -> Bool {
  @free.has(outlet)
    and outlet.suits(machine)
    and every plug in plugs { plug.outlet != outlet.label }
}

spec fn Room.is_covered_by(self, choices: [Outlet], machine: Machine, plugs: [Plug]) -> Bool {
  every outlet in @free {
    if @is_open(outlet, machine, plugs) {
      any other in choices { is_no_larger(other, outlet) }
    }
  }
}

spec fn is_no_larger(small: Outlet, large: Outlet) -> Bool {
  small.wiring == large.wiring and small.limit.is_within(large.limit)
}

// The search looks only at the room, and loses nothing by that.
proof fn room_is_exact(
  room: Room,
  supply: Supply,
  machines: [Machine],
  span: Span,
  others: [Turn],
  plugs: [Plug],
) {
  require has_unique_labels(supply.outlets) and room.is_left_by(supply, span, others)
  claim is_a_way(supply, machines, span, others, plugs) == room.takes(machines, plugs)
}

spec fn is_highest(
  load: Int,
  turns: [Turn],
  minutes: Set<Int>,
  circuit: Circuit,
  stage: Stage,
) -> Bool {
  (every minute in minutes { total_load(turns, minute, circuit, stage) <= load })
    and (load == 0 or any minute in minutes { total_load(turns, minute, circuit, stage) == load })
}

proof fn starts_give_the_peak(
  peak: Peak,
  supply: Supply,
  span: Span,
  turns: [Turn],
  starts: Set<Int>,
) {
  others = turns.filter(turn => turn.span.overlaps(span))

  require every turn in others { starts.has(max(turn.span.from, span.from)) }
  require every minute in starts { span.covers(minute) }
  require is_highest(peak.load, others, starts, peak.circuit, peak.stage)
  require peak.limit == supply.limit(peak.circuit).at(peak.stage)

  claim peak.is_true_of(supply, span, turns)

  prove every minute in span.from..span.until {
    total_load(turns, minute, peak.circuit, peak.stage)
      == total_load(others, minute, peak.circuit, peak.stage)
  }

  prove every minute in span.from..span.until {
    total_load(others, minute, peak.circuit, peak.stage) <= peak.load
  } by {
    load_rises_only_at_starts(peak, others, span.from, minute)
  }

  prove total_load(turns, span.from, peak.circuit, peak.stage) >= 0
}

// By induction on the minute, as for safety's `starts_are_enough`.
proof fn load_rises_only_at_starts(peak: Peak, turns: [Turn], from: Int, minute: Int) {
  decreases minute - from
  require from <= minute and peak.load >= 0
  require every turn in turns {
    total_load(turns, max(turn.span.from, from), peak.circuit, peak.stage) <= peak.load
  }

  claim total_load(turns, minute, peak.circuit, peak.stage) <= peak.load

  if minute > from and every turn in turns { turn.span.from != minute } {
    load_rises_only_at_starts(peak, turns, from, minute - 1)
  }
}

// If some way uses an outlet that wasn't tried, trading it for a smaller one gives a way that was.
proof fn choices_are_enough(
  room: Room,
  machines: [Machine],
  plugs: [Plug],
  choices: [Outlet],
  whole: List<Plug>,
) {
  require has_unique_labels(room.free)
    and room.takes(machines, whole)
    and plugs.size < machines.size

  machine = machines[plugs.size]

  require room.is_covered_by(choices, machine, plugs)
  require every outlet in choices { room.is_open(outlet, machine, plugs) }

  claim if begins_with(whole, plugs) {
    any tried in choices {
      room.can_finish(machines, plugs + [plug_for(machine, tried)])
    }
  }

  if not begins_with(whole, plugs) { return }
  large = room.free.first_where(
    it => plug_for(machine, it) == whole[plugs.size] and it.suits(machine)
  ) else never
  small = choices.first_where(it => is_no_larger(it, large)) else never
  trading_keeps_a_way(room, machines, plugs, whole, large, small)
}

proof fn trading_keeps_a_way(
  room: Room,
  machines: [Machine],
  plugs: [Plug],
  whole: List<Plug>,
  large: Outlet,
  small: Outlet,
) {
  require has_unique_labels(room.free)
    and room.takes(machines, whole)
    and plugs.size < machines.size

  machine = machines[plugs.size]

  require begins_with(whole, plugs) and whole[plugs.size] == plug_for(machine, large)
  require room.is_open(large, machine, plugs) and room.is_open(small, machine, plugs)
  require is_no_larger(small, large)

  claim room.can_finish(machines, plugs + [plug_for(machine, small)])

  after = whole.map(plug => traded(plug, large, small))
  prove are_apart(after)
  prove every at in 0..whole.size { room.has_outlet_for(traded(whole[at], large, small)) }
  prove every peak in room.peaks {
    plugs_load(after, peak.circuit, peak.stage) == plugs_load(whole, peak.circuit, peak.stage)
  }

  prove room.takes(machines, after)
  prove begins_with(after, plugs + [plug_for(machine, small)])
}

spec fn traded(plug: Plug, one: Outlet, other: Outlet) -> Plug {
  if plug.outlet == one.label { return Plug { ..plug, outlet: other.label } }
  if plug.outlet == other.label { Plug { ..plug, outlet: one.label } } else { plug }
}
