// Finds an outlet for each machine of a job, or else says what's in the way.
import ./jobs { Plug, Turn, load_at, load_of, plugs_load, total_load }
import ./power { Circuit, Machine, Outlet, Stage, Supply, Wiring, has_unique_labels }
import ./safety { Overload }
import ./times { Span }

part proofs/pairing

pub type Obstacle =
  | no_outlet_suits(Machine)
  | outlets_dead(Machine)
  | outlets_taken(Machine)
  | overload(Overload)

// Whether these plugs let all the machines run for the whole of a span, beside the other turns.
pub spec fn is_a_way(
  supply: Supply,
  machines: [Machine],
  span: Span,
  others: [Turn],
  plugs: [Plug],
) -> Bool {
  plugs.map(plug => plug.machine) == machines
    and are_apart(plugs)
    and (every plug in plugs {
      safety.has_fit_outlet(supply, plug) and is_free(plug.outlet, span, others)
    })
    and every circuit: Circuit {
      every stage: Stage {
        every minute in span.from..span.until {
          total_load(others, minute, circuit, stage) + plugs_load(plugs, circuit, stage)
            <= supply.limit(circuit).at(stage)
        }
      }
    }
}

spec fn are_apart(plugs: [Plug]) -> Bool {
  every later in 0..plugs.size {
    every earlier in 0..later { plugs[earlier].outlet != plugs[later].outlet }
  }
}

spec fn is_free(outlet: Str, span: Span, others: [Turn]) -> Bool {
  every turn in others { not (turn.span.overlaps(span) and turn.uses(outlet)) }
}

pub spec fn has_a_way(supply: Supply, machines: [Machine], span: Span, others: [Turn]) -> Bool {
  any plugs: List<Plug> { is_a_way(supply, machines, span, others, plugs) }
}

// What the other turns leave of the supply, for the whole of a span.
type Room { free: List<Outlet>, peaks: List<Peak> }
type Peak { circuit: Circuit, stage: Stage, load: Int, limit: Int }

// `usual` has the outlet that each machine should keep if it can, to save its crew a walk.
pub fn pair(
  supply: Supply,
  machines: [Machine],
  span: Span,
  others: [Turn],
  usual: [Text] = [],
) -> List<Plug> fails Obstacle {
  claim if has_unique_labels(supply.outlets) {
    if succeeds {
      is_a_way(supply, machines, span, others, result)
    } else {
      not has_a_way(supply, machines, span, others)
    }
  }

  room = room_left(supply, span, others)
  prove every plugs: List<Plug> {
    if has_unique_labels(supply.outlets) {
      is_a_way(supply, machines, span, others, plugs) == room.takes(machines, plugs)
    }
  } by {
    room_is_exact(room, supply, machines, span, others, plugs)
  }

  for machine in machines {
    if not supply.outlets.any(outlet => outlet.suits(machine)) {
      fail Obstacle.no_outlet_suits(machine)
    }

    if not supply.outlets.any(outlet => outlet.suits(machine) and not outlet.is_dead) {
      fail Obstacle.outlets_dead(machine)
    }
  }

  // The generator bears the same load whichever outlets are chosen.
  prove every plugs: List<Plug> {
    every stage: Stage {
      if room.takes(machines, plugs) {
        plugs_load(plugs, :generator, stage) == machines.sum(machine => Int(machine.draw.at(stage)))
      }
    }
  } by {
    prove plugs.map(plug => plug.machine) == machines
  }

  for peak in room.peaks {
    if peak.circuit == :generator {
      peak.bear(machines.sum(machine => Int(machine.draw.at(peak.stage))))
    }
  }

  plug_in_the_rest(room, machines, usual, [])
}

fn room_left(supply: Supply, span: Span, turns: [Turn]) -> Room {
  claim result.is_left_by(supply, span, turns)

  others = turns.filter(turn => turn.span.overlaps(span))
  starts = Set.of(others.map(turn => max(turn.span.from, span.from)))
  var peaks = List<Peak>()
  for circuit in Circuit.all {
    for stage in Stage.all {
      load = highest_load(others, starts, circuit, stage)
      peak = Peak { circuit, stage, load, limit: supply.limit(circuit).at(stage) }
      proof starts_give_the_peak(peak, supply, span, turns, starts)
      peaks.push(peak)
    }
  }

  var free = supply.outlets.filter(
    outlet => not outlet.is_dead and not others.any(turn => turn.uses(outlet.label))
  )

  // Among equal outlets, one that's only just being given up comes last, as its job may carry on.
  ending = turns.filter(turn => turn.span.until == span.from)
  free.sort_by(outlet => ending.any(turn => turn.uses(outlet.label)))
  Room { free, peaks }
}

fn highest_load(turns: [Turn], minutes: Set<Int>, circuit: Circuit, stage: Stage) -> Int {
  claim is_highest(result, turns, minutes, circuit, stage)

  var load = 0
  for minute in minutes { load = max(load, load_at(turns, minute, circuit, stage)) }

  load
}

fn Peak.bear(self, extra: Int) fails Obstacle {
  if @load + extra > @limit {
    fail Obstacle.overload(Overload {
      circuit: @circuit,
      stage: @stage,
      load: @load + extra,
      limit: @limit,
    })
  }
}

// Tries each choice for the next machine in turn. If none works, the reason is the best one's.
fn plug_in_the_rest(room: Room, machines: [Machine], usual: [Text], plugs: [Plug]) -> List<Plug>
    fails Obstacle {
  proved require room.can_begin_with(machines, plugs)
  claim if succeeds { room.takes(machines, result) }
  claim if fails and has_unique_labels(room.free) { not room.can_finish(machines, plugs) }

  for peak in room.peaks { peak.bear(load_of(plugs, peak.circuit, peak.stage)) }

  machine = machines.get(plugs.size) else return plugs.list()
  var first_obstacle: Obstacle? = none
  choices = room.choices(machine, usual.get(plugs.size) else "", plugs)
  for at, outlet in choices {
    // No way begins with a choice that has been tried.
    invariant if has_unique_labels(room.free) {
      every tried in choices[..at] {
        not room.can_finish(machines, plugs + [plug_for(machine, tried)])
      }
    }

    plug = plug_for(machine, outlet)
    return plug_in_the_rest(room, machines, usual, plugs.list() + [plug]) catch obstacle {
      if first_obstacle is none { first_obstacle = obstacle }
      continue
    }
  }

  // Nor does any begin with an outlet that was skipped.
  prove every whole: List<Plug> {
    if has_unique_labels(room.free) and room.takes(machines, whole) {
      not begins_with(whole, plugs)
    }
  } by {
    choices_are_enough(room, machines, plugs, choices, whole)
  }

  fail first_obstacle else Obstacle.outlets_taken(machine)
}

fn plug_for(machine: Machine, outlet: Outlet) -> Plug {
  Plug { machine, outlet: outlet.label, wiring: outlet.wiring }
}

// The usual outlet comes first, and then the phase with the least load. An outlet isn't worth
// trying if a smaller one on its phase will do, which also leaves the large ones for the large
// machines.
fn Room.choices(self, machine: Machine, usual: Str, plugs: [Plug]) -> List<Outlet> {
  claim every outlet in result { @is_open(outlet, machine, plugs) }
  claim @is_covered_by(result, machine, plugs)

  open = @free.filter(
    outlet => outlet.suits(machine) and not plugs.any(plug => plug.outlet == outlet.label)
  )
  var chosen = open.filter(outlet => outlet.label == usual)
  for outlet in open.sorted_by(
    it => (@phase_load(it.wiring, plugs), it.limit.running, it.limit.starting)
  ) {
    if not chosen.any(
      other => other.wiring == outlet.wiring and other.limit.is_within(outlet.limit)
    ) {
      chosen.push(outlet)
    }
  }

  chosen
}

fn Room.phase_load(self, wiring: Wiring, plugs: [Plug]) -> Int {
  phase = wiring.phase else return 0
  @peaks.sum(peak => if peak.circuit == phase and peak.stage == :running { peak.load } else { 0 })
    + load_of(plugs, phase, :running)
}
