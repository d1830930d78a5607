// Finds an outlet for each machine of a job, or else says what's in the way.
import ./jobs { Plug, Turn, load_at, load_of }
import ./power { Circuit, Machine, Outlet, Stage, Supply, Wiring }
import ./safety { Overload }
import ./times { Span }

pub type Obstacle =
  | no_outlet_suits(Machine)
  | outlets_dead(Machine)
  | outlets_taken(Machine)
  | overload(Overload)

// What the other turns leave of the supply, for the whole of a span.
type Room { free: List<Outlet>, peaks: List<Peak> }
type Peak { circuit: Circuit, stage: Stage, load: Int, limit: Int }

// `usual` has the outlet that each machine should keep if it can, to save its crew a walk.
pub fn pair(
  supply: Supply,
  machines: [Machine],
  span: Span,
  others: [Turn],
  usual: [Text] = [],
) -> List<Plug> fails Obstacle {
  room = room_left(supply, span, others)
  for machine in machines {
    if not supply.outlets.any(outlet => outlet.suits(machine)) {
      fail Obstacle.no_outlet_suits(machine)
    }

    if not supply.outlets.any(outlet => outlet.suits(machine) and not outlet.is_dead) {
      fail Obstacle.outlets_dead(machine)
    }
  }

  for peak in room.peaks {
    if peak.circuit == :generator {
      peak.bear(machines.sum(machine => Int(machine.draw.at(peak.stage))))
    }
  }

  plug_in_the_rest(room, machines, usual, [])
}

fn room_left(supply: Supply, span: Span, turns: [Turn]) -> Room {
  others = turns.filter(turn => turn.span.overlaps(span))
  starts = Set.of(others.map(turn => max(turn.span.from, span.from)))
  var peaks = List<Peak>()
  for circuit in Circuit.all {
    for stage in Stage.all {
      var load = 0
      for minute in starts { load = max(load, load_at(others, minute, circuit, stage)) }
      peaks.push(Peak { circuit, stage, load, limit: supply.limit(circuit).at(stage) })
    }
  }

  var free = supply.outlets.filter(
    outlet => not outlet.is_dead and not others.any(turn => turn.uses(outlet.label))
  )

  // Among equal outlets, one that's only just being given up comes last, as its job may carry on.
  ending = turns.filter(turn => turn.span.until == span.from)
  free.sort_by(outlet => ending.any(turn => turn.uses(outlet.label)))
  Room { free, peaks }
}

fn Peak.bear(self, extra: Int) fails Obstacle {
  if @load + extra > @limit {
    fail Obstacle.overload(Overload {
      circuit: @circuit,
      stage: @stage,
      load: @load + extra,
      limit: @limit,
    })
  }
}

// Tries each choice for the next machine in turn. If none works, the reason is the best one's.
fn plug_in_the_rest(room: Room, machines: [Machine], usual: [Text], plugs: [Plug]) -> List<Plug>
    fails Obstacle {
  for peak in room.peaks { peak.bear(load_of(plugs, peak.circuit, peak.stage)) }

  machine = machines.get(plugs.size) else return plugs.list()
  var first_obstacle: Obstacle? = none
  for outlet in room.choices(machine, usual.get(plugs.size) else "", plugs) {
    plug = Plug { machine, outlet: outlet.label, wiring: outlet.wiring }
    return plug_in_the_rest(room, machines, usual, plugs.list() + [plug]) catch obstacle {
      if first_obstacle is none { first_obstacle = obstacle }
      continue
    }
  }

  fail first_obstacle else Obstacle.outlets_taken(machine)
}

// The usual outlet comes first, and then the phase with the least load. An outlet isn't worth
// trying if a smaller one on its phase will do, which also leaves the large ones for the large
// machines.
fn Room.choices(self, machine: Machine, usual: Str, plugs: [Plug]) -> List<Outlet> {
  open = @free.filter(
    outlet => outlet.suits(machine) and not plugs.any(plug => plug.outlet == outlet.label)
  )
  var chosen = open.filter(outlet => outlet.label == usual)
  for outlet in open.sorted_by(
    it => (@phase_load(it.wiring, plugs), it.limit.running, it.limit.starting)
  ) {
    if not chosen.any(
      other => other.wiring == outlet.wiring and other.limit.is_within(outlet.limit)
    ) {
      chosen.push(outlet)
    }
  }

  chosen
}

fn Room.phase_load(self, wiring: Wiring, plugs: [Plug]) -> Int {
  phase = wiring.phase else return 0
  @peaks.sum(peak => if peak.circuit == phase and peak.stage == :running { peak.load } else { 0 })
    + load_of(plugs, phase, :running)
}
