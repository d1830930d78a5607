// Finds outlets for a job as near as can be to those that it had.
import ./jobs { Job, Plug, Turn }
import ./pairing
import ./power { Machine, Supply }
import ./times { Span }

// The same machines in the same outlets, if they can still be there for this span.
pub fn in_place(supply: Supply, job: Job, turn: Turn, span: Span, others: [Turn]) -> Turn? {
  if turn.plugs.map(plug => plug.machine) != job.machines { return none }
  usual = turn.plugs.map(plug => plug.outlet)
  plugs = pairing.pair(supply, job.machines, span, others, usual) catch _ { return none }
  if count_moves(plugs, usual) == 0 { Turn { job: job.id, span, plugs } } else { none }
}

pub fn count_moves(plugs: [Plug], usual: [Text]) -> Int {
  List.filled_by(plugs.size, at => at).count(at => plugs[at].outlet != usual.get(at))
}

// Each machine stays in its `usual` outlet if it can, and otherwise prefers its `spare` one. The
// search serves machines in order, so one that has to move is sent to the back, where it can't take
// the outlet of one that could have stayed.
pub fn near(
  supply: Supply,
  job: Job,
  span: Span,
  others: [Turn],
  usual: [Text],
  spare: [Text] = [],
) -> List<Plug>? {
  var staying = List.filled_by(job.machines.size, at => at), movers = List<Int>()
  loop {
    order = copy staying + copy movers
    wishes: List<Text> =
      staying.map(at => usual.get(at) else "") + movers.map(at => spare.get(at) else "")
    machines = order.map(at => job.machines[at])
    plugs = pairing.pair(supply, machines, span, others, wishes) catch _ { return none }
    places = List.filled_by(order.size, place => place)
    moved = places[..staying.size].first_where(place => plugs[place].outlet != wishes[place])
      else return places.sorted_by(place => order[place]).map(place => plugs[place])
    movers.push(staying.remove(moved))
  }
}

type Likeness = same | same_name | any_machine

table Likeness.holds(self, one: Machine, other: Machine) -> Bool {
  :same        | _ | _ => one == other
  :same_name   | _ | _ => one.name == other.name
  :any_machine | _ | _ => true
}

// The outlet that each of a job's machines had in a turn, which may be from before the machines
// were changed. A new machine has the outlet of one that has gone, or else a blank.
pub fn outlets_for(job: Job, turn: Turn) -> List<Text> {
  var outlets = List<Text?>.filled(job.machines.size, none), left = copy turn.plugs
  for likeness in Likeness.all {
    for at, machine in job.machines {
      if outlets[at] is none
          and left.find_where(plug => likeness.holds(plug.machine, machine)) is some(found) {
        outlets[at] = left.remove(found).outlet
      }
    }
  }

  outlets.map(outlet => outlet else "")
}
