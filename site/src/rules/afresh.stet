// What keeping the told crews' turns is costing the crew that does worst.
import ./diary { share_in }
import ./plan { Plan }
import ./undoing { Step }

const worth_saying = 30

pub data Gain { crew: Text, minutes: Int }

// The crew that does worst, and any that ties with it, if sharing afresh would give it much more.
pub fn gains_for_the_worst_off(plan: Plan) -> List<Gain> {
  shares = plan.setup.crews.map(crew => (crew, share_in(plan, crew)))
  lowest = shares.map(((_, share)) => share.standing()).min()
  worst =
    shares.filter(((_, share)) => share.standing() == lowest and share.missed() >= worth_saying)
  if worst.is_empty() { return [] }

  fresh = Step.afresh(plan).after
  worst
    .map(((crew, share)) => Gain {
      crew: crew.name,
      minutes: share_in(fresh, crew).given - share.given,
    })
    .filter(gain => gain.minutes >= worth_saying)
}
