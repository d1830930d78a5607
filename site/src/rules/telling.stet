// What each crew was last told, and who needs telling again.
import ./jobs { Job, Turn }
import ./names
import ./plan { Plan }
import ./power { Machine }
import ./setup { Crew }
import ./times { Minute, midnight }

// A crew's turns as the foreman was shown them. The jobs are here to name those that have gone.
pub data Told { key crew: Text, jobs: List<Job>, turns: List<Turn> }

pub fn Told.new(plan: Plan, crew: Str) -> Told {
  claim result.crew == crew and result.turns == turns_of_crew(plan, crew)

  Told { crew, jobs: plan.setup.jobs_of(crew), turns: plan.turns_of_crew(crew) }
}

pub spec fn turns_of_crew(plan: Plan, crew: Str) -> [Turn] {
  plan.turns.filter(turn => any job in plan.setup.jobs { job.id == turn.job and job.crew == crew })
}

pub fn Told.is_about(self, crew: Str) -> Bool { names.is_same_crew(@crew, crew) }

// Undo can take a told crew off the plan.
pub fn Told.crew_in(self, plan: Plan) -> Crew {
  names.find(plan.setup.crews, @crew) else Crew { name: @crew }
}

// Whether, at some minute from now on, the crew's machines or their outlets aren't as it was told.
pub spec fn Told.is_out_of_date(self, plan: Plan) -> Bool {
  any minute in plan.now..midnight { @is_wrong_at(plan, minute) }
}

spec fn Told.is_wrong_at(self, plan: Plan, minute: Int) -> Bool {
  planned = turns_of_crew(plan, @crew_in(plan).name)
  not is_permutation(in_use(@turns, minute), in_use(planned, minute))
}

pub spec fn in_use(turns: [Turn], minute: Int) -> [(Machine, Text)] {
  turns
    .filter(turn => turn.span.from <= minute < turn.span.until)
    .flat_map(turn => turn.plugs.map(plug => (plug.machine, plug.outlet)))
}

pub fn Told.first_difference(self, plan: Plan) -> Minute? {
  claim (result is not none) == @is_out_of_date(plan)
  claim if result is some(first) {
    plan.now <= first
      and @is_wrong_at(plan, first)
      and every minute in plan.now..first { not @is_wrong_at(plan, minute) }
  }

  planned = plan.turns_of_crew(@crew_in(plan).name)
  prove planned == turns_of_crew(plan, @crew_in(plan).name)
  for minute in plan.now..midnight {
    // Nothing is plugged in or unplugged except where a turn begins or ends.
    if minute == plan.now or has_an_edge(@turns, minute) or has_an_edge(planned, minute) {
      if not are_alike(@turns, planned, minute) { return minute }
    }
  }

  none
}

fn has_an_edge(turns: [Turn], minute: Minute) -> Bool {
  claim result or in_use(turns, minute) == in_use(turns, minute - 1)

  turns.any(turn => turn.span.from == minute or turn.span.until == minute)
}

pub fn are_alike(one: [Turn], other: [Turn], minute: Minute) -> Bool {
  claim result == is_permutation(in_use(one, minute), in_use(other, minute))

  (mine, theirs) = (placings(one, minute), placings(other, minute))
  (copy mine + theirs).all(
    place => mine.count(it => it == place) == theirs.count(it => it == place)
  )
}

fn placings(turns: [Turn], minute: Minute) -> List<(Machine, Text)> {
  claim result == in_use(turns, minute)

  turns
    .filter(turn => turn.span.covers(minute))
    .flat_map(turn => turn.plugs.map(plug => (plug.machine, plug.outlet)))
}

pub fn to_tell_again(plan: Plan, told: [Told]) -> List<Told> {
  claim is_permutation(result, told.filter(it => it.is_out_of_date(plan)))
  claim every at in 1..result.size { soonest(result[at - 1], plan) <= soonest(result[at], plan) }

  told.filter(it => it.first_difference(plan) is not none).sorted_by(it => soonest(it, plan))
}

fn soonest(told: Told, plan: Plan) -> Minute { told.first_difference(plan) else midnight }

pub fn not_told_yet(plan: Plan, told: [Told]) -> List<Crew> {
  claim every crew: Crew {
    result.has(crew)
      == (plan.setup.crews.has(crew)
        and (any job in plan.setup.jobs { job.crew == crew.name })
        and every it in told { not it.is_about(crew.name) })
  }

  with_jobs = plan.setup.crews.filter(crew => plan.setup.jobs.any(job => job.crew == crew.name))
  names.other_than(with_jobs, told.map(it => it.crew))
}
