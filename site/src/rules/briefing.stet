// All that one crew needs to know about its day.
import json { Json }
import ./diary { Day }
import ./jobs { Job, Turn, minutes_given }
import ./plan { Plan }
import ./reasons
import ./setup { Crew }
import ./shares { Share }
import ./telling { Told }
import ./times { Minute, clock }
import ./waits { Wait, waits_of }

pub data Briefing { crew: Crew, share: Share, site_percent: Int, jobs: List<JobBriefing> }
Briefing is Json

pub data JobBriefing {
  name: Text,
  opens: Minute,
  turns: List<Turn>,
  waits: List<Wait>,
  goes_short: Bool,
}

pub fn Briefing.new(today: Day, crew: Crew) -> Briefing {
  plan = today.plan
  Briefing {
    crew,
    share: diary.share_in(plan, crew),
    site_percent: diary.site_share(plan).percent(),
    jobs: plan.setup.jobs_of(crew.name).map(job => job_briefing(plan, today.told, job)),
  }
}

fn job_briefing(plan: Plan, told: [Told], job: Job) -> JobBriefing {
  JobBriefing {
    name: job.name,
    opens: job.window.from,
    turns: plan.turns_of(job.id),
    waits: waits_of(plan, told, job),
    goes_short: minutes_given(plan.turns, job.id) < job.minutes,
  }
}

pub type Status = on(Turn) | next(Turn) | no_turn | out_of_turns | done

// A crew needn't unplug where a pin begins or ends, so here those turns are all one.
pub fn JobBriefing.turns_left(self, now: Minute) -> List<Turn> {
  jobs.joined(@turns.map(turn => Turn { ..turn, is_pinned: false }))
    .filter(turn => now < turn.span.until)
}

pub fn JobBriefing.status(self, now: Minute) -> Status {
  if @turns.is_empty() { return :no_turn }
  left = @turns_left(now)
  turn = left.first() else return if @goes_short { :out_of_turns } else { :done }
  if times.has_day_begun(now) and turn.span.from <= now { :on(turn) } else { :next(turn) }
}

pub fn Status.headline(self) -> Text {
  match self {
    :on(turn) => "Power on until {clock(turn.span.until)}"
    :next(turn) => "Wait until {clock(turn.span.from)}"
    :no_turn => "No turn today"
    :out_of_turns => "No more turns today"
    :done => "Done for today"
  }
}

// What to do when the turn that's under way ends.
pub fn JobBriefing.afterward(self, now: Minute) -> Text {
  left = @turns_left(now)
  [current, following, ..] = left[..] else return "Then unplug. That's the last turn today."
  if following.span.from == current.span.until {
    moved = following.plugs.filter(plug => not current.plugs.has(plug))
    if moved.is_empty() { return "Then carry on at the same outlets." }
    return "Then move {reasons.listed(moved.map(plug => "{plug.machine.name} to outlet {plug.outlet}"))}."
  }

  "Then unplug. Your next turn is at {clock(following.span.from)}."
}
