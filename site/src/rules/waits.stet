// When a job is waiting, and why. The reason is worked out from the finished plan, by trying to
// plug the job in, so it doesn't depend on the planner's own account of itself.
import json { Json }
import ./jobs { Job, Turn, minutes_given }
import ./pairing
import ./plan { Plan }
import ./reasons
import ./telling { Told }
import ./times { Span, quarter }

pub data Wait { span: Span, cause: Text, detail: Text = "" }
Wait is Json

// Only what's still to come is explained, since the limits may have been different earlier.
pub fn waits_of(plan: Plan, told: [Told], job: Job) -> List<Wait> {
  own = plan.turns_of(job.id)
  wanting = still_wanting(job, own)?.rest(plan.now) else return []
  var waits = List<Wait>()
  for span in jobs.steady_spans(plan.turns, wanting) {
    if own.any(turn => turn.span.covers(span.from)) { continue }
    wait = explained(plan, told, job, span)
    if edit waits.last() is some(last)
        and last.span.until == span.from
        and last.cause == wait.cause
        and last.detail == wait.detail {
      last.span = Span { from: last.span.from, until: span.until }
    } else {
      waits.push(wait)
    }
  }

  waits
}

// A job wants power from the start of its window until it has had all that it asked for.
fn still_wanting(job: Job, own: [Turn]) -> Span? {
  if minutes_given(own, job.id) < job.minutes { return job.window }
  until = (try own.last()).span.until
  if job.window.from < until { Span { from: job.window.from, until } } else { none }
}

fn explained(plan: Plan, told: [Told], job: Job, span: Span) -> Wait {
  if plan.setup.why_impossible(job) is some(obstacle) {
    return Wait {
      span,
      cause: "This is too much for the supply, even by itself.",
      detail: reasons.of_obstacle(obstacle),
    }
  }

  if is_saved_for_pins(plan, job, span) {
    return Wait { span, cause: "The foreman has pinned this job for later." }
  }

  _ = pairing.pair(plan.setup.supply, job.machines, span, []) catch obstacle {
    return Wait {
      span,
      cause: "An outlet needs fixing first.",
      detail: reasons.of_obstacle(obstacle),
    }
  }

  _ = pairing.pair(plan.setup.supply, job.machines, span, plan.turns) catch obstacle {
    return Wait {
      span,
      cause: who_has_power(plan, job, span),
      detail: reasons.of_obstacle(obstacle),
    }
  }

  Wait { span, cause: why_it_waits_with_room(plan, told, job, span) }
}

// The last of these claims nothing, so that a case which nobody has thought of gets no false
// reason.
fn why_it_waits_with_room(plan: Plan, told: [Told], job: Job, span: Span) -> Str {
  later = plan.turns_of(job.id).filter(turn => span.from < turn.span.from)
  keeps_a_turn = not later.is_empty() and minutes_given(plan.turns, job.id) >= job.minutes
  if keeps_a_turn
      and told.any(
        it => it.is_about(job.crew) and has_power(it.turns, job.id, later[0].span.from)
      ) {
    return "You keep the turn that you were told."
  }

  next_quarter = span.from - span.from % quarter + quarter
  has_just_come_free = span.until <= next_quarter
    and plan.turns.any(turn => next_quarter - quarter < turn.span.until <= span.from)
  changes_hands = plan.turns.any(
    turn => turn.span.from == next_quarter and not has_power(plan.turns, turn.job, next_quarter - 1)
  )
  if has_just_come_free and changes_hands {
    return "The power changes hands on the next quarter hour."
  }

  if keeps_a_turn {
    return "This job keeps the later turn that was planned for it."
  }

  if has_just_come_free { return "The power isn't handed on for a gap this short." }
  "The plan has no turn for this job at this time."
}

fn has_power(turns: [Turn], job: Int, minute: Int) -> Bool {
  turns.any(turn => turn.job == job and turn.span.covers(minute))
}

fn is_saved_for_pins(plan: Plan, job: Job, span: Span) -> Bool {
  minutes_given(plan.turns, job.id) >= job.minutes
    and plan.turns_of(job.id).all(turn => turn.is_pinned or turn.span.until <= span.from)
}

fn who_has_power(plan: Plan, job: Job, span: Span) -> Text {
  // A pin is known by its job's name, but a job that gets no turn is also told whose it is.
  has_no_turn = minutes_given(plan.turns, job.id) == 0
  var holders = List<Text>()
  for turn in plan.turns_at(span.from).filter(turn => has_no_turn or not turn.is_pinned) {
    other = plan.setup.job_of(turn)
    holder = if other.crew == job.crew { "your own job “{other.name}”" } else { other.crew }
    if not holders.has(holder) { holders.push(holder) }
  }

  var sentences = reasons.pins_during(plan, span)
  if not holders.is_empty() {
    sentences.push("It's the turn of {reasons.listed(holders.sorted())}.")
  }

  sentences.join(" ")
}
