// A told crew loses no minute and no outlet, except in three cases. This is the check that each
// replan has to pass. It takes nothing from the code that keeps the turns.
import ./going_without { comes_before }
import ./jobs { Job, Turn, minutes_given }
import ./pairing
import ./power { has_unique_labels }
import ./safety
import ./setup { Setup }
import ./times { Minute, Span, midnight }

// `promised` has the told crews' turns as they stood before, and `turns` has what the replan came
// to. `owed` has the times that it gave to crews so that they wouldn't go without.
pub data Replan { setup: Setup, now: Minute, promised: [Turn], turns: [Turn], owed: [Turn] }

pub fn Replan.keeps_its_promises(self) -> Bool {
  @owed.all(turn => @could_be_owed(turn)) and @promised.all(turn => @keeps(turn))
}

// A crew is owed one turn, of a round at most, and only if it has had no power, has no pin, and
// comes before some told crew.
fn Replan.could_be_owed(self, turn: Turn) -> Bool {
  crew = crew_of(@setup, turn) else return false
  own = @turns.filter(it => crew_of(@setup, it) == crew)
  turn.span.length() <= @setup.round.minutes
    and @owed.count(it => crew_of(@setup, it) == crew) == 1
    and own.any(it => it.span.contains(turn.span))
    and own.all(it => not it.is_pinned and @now <= it.span.from)
    and @promised.any(it => crew_of(@setup, it) is some(told) and comes_before(@setup, crew, told))
}

fn crew_of(setup: Setup, turn: Turn) -> Text? { setup.job(turn.job)?.crew }

fn Replan.keeps(self, promise: Turn) -> Bool {
  job = @setup.job(promise.job) else return true
  in_place = @turns.filter(turn => is_in_place(turn, promise))
  for minute in max(@now, promise.span.from)..promise.span.until {
    if in_place.any(turn => turn.span.covers(minute)) { continue }
    if @owed.any(turn => turn.span.covers(minute)) or @is_impossible(promise, job, minute) {
      continue
    }

    if @asks_for(job, minute) { return false }
  }

  true
}

fn is_in_place(turn: Turn, promise: Turn) -> Bool {
  turn.job == promise.job
    and turn.plugs.map(plug => (plug.machine, plug.outlet))
      == promise.plugs.map(plug => (plug.machine, plug.outlet))
}

// A job doesn't ask for a minute that's outside its hours or pinned. Nor does it if the past, its
// pins and its earlier promised minutes give it all of its time.
fn Replan.asks_for(self, job: Job, minute: Minute) -> Bool {
  pins = @turns.filter(turn => turn.job == job.id and turn.is_pinned)
  if not job.window.covers(minute) or pins.any(pin => pin.span.covers(minute)) { return false }

  own = @promised.filter(turn => turn.job == job.id)
  var had = minutes_given(@turns, job.id, before: @now)
  for other in max(@now, job.window.from)..job.window.until {
    is_earlier = other < minute and own.any(turn => turn.span.covers(other))
    if is_earlier or pins.any(pin => pin.span.covers(other)) { had += 1 }
  }

  had < job.minutes
}

// A job may lose a minute only if no outlets would do beside the pins and the other kept turns. It
// may be moved only if its machines have changed, or can't stay beside those that stay.
fn Replan.is_impossible(self, promise: Turn, job: Job, minute: Minute) -> Bool {
  require minute < midnight

  span = Span { from: minute, until: minute + 1 }
  running = @turns.filter(turn => turn.span.covers(minute))
  promises = @promised.filter(turn => turn.span.covers(minute))
  if not running.any(turn => turn.job == job.id) {
    others = running.filter(turn => turn.is_pinned or promises.any(it => it.job == turn.job))
    return not @has_room(job, span, others)
  }

  staying = running.filter(turn => turn.is_pinned or promises.any(it => is_in_place(turn, it)))
  together = (staying + [promise]).map(turn => Turn { ..turn, span })
  safety.first_fault(@setup.supply, @setup.jobs, together, minute) is not none
}

fn Replan.has_room(self, job: Job, span: Span, others: [Turn]) -> Bool {
  claim if has_unique_labels(@setup.supply.outlets) {
    result == pairing.has_a_way(@setup.supply, job.machines, span, others)
  }

  _ = pairing.pair(@setup.supply, job.machines, span, others) catch _ { return false }
  true
}
