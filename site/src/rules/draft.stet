// One attempt at the rest of a day. It walks forward in time, and whenever power comes free, the
// crew that's furthest behind picks first.
import ./jobs { Job, Turn, minutes_given }
import ./pairing
import ./power { Supply }
import ./setup { Round, Setup }
import ./shares { Share, share_of }
import ./times { Minute, Span }

// A job's place in the queue. A head start moves it up, as if its crew were that much further
// behind.
pub data Request { job: Job, minutes_left: Int, head_start: F64 = 0.0 }

pub data Draft {
  supply: Supply,
  round: Round,
  now: Minute,
  requests: List<Request>,
  shares: Map<Text, Share>,
  turns: List<Turn>,
}

pub fn Draft.new(setup: Setup, kept: [Turn], now: Minute) -> Draft {
  Draft {
    supply: setup.supply,
    round: setup.round,
    now,
    requests: setup.jobs.map(job => Request {
      job,
      minutes_left: job.minutes - minutes_given(kept, job.id),
    }),
    shares: Map.of(setup.jobs, job => (job.crew, share_of(setup.crew(job.crew), setup, kept))),
    turns: kept.list(),
  }
}

pub fn Draft.fill_day(edit self) {
  var minute = @now
  while @requests.any(it => it.minutes_left > 0 and minute < it.job.window.until) {
    first_new = @turns.size
    @serve_queue(minute)
    if @spare_moves(first_new) { @serve_queue(minute) }
    minute = @next_change(minute)
  }
}

fn Draft.serve_queue(edit self, minute: Minute) {
  var queue =
    List.filled_by(@requests.size, at => at).filter(at => @is_waiting(@requests[at], minute))
  while queue.find_min_by(at => @rank(@requests[at], minute)) is some(front) {
    at = queue.remove(front)
    turn = @longest_turn(@requests[at], minute) else continue
    @requests[at].minutes_left -= turn.span.length()
    if edit @shares.get(@requests[at].job.crew) is some(share) { share.given += turn.span.length() }
    @turns.push(turn)
  }
}

fn Draft.is_waiting(self, request: Request, minute: Minute) -> Bool {
  request.minutes_left > 0
    and request.job.window.covers(minute)
    and not @turns.any(turn => turn.job == request.job.id and turn.span.covers(minute))
}

// The lowest rank goes first. A turn that a replan has cut in the middle of a round comes before
// all else, so that nobody is unplugged early just because a newcomer is further behind.
fn Draft.rank(self, request: Request, minute: Minute) -> (Bool, F64, Bool, Int, Int) {
  share = @shares.get(request.job.crew) else panic("every job's crew has a share")
  is_plugged_in = @is_plugged_in(request.job.id, minute)
  is_mid_turn = minute == @now and @was_cut_short(request.job.id)
  time_to_spare = request.job.window.until - minute - request.minutes_left
  (
    not is_mid_turn,
    share.standing() - request.head_start,
    not is_plugged_in,
    -share.credit,
    time_to_spare,
  )
}

fn Draft.was_cut_short(self, job: Int) -> Bool {
  @round.minutes_into(@now) > 0
    and @turns.any(turn => turn.job == job and turn.span.until == @now and not turn.is_pinned)
}

fn Draft.is_plugged_in(self, job: Int, minute: Minute) -> Bool {
  @turns.any(turn => turn.job == job and turn.span.until == minute)
}

// A turn lasts to the end of the round, or stops sooner to make way for a pin.
fn Draft.longest_turn(self, request: Request, from: Minute) -> Turn? {
  job = request.job
  latest = min(min(@end_of_round(from), job.window.until), from + request.minutes_left)
  pin_starts = @turns.filter_map(turn => if from < turn.span.from < latest {
    Int(turn.span.from)
  } else {
    none
  })

  for until in (pin_starts + [latest]).sorted().reversed() {
    if turn_for(@supply, job, Span { from, until }, @turns) is some(turn) { return turn }
  }

  none
}

fn turn_for(supply: Supply, job: Job, span: Span, others: [Turn]) -> Turn? {
  if others.any(turn => turn.job == job.id and turn.span.overlaps(span)) { return none }
  usual = jobs.latest_outlets(others, job.id, span.from)
  plugs = pairing.pair(supply, job.machines, span, others, usual) catch _ { return none }
  Turn { job: job.id, span, plugs }
}

// A newcomer may have picked the outlet of a job that turned out to be carrying on. So pair the
// new turns again, with those that carry on first. Returns whether that changed anything.
fn Draft.spare_moves(edit self, first_new: Int) -> Bool {
  picked = @turns[first_new..].sorted_by(turn => not @is_plugged_in(turn.job, turn.span.from))
  if picked == @turns[first_new..] { return false }

  var turns = @turns[..first_new].list()
  for turn in picked {
    request =
      @requests.first_where(it => it.job.id == turn.job) else panic("each turn was requested")
    turns.push(turn_for(@supply, request.job, turn.span, turns) else return false)
  }

  @turns = turns
  true
}

fn Draft.end_of_round(self, minute: Minute) -> Minute {
  min(minute - @round.minutes_into(minute) + @round.minutes, times.midnight)
}

// Power that comes free at an odd minute is handed on at the next quarter hour.
fn Draft.next_change(self, minute: Minute) -> Minute {
  changes = @requests.map(it => it.job.window.from)
    + @turns.map(turn => turn.span.from)
    + @turns.map(turn => times.round_up_to_quarter(turn.span.until))
    + [@end_of_round(minute)]
  changes.filter(change => change > minute).min() else times.midnight
}
