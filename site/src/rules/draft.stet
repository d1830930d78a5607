// One attempt at the rest of a day. It walks forward in time, and whenever power comes free, the
// crew that's furthest behind picks first.
import ./jobs { Job, Turn, minutes_given }
import ./ordering { Descending, descending }
import ./pairing
import ./power { Supply }
import ./setup { Round, Setup }
import ./shares { Share, share_of }
import ./times { Minute, Span }

// A job's place in the queue. A head start moves it up, as if its crew were that much further
// behind.
pub data Request { job: Job, minutes_left: Int, head_start: F64 = 0.0 }

pub data Draft {
  supply: Supply,
  round: Round,
  now: Minute,
  requests: List<Request>,
  shares: Map<Text, Share>,
  earlier_shares: Map<Text, F64>,
  turns: List<Turn>,
  // The turns that had the power as this replan began, each with the end that it was given.
  under_way: List<Turn>,
  // The crews that take their first turn from those that come after them, whatever the queue says.
  owed: Set<Text> = Set(),
}

// The draft begins with the turns in `placed`, which count toward their crews' shares.
pub fn Draft.new(setup: Setup, placed: [Turn], now: Minute, under_way: [Turn]) -> Draft {
  Draft {
    supply: setup.supply,
    round: setup.round,
    now,
    requests: setup.jobs.map(job => Request {
      job,
      minutes_left: setup.time_asked(job) - minutes_given(placed, job.id),
    }),
    shares: Map.of(setup.jobs, job => (job.crew, share_of(setup.crew(job.crew), setup, placed))),
    earlier_shares: Map.of(setup.jobs, job => {
      history = setup.history(job.crew)
      (job.crew, F64(history.given) / F64(history.asked))
    }),
    turns: placed.list(),
    under_way: under_way.list(),
  }
}

pub fn Draft.fill_day(edit self) {
  @carry_on()
  var minute = @now
  while @requests.any(it => it.minutes_left > 0 and minute < it.job.window.until) {
    first_new = @turns.size
    @serve_queue(minute)
    if @spare_moves(first_new) { @serve_queue(minute) }
    if @serve_owed(minute) { @serve_queue(minute) }
    minute = @next_change(minute)
  }
}

// Before anyone picks, each turn that's under way keeps its outlets and the time that it was given,
// if it still can. Only then may it run on to the end of the round.
fn Draft.carry_on(edit self) {
  first_new = @turns.size
  begun = @under_way.filter(turn => @was_cut_short(turn.job))
  for turn in begun.sorted_by(turn => @rank(@requests[@find_request(turn)], @now)) { @resume(turn) }

  for turn in @turns[first_new..].filter(turn => turn.span.until < @round.end_of(@now)) {
    at = @find_request(turn)
    if @is_waiting(@requests[at], turn.span.until) { @serve(at, turn.span.until) }
  }
}

fn Draft.resume(edit self, turn: Turn) {
  at = @find_request(turn)
  request = @requests[at]
  if not @is_waiting(request, @now) { return }
  span = Span { from: @now, until: min(turn.span.until, @latest_end(request, @now)) }
  outlets = turn.plugs.map(plug => plug.outlet)
  rest = turn_near(outlets, @supply, request.job, span, @turns) else return
  if rest.plugs == turn.plugs { @give(at, rest) }
}

fn Draft.serve_queue(edit self, minute: Minute) {
  var queue =
    List.filled_by(@requests.size, at => at).filter(at => @is_waiting(@requests[at], minute))
  while queue.find_min_by(at => @rank(@requests[at], minute)) is some(front) {
    @serve(queue.remove(front), minute)
  }
}

fn Draft.serve(edit self, at: Int, minute: Minute) {
  if @longest_turn(@requests[at], minute) is some(turn) { @give(at, turn) }
}

fn Draft.give(edit self, at: Int, take turn: Turn) {
  @count_given(at, turn.span.length())
  @turns.push(turn)
}

fn Draft.count_given(edit self, at: Int, minutes: Int) {
  @requests[at].minutes_left -= minutes
  if edit @shares.get(@requests[at].job.crew) is some(share) { share.given += minutes }
}

pub fn Draft.share(self, crew: Str) -> Share {
  @shares.get(crew) else panic("every job's crew has a share")
}

// When somebody has to go without, the crew for which this is lowest comes first.
pub data Precedence { credit: Descending, earlier_share: F64 }
Precedence is Ordered

pub fn Draft.precedence(self, crew: Str) -> Precedence {
  Precedence {
    credit: descending(F64(@share(crew).credit)),
    earlier_share: @earlier_shares.get(crew) else panic("every job's crew has a history"),
  }
}

fn Draft.find_request(self, turn: Turn) -> Int {
  @requests.find_where(it => it.job.id == turn.job) else panic("each turn was requested")
}

pub fn Draft.job_of(self, turn: Turn) -> read Job { @requests[@find_request(turn)].job }

fn Draft.is_waiting(self, request: Request, minute: Minute) -> Bool {
  request.minutes_left > 0
    and request.job.window.covers(minute)
    and not @turns.any(turn => turn.job == request.job.id and turn.span.covers(minute))
}

// The lowest picks first. A turn that has to move in the middle of a round comes before all else,
// so that nobody is unplugged early just because a newcomer is further behind.
data QueueRank {
  is_between_turns: Bool,
  standing: F64,
  is_unplugged: Bool,
  credit: Descending,
  time_to_spare: Int,
}

QueueRank is Ordered

fn Draft.rank(self, request: Request, minute: Minute) -> QueueRank {
  share = @share(request.job.crew)
  QueueRank {
    is_between_turns: minute != @now or not @was_cut_short(request.job.id),
    standing: share.standing() - request.head_start,
    is_unplugged: not @is_plugged_in(request.job.id, minute),
    credit: descending(F64(share.credit)),
    time_to_spare: request.job.window.until - minute - request.minutes_left,
  }
}

pub fn Draft.was_cut_short(self, job: Int) -> Bool {
  @round.minutes_into(@now) > 0 and @turns.any(turn => turn.job == job and turn.breaks_off_at(@now))
}

fn Draft.is_plugged_in(self, job: Int, minute: Minute) -> Bool {
  @turns.any(turn => turn.job == job and turn.span.until == minute)
}

// A turn lasts to the end of the round, or stops sooner to make way for a pin.
pub fn Draft.longest_turn(self, request: Request, from: Minute) -> Turn? {
  (job, latest) = (request.job, @latest_end(request, from))
  pin_starts = @turns.filter_map(turn => if from < turn.span.from < latest {
    Int(turn.span.from)
  } else {
    none
  })

  for until in (pin_starts + [latest]).sorted().reversed() {
    if turn_for(@supply, job, Span { from, until }, @turns) is some(turn) { return turn }
  }

  none
}

fn Draft.latest_end(self, request: Request, from: Minute) -> Int {
  min(min(@round.end_of(from), request.job.window.until), from + request.minutes_left)
}

fn turn_for(supply: Supply, job: Job, span: Span, others: [Turn]) -> Turn? {
  turn_near(jobs.latest_outlets(others, job.id, span.from), supply, job, span, others)
}

// The machines go in the `usual` outlets where they can.
fn turn_near(usual: [Text], supply: Supply, job: Job, span: Span, others: [Turn]) -> Turn? {
  if others.any(turn => turn.job == job.id and turn.span.overlaps(span)) { return none }
  plugs = pairing.pair(supply, job.machines, span, others, usual) catch _ { return none }
  Turn { job: job.id, span, plugs }
}

// A newcomer may have picked the outlet of a job that turned out to be carrying on. So pair the
// new turns again, with those that carry on first. Returns whether that changed anything.
fn Draft.spare_moves(edit self, first_new: Int) -> Bool {
  picked = @turns[first_new..].sorted_by(turn => not @is_plugged_in(turn.job, turn.span.from))
  if picked == @turns[first_new..] { return false }

  var turns = @turns[..first_new].list()
  for turn in picked {
    request = @requests[@find_request(turn)]
    turns.push(turn_for(@supply, request.job, turn.span, turns) else return false)
  }

  @turns = turns
  true
}

// Power that comes free at an odd minute is handed on at the next quarter hour. So is power that
// a turn under way has kept past the end that it was given, if a crew is owed it.
fn Draft.next_change(self, minute: Minute) -> Minute {
  changes = @requests.map(it => it.job.window.from)
    + @turns.map(turn => turn.span.from)
    + @turns.map(turn => times.round_up_to_quarter(turn.span.until))
    + @under_way.map(turn => min(times.round_up_to_quarter(turn.span.until), @round.end_of(@now)))
    + [@round.end_of(minute)]
  changes.filter(change => change > minute).min() else times.midnight
}

// The crews that get no power, though they could have some in place of crews that come after them.
pub fn Draft.passed_over(self) -> Set<Text> {
  var crews = Set<Text>()
  for request in @requests.filter(it => @share(it.job.crew).given == 0) {
    var minute = max(@now, request.job.window.from)
    while minute < request.job.window.until {
      if fits(@supply, request.job, minute, @firm_turns(request, minute)) {
        _ = crews.add(request.job.crew)
        break
      }

      minute = @next_change(minute)
    }
  }

  crews
}

// They go in order of precedence, so a turn that's given here isn't taken back by the next in line.
// Returns whether any was given.
fn Draft.serve_owed(edit self, minute: Minute) -> Bool {
  var has_served = false
  queue = List.filled_by(@requests.size, at => at).filter(at => @owed.has(@requests[at].job.crew))
  for at in queue.sorted_by(at => @precedence(@requests[at].job.crew)) {
    request = @requests[at]
    if @share(request.job.crew).given > 0 or not @is_waiting(request, minute) { continue }
    in_the_way = @turns_in_the_way(request, minute) else continue
    for turn in in_the_way { @stop(turn, minute) }

    @serve(at, minute)
    has_served = true
  }

  has_served
}

// The turns that would have to stop for a job to run, or none if its crew can't make room.
// Where there's a choice, a crew's only turn is spared, and then those that come first.
fn Draft.turns_in_the_way(self, request: Request, minute: Minute) -> List<Turn>? {
  var staying = @firm_turns(request, minute), in_the_way = List<Turn>()
  if not fits(@supply, request.job, minute, staying) { return none }

  others = @turns.filter(turn => turn.span.covers(minute) and not staying.has(turn))
  for turn in others.sorted_by(turn => {
    holder = @requests[@find_request(turn)]
    (@share(holder.job.crew).given > turn.span.until - minute, @precedence(holder.job.crew))
  }) {
    if fits(@supply, request.job, minute, copy staying + [turn]) {
      staying.push(turn)
    } else {
      in_the_way.push(turn)
    }
  }

  in_the_way
}

// The turns at a minute that don't give way to this request's crew.
fn Draft.firm_turns(self, request: Request, minute: Minute) -> List<Turn> {
  @turns
    .filter(turn => turn.span.covers(minute))
    .filter(
      turn => turn.is_pinned
        or @has_begun(turn, minute)
        or @precedence(@requests[@find_request(turn)].job.crew) <= @precedence(request.job.crew)
    )
}

// Whether a minute is part of the turn that a job is in the middle of. A draft carries that turn on
// to the end of the round, but any time that this adds can still go to a crew that's owed it.
fn Draft.has_begun(self, turn: Turn, minute: Minute) -> Bool {
  turn.span.from == @now
    and @was_cut_short(turn.job)
    and @under_way.any(it => it.job == turn.job and it.span.covers(minute))
}

fn fits(supply: Supply, job: Job, minute: Minute, others: [Turn]) -> Bool {
  turn_for(supply, job, Span { from: minute, until: minute + 1 }, others) is not none
}

// Ends a turn early, and puts the rest of its time back in the queue.
fn Draft.stop(edit self, turn: Turn, minute: Minute) {
  @count_given(@find_request(turn), minute - turn.span.until)
  @turns.retain(other => other != turn)
  if turn.span.from < minute {
    @turns.push(Turn { ..turn, span: Span { from: turn.span.from, until: minute } })
  }
}
