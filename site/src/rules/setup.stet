// Everything that the foreman has entered for one day.
import json { Json }
import ./jobs { Job, Turn }
import ./names
import ./pairing { Obstacle }
import ./power { Outlet, Supply, has_unique_labels }
import ./relabeling { Relabeling }
import ./times { Minute, Span }

pub type Credit = Int where it >= 0

// The most characters that a crew's name can have.
pub const longest_name = 30

// A crew is known by its name. Its credit is in minutes.
pub data Crew { key name: Text, color: Int = 0, credit: Credit = 0 }

// The minutes that a crew got and asked for, over the earlier days that are kept. A crew that has
// been away may come back in other capitals, so it's found by its name's key.
pub data History { name_key: Text, given: Int, asked: Int } where 0 <= given <= asked and asked > 0

// How often the power can change hands.
pub table Round | minutes: Int | label: Str {
  half_hour     | 30           | "Every half hour"
  hour          | 60           | "Every hour"
  two_hours     | 120          | "Every two hours"
}

// Rounds are counted from seven o'clock, so that a usual day begins with a whole one.
pub fn Round.minutes_into(self, minute: Int) -> Int {
  (minute - 7 * times.hour).floor_mod(@minutes)
}

pub fn Round.end_of(self, minute: Minute) -> Minute {
  min(minute - @minutes_into(minute) + @minutes, times.midnight)
}

// The rest of the day, a round at a time.
pub fn Round.spans_from(self, now: Minute) -> List<Span> {
  var spans = List<Span>(), from = now
  while from < times.midnight {
    spans.push(Span { from, until: @end_of(from) })
    from = @end_of(from)
  }

  spans
}

pub data Setup {
  supply: Supply,
  crews: List<Crew> = [],
  jobs: List<Job> = [],
  round: Round = :hour,
  // The jobs that were already in the queue when new limits left them too much for the supply.
  stranded: List<Job> = [],
  // The minute when the day was started or moved to today, which is 0 if that was beforehand.
  started_at: Minute = 0,
  histories: List<History> = [],
  // The day's changes of label, in order.
  relabelings: List<Relabeling> = [],
}

Setup is Json

pub fn Setup.job(self, id: Int) -> read Job? { @jobs.first_where(job => job.id == id) }

// A crew that isn't listed yet has no credit.
pub fn Setup.crew(self, name: Str) -> Crew {
  @crews.first_where(crew => crew.name == name) else Crew { name }
}

// A crew that asked for nothing on the earlier days counts as having had everything.
pub fn Setup.history(self, crew: Str) -> History {
  name_key = names.key(crew)
  @histories.first_where(it => it.name_key == name_key)
    else History { name_key, given: 1, asked: 1 }
}

// Credit is found by name, so it would be lost for a crew that was listed twice or not at all.
pub spec fn Setup.lists_each_crew_once(self) -> Bool {
  (every one in @crews {
    every other in @crews { one.name != other.name or one == other }
  })
    and every job in @jobs {
      any crew in @crews { crew.name == job.crew }
    }
}

pub fn Setup.job_of(self, turn: Turn) -> read Job {
  @job(turn.job) else panic("a job that has a turn is never removed")
}

pub fn Setup.crew_of(self, turn: Turn) -> Crew { @crew(@job_of(turn).crew) }

pub fn Setup.jobs_of(self, crew: Str) -> List<Job> { @jobs.filter(job => job.crew == crew) }

// How long a job counts as asking for today. Nobody was waiting before the day was started.
pub fn Setup.time_asked(self, job: Job) -> Int {
  min(job.minutes, max(0, job.window.until - @started_at))
}

// Whether a job could run if it had the generator to itself, and every outlet worked.
pub spec fn Setup.could_ever_run(self, job: Job) -> Bool {
  outlets = @supply.outlets.map(outlet => Outlet { ..outlet, is_dead: false })
  pairing.has_a_way(Supply { ..@supply, outlets }, job.machines, job.window, [])
}

pub fn Setup.why_impossible(self, job: Job) -> Obstacle? {
  claim if has_unique_labels(@supply.outlets) { (result is none) == @could_ever_run(job) }

  var mended = copy @supply
  for edit outlet in mended.outlets { outlet.is_dead = false }

  _ = pairing.pair(mended, job.machines, job.window, []) catch obstacle { return obstacle }
  none
}

// A stranded job stays so until it's given other machines.
pub fn Setup.is_stranded(self, job: Job) -> Bool {
  @stranded.any(it => it.id == job.id and it.machines == job.machines)
}

// Whether the time that a job goes without counts as waiting.
pub fn Setup.is_in_the_queue(self, job: Job) -> Bool {
  claim if has_unique_labels(@supply.outlets) {
    result == (@could_ever_run(job) or @is_stranded(job))
  }

  @why_impossible(job) is none or @is_stranded(job)
}
