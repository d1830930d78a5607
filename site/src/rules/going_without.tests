// When somebody has to go without for a whole day, credit decides who, and then the earlier days.
import random
import ./diary { Day, Diary }
import ./edits
import ./fixtures { big_pump, hours, job_of, monday_with, plan_with, watts }
import ./generated
import ./jobs { Job, Minutes, Turn, minutes_given }
import ./pairing
import ./plan { Plan }
import ./power { Machine }
import ./sample
import ./setup { Crew, History, Round, Setup }
import ./times { Span }

// A pump each for "Crew 0", "Crew 1" and so on, no two of which can run together.
fn rival_pumps(crews: Int, minutes: Minutes, window: Span) -> List<Job> {
  List.filled_by(crews, id => job_of(id, "Crew {id}", [big_pump], minutes, window))
}

fn end_the_day(edit site: Diary) {
  same_jobs = copy site.today.plan.setup.jobs
  site.start_day(diary.next_working_day(site.today.date), same_jobs)
}

fn given(plan: Plan) -> List<Int> {
  plan.setup.jobs.map(job => minutes_given(plan.turns, job.id))
}

fn credits(site: Diary) -> List<Int> { site.today.plan.setup.crews.map(crew => Int(crew.credit)) }

test "of three crews with two hours between them, none goes without on two days running" {
  var site = monday_with(rival_pumps(3, 60, hours(10, 12)))
  var left_out: Int? = none
  for _ in 0..5 {
    today = given(site.today.plan)
    expect today.sorted() == [0, 60, 60] and today.find(0) != left_out
    left_out = today.find(0)
    end_the_day(edit site)
  }
}

test "three crews with two hours between them each go without once in every three days" {
  wanted = rival_pumps(3, 60, hours(10, 12))
  (first, step) = (each(0..3), each(1, 2))
  var site = monday_with(List.filled_by(3, at => wanted[(first + at * step) % 3]))
  var days_without = [0; 3]
  for day in 1..=6 {
    for at, minutes in given(site.today.plan) {
      if minutes == 0 { days_without[at] += 1 }
    }

    if day % 3 == 0 { expect days_without == [day / 3; 3] }
    end_the_day(edit site)
  }
}

test "the crew that got nothing has an hour the next day, though the others have credit too" {
  var site = monday_with(rival_pumps(3, 120, hours(10, 12)))
  expect given(site.today.plan) == [60, 60, 0]
  end_the_day(edit site)
  expect credits(site) == [60, 60, 120] and given(site.today.plan)[2] == 60
}

test "three crews that want the same hour get it once each in three days" {
  var site = monday_with(rival_pumps(3, 60, hours(10, 11)))
  expect given(site.today.plan) == [60, 0, 0]
  end_the_day(edit site)
  expect given(site.today.plan) == [0, 60, 0]
  end_the_day(edit site)
  expect credits(site) == [60, 0, 120] and given(site.today.plan) == [0, 0, 60]
  end_the_day(edit site)
  expect credits(site) == [120, 60, 0]
}

test "with two-hour rounds, the fifth crew gets its turn on the second day" {
  var site = monday_with(rival_pumps(5, 120, hours(7, 15)), Setup {
    supply: sample.supply,
    round: :two_hours,
  })

  expect given(site.today.plan) == [120, 120, 120, 120, 0]
  end_the_day(edit site)
  expect given(site.today.plan)[4] == 120
}

fn unequal_pair() -> Diary {
  var wanted = rival_pumps(2, 60, hours(10, 11))
  wanted[1].machines = [Machine { ..big_pump, draw: watts(10_000, 16_000) }]
  monday_with(wanted)
}

test "two crews with different machines get the hour on alternate days" {
  var site = unequal_pair()
  for day in 0..5 {
    expect given(site.today.plan) == if day % 2 == 0 { [60, 0] } else { [0, 60] }
    end_the_day(edit site)
  }
}

test "a pin outranks credit, which is kept and wins the day after" {
  var site = unequal_pair()
  end_the_day(edit site)
  site.today.plan.pin(0, hours(10, 11))
  expect given(site.today.plan) == [60, 0]
  end_the_day(edit site)
  expect credits(site) == [0, 120] and given(site.today.plan) == [0, 60]
}

fn turn_times(plan: Plan, job: Int) -> List<Text> {
  plan.turns_of(job).map(turn => turn.span.label())
}

test "two crews make way for one with more credit, but not a third that fits beside it" {
  var wanted = rival_pumps(4, 60, hours(10, 11))
  for id in 0..2 {
    wanted[id].machines = [Machine { ..big_pump, draw: watts(7500, 9000) }]
  }

  wanted[2].machines = [Machine { name: "Lamp", draw: watts(500, 500) }]
  wanted[3] = Job { ..wanted[3], minutes: 30, window: Span { from: 630, until: 660 } }
  expect given(plan_with(wanted, [0, 15, 0, 30])) == [30, 30, 60, 30]
  expect given(plan_with(wanted, [0, 30, 0, 30])) == [60, 60, 60, 0]
}

test "a turn that credit won in the middle of a round outlasts every replan" {
  var wanted = rival_pumps(2, 60, hours(10, 11))
  wanted[1] = Job { ..wanted[1], minutes: 30, window: Span { from: 615, until: 645 } }
  var plan = plan_with(wanted, [0, 30])
  for minute in 595..660 by 5 {
    plan.advance(minute)
    plan = edits.apply(plan, :set_dead("1", true))
    expect turn_times(plan, 0) == ["10:00–10:15", "10:45–11:00"]
    expect turn_times(plan, 1) == ["10:15–10:45"]
  }
}

test "a latecomer's credit takes a turn that's still to come, but not one that has begun" {
  wanted = rival_pumps(3, 60, hours(10, 12))
  var plan = plan_with(wanted[..2], [0, 0, 300])
  plan.advance(630)
  expect given(edits.apply(plan, :save_job(wanted[2]))) == [60, 0, 60]
  leaving = Job { ..wanted[2], minutes: 30, window: hours(10, 11) }
  expect given(edits.apply(plan, :save_job(leaving))) == [60, 60, 0]
}

test "a job that's stopped and put off has a new turn, which hasn't begun" {
  var wanted = rival_pumps(2, 60, hours(10, 11))
  wanted[1] = Job { ..wanted[1], minutes: 15, window: Span { from: 630, until: 645 } }
  var plan = plan_with(wanted[..1], [0, 30])
  plan.advance(605)
  plan = edits.apply(plan, :save_job(wanted[1]))
  expect given(plan) == [60, 0]
  put_off = Job { ..wanted[0], window: Span { from: 615, until: 720 } }
  expect given(edits.apply(plan, :save_job(put_off))) == [60, 15]
}

test "a turn that's under way can't be lengthened over the only turn of a crew with more credit" {
  wanted = rival_pumps(2, 30, hours(10, 11))
  var plan = plan_with(wanted[..1], [0, 30])
  plan.advance(605)
  plan = edits.apply(plan, :save_job(wanted[1]))
  expect turn_times(plan, 1) == ["10:30–11:00"]
  plan = edits.apply(plan, :save_job(Job { ..wanted[0], minutes: 60 }))
  expect turn_times(plan, 0) == ["10:00–10:30"] and turn_times(plan, 1) == ["10:30–11:00"]
}

test "credit shuts nobody out where each crew can have a turn" {
  var wanted = rival_pumps(2, 60, hours(10, 12))
  wanted[1].window = hours(10, 11)
  expect given(plan_with(wanted, [600, 0])) == [60, 60]
}

// Each crew has no credit, and got this many minutes of the 1000 that it asked for on earlier days.
fn plan_after(wanted: [Job], got: [Int]) -> Plan {
  histories =
    List.filled_by(got.size, at => History { name_key: "crew {at}", given: got[at], asked: 1000 })
  Plan(Setup { supply: sample.supply, jobs: wanted.list(), histories }, 0)
}

test "the earlier days are compared to the minute, and a crew that's new counts as 100%" {
  wanted = rival_pumps(2, 60, hours(10, 11))
  expect given(plan_after(wanted, [501, 500])) == [0, 60]
  expect given(plan_after(wanted.reversed(), [999])) == [0, 60]
  expect given(plan_after(wanted.reversed(), [1000])) == [60, 0]
}

test "the earlier days don't change a plan in which each crew has a turn" {
  wanted = rival_pumps(3, 120, hours(10, 14))
  expect plan_after(wanted, [900, 500, 100]).turns == plan_after(wanted, []).turns
}

test "a crew with all morning leaves the first hour to the one that has fared worst" {
  var wanted = rival_pumps(3, 60, hours(10, 12))
  wanted[2].window = hours(10, 11)
  expect given(plan_after(wanted, [100, 900, 500])) == [60, 0, 60]
}

// A replan splits a turn that's under way, so one that carries on from now has begun too.
fn has_begun(plan: Plan, turn: Turn) -> Bool {
  turn.span.from < plan.now
    or (turn.span.from == plan.now
      and plan.turns.any(
        it => it.job == turn.job and it.span.until == plan.now and (it.is_cut or not it.is_pinned)
      ))
}

// What a crew got on these days and what it asked for, however its name was typed.
fn totals(crew: Crew, days: [Day]) -> (Int, Int) {
  var got = 0, asked = 0
  for day in days {
    for it in day.plan.setup.crews.filter(it => it.name.equals_no_case_ascii(crew.name)) {
      got += day.share(it.name).given
      asked += day.share(it.name).asked
    }
  }

  if asked == 0 { (1, 1) } else { (got, asked) }
}

fn comes_first(crew: Crew, other: Crew, earlier: [Day]) -> Bool {
  if crew.credit != other.credit { return crew.credit > other.credit }
  ((got, asked), (other_got, other_asked)) = (totals(crew, earlier), totals(other, earlier))
  got * other_asked < other_got * asked
}

// The crews with no power that could have some, if those that come after them gave up their turns.
pub fn wronged_crews(plan: Plan, earlier: [Day] = []) -> List<Text> {
  var wronged = List<Text>()
  for job in plan.setup.jobs {
    crew = plan.setup.crew(job.crew)
    if plan.turns.any(turn => plan.setup.crew_of(turn) == crew) { continue }
    staying = plan.turns.filter(
      turn => turn.is_pinned
        or has_begun(plan, turn)
        or not comes_first(crew, plan.setup.crew_of(turn), earlier)
    )
    for from in max(plan.now, job.window.from)..job.window.until {
      if from != plan.now and from % 15 != 0 { continue }
      _ = pairing.pair(
        plan.setup.supply,
        job.machines,
        Span { from, until: from + 1 },
        staying,
      ) catch _ {
        continue
      }

      wronged.push("{crew.name} at {times.clock(from)}")
    }
  }

  wronged
}

test "whatever the foreman does, no crew goes without for the sake of crews with less credit" (
  seed: u16,
) {
  var dice = random.new(seed)
  var plan = Plan(generated.crowded_setup(edit dice), 400)
  expect wronged_crews(plan) == []
  for _ in 0..5 {
    plan.advance(plan.now + 5 * dice.below(7))
    job = generated.crowded_job(edit dice, dice.below(9))
    change: edits.Edit = match dice.below(4) {
      0 => :drop_job(job.id)
      1 => :set_dead("{1 + dice.below(3)}", dice.below(2) == 0)
      else => :save_job(job)
    }

    plan = edits.apply(plan, change, agreed: edits.pins_in_the_way(plan, change))
    expect wronged_crews(plan) == []
    from = job.window.from + 15 * dice.below(3)
    plan.pin(job.id, Span { from, until: from + 15 }) catch _ {
      if plan.pins().first() is some(pin) { plan.unpin(pin) }
    }

    expect wronged_crews(plan) == []
  }
}

// Most crews want a pump for an hour, so that their credit is often equal.
fn visiting_job(edit dice: random.Rng, id: Int) -> Job {
  crew = "{["Crew", "CREW"][dice.below(2)]} {id}"
  if dice.below(5) == 0 { return Job { ..generated.crowded_job(edit dice, id), crew } }
  from = 7 + dice.below(2)
  job_of(id, crew, [big_pump], 60, hours(from, from + 1 + dice.below(2)))
}

test "as crews come and go, none goes without for one with equal credit and a better week" (
  seed: u16,
) {
  var dice = random.new(seed)
  var site = monday_with([], Setup { supply: sample.supply, round: Round.all[dice.below(3)] })
  for _ in 0..10 {
    wanted = List.filled_by(6, id => visiting_job(edit dice, id)).filter(_ => dice.below(4) > 0)
    site.start_day(diary.next_working_day(site.today.date), wanted)
    expect wronged_crews(site.today.plan, site.earlier) == []
    site.today.plan.advance(400 + 5 * dice.below(20))
    latecomer = visiting_job(edit dice, dice.below(7))
    site.today.plan = edits.apply(site.today.plan, :save_job(latecomer))
    expect wronged_crews(site.today.plan, site.earlier) == []
  }
}

// Two crews want the same hour, for pumps that can't run together.
fn is_passed_over(credit: [Size], turns: [Turn], now: Minute = 0, under_way: [Turn] = []) -> Bool {
  setup = plan_with(rival_pumps(2, 60, hours(10, 11)), credit).setup
  Outcome { setup, now, turns, under_way }.has_passed_over()
}

fn pump_turn(job: Int, from: Minute, until: Minute) -> Turn {
  fixtures.turn_of(rival_pumps(2, 60, hours(10, 11))[job], Span { from, until }, ["7"])
}

test "the check objects only where a crew with less credit holds a turn that could be given up" {
  whole_hour = pump_turn(0, 600, 660)
  expect is_passed_over([0, 1], [whole_hour])
  expect not is_passed_over([1, 1], [whole_hour])
  expect not is_passed_over([0, 1], [Turn { ..whole_hour, is_pinned: true }])
  expect not is_passed_over([0, 1], [pump_turn(0, 600, 659), pump_turn(1, 659, 660)])
  expect is_passed_over([1, 0], [pump_turn(0, 600, 645)])

  cut = [pump_turn(0, 600, 605), pump_turn(0, 605, 660)]
  expect not is_passed_over([0, 1], cut, now: 605, under_way: [whole_hour])
  expect is_passed_over([0, 1], cut, now: 605, under_way: [pump_turn(0, 600, 645)])
}

test "with equal credit, the check objects only for a crew that has had the lower share" {
  for (got, objects) in [([501, 500], true), ([500, 500], false), ([500, 501], false)] {
    setup = plan_after(rival_pumps(2, 60, hours(10, 11)), got).setup
    outcome = Outcome { setup, now: 0, turns: [pump_turn(0, 600, 660)], under_way: [] }
    expect outcome.has_passed_over() == objects
  }
}

// A job of the plan with more or less time or other hours, to any minute.
fn reworked(edit dice: random.Rng, job: Job) -> Job {
  from = job.window.from + dice.below(3) * dice.below(10)
  until = max(from + 1, job.window.until + dice.below(3) * (dice.below(40) - 10))
  Job { ..job, minutes: 1 + dice.below(until - from), window: Span { from, until } }
}

// A plan that failed a check would panic, and the foreman would lose his change.
test "the planner passes every check, as jobs are reworked and pinned at odd minutes" (seed: u32) {
  var dice = random.new(seed)
  var plan = Plan(generated.crowded_setup(edit dice), 420)
  for _ in 0..10 {
    plan.advance(plan.now + dice.below(3) * dice.below(10))
    job = plan.setup.jobs[dice.below(plan.setup.jobs.size)]
    change: edits.Edit = match dice.below(8) {
      0 => fixtures.new_limits(plan, plan.setup.supply, Round.all[dice.below(3)])
      1 => :set_dead("{1 + dice.below(3)}", dice.below(2) == 0)
      2 => :save_job(generated.crowded_job(edit dice, dice.below(12)))
      else => :save_job(reworked(edit dice, job))
    }

    plan = edits.apply(plan, change, agreed: edits.pins_in_the_way(plan, change))
    expect wronged_crews(plan) == []
    from = max(plan.now, job.window.from) + dice.below(3) * dice.below(16)
    plan.pin(job.id, Span { from, until: from + 1 + dice.below(20) }) catch _ {
      if plan.pins().last() is some(pin) { plan.unpin(pin) }
    }
  }
}
