// When somebody has to go without for a whole day, credit decides who.
import time { Date }
import ./diary { Day, Diary }
import ./edits
import ./fixtures { big_pump, hours, job_of, watts }
import ./jobs { Job, Minutes, minutes_given }
import ./plan { Plan }
import ./power { Machine }
import ./sample
import ./setup { Round, Setup }
import ./times { Span }

fn pumping(crews: Int, minutes: Minutes, window: Span) -> List<Job> {
  List.filled_by(crews, id => job_of(id, "Crew {id}", [big_pump], minutes, window))
}

fn monday_with(wanted: [Job], round: Round = :hour) -> Diary {
  var first = Setup { supply: sample.supply, round }
  for job in wanted { edits.save_job(edit first, job) }

  Diary { today: Day { date: Date { year: 2027, month: 6, day: 7 }, plan: Plan(first, 0) } }
}

fn end_the_day(edit site: Diary) {
  same_jobs = copy site.today.plan.setup.jobs
  site.start_day(diary.next_working_day(site.today.date), same_jobs)
}

fn given(plan: Plan) -> List<Int> {
  plan.setup.jobs.map(job => minutes_given(plan.turns, job.id))
}

fn credits(site: Diary) -> List<Int> { site.today.plan.setup.crews.map(crew => Int(crew.credit)) }

test "of three crews with two hours between them, none goes without on two days running" {
  var site = monday_with(pumping(3, 60, hours(10, 12)))
  var left_out: Int? = none
  for _ in 0..5 {
    today = given(site.today.plan)
    expect today.sorted() == [0, 60, 60] and today.find(0) != left_out
    left_out = today.find(0)
    end_the_day(edit site)
  }
}

test "the crew that got nothing has an hour the next day, though the others have credit too" {
  var site = monday_with(pumping(3, 120, hours(10, 12)))
  expect given(site.today.plan) == [60, 60, 0]
  end_the_day(edit site)
  expect credits(site) == [60, 60, 120] and given(site.today.plan)[2] == 60
}

test "three crews that want the same hour get it once each in three days" {
  var site = monday_with(pumping(3, 60, hours(10, 11)))
  expect given(site.today.plan) == [60, 0, 0]
  end_the_day(edit site)
  expect given(site.today.plan) == [0, 60, 0]
  end_the_day(edit site)
  expect credits(site) == [60, 0, 120] and given(site.today.plan) == [0, 0, 60]
  end_the_day(edit site)
  expect credits(site) == [120, 60, 0]
}

test "with two-hour rounds, the fifth crew gets its turn on the second day" {
  var site = monday_with(pumping(5, 120, hours(7, 15)), round: :two_hours)
  expect given(site.today.plan) == [120, 120, 120, 120, 0]
  end_the_day(edit site)
  expect given(site.today.plan)[4] == 120
}

fn unequal_pair() -> Diary {
  var wanted = pumping(2, 60, hours(10, 11))
  wanted[1].machines = [Machine { ..big_pump, draw: watts(10_000, 16_000) }]
  monday_with(wanted)
}

test "two crews with different machines get the hour on alternate days" {
  var site = unequal_pair()
  for day in 0..5 {
    expect given(site.today.plan) == if day % 2 == 0 { [60, 0] } else { [0, 60] }
    end_the_day(edit site)
  }
}

test "a pin outranks credit, which is kept and wins the day after" {
  var site = unequal_pair()
  end_the_day(edit site)
  site.today.plan.pin(0, hours(10, 11))
  expect given(site.today.plan) == [60, 0]
  end_the_day(edit site)
  expect credits(site) == [0, 120] and given(site.today.plan) == [0, 60]
}
