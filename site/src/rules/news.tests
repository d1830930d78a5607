import ./fixtures { extractor, heater, hours, job_of, plan_of, saw, turn_of }
import ./power { Machine }

const cutting = job_of(1, "Tilers", [saw, extractor], 300, hours(7, 17))
const drying = job_of(2, "Tilers", [heater], 300, hours(7, 17))

fn news(wanted: [Job], turns: [Turn], now: Int = 7) -> List<Text> {
  earlier = plan_of(
    [cutting, drying],
    [
      turn_of(cutting, hours(10, 11), ["1", "3"]),
      turn_of(cutting, hours(11, 13), ["1", "4"]),
      turn_of(drying, hours(8, 9), ["5"]),
    ],
  )
  by_job(Told(earlier, "Tilers"), plan_of(wanted, turns, now: now * 60)).flat_map(
    job => [job.name].list() + job.lines.map(it => "{it.opening}{it.span.label()}{it.ending}")
  )
}

test "a job has a line for each time that it lost, gained or has to move, and the soonest is first" {
  turns: List<Turn> = [
    turn_of(cutting, hours(11, 12), ["1", "5"]),
    turn_of(cutting, hours(12, 14), ["1", "4"]),
    turn_of(drying, hours(8, 10), ["5"]),
  ]
  expect news([cutting, drying], turns) == [
    "Job 2",
    "Gained 09:00–10:00, with Heater at outlet 5.",
    "Job 1",
    "Lost 10:00–11:00.",
    "For 11:00–12:00, Extractor moves from outlet 4 to outlet 5.",
    "Gained 13:00–14:00, with Saw at outlet 1 and Extractor at outlet 4.",
  ]
}

test "a job that has gone keeps its name, and time that has passed isn't mentioned" {
  expect news([], []) == ["Job 2", "Lost 08:00–09:00.", "Job 1", "Lost 10:00–13:00."]
  expect news([Job { ..cutting, name: "Cut" }], [], now: 12) == ["Cut", "Lost 12:00–13:00."]
  expect news([], [], now: each(13, 24)) == []
}

test "a change of machine is named, even if only its figures differ" {
  for (machine, words) in [
    (saw, "it's now Saw at outlet 5, instead of Heater at outlet 5."),
    (
      Machine { ..heater, draw: saw.draw },
      "the outlets are the same, but a machine's figures have changed.",
    ),
  ] {
    changed = Job { ..drying, machines: [machine] }
    expect news([changed], [turn_of(changed, hours(8, 9), ["5"])])
      == ["Job 2", "For 08:00–09:00, {words}", "Job 1", "Lost 10:00–13:00."]
  }
}

test "a job that only takes over another's machine, time and outlet isn't news" {
  again = Job { ..drying, id: 3 }
  expect news([again], [turn_of(again, hours(8, 9), ["5"])]) == ["Job 1", "Lost 10:00–13:00."]
}
