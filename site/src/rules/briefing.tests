import ./fixtures { extractor, hours, job_of, saw, turn_of }

const cutting = job_of(1, "Tilers", [saw, extractor], 180, hours(7, 12))

test "a crew stays plugged in across a pin's edge, and is told only which machine has to move" {
  turns: List<Turn> = [
    turn_of(cutting, hours(7, 8), ["1", "3"]),
    Turn { ..turn_of(cutting, hours(8, 9), ["1", "3"]), is_pinned: true },
    turn_of(cutting, hours(9, 10), ["1", "5"]),
  ]
  told = JobBriefing { name: "Cut", opens: 420, turns, waits: [], goes_short: false }
  expect told.status(430).headline() == "Power on until 09:00"
  expect told.afterward(430) == "Then move Extractor to outlet 5."
}
