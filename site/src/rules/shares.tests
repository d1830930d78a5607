import ./fixtures { board, extractor, hours, job_of, pump, saw, supply_of, turn_of }

const tilers = Crew { name: "Tilers", credit: 60 }
const cutting = job_of(1, "Tilers", [saw, extractor], 180, hours(7, 17))
const pouring = job_of(2, "Tilers", [pump], 120, hours(7, 17))
const ripping = job_of(3, "Carpenters", [saw], 240, hours(7, 17))

test "a share counts a crew's own jobs, and linked machines once" {
  turns = [turn_of(cutting, hours(7, 9), ["1", "3"]), turn_of(ripping, hours(7, 8), ["5"])]
  share = share_of(tilers, Setup { supply: board, jobs: [cutting, pouring, ripping] }, turns)
  expect share == Share { asked: 300, given: 120, credit: 60 }
  expect share.percent() == 40 and share.standing() == 1.0 / 3.0
  expect share.credit_for_tomorrow() == 180
}

test "waiting on a dead outlet earns credit, but asking for the impossible doesn't" {
  var dead = copy board
  dead.outlets[6].is_dead = true
  expect share_of(tilers, Setup { supply: dead, jobs: [pouring] }, []).missed() == 120
  expect share_of(tilers, Setup { supply: supply_of([:l1]), jobs: [pouring] }, []).missed() == 0
}

test "a crew that's away keeps its credit" {
  expect share_of(tilers, Setup { supply: board }, []).credit_for_tomorrow() == 60
}
