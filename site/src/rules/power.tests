expect [0, 3000, 3600, 1050, 7].map(kw) == ["0 kW", "3 kW", "3.6 kW", "1.05 kW", "0.007 kW"]

test "a single-phase load falls on its own phase, and a three-phase one on all three" {
  expect Circuit.all.map(circuit => load_on(circuit, :l2, 1000)) == [1000, 0, 1000, 0]
  expect Circuit.all.map(circuit => load_on(circuit, :three_phase, 1000)) == [1000, 334, 334, 334]
}

test "an outlet suits a machine whose plug, draw and surge all fit" {
  outlet = Outlet { label: "1", wiring: :l1, limit: Power { running: 3000, starting: 6000 } }
  saw = Machine { name: "Saw", draw: outlet.limit }
  expect outlet.suits(saw)
  expect not outlet.suits(Machine { ..saw, is_three_phase: true })
  expect not outlet.suits(Machine { ..saw, draw: Power { running: 3001, starting: 6000 } })
  expect not outlet.suits(Machine { ..saw, draw: Power { running: 3000, starting: 6001 } })
}
