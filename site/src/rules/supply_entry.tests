import random
import ./fixtures
import ./sample

test "saving the form untouched keeps every limit, phase and dead outlet" (seed: u16) {
  var dice = random.new(seed)
  supply = fixtures.random_supply(edit dice)
  expect SupplyEntry.from(supply).checked(supply, :hour).supply == supply
}

// Several proofs need each outlet to have its own label, and the sample doesn't come from the form.
test "the form would accept the sample's supply" {
  expect SupplyEntry.from(sample.supply).checked(sample.supply, :hour).supply == sample.supply
}
