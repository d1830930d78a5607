import random
import ./edits
import ./generated
import ./plan { Plan }
import ./sample

fn saved_untouched(supply: Supply) -> Supply {
  plan = Plan(Setup { supply }, 0)
  limits = SupplyEntry.from(plan.setup).checked(plan.setup, :hour)
  edits.apply(plan, :set_supply(limits)).setup.supply
}

test "saving the form untouched keeps every limit, phase and dead outlet" (seed: u16) {
  var dice = random.new(seed)
  supply = generated.random_supply(edit dice)
  expect saved_untouched(supply) == supply
}

// Several proofs need each outlet to have its own label, and the sample doesn't come from the form.
test "the form would accept the sample's supply" {
  expect saved_untouched(sample.supply) == sample.supply
}
