// The planner states each preference as a record that's compared field by field, from the first.
// Lower figures come first, and false comes before true.

// A figure for which the higher comes first.
pub type Descending { negated: F64 }
Descending is Ordered

pub fn descending(figure: F64) -> Descending { Descending { negated: -figure } }

expect descending(2.0) < descending(0.5) < descending(0.0)
