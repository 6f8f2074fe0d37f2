// The availability that the planners ask for: a floor for a kind of machine, or a target for the
// whole mine.

pub type Percentage = Decimal(2)
pub type Goal = Percentage where 0 < it <= 100, "must be above 0 and at most 100"

// A share of the year, as the report prints it.
pub fn rounded(share: F64) -> Percentage {
  Percentage.read((share * 100).to_fixed(2)) else panic("a share is a small number")
}

pub fn is_met(goal: Goal?, share: F64) -> Bool {
  if goal is some(least) { rounded(share) >= least } else { true }
}
