// The availability that the planners ask for: a floor for a kind of machine, or a target for the
// whole mine.
import ./mine { Mine }

pub type Percentage = Decimal(2)
pub type Goal = Percentage where 0 < it <= 100, "must be above 0 and at most 100"

// A share of the year, as the report prints it.
pub fn rounded(share: F64) -> Percentage {
  Percentage.read((share * 100).to_fixed(2)) else panic("a share is a small number")
}

pub fn is_met(goal: Goal?, share: F64) -> Bool {
  if goal is some(least) { rounded(share) >= least } else { true }
}

// The availability that an order gives the mine, and each kind of machine.
pub data Figures { mine: F64, machines: List<F64> }

// There's a floor, or none, for each kind of machine.
pub data Goals { floors: List<Goal?> = [], target: Goal? = none }

pub fn Goals.new(mine: Mine, target: Goal?) -> Goals {
  Goals { floors: mine.machines.map(machine => machine.floor), target }
}

pub fn Goals.has_floors(self) -> Bool { @floors.any(floor => floor is not none) }
pub fn Goals.is_empty(self) -> Bool { @target is none and not @has_floors() }
pub fn Goals.without_target(self) -> Goals { Goals { floors: @floors } }

// Which order a search looks for, among those that meet the goals.
pub type Aim = cheapest | most_available

// Whether the figure for each machine with a floor prints as at least that floor.
pub spec fn keeps_floors(figures: Figures, floors: [Goal?]) -> Bool {
  every at, floor in floors {
    if floor is some(least) {
      at < figures.machines.size and rounded(figures.machines[at]) >= least
    }
  }
}

pub spec fn reaches(figures: Figures, target: Goal?) -> Bool {
  target is some(least) and rounded(figures.mine) >= least
}

pub fn Goals.floors_are_met(self, figures: Figures) -> Bool {
  claim result == keeps_floors(figures, @floors)

  for at, floor in @floors {
    if not is_met(floor, figures.machines[at]) { return false }
  }

  true
}

// This is false if there's no target.
pub fn Goals.target_is_reached(self, figures: Figures) -> Bool {
  claim result == reaches(figures, @target)

  @target is not none and is_met(@target, figures.mine)
}

pub fn Goals.are_met(self, figures: Figures) -> Bool {
  claim result
    == (keeps_floors(figures, @floors) and (@target is none or reaches(figures, @target)))

  is_met(@target, figures.mine) and @floors_are_met(figures)
}
