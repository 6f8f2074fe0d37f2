test "a goal is met by the figure that's printed, and not by the one behind it" {
  expect is_met(85, 0.849951) and not is_met(85, 0.849949)
  expect is_met(100, 0.999951) and not is_met(100, 0.999949)
  expect is_met(0.01, 0.000051) and not is_met(0.01, 0.000049)
  expect is_met(none, 0)
}

test "a figure keeps both of its decimals" {
  expect [0.0, 0.5, 0.97666, 1.0].map(share => "{rounded(share)}")
    == ["0.00", "50.00", "97.67", "100.00"]
}

test "goals are met only if each of them is" {
  goals = Goals { floors: [none, 90, 95], target: 80 }
  expect goals.are_met(Figures { mine: 0.8, machines: [0, 0.9, 0.95] })
  expect not goals.are_met(Figures { mine: 0.7999, machines: [1, 1, 1] })
  expect not goals.are_met(Figures { mine: 1, machines: [1, 0.8999, 1] })
  expect not goals.are_met(Figures { mine: 1, machines: [1, 1, 0.9499] })
}
