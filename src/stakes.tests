import ./samples { mine_of }

// The truck has a quarter of the mine's weight. With no belts it runs until its first failure, and
// the mill never stops. The year has three checkpoints.
test "a stake is the machine's weight, times the checkpoint's, times the chance that it's running" {
  mine = mine_of(["Truck,1,", "Mill,1,3"], ["Belt,1,1,1,,,,"], ["Truck,Belt,1,2"])
  (halfway, at_the_end) = ((-1.0).exp(), (-2.0).exp())
  (scope, weight) = each((Scope.whole_mine, 0.25), (Scope.each_machine, 1.0))
  (running, chances) = each<(Running, List<F64>)>(
    (:always, [1, 1, 1]),
    (:as_forecast, [1, halfway, at_the_end]),
    (:a_little_longer, [1, 1, halfway]),
    (:at_least([2, 0]), [1, 1, at_the_end]),
  )

  stakes = Stakes(Forecast(mine, 2, [0]), scope, running)
  for at, share_of_year in [0.25, 0.5, 0.25] {
    expect (stakes.by_machine[0][at] - weight * share_of_year * chances[at]).abs() < 1e-9
  }
}
