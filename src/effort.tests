import ./samples { mine_of }

// The search's time goes on working out these odds over and over.
test "the odds in the search's forecast are as few when machines share parts as when they don't" {
  (kinds, parts) = each((2, 300), (30, 40), (100, 50), (600, 2))
  odds = [true, false].map(is_shared => {
    var machines = List<Text>(), listed = List<Text>(), uses = List<Text>()
    for kind in 0..kinds {
      machines.push("M{kind},1,")
      for part in 0..parts {
        name = if is_shared { "P{part}" } else { "P{part}-{kind}" }
        if kind == 0 or not is_shared { listed.push("{name},1,1,1,,,,") }
        uses.push("M{kind},{name},1,0.1")
      }
    }

    mine =
      mine_of(machines.map(row => row[..]), listed.map(row => row[..]), uses.map(row => row[..]))
    forecast = Forecast(mine, intervals_for(mine), mine.parts.map(_ => 0))
    forecast.outlooks.sum(outlook => outlook.losses.sum(losses => losses.size))
  })

  expect odds[0] <= odds[1]
}
