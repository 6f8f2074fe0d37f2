const filters = Supply {
  pack: Load { price: 30.50, weight: 2.250 },
  pack_size: 12,
  on_hand: 5,
  minimum: 30,
}

const pump = Supply { pack: Load { price: 100, weight: 40 } }

test "stock on hand counts toward the minimum, and the rest is rounded up to whole packs" {
  expect filters.essential_packs() == 3
  expect Supply { ..filters, on_hand: 6 }.essential_packs() == 2
  expect Supply { ..filters, on_hand: 30 }.essential_packs() == 0
  expect Line { supply: filters, packs: 3 }.stock() == 41
}

test "essentials may use the last cent and the last gram, but no more" {
  exact = Load { price: 91.50, weight: 6.750 }
  expect Order.of_essentials([filters, pump], exact).total == exact

  limits = each(Load { ..exact, price: 91.49 }, Load { ..exact, weight: 6.749 })
  expect Order.of_essentials([filters, pump], limits) fails Refusal { needed: some(_), .. }
}

test "essentials whose total overflows are refused" {
  most = Load { price: Money.units(Int.max_value()), weight: 1 }
  expect Order.of_essentials([Supply { pack: most, minimum: 2 }], most) fails Refusal {
    needed: none,
    ..,
  }
}

test "adding stops at whichever limit comes first" {
  (limits, packs) = each(
    (Load { price: 299.99, weight: 1000 }, 2),
    (Load { price: 1000, weight: 120 }, 3),
    (Load { price: 1000, weight: 1000 }, 5),
  )

  var order = Order.of_essentials([pump], limits)
  order.add(0, 5)
  expect order.lines[0].packs == packs
}

test "removing stops at the minimum" {
  var order = Order.of_essentials([filters], Load { price: 1000, weight: 1000 })
  order.add(0, 4)
  order.remove(0, 1)
  expect order.lines[0].packs == 6
  order.remove(0, 100)
  expect order.lines[0].packs == 3 and order.total == Load { price: 91.50, weight: 6.750 }
}

test "adding stops at the cap, which counts packs and not the stock on hand" {
  (cap, packs) = each((3, 3), (4, 4), (8, 8), (9, 8))
  var order = Order.of_essentials([Supply { ..filters, cap }], no_limits)
  order.add(0, 2)
  order.add(0, 3)
  expect order.lines[0].packs == packs and order.lines[0].is_at_cap() == (packs == cap)
}

test "a minimum that needs more packs than the cap is refused, whatever the limits" {
  expect Order.of_essentials(
    [pump, Supply { ..filters, cap: each(0, 2) }],
    no_limits,
  ) fails Refusal { .. }
  expect Order.of_essentials([Supply { ..filters, on_hand: 30, cap: 0 }], no_limits) succeeds
}
