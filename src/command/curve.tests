// Which points the printed curve keeps, and which of them is the order.
import server/scenarios
import ../main { printed, run_on }
import ../samples { Files }

const dear_point: [u8] = embed "../../test/dear_point.out"

test "a point that a cheaper one beats is left out of the curve" with scenarios {
  files = Files(
    ["Truck,1,"],
    ["Belt,1,150,5,,,,", "Hose,1,30,20,,,,", "Lamp,1,150,3,,,,"],
    ["Truck,Belt,1,0.5", "Truck,Hose,1,1", "Truck,Lamp,1,0.5"],
  )

  expect run_on(files, "--budget 800 --weight 20") == printed(dear_point)
}

const dear_point_with_stock: [u8] = embed "../../test/dear_point_with_stock.out"

test "a beaten point is left out when the mine has stock" with scenarios {
  files = Files(
    ["Truck,1,"],
    ["Belt,1,200,20,,,,", "Hose,1,30,10,,,,", "Lamp,1,20,10,1,,,", "Filter,1,300,3,,,,"],
    ["Truck,Belt,1,0.3", "Truck,Hose,1,0.2", "Truck,Lamp,1,0.3", "Truck,Filter,1,0.3"],
  )

  expect run_on(files, "--budget 600 --weight 30") == printed(dear_point_with_stock)
}

const dear_point_with_minimum: [u8] = embed "../../test/dear_point_with_minimum.out"

test "a beaten point is left out when a part is essential" with scenarios {
  files = Files(
    ["Truck,4,"],
    ["Belt,1,150,8,1,,,", "Hose,1,80,8,,,,", "Lamp,1,10,20,,,,", "Filter,1,80,1,,1,,"],
    ["Truck,Belt,1,0.5", "Truck,Hose,1,0.2", "Truck,Lamp,1,0.2", "Truck,Filter,1,0.2"],
  )

  expect run_on(files, "--budget 500 --weight 30") == printed(dear_point_with_minimum)
}

const tiny_gains: [u8] = embed "../../test/tiny_gains.out"

test "points are compared before rounding, so several can print as 100.00%" with scenarios {
  files = Files(["Truck,2,"], ["Belt,1,10,1,,,,"], ["Truck,Belt,1,1"])
  expect run_on(files, "--budget 100 --weight 100") == printed(tiny_gains)
}

const beaten_order: [u8] = embed "../../test/beaten_order.out"

test "a cheaper point that beats the order becomes the order" with scenarios {
  files = Files(
    ["Truck,4,"],
    [
      "Belt,1,10,9,,,,",
      "Hose,1,10,24,,,,",
      "Lamp,1,100,15,,,,",
      "Filter,1,20,7,,,,",
      "Valve,1,30,22,1,,,",
      "Fuse,1,20,2,,,,",
    ],
    [
      "Truck,Belt,1,0.3",
      "Truck,Hose,1,0.5",
      "Truck,Lamp,1,0.5",
      "Truck,Filter,1,1",
      "Truck,Valve,1,1",
      "Truck,Fuse,1,0.1",
    ],
  )

  expect run_on(files, "--budget 1000 --weight 30") == printed(beaten_order)
}

test "the cheapest point that ties with the order becomes the order" with scenarios {
  // The oil that this budget buys is gone within an hour, which is too soon for the forecast to
  // see.
  files = Files(["Truck,2,"], ["Oil,1,1,0,,5,,"], ["Truck,Oil,1,1e6"])
  report = run_on(files, "--budget 100 --weight 1").stdout
  expect report.lines()[1] == "Cost          5.00 of 100.00"
}
