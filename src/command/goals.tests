// Floors and targets: the orders that meet them, and then what happens if none does.
import random
import server/scenarios { CommandResult }
import ../audit { audit_report }
import ../drawn_mines { Shape, draw_limits, draw_mine }
import ../every_order { Asked, draw_goals, every_outcome }
import ../main { expected_plan, printed, run_drawn, run_on }
import ../samples { Files, floors_header, small_mine, truck_and_generator }

const floor_report: [u8] = embed "../../test/floor.out"

test "a floor is met first, and the rest goes to the more important machine" with scenarios {
  files = truck_and_generator(floors: ("", "95"))
  expect run_on(files, "--budget 400 --weight 100") == printed(floor_report)
}

const light_floor: [u8] = embed "../../test/light_floor.out"

test "a floor is met by a dearer order, when only that one is light enough" with scenarios {
  files = Files(
    ["Truck,10,,69.5", "Crusher,2,,"],
    [
      "Filter,10,200,5,,,,", "Pin,1,295,17,,,,", "Spring,1,21,19,,,,", "Liner,1,25,37,,,,",
      "Pump,10,3648,92,,,,", "Belt,1,56,8,,,,",
    ],
    [
      "Truck,Filter,1,19.242", "Crusher,Pin,1,0.259", "Truck,Spring,1,0.16",
      "Crusher,Liner,1,0.845", "Truck,Pump,1,0.748", "Truck,Belt,1,0.97",
    ],
    floors_header,
  )

  expect run_on(files, "--budget 6000 --weight 240") == printed(light_floor)
}

test "a column of blank floors changes nothing" with scenarios {
  files = Files { ..small_mine, machines: floors_header + "Truck,2,,\n" }
  expect run_on(files, "--budget 1500 --weight 100") == printed(expected_plan)
}

const target_report: [u8] = embed "../../test/target.out"

test "a target is met by a figure that rounds up to it" with scenarios {
  files = truck_and_generator()
  expect run_on(files, "--budget 5000 --weight 500 --target 85") == printed(target_report)
}

const cheapest_pack: [u8] = embed "../../test/cheapest_pack.out"
const lighter_pack: [u8] = embed "../../test/lighter_pack.out"

test "a target takes the cheapest pack that's enough and fits the allowance" with scenarios {
  (allowance, report) = each((100, cheapest_pack), (19, lighter_pack))
  files = Files(
    ["Truck,1,"],
    ["Belt,1,100,5,,,,", "Hose,1,60,20,,,,"],
    ["Truck,Belt,1,2", "Truck,Hose,1,0.5"],
  )

  expect run_on(files, "--budget 1000 --weight {allowance} --target 40") == printed(report)
}

const small_packs: [u8] = embed "../../test/small_packs.out"

test "three cheap packs that just fit are preferred to a dear, light one" with scenarios {
  files = Files(
    ["Truck,2,,44"],
    ["Belt,1,60,3,,,,", "Pump,2,613,45,,,,", "Pin,1,43,102,,,,", "Liner,1,19,44,,,,"],
    ["Truck,Belt,1,0.11", "Truck,Pump,1,1.48", "Truck,Pin,1,0.52", "Truck,Liner,1,1.02"],
    floors_header,
  )

  expect run_on(files, "--budget 1000 --weight 180 --target 44") == printed(small_packs)
}

test "a larger budget doesn't make a target dearer" with scenarios {
  budget = each(400, 529, 1000, 2000, 1_000_000)
  files = Files(
    ["Crusher,1,", "Truck,10,"],
    [
      "Belt,10,363,3,,,,", "Pump,10,1670,42,,,,", "Pin,1,12,16,,,,", "Liner,1,47,229,,,,",
      "Spring,2,13,135,,,,", "Switch,2,107,5,,,,",
    ],
    [
      "Truck,Belt,1,0.27", "Truck,Pump,1,0.574", "Crusher,Pin,1,0.27", "Crusher,Liner,1,1.786",
      "Truck,Spring,1,0.059", "Crusher,Switch,1,0.119",
    ],
  )

  result = run_on(files, "--budget {budget} --weight 260 --target 74")

  if budget < 529 {
    expect result.exit_code == 4 and result.stdout == "" and result.stderr.contains("423.00")
  } else {
    expect result.exit_code == 0 and result.stdout.contains("Cost          529.00 of")
  }
}

const floors_and_target: [u8] = embed "../../test/floors_and_target.out"

test "the most available of the cheapest orders meets minimums, floors and a target"
    with scenarios {
  files = Files(
    ["Truck,2,,", "Mill,1,,90", "Pump,1,,92.5"],
    ["Tire,2,300,20,1,,,", "Liner,1,300,50,1,2,,", "Motor,1,300,30,,,60,20"],
    ["Truck,Tire,1,2", "Mill,Liner,1,0.5", "Pump,Motor,1,2"],
    floors_header,
  )

  expect run_on(files, "--budget 5000 --weight 500 --target 93") == printed(floors_and_target)
}

const enough_stock: [u8] = embed "../../test/enough_stock.out"

test "nothing is ordered if the stock meets the target, even if it's free" with scenarios {
  files =
    Files(["Truck,1,,90"], ["Belt,1,{each(100, 0)},5,2,,,"], ["Truck,Belt,1,1"], floors_header)
  expect run_on(files, "--budget 1000 --weight 100 --target 95") == printed(enough_stock)
}

test "a drawn mine's report meets its goals by its own figures, which add up" with scenarios {
  set_time_limit(120s)
  shape = each(Shape.all)
  var rng = random.new(u64(Int(shape)))
  for at in 0..9 {
    var mine = draw_mine(shape, rng.between(3, 6), edit rng)
    limits = draw_limits(mine, edit rng)
    outcomes = every_outcome(mine, limits)
    goals = draw_goals(outcomes[rng.below(outcomes.size)].figures, Asked.all[at % 3], edit rng)
    for kind, floor in goals.floors { mine.machines[kind].floor = floor }
    result = run_drawn(mine, limits, goals.target)
    expect result.exit_code == 0 and result.stderr == ""
    audit_report(mine, limits, result.stdout, goals.target)
  }
}

test "goals that are out of reach exit with 4, and say what would be enough" with scenarios {
  files = truck_and_generator(floors: ("90", "99"))
  (target, missed, cost, weight) = each(
    ("", "", 700, 46),
    ("--target 96.86", "", 800, 56),
    ("--target 96.87", "  The target is 96.87%, and the mine gets 96.86%.\n", 800, 56),
  )

  expect run_on(files, "--budget 600 --weight 100 {target}") == CommandResult {
    exit_code: 4,
    stderr: """
      spares: the goals are out of reach
      The order made without goals misses these:
      {missed}  The floor for Generator is 99.00%, and it gets 89.64%.
      With both limits lifted, the cheapest order found that meets every goal costs {cost}.00 and weighs {weight} kg.

      """,
  }

  expect run_on(files, "--budget {cost} --weight {weight} {target}").exit_code == 0
}

test "says so if no order is found even with the limits lifted" with scenarios {
  files = Files(["Truck,1,"], ["Belt,1,92233720368547758.07,1,,,,"], ["Truck,Belt,1,1"])
  result = run_on(files, "--budget 10 --weight 10 --target 95")
  expect result.exit_code == 4 and result.stdout == ""
  expect result.stderr.ends_with("no order was found that meets every goal.\n")
}
