// These tests run the real main on a simulated machine.
import random { Rng }
import server/scenarios { CommandResult, run_command, write_file }
import ./audit { audit_refusal, audit_report }
import ./drawn_mines {
  Shape, draw_caps, draw_limits, draw_mine, essential_load, files_of, packs_needed,
}
import ./every_order { Asked, draw_goals, every_outcome }
import ./samples { caps_header, floors_header, machines_header, parts_header, uses_header }

const machines = machines_header + "Truck,2,\n"
const parts = parts_header + "Pump,1,1000,40,,,10,\nSeal,5,50,0.5,1,,,\nMask,4,200,3,1,6,,\n"
const uses = uses_header + "Truck,Pump,1,1\nPump,Seal,1,2\n"

fn with_mine(scene: fn()) {
  scenarios.run(
    main,
    autostart: false,
    files: [("mine/machines.csv", machines), ("mine/parts.csv", parts), ("mine/uses.csv", uses)],
    scene,
  )
}

const expected_plan: [u8] = embed "../test/small_plan.out"

test "prints the plan" with scenarios {
  with_mine(() => {
    expect run_command("mine --budget 1500 --weight 100")
      == CommandResult { stdout: expected_plan.utf8_lossy() }
  })
}

// Runs the command on a mine with one kind of machine, and expects exactly this report.
fn expect_report(limits: Str, trucks: Int, part_rows: [Str], use_rows: [Str], expected: [u8]) {
  with_mine(() => {
    write_file("mine/machines.csv", machines_header + "Truck,{trucks},\n")
    write_file("mine/parts.csv", parts_header + part_rows.join("\n"))
    write_file("mine/uses.csv", uses_header + use_rows.join("\n"))
    expect run_command("mine {limits}") == CommandResult { stdout: expected.utf8_lossy() }
  })
}

const dear_point: [u8] = embed "../test/dear_point.out"

test "a point that a cheaper one beats is left out of the curve" with scenarios {
  expect_report(
    "--budget 800 --weight 20",
    trucks: 1,
    ["Belt,1,150,5,,,,", "Hose,1,30,20,,,,", "Lamp,1,150,3,,,,"],
    ["Truck,Belt,1,0.5", "Truck,Hose,1,1", "Truck,Lamp,1,0.5"],
    dear_point,
  )
}

const dear_point_with_stock: [u8] = embed "../test/dear_point_with_stock.out"

test "a beaten point is left out when the mine has stock" with scenarios {
  expect_report(
    "--budget 600 --weight 30",
    trucks: 1,
    ["Belt,1,200,20,,,,", "Hose,1,30,10,,,,", "Lamp,1,20,10,1,,,", "Filter,1,300,3,,,,"],
    ["Truck,Belt,1,0.3", "Truck,Hose,1,0.2", "Truck,Lamp,1,0.3", "Truck,Filter,1,0.3"],
    dear_point_with_stock,
  )
}

const dear_point_with_minimum: [u8] = embed "../test/dear_point_with_minimum.out"

test "a beaten point is left out when a part is essential" with scenarios {
  expect_report(
    "--budget 500 --weight 30",
    trucks: 4,
    ["Belt,1,150,8,1,,,", "Hose,1,80,8,,,,", "Lamp,1,10,20,,,,", "Filter,1,80,1,,1,,"],
    ["Truck,Belt,1,0.5", "Truck,Hose,1,0.2", "Truck,Lamp,1,0.2", "Truck,Filter,1,0.2"],
    dear_point_with_minimum,
  )
}

const tiny_gains: [u8] = embed "../test/tiny_gains.out"

test "points are compared before rounding, so several can print as 100.00%" with scenarios {
  expect_report(
    "--budget 100 --weight 100",
    trucks: 2,
    ["Belt,1,10,1,,,,"],
    ["Truck,Belt,1,1"],
    tiny_gains,
  )
}

const beaten_order: [u8] = embed "../test/beaten_order.out"

test "a cheaper point that beats the order becomes the order" with scenarios {
  expect_report(
    "--budget 1000 --weight 30",
    trucks: 4,
    [
      "Belt,1,10,9,,,,",
      "Hose,1,10,24,,,,",
      "Lamp,1,100,15,,,,",
      "Filter,1,20,7,,,,",
      "Valve,1,30,22,1,,,",
      "Fuse,1,20,2,,,,",
    ],
    [
      "Truck,Belt,1,0.3",
      "Truck,Hose,1,0.5",
      "Truck,Lamp,1,0.5",
      "Truck,Filter,1,1",
      "Truck,Valve,1,1",
      "Truck,Fuse,1,0.1",
    ],
    beaten_order,
  )
}

test "the cheapest point that ties with the order becomes the order" with scenarios {
  // The oil that this budget buys is gone within an hour, which is too soon for the forecast to
  // see.
  with_mine(() => {
    write_file("mine/parts.csv", parts_header + "Oil,1,1,0,,5,,")
    write_file("mine/uses.csv", uses_header + "Truck,Oil,1,1e6")
    report = run_command("mine --budget 100 --weight 1").stdout
    expect report.lines()[1] == "Cost          5.00 of 100.00"
  })
}

test "refuses a plan whose essential minimums don't fit, and prints no order" with scenarios {
  (limits, reason) = each(
    ("--budget 399.99 --weight 6", "cost 400.00, which is 0.01 over the budget"),
    ("--budget 400 --weight 5.5", "weigh 6 kg, which is 0.5 kg over the allowance"),
    (
      "--budget 0 --weight 0",
      "cost 400.00, which is 400.00 over the budget, and weigh 6 kg, which is 6 kg over the allowance",
    ),
  )

  listing = "Part  Packs    Cost     kg\nMask      2  400.00  6.000\n"
  stderr = "spares: the plan is refused: the essential minimums {reason}\n{listing}"
  with_mine(() => {
    expect run_command("mine {limits}") == CommandResult { exit_code: 1, stderr }
  })
}

test "minimums that are too large to add up are refused" with scenarios {
  with_mine(() => {
    write_file("mine/parts.csv", parts + "Bolt,1,1000000,0,,1000000000000000,,")
    expect run_command("mine --budget 1500 --weight 100") == CommandResult {
      exit_code: 1,
      stderr: "spares: the plan is refused: the essential minimums cost or weigh too much to count\n",
    }
  })
}

fn write_mine(mine: Mine) {
  files = files_of(mine)
  write_file("mine/machines.csv", files.machines)
  write_file("mine/parts.csv", files.parts)
  write_file("mine/uses.csv", files.uses)
}

fn run_with(limits: Load) -> CommandResult {
  run_command("mine --budget {limits.price} --weight {limits.weight}")
}

test "every figure in the report of a drawn mine adds up" with scenarios {
  set_time_limit(120s)
  shape = each(Shape.all)
  var rng = random.new(u64(Int(shape)))
  with_mine(() => {
    for _ in 0..15 {
      mine = draw_mine(shape, rng.between(3, 7), edit rng)
      limits = draw_limits(mine, edit rng)
      write_mine(mine)
      result = run_with(limits)
      expect result.exit_code == 0 and result.stderr == ""
      audit_report(mine, limits, result.stdout)
      expect run_with(limits) == result
    }
  })
}

test "a drawn mine's minimums may use the last cent and the last gram, but no more" with scenarios {
  set_time_limit(120s)
  shape = each(Shape.all)
  var rng = random.new(u64(Int(shape)))
  with_mine(() => {
    for _ in 0..3 {
      var mine = draw_mine(shape, 5, edit rng)
      mine.parts[rng.below(5)].supply.minimum = 8
      write_mine(mine)
      needed = essential_load(mine)
      audit_report(mine, needed, run_with(needed).stdout)
      for limits in [
        Load { ..needed, price: needed.price - 0.01 },
        Load { ..needed, weight: needed.weight - 0.001 },
      ] {
        result = run_with(limits)
        expect result.exit_code == 1 and result.stdout == ""
        audit_refusal(mine, limits, result.stderr)
      }
    }
  })
}

test "says so when there's nothing to order" with scenarios {
  with_mine(() => {
    write_file("mine/parts.csv", parts.replace(",1,6,", ",6,6,"))
    expect run_command("mine --budget 0 --weight 0").stdout.contains("Nothing is ordered.")
  })
}

test "a wrong command line exits with 2" with scenarios {
  arguments = each(
    "mine --budget 1",
    "mine --budget -1 --weight 1",
    "mine --budget 1.001 --weight 1",
    "mine --budget 1 --weight lots",
    "mine --target 95",
    "mine --budget 1500 --weight 100 --target 0",
    "mine --budget 1500 --weight 100 --target -1",
    "mine --budget 1500 --weight 100 --target 100.01",
    "mine --budget 1500 --weight 100 --target 95.001",
    "mine --budget 1500 --weight 100 --target 95%",
    "mine --budget 1500 --weight 100 --target=",
    "nowhere --budget 1 --weight 1",
  )

  with_mine(() => {
    result = run_command(arguments)
    expect result.exit_code == 2 and result.stdout == "" and result.stderr != ""
  })
}

test "a mistake in a file exits with 2" with scenarios {
  (row, message) = each(
    ("Truck,Belt,1,1", `line 2: there's no part called "Belt"`),
    ("Truck,Pump,1,1e30", `"Pump" fails over a billion times a year`),
  )

  with_mine(() => {
    write_file("mine/uses.csv", uses_header + row)
    expect run_command("mine --budget 1500 --weight 100")
      == CommandResult { exit_code: 2, stderr: "spares: uses.csv: {message}\n" }
  })
}

test "points out machines and parts that uses.csv leaves out" with scenarios {
  with_mine(() => {
    write_file("mine/machines.csv", machines + "Mill,1,\n")
    write_file("mine/parts.csv", parts + "\"Fan\nbelt\",1,1,1,,,,\n")
    (_, warnings) = run_command("mine --budget 1500 --weight 100").stdout.cut_text("TO CHECK\n")
    expect warnings == """
      Mill has no parts listed, so it counts as always available.
      No failure calls for Fan\u{fffd}belt, so none is ordered.

      """
  })
}

// Goals.

// Runs the command on these files. Only the first comes with its own header.
fn run_on(machine_file: Str, part_rows: Str, use_rows: Str, options: Str) -> CommandResult {
  write_file("mine/machines.csv", machine_file)
  write_file("mine/parts.csv", parts_header + part_rows)
  write_file("mine/uses.csv", uses_header + use_rows)
  run_command("mine {options}")
}

fn printed(report: [u8]) -> CommandResult { CommandResult { stdout: report.utf8_lossy() } }

fn run_on_truck_and_generator(machine_file: Str, options: Str) -> CommandResult {
  part_rows = "Tire,1,100,10,,,,\nBrush,1,100,2,,,,\n"
  run_on(machine_file, part_rows, "Truck,Tire,1,3\nGenerator,Brush,1,1\n", options)
}

const floor_report: [u8] = embed "../test/floor.out"

test "a floor is met first, and the rest goes to the more important machine" with scenarios {
  with_mine(() => {
    kinds = floors_header + "Truck,1,5,\nGenerator,1,,95\n"
    expect run_on_truck_and_generator(kinds, "--budget 400 --weight 100") == printed(floor_report)
  })
}

const target_report: [u8] = embed "../test/target.out"

test "a target is met by a figure that rounds up to it" with scenarios {
  with_mine(() => {
    kinds = machines_header + "Truck,1,5\nGenerator,1,\n"
    expect run_on_truck_and_generator(kinds, "--budget 5000 --weight 500 --target 85")
      == printed(target_report)
  })
}

const floors_and_target: [u8] = embed "../test/floors_and_target.out"

test "the most available of the cheapest orders meets minimums, floors and a target"
    with scenarios {
  with_mine(() => {
    expect printed(floors_and_target) == run_on(
      floors_header + "Truck,2,,\nMill,1,,90\nPump,1,,92.5\n",
      "Tire,2,300,20,1,,,\nLiner,1,300,50,1,2,,\nMotor,1,300,30,,,60,20\n",
      "Truck,Tire,1,2\nMill,Liner,1,0.5\nPump,Motor,1,2\n",
      "--budget 5000 --weight 500 --target 93",
    )
  })
}

const cheapest_pack: [u8] = embed "../test/cheapest_pack.out"
const lighter_pack: [u8] = embed "../test/lighter_pack.out"

test "a target takes the cheapest pack that's enough and fits the allowance" with scenarios {
  (allowance, report) = each((100, cheapest_pack), (19, lighter_pack))
  with_mine(() => {
    expect printed(report) == run_on(
      machines_header + "Truck,1,\n",
      "Belt,1,100,5,,,,\nHose,1,60,20,,,,\n",
      "Truck,Belt,1,2\nTruck,Hose,1,0.5\n",
      "--budget 1000 --weight {allowance} --target 40",
    )
  })
}

const enough_stock: [u8] = embed "../test/enough_stock.out"

test "nothing is ordered if the stock meets the target, even if it's free" with scenarios {
  with_mine(() => {
    expect printed(enough_stock) == run_on(
      floors_header + "Truck,1,,90\n",
      "Belt,1,{each(100, 0)},5,2,,,\n",
      "Truck,Belt,1,1\n",
      "--budget 1000 --weight 100 --target 95",
    )
  })
}

test "goals that are out of reach exit with 4, and say what would be enough" with scenarios {
  with_mine(() => {
    kinds = floors_header + "Truck,1,5,90\nGenerator,1,,99\n"
    (target, missed, cost, weight) = each(
      ("", "", 700, 46),
      ("--target 96.86", "", 800, 56),
      ("--target 96.87", "  The target is 96.87%, and the mine gets 96.86%.\n", 800, 56),
    )

    expect run_on_truck_and_generator(kinds, "--budget 600 --weight 100 {target}")
      == CommandResult {
        exit_code: 4,
        stderr: """
          spares: the goals are out of reach
          The order made without goals misses these:
          {missed}  The floor for Generator is 99.00%, and it gets 89.64%.
          With both limits lifted, the cheapest order found that meets every goal costs {cost}.00 and weighs {weight} kg.

          """,
      }

    expect run_on_truck_and_generator(kinds, "--budget {cost} --weight {weight} {target}").exit_code
      == 0
  })
}

test "says so if no order is found even with the limits lifted" with scenarios {
  with_mine(() => {
    result = run_on(
      machines_header + "Truck,1,\n",
      "Belt,1,92233720368547758.07,1,,,,\n",
      "Truck,Belt,1,1\n",
      "--budget 10 --weight 10 --target 95",
    )

    expect result.exit_code == 4 and result.stdout == ""
    expect result.stderr.ends_with("no order was found that meets every goal.\n")
  })
}

test "minimums that don't fit are refused before the goals are looked at" with scenarios {
  with_mine(() => {
    refusal = run_command("mine --budget 399 --weight 6")
    write_file("mine/machines.csv", floors_header + "Truck,2,,99\n")
    expect refusal.exit_code == 1
      and run_command("mine --budget 399 --weight 6 --target 99") == refusal
  })
}

test "a column of blank floors changes nothing" with scenarios {
  with_mine(() => {
    write_file("mine/machines.csv", floors_header + "Truck,2,,\n")
    expect run_command("mine --budget 1500 --weight 100") == printed(expected_plan)
  })
}

test "a floor that's out of range exits with 2" with scenarios {
  with_mine(() => {
    kinds = floors_header + "Truck,1,5,\nGenerator,1,,100.5\n"
    expect run_on_truck_and_generator(kinds, "--budget 400 --weight 100") == CommandResult {
      exit_code: 2,
      stderr: "spares: machines.csv: floor_percent: must be above 0 and at most 100, on line 3\n",
    }
  })
}

test "a drawn mine's report meets its goals by its own figures, which add up" with scenarios {
  set_time_limit(120s)
  shape = each(Shape.all)
  var rng = random.new(u64(Int(shape)))
  with_mine(() => {
    for at in 0..9 {
      var mine = draw_mine(shape, rng.between(3, 6), edit rng)
      limits = draw_limits(mine, edit rng)
      outcomes = every_outcome(mine, limits)
      goals = draw_goals(outcomes[rng.below(outcomes.size)].figures, Asked.all[at % 3], edit rng)
      for kind, floor in goals.floors { mine.machines[kind].floor = floor }
      write_mine(mine)
      target = if goals.target is some(goal) { "--target {goal}" } else { "" }
      result = run_command("mine --budget {limits.price} --weight {limits.weight} {target}")
      expect result.exit_code == 0 and result.stderr == ""
      audit_report(mine, limits, result.stdout, goals.target)
    }
  })
}

// Causes.

const stopped_mill: [u8] = embed "../test/stopped_mill.out"

test "a part that runs out after its machine has stopped for good gets no blame" with scenarios {
  with_mine(() => {
    expect printed(stopped_mill) == run_on(
      machines_header + "Mill,1,\n",
      "Liner,1,5000,600,3,,,\nBall,100,200,500,8000,,,\n",
      "Mill,Liner,60,1\nMill,Ball,20000,1\n",
      "--budget 0 --weight 0",
    )
  })
}

const late_filters: [u8] = embed "../test/late_filters.out"

test "a part that runs out late is blamed only for the machines that were still running"
    with scenarios {
  with_mine(() => {
    expect printed(late_filters) == run_on(
      machines_header + "Truck,3,\nPump,1,2\n",
      "Filter,10,200,5,30,,,\nBelt,1,100,5,,,,\nSeal,1,100,1,1,,,\n",
      "Truck,Filter,1,20\nTruck,Belt,1,1\nPump,Seal,1,1\n",
      "--budget 0 --weight 0",
    )
  })
}

// Caps.

// Runs the command with parts that have a column of caps.
fn run_capped(machine_file: Str, part_rows: Str, use_rows: Str, options: Str) -> CommandResult {
  write_file("mine/machines.csv", machine_file)
  write_file("mine/parts.csv", caps_header + part_rows)
  write_file("mine/uses.csv", uses_header + use_rows)
  run_command("mine {options}")
}

const truck_and_generator = machines_header + "Truck,1,5\nGenerator,1,\n"

fn run_with_caps(machine_file: Str, tires: Str, brushes: Str, options: Str) -> CommandResult {
  part_rows = "Tire,1,100,10,,,,,{tires}\nBrush,1,100,2,,,,,{brushes}\n"
  run_capped(machine_file, part_rows, "Truck,Tire,1,3\nGenerator,Brush,1,1\n", options)
}

test "a cap that isn't a whole number exits with 2" with scenarios {
  with_mine(() => {
    result =
      run_with_caps(truck_and_generator, tires: "1.5", brushes: "", "--budget 400 --weight 100")
    expect result.exit_code == 2 and result.stdout == "" and result.stderr.contains("max_packs")
  })
}

test "caps that are blank or never reached change nothing" with scenarios {
  with_mine(() => {
    rows = parts.trim_prefix(parts_header).replace("\n", ",{each("", "9223372036854775807")}\n")
    write_file("mine/parts.csv", caps_header + rows)
    expect run_command("mine --budget 1500 --weight 100") == printed(expected_plan)
  })
}

test "a minimum that's over its cap is refused, before the goals are looked at" with scenarios {
  (options, other_reason) = each(
    ("--budget 1500 --weight 100", ""),
    ("--budget 1500 --weight 100 --target 100", ""),
    ("--budget 409 --weight 100", "cost 410.00, which is 1.00 over the budget, and "),
  )

  with_mine(() => {
    expect run_capped(machines, "Mask,4,200,3,1,6,,,1\nBelt,1,10,1,,1,,,1\n", "", options)
      == CommandResult {
        exit_code: 1,
        stderr: """
          spares: the plan is refused: the essential minimums {other_reason}need 2 packs of Mask, which is over its cap of 1
          Part  Packs    Cost     kg
          Mask      2  400.00  6.000
          Belt      1   10.00  1.000

          """,
      }
  })
}

const cap_report: [u8] = embed "../test/cap.out"
const cap_of_zero: [u8] = embed "../test/cap_of_zero.out"
const cap_and_target: [u8] = embed "../test/cap_and_target.out"

test "what a capped part can't take goes to another, which can also reach a target" with scenarios {
  (tires, brushes, options, report) = each(
    ("2", "", "--budget 400 --weight 100", cap_report),
    ("0", "9", "--budget 300 --weight 100", cap_of_zero),
    ("2", "", "--budget 5000 --weight 500 --target 80", cap_and_target),
  )

  with_mine(() => {
    expect run_with_caps(truck_and_generator, tires, brushes, options) == printed(report)
  })
}

const all_at_caps: [u8] = embed "../test/all_at_caps.out"

test "a cap counts ordered packs, and not pieces or the stock on hand" with scenarios {
  with_mine(() => {
    expect printed(all_at_caps) == run_capped(
      machines_header + "Truck,2,\nMill,1,\nPump,1,\n",
      "Tire,2,300,20,1,,,,1\nLiner,1,300,50,1,,,,1\nMotor,1,300,30,,,60,20,2\n",
      "Truck,Tire,1,2\nMill,Liner,1,0.5\nPump,Motor,1,2\n",
      "--budget 5000 --weight 500",
    )
  })
}

const cap_and_floor: [u8] = embed "../test/cap_and_floor.out"

test "a cap holds above a floor" with scenarios {
  with_mine(() => {
    kinds = floors_header + "Truck,1,5,\nGenerator,1,,85\n"
    expect run_with_caps(kinds, tires: "3", brushes: "", "--budget 600 --weight 100")
      == printed(cap_and_floor)
  })
}

test "lifting both limits doesn't lift the caps" with scenarios {
  (kinds, options, ending) = each<(Text, Str, Str)>(
    (
      truck_and_generator,
      "--budget 400 --weight 100 --target 81",
      "costs 500.00 and weighs 26 kg.\n",
    ),
    (
      floors_header + "Truck,1,5,90\nGenerator,1,,\n",
      "--budget 5000 --weight 500",
      "no order was found that meets every goal.\n",
    ),
  )

  with_mine(() => {
    result = run_with_caps(kinds, tires: "2", brushes: "", options)
    expect result.exit_code == 4 and result.stdout == "" and result.stderr.ends_with(ending)
  })
}

test "the parts at their caps come last in TO CHECK, in the order of parts.csv" with scenarios {
  with_mine(() => {
    result = run_capped(
      machines + "Mill,1,\n",
      "Rag,1,1,0,,1200,,,1200\nBelt,1,100,1,,,,,5\n\"Fan\nbelt\",1,1,1,,,,,0\nLamp,1,1,1,,,,,1\n",
      "Truck,Belt,1,3\nTruck,Lamp,1,1\n",
      "--budget 1601 --weight 100",
    )

    expect result.stdout.cut_text("TO CHECK\n").1 == """
      Mill has no parts listed, so it counts as always available.
      No failure calls for Fan\u{fffd}belt, so none is ordered.
      Rag is at its cap of 1,200.
      Fan\u{fffd}belt is at its cap of 0.
      Lamp is at its cap of 1.

      """
  })
}

test "a drawn mine's report keeps its caps, and a cap that's a pack too low is refused"
    with scenarios {
  set_time_limit(120s)
  shape = each(Shape.all)
  var rng = random.new(u64(Int(shape)))
  with_mine(() => {
    for _ in 0..6 {
      var mine = draw_mine(shape, 5, edit rng)
      essential = rng.below(5)
      mine.parts[essential].supply.minimum = 5
      draw_caps(edit mine, 0.6, edit rng)
      limits = draw_limits(mine, edit rng)
      write_mine(mine)
      audit_report(mine, limits, run_with(limits).stdout)

      mine.parts[essential].supply.cap = packs_needed(mine.parts[essential].supply) - 1
      write_mine(mine)
      result = run_with(limits)
      expect result.exit_code == 1 and result.stdout == ""
      audit_refusal(mine, limits, result.stderr)
    }
  })
}

// Headings.

const misspelled_caps: [u8] = embed "../test/misspelled_caps.out"
const misspelled_floors: [u8] = embed "../test/misspelled_floors.out"

test "a file that lacks its column for caps or floors has its ignored headings named"
    with scenarios {
  (kinds, caps_heading, report) = each<(Text, Str, [u8])>(
    (truck_and_generator, "max packs", misspelled_caps),
    (
      "machine,count,importance, Floor \nTruck,1,5,\nGenerator,1,,99\n",
      "max_packs\u{a0}",
      misspelled_floors,
    ),
  )

  with_mine(() => {
    header = parts_header.replace("\n", ",{caps_heading},Supplier\n")
    write_file("mine/machines.csv", kinds)
    write_file("mine/parts.csv", header + "Tire,1,100,10,,,,,2,North\nBrush,1,100,2,,,,,,South\n")
    write_file("mine/uses.csv", uses_header + "Truck,Tire,1,3\nGenerator,Brush,1,1\n")
    expect run_command("mine --budget 400 --weight 100") == printed(report)
  })
}

fn draw_spaces(edit rng: Rng) -> Text {
  spaces: [Str] = [" ", "\t", "\u{a0}", "\u{202f}", "\u{2007}"]
  List.filled_by(rng.below(3), _ => spaces[rng.below(spaces.size)]).join("")
}

// Puts blank columns with these headings in a file, in this order, and spaces around every heading.
fn with_columns(file: Str, headings: [Str], edit rng: Rng) -> Text {
  var rows = file.lines().map(line => line.split(',').map(cell => Text(cell))), next = 0
  for heading in headings {
    at = rng.between(next, rows[0].size)
    for index, edit row in rows {
      row.insert(at, if index == 0 { heading } else { "" })
    }

    next = at + 1
  }

  for edit heading in rows[0] {
    heading = "\"{draw_spaces(edit rng)}{heading}{draw_spaces(edit rng)}\""
  }

  rows.map(row => row.join(",")).join("\n")
}

test "whatever the headings, a report is the same but for naming those that could hide a column"
    with scenarios {
  set_time_limit(120s)
  others: [Str] = [
    "max packs",
    "Max-Packs",
    "max_pack",
    "Floor %",
    "floor\u{a0}percent",
    "Leverandør",
    "a, b",
    "",
  ]
  var rng = random.new(each(0..4))
  with_mine(() => {
    for _ in 0..10 {
      var mine = draw_mine(:tangle, 3, edit rng)
      if rng.chance(0.3) { mine.machines[0].floor = 0.01 }
      draw_caps(edit mine, 0.15, edit rng)
      limits = draw_limits(mine, edit rng)
      write_mine(mine)
      (body, warnings) = run_with(limits).stdout.cut_text("\nTO CHECK\n")

      files = files_of(mine)
      var to_check = ""
      for (name, file, column) in [
        ("machines.csv", files.machines, "floor_percent"),
        ("parts.csv", files.parts, "max_packs"),
        ("uses.csv", files.uses, "parent"),
      ] {
        headings = rng.sample(others, rng.below(4))
        write_file("mine/{name}", with_columns(file, headings, edit rng))
        named = headings.filter(heading => heading != "").map(heading => "\"{heading}\"")
        if not file.contains(column) and not named.is_empty() {
          to_check.add("{name} has no column {column}. Ignored: {named.join(", ")}.\n")
        }
      }

      to_check.add(warnings else "")
      stdout: Text = if to_check == "" { body } else { "{body}\nTO CHECK\n{to_check}" }
      expect run_with(limits) == CommandResult { stdout }
    }
  })
}

// Goals with tight allowances.

const light_floor: [u8] = embed "../test/light_floor.out"

test "a floor is met by a dearer order, when only that one is light enough" with scenarios {
  with_mine(() => {
    expect printed(light_floor) == run_on(
      floors_header + "Truck,10,,69.5\nCrusher,2,,\n",
      "Filter,10,200,5,,,,\nPin,1,295,17,,,,\nSpring,1,21,19,,,,\nLiner,1,25,37,,,,\n"
        + "Pump,10,3648,92,,,,\nBelt,1,56,8,,,,\n",
      "Truck,Filter,1,19.242\nCrusher,Pin,1,0.259\nTruck,Spring,1,0.16\nCrusher,Liner,1,0.845\n"
        + "Truck,Pump,1,0.748\nTruck,Belt,1,0.97\n",
      "--budget 6000 --weight 240",
    )
  })
}

const small_packs: [u8] = embed "../test/small_packs.out"

test "three cheap packs that just fit are preferred to a dear, light one" with scenarios {
  with_mine(() => {
    expect printed(small_packs) == run_on(
      floors_header + "Truck,2,,44\n",
      "Belt,1,60,3,,,,\nPump,2,613,45,,,,\nPin,1,43,102,,,,\nLiner,1,19,44,,,,\n",
      "Truck,Belt,1,0.11\nTruck,Pump,1,1.48\nTruck,Pin,1,0.52\nTruck,Liner,1,1.02\n",
      "--budget 1000 --weight 180 --target 44",
    )
  })
}

test "a larger budget doesn't make a target dearer" with scenarios {
  budget = each(400, 529, 1000, 2000, 1_000_000)
  with_mine(() => {
    result = run_on(
      machines_header + "Crusher,1,\nTruck,10,\n",
      "Belt,10,363,3,,,,\nPump,10,1670,42,,,,\nPin,1,12,16,,,,\nLiner,1,47,229,,,,\n"
        + "Spring,2,13,135,,,,\nSwitch,2,107,5,,,,\n",
      "Truck,Belt,1,0.27\nTruck,Pump,1,0.574\nCrusher,Pin,1,0.27\nCrusher,Liner,1,1.786\n"
        + "Truck,Spring,1,0.059\nCrusher,Switch,1,0.119\n",
      "--budget {budget} --weight 260 --target 74",
    )

    if budget < 529 {
      expect result.exit_code == 4 and result.stdout == "" and result.stderr.contains("423.00")
    } else {
      expect result.exit_code == 0 and result.stdout.contains("Cost          529.00 of")
    }
  })
}
