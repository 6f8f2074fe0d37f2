// These tests run the real main on a simulated machine.
import random { Rng }
import server/scenarios { CommandResult, run_command }
import ./audit { audit_refusal, audit_report }
import ./drawn_mines {
  Shape, draw_caps, draw_limits, draw_mine, essential_load, files_of, packs_needed,
}
import ./every_order { Asked, draw_goals, every_outcome }
import ./samples { Files, caps_header, floors_header, machines_header, parts_header, uses_header }

// Runs the command on `folder`, on a machine that has these files in the folder "mine".
fn run_on(files: Files, options: Str, folder: Str = "mine") -> CommandResult {
  var result = CommandResult {}
  scenarios.run(
    main,
    autostart: false,
    files: [
      ("mine/machines.csv", files.machines),
      ("mine/parts.csv", files.parts),
      ("mine/uses.csv", files.uses),
    ],
    () => { result = run_command("{folder} {options}") },
  )

  result
}

fn run_drawn(mine: Mine, limits: Load, target: Goal? = none) -> CommandResult {
  run_on(files_of(mine), options_for(limits, target))
}

fn options_for(limits: Load, target: Goal? = none) -> Text {
  options = "--budget {limits.price} --weight {limits.weight}"
  if target is some(goal) { "{options} --target {goal}" } else { options }
}

fn printed(report: [u8]) -> CommandResult { CommandResult { stdout: report.utf8_lossy() } }

// Two trucks, whose pumps are repaired with seals. The masks are essential.
const small_mine = Files {
  machines: machines_header + "Truck,2,\n",
  parts: parts_header + "Pump,1,1000,40,,,10,\nSeal,5,50,0.5,1,,,\nMask,4,200,3,1,6,,\n",
  uses: uses_header + "Truck,Pump,1,1\nPump,Seal,1,2\n",
}

// `floors` has the cells for the truck and the generator, and `caps` those for the truck's tires
// and the generator's brushes. If either is none, its file has no such column.
fn truck_and_generator(floors: (Str, Str)? = none, caps: (Str, Str)? = none) -> Files {
  var files = Files(
    ["Truck,1,5", "Generator,1,"],
    ["Tire,1,100,10,,,,", "Brush,1,100,2,,,,"],
    ["Truck,Tire,1,3", "Generator,Brush,1,1"],
  )

  if floors is some((truck, generator)) {
    files.machines = floors_header + "Truck,1,5,{truck}\nGenerator,1,,{generator}\n"
  }

  if caps is some((tires, brushes)) {
    files.parts = caps_header + "Tire,1,100,10,,,,,{tires}\nBrush,1,100,2,,,,,{brushes}\n"
  }

  files
}

const expected_plan: [u8] = embed "../test/small_plan.out"

test "prints the plan" with scenarios {
  expect run_on(small_mine, "--budget 1500 --weight 100") == printed(expected_plan)
}

const dear_point: [u8] = embed "../test/dear_point.out"

test "a point that a cheaper one beats is left out of the curve" with scenarios {
  files = Files(
    ["Truck,1,"],
    ["Belt,1,150,5,,,,", "Hose,1,30,20,,,,", "Lamp,1,150,3,,,,"],
    ["Truck,Belt,1,0.5", "Truck,Hose,1,1", "Truck,Lamp,1,0.5"],
  )

  expect run_on(files, "--budget 800 --weight 20") == printed(dear_point)
}

const dear_point_with_stock: [u8] = embed "../test/dear_point_with_stock.out"

test "a beaten point is left out when the mine has stock" with scenarios {
  files = Files(
    ["Truck,1,"],
    ["Belt,1,200,20,,,,", "Hose,1,30,10,,,,", "Lamp,1,20,10,1,,,", "Filter,1,300,3,,,,"],
    ["Truck,Belt,1,0.3", "Truck,Hose,1,0.2", "Truck,Lamp,1,0.3", "Truck,Filter,1,0.3"],
  )

  expect run_on(files, "--budget 600 --weight 30") == printed(dear_point_with_stock)
}

const dear_point_with_minimum: [u8] = embed "../test/dear_point_with_minimum.out"

test "a beaten point is left out when a part is essential" with scenarios {
  files = Files(
    ["Truck,4,"],
    ["Belt,1,150,8,1,,,", "Hose,1,80,8,,,,", "Lamp,1,10,20,,,,", "Filter,1,80,1,,1,,"],
    ["Truck,Belt,1,0.5", "Truck,Hose,1,0.2", "Truck,Lamp,1,0.2", "Truck,Filter,1,0.2"],
  )

  expect run_on(files, "--budget 500 --weight 30") == printed(dear_point_with_minimum)
}

const tiny_gains: [u8] = embed "../test/tiny_gains.out"

test "points are compared before rounding, so several can print as 100.00%" with scenarios {
  files = Files(["Truck,2,"], ["Belt,1,10,1,,,,"], ["Truck,Belt,1,1"])
  expect run_on(files, "--budget 100 --weight 100") == printed(tiny_gains)
}

const beaten_order: [u8] = embed "../test/beaten_order.out"

test "a cheaper point that beats the order becomes the order" with scenarios {
  files = Files(
    ["Truck,4,"],
    [
      "Belt,1,10,9,,,,",
      "Hose,1,10,24,,,,",
      "Lamp,1,100,15,,,,",
      "Filter,1,20,7,,,,",
      "Valve,1,30,22,1,,,",
      "Fuse,1,20,2,,,,",
    ],
    [
      "Truck,Belt,1,0.3",
      "Truck,Hose,1,0.5",
      "Truck,Lamp,1,0.5",
      "Truck,Filter,1,1",
      "Truck,Valve,1,1",
      "Truck,Fuse,1,0.1",
    ],
  )

  expect run_on(files, "--budget 1000 --weight 30") == printed(beaten_order)
}

test "the cheapest point that ties with the order becomes the order" with scenarios {
  // The oil that this budget buys is gone within an hour, which is too soon for the forecast to
  // see.
  files = Files(["Truck,2,"], ["Oil,1,1,0,,5,,"], ["Truck,Oil,1,1e6"])
  report = run_on(files, "--budget 100 --weight 1").stdout
  expect report.lines()[1] == "Cost          5.00 of 100.00"
}

test "refuses a plan whose essential minimums don't fit, and prints no order" with scenarios {
  (limits, reason) = each(
    ("--budget 399.99 --weight 6", "cost 400.00, which is 0.01 over the budget"),
    ("--budget 400 --weight 5.5", "weigh 6 kg, which is 0.5 kg over the allowance"),
    (
      "--budget 0 --weight 0",
      "cost 400.00, which is 400.00 over the budget, and weigh 6 kg, which is 6 kg over the allowance",
    ),
  )

  listing = "Part  Packs    Cost     kg\nMask      2  400.00  6.000\n"
  stderr = "spares: the plan is refused: the essential minimums {reason}\n{listing}"
  expect run_on(small_mine, limits) == CommandResult { exit_code: 1, stderr }
}

test "minimums that are too large to add up are refused" with scenarios {
  files = Files { ..small_mine, parts: small_mine.parts + "Bolt,1,1000000,0,,1000000000000000,," }
  expect run_on(files, "--budget 1500 --weight 100") == CommandResult {
    exit_code: 1,
    stderr: "spares: the plan is refused: the essential minimums cost or weigh too much to count\n",
  }
}

test "every figure in the report of a drawn mine adds up" with scenarios {
  set_time_limit(120s)
  shape = each(Shape.all)
  var rng = random.new(u64(Int(shape)))
  for _ in 0..15 {
    mine = draw_mine(shape, rng.between(3, 7), edit rng)
    limits = draw_limits(mine, edit rng)
    result = run_drawn(mine, limits)
    expect result.exit_code == 0 and result.stderr == ""
    audit_report(mine, limits, result.stdout)
    expect run_drawn(mine, limits) == result
  }
}

test "a drawn mine's minimums may use the last cent and the last gram, but no more" with scenarios {
  set_time_limit(120s)
  shape = each(Shape.all)
  var rng = random.new(u64(Int(shape)))
  for _ in 0..3 {
    var mine = draw_mine(shape, 5, edit rng)
    mine.parts[rng.below(5)].supply.minimum = 8
    needed = essential_load(mine)
    audit_report(mine, needed, run_drawn(mine, needed).stdout)
    for limits in [
      Load { ..needed, price: needed.price - 0.01 },
      Load { ..needed, weight: needed.weight - 0.001 },
    ] {
      result = run_drawn(mine, limits)
      expect result.exit_code == 1 and result.stdout == ""
      audit_refusal(mine, limits, result.stderr)
    }
  }
}

test "says so when there's nothing to order" with scenarios {
  files = Files { ..small_mine, parts: small_mine.parts.replace(",1,6,", ",6,6,") }
  expect run_on(files, "--budget 0 --weight 0").stdout.contains("Nothing is ordered.")
}

test "a wrong command line exits with 2" with scenarios {
  options = each(
    "--budget 1",
    "--budget -1 --weight 1",
    "--budget 1.001 --weight 1",
    "--budget 1 --weight lots",
    "--target 95",
    "--budget 1500 --weight 100 --target 0",
    "--budget 1500 --weight 100 --target -1",
    "--budget 1500 --weight 100 --target 100.01",
    "--budget 1500 --weight 100 --target 95.001",
    "--budget 1500 --weight 100 --target 95%",
    "--budget 1500 --weight 100 --target=",
  )

  result = run_on(small_mine, options)
  expect result.exit_code == 2 and result.stdout == "" and result.stderr != ""
}

test "a folder that isn't there exits with 2" with scenarios {
  result = run_on(small_mine, "--budget 1 --weight 1", folder: "nowhere")
  expect result.exit_code == 2 and result.stdout == "" and result.stderr != ""
}

test "a mistake in a file exits with 2" with scenarios {
  (row, message) = each(
    ("Truck,Belt,1,1", `line 2: there's no part called "Belt"`),
    ("Truck,Pump,1,1e30", `"Pump" fails over a billion times a year`),
  )

  expect run_on(Files { ..small_mine, uses: uses_header + row }, "--budget 1500 --weight 100")
    == CommandResult { exit_code: 2, stderr: "spares: uses.csv: {message}\n" }
}

test "points out machines and parts that uses.csv leaves out" with scenarios {
  var files = copy small_mine
  files.machines += "Mill,1,\n"
  files.parts += "\"Fan\nbelt\",1,1,1,,,,\n"
  (_, warnings) = run_on(files, "--budget 1500 --weight 100").stdout.cut_text("TO CHECK\n")
  expect warnings == """
    Mill has no parts listed, so it counts as always available.
    No failure calls for Fan\u{fffd}belt, so none is ordered.

    """
}

// Goals.

const floor_report: [u8] = embed "../test/floor.out"

test "a floor is met first, and the rest goes to the more important machine" with scenarios {
  files = truck_and_generator(floors: ("", "95"))
  expect run_on(files, "--budget 400 --weight 100") == printed(floor_report)
}

const target_report: [u8] = embed "../test/target.out"

test "a target is met by a figure that rounds up to it" with scenarios {
  files = truck_and_generator()
  expect run_on(files, "--budget 5000 --weight 500 --target 85") == printed(target_report)
}

const floors_and_target: [u8] = embed "../test/floors_and_target.out"

test "the most available of the cheapest orders meets minimums, floors and a target"
    with scenarios {
  files = Files(
    ["Truck,2,,", "Mill,1,,90", "Pump,1,,92.5"],
    ["Tire,2,300,20,1,,,", "Liner,1,300,50,1,2,,", "Motor,1,300,30,,,60,20"],
    ["Truck,Tire,1,2", "Mill,Liner,1,0.5", "Pump,Motor,1,2"],
    floors_header,
  )

  expect run_on(files, "--budget 5000 --weight 500 --target 93") == printed(floors_and_target)
}

const cheapest_pack: [u8] = embed "../test/cheapest_pack.out"
const lighter_pack: [u8] = embed "../test/lighter_pack.out"

test "a target takes the cheapest pack that's enough and fits the allowance" with scenarios {
  (allowance, report) = each((100, cheapest_pack), (19, lighter_pack))
  files = Files(
    ["Truck,1,"],
    ["Belt,1,100,5,,,,", "Hose,1,60,20,,,,"],
    ["Truck,Belt,1,2", "Truck,Hose,1,0.5"],
  )

  expect run_on(files, "--budget 1000 --weight {allowance} --target 40") == printed(report)
}

const enough_stock: [u8] = embed "../test/enough_stock.out"

test "nothing is ordered if the stock meets the target, even if it's free" with scenarios {
  files =
    Files(["Truck,1,,90"], ["Belt,1,{each(100, 0)},5,2,,,"], ["Truck,Belt,1,1"], floors_header)
  expect run_on(files, "--budget 1000 --weight 100 --target 95") == printed(enough_stock)
}

test "goals that are out of reach exit with 4, and say what would be enough" with scenarios {
  files = truck_and_generator(floors: ("90", "99"))
  (target, missed, cost, weight) = each(
    ("", "", 700, 46),
    ("--target 96.86", "", 800, 56),
    ("--target 96.87", "  The target is 96.87%, and the mine gets 96.86%.\n", 800, 56),
  )

  expect run_on(files, "--budget 600 --weight 100 {target}") == CommandResult {
    exit_code: 4,
    stderr: """
      spares: the goals are out of reach
      The order made without goals misses these:
      {missed}  The floor for Generator is 99.00%, and it gets 89.64%.
      With both limits lifted, the cheapest order found that meets every goal costs {cost}.00 and weighs {weight} kg.

      """,
  }

  expect run_on(files, "--budget {cost} --weight {weight} {target}").exit_code == 0
}

test "says so if no order is found even with the limits lifted" with scenarios {
  files = Files(["Truck,1,"], ["Belt,1,92233720368547758.07,1,,,,"], ["Truck,Belt,1,1"])
  result = run_on(files, "--budget 10 --weight 10 --target 95")
  expect result.exit_code == 4 and result.stdout == ""
  expect result.stderr.ends_with("no order was found that meets every goal.\n")
}

test "minimums that don't fit are refused before the goals are looked at" with scenarios {
  refusal = run_on(small_mine, "--budget 399 --weight 6")
  floored = Files { ..small_mine, machines: floors_header + "Truck,2,,99\n" }
  expect refusal.exit_code == 1
    and run_on(floored, "--budget 399 --weight 6 --target 99") == refusal
}

test "a column of blank floors changes nothing" with scenarios {
  files = Files { ..small_mine, machines: floors_header + "Truck,2,,\n" }
  expect run_on(files, "--budget 1500 --weight 100") == printed(expected_plan)
}

test "a floor that's out of range exits with 2" with scenarios {
  files = truck_and_generator(floors: ("", "100.5"))
  expect run_on(files, "--budget 400 --weight 100") == CommandResult {
    exit_code: 2,
    stderr: "spares: machines.csv: floor_percent: must be above 0 and at most 100, on line 3\n",
  }
}

test "a drawn mine's report meets its goals by its own figures, which add up" with scenarios {
  set_time_limit(120s)
  shape = each(Shape.all)
  var rng = random.new(u64(Int(shape)))
  for at in 0..9 {
    var mine = draw_mine(shape, rng.between(3, 6), edit rng)
    limits = draw_limits(mine, edit rng)
    outcomes = every_outcome(mine, limits)
    goals = draw_goals(outcomes[rng.below(outcomes.size)].figures, Asked.all[at % 3], edit rng)
    for kind, floor in goals.floors { mine.machines[kind].floor = floor }
    result = run_drawn(mine, limits, goals.target)
    expect result.exit_code == 0 and result.stderr == ""
    audit_report(mine, limits, result.stdout, goals.target)
  }
}

// Causes.

const stopped_mill: [u8] = embed "../test/stopped_mill.out"

test "a part that runs out after its machine has stopped for good gets no blame" with scenarios {
  files = Files(
    ["Mill,1,"],
    ["Liner,1,5000,600,3,,,", "Ball,100,200,500,8000,,,"],
    ["Mill,Liner,60,1", "Mill,Ball,20000,1"],
  )

  expect run_on(files, "--budget 0 --weight 0") == printed(stopped_mill)
}

const late_filters: [u8] = embed "../test/late_filters.out"

test "a part that runs out late is blamed only for the machines that were still running"
    with scenarios {
  files = Files(
    ["Truck,3,", "Pump,1,2"],
    ["Filter,10,200,5,30,,,", "Belt,1,100,5,,,,", "Seal,1,100,1,1,,,"],
    ["Truck,Filter,1,20", "Truck,Belt,1,1", "Pump,Seal,1,1"],
  )

  expect run_on(files, "--budget 0 --weight 0") == printed(late_filters)
}

// Caps.

test "a cap that isn't a whole number exits with 2" with scenarios {
  result = run_on(truck_and_generator(caps: ("1.5", "")), "--budget 400 --weight 100")
  expect result.exit_code == 2 and result.stdout == "" and result.stderr.contains("max_packs")
}

test "caps that are blank or never reached change nothing" with scenarios {
  rows =
    small_mine.parts.trim_prefix(parts_header).replace("\n", ",{each("", "9223372036854775807")}\n")
  files = Files { ..small_mine, parts: caps_header + rows }
  expect run_on(files, "--budget 1500 --weight 100") == printed(expected_plan)
}

test "a minimum that's over its cap is refused, before the goals are looked at" with scenarios {
  (options, other_reason) = each(
    ("--budget 1500 --weight 100", ""),
    ("--budget 1500 --weight 100 --target 100", ""),
    ("--budget 409 --weight 100", "cost 410.00, which is 1.00 over the budget, and "),
  )

  files = Files(
    ["Truck,2,"],
    ["Mask,4,200,3,1,6,,,1", "Belt,1,10,1,,1,,,1"],
    [],
    second_header: caps_header,
  )

  expect run_on(files, options) == CommandResult {
    exit_code: 1,
    stderr: """
      spares: the plan is refused: the essential minimums {other_reason}need 2 packs of Mask, which is over its cap of 1
      Part  Packs    Cost     kg
      Mask      2  400.00  6.000
      Belt      1   10.00  1.000

      """,
  }
}

const cap_report: [u8] = embed "../test/cap.out"
const cap_of_zero: [u8] = embed "../test/cap_of_zero.out"
const cap_and_target: [u8] = embed "../test/cap_and_target.out"

test "what a capped part can't take goes to another, which can also reach a target" with scenarios {
  (tires, brushes, options, report) = each(
    ("2", "", "--budget 400 --weight 100", cap_report),
    ("0", "9", "--budget 300 --weight 100", cap_of_zero),
    ("2", "", "--budget 5000 --weight 500 --target 80", cap_and_target),
  )

  expect run_on(truck_and_generator(caps: (tires, brushes)), options) == printed(report)
}

const all_at_caps: [u8] = embed "../test/all_at_caps.out"

test "a cap counts ordered packs, and not pieces or the stock on hand" with scenarios {
  files = Files(
    ["Truck,2,", "Mill,1,", "Pump,1,"],
    ["Tire,2,300,20,1,,,,1", "Liner,1,300,50,1,,,,1", "Motor,1,300,30,,,60,20,2"],
    ["Truck,Tire,1,2", "Mill,Liner,1,0.5", "Pump,Motor,1,2"],
    second_header: caps_header,
  )

  expect run_on(files, "--budget 5000 --weight 500") == printed(all_at_caps)
}

const cap_and_floor: [u8] = embed "../test/cap_and_floor.out"

test "a cap holds above a floor" with scenarios {
  files = truck_and_generator(floors: ("", "85"), caps: ("3", ""))
  expect run_on(files, "--budget 600 --weight 100") == printed(cap_and_floor)
}

test "lifting both limits doesn't lift the caps" with scenarios {
  (floors, options, ending) = each<((Str, Str)?, Str, Str)>(
    (none, "--budget 400 --weight 100 --target 81", "costs 500.00 and weighs 26 kg.\n"),
    (("90", ""), "--budget 5000 --weight 500", "no order was found that meets every goal.\n"),
  )

  result = run_on(truck_and_generator(floors, caps: ("2", "")), options)
  expect result.exit_code == 4 and result.stdout == "" and result.stderr.ends_with(ending)
}

test "the parts at their caps come last in TO CHECK, in the order of parts.csv" with scenarios {
  files = Files(
    ["Truck,2,", "Mill,1,"],
    [
      "Rag,1,1,0,,1200,,,1200", "Belt,1,100,1,,,,,5", "\"Fan\nbelt\",1,1,1,,,,,0",
      "Lamp,1,1,1,,,,,1",
    ],
    ["Truck,Belt,1,3", "Truck,Lamp,1,1"],
    second_header: caps_header,
  )

  result = run_on(files, "--budget 1601 --weight 100")
  expect result.stdout.cut_text("TO CHECK\n").1 == """
    Mill has no parts listed, so it counts as always available.
    No failure calls for Fan\u{fffd}belt, so none is ordered.
    Rag is at its cap of 1,200.
    Fan\u{fffd}belt is at its cap of 0.
    Lamp is at its cap of 1.

    """
}

test "a drawn mine's report keeps its caps, and a cap that's a pack too low is refused"
    with scenarios {
  set_time_limit(120s)
  shape = each(Shape.all)
  var rng = random.new(u64(Int(shape)))
  for _ in 0..6 {
    var mine = draw_mine(shape, 5, edit rng)
    essential = rng.below(5)
    mine.parts[essential].supply.minimum = 5
    draw_caps(edit mine, 0.6, edit rng)
    limits = draw_limits(mine, edit rng)
    audit_report(mine, limits, run_drawn(mine, limits).stdout)

    mine.parts[essential].supply.cap = packs_needed(mine.parts[essential].supply) - 1
    result = run_drawn(mine, limits)
    expect result.exit_code == 1 and result.stdout == ""
    audit_refusal(mine, limits, result.stderr)
  }
}

// Headings.

const misspelled_caps: [u8] = embed "../test/misspelled_caps.out"
const misspelled_floors: [u8] = embed "../test/misspelled_floors.out"

test "a file that lacks its column for caps or floors has its ignored headings named"
    with scenarios {
  (kinds, caps_heading, report) = each<(Text, Str, [u8])>(
    (truck_and_generator().machines, "max packs", misspelled_caps),
    (
      "machine,count,importance, Floor \nTruck,1,5,\nGenerator,1,,99\n",
      "max_packs\u{a0}",
      misspelled_floors,
    ),
  )

  header = parts_header.replace("\n", ",{caps_heading},Supplier\n")
  parts = header + "Tire,1,100,10,,,,,2,North\nBrush,1,100,2,,,,,,South\n"
  files = Files { ..truck_and_generator(), machines: kinds, parts }
  expect run_on(files, "--budget 400 --weight 100") == printed(report)
}

fn draw_spaces(edit rng: Rng) -> Text {
  spaces: [Str] = [" ", "\t", "\u{a0}", "\u{202f}", "\u{2007}"]
  List.filled_by(rng.below(3), _ => spaces[rng.below(spaces.size)]).join("")
}

// Puts blank columns with these headings in a file, in this order, and spaces around every heading.
fn with_columns(file: Str, headings: [Str], edit rng: Rng) -> Text {
  var rows = file.lines().map(line => line.split(',').map(cell => Text(cell))), next = 0
  for heading in headings {
    at = rng.between(next, rows[0].size)
    for index, edit row in rows {
      row.insert(at, if index == 0 { heading } else { "" })
    }

    next = at + 1
  }

  for edit heading in rows[0] {
    heading = "\"{draw_spaces(edit rng)}{heading}{draw_spaces(edit rng)}\""
  }

  rows.map(row => row.join(",")).join("\n")
}

test "whatever the headings, a report is the same but for naming those that could hide a column"
    with scenarios {
  set_time_limit(120s)
  others: [Str] = [
    "max packs",
    "Max-Packs",
    "max_pack",
    "Floor %",
    "floor\u{a0}percent",
    "Leverandør",
    "a, b",
    "",
  ]
  var rng = random.new(each(0..4))
  for _ in 0..10 {
    var mine = draw_mine(:tangle, 3, edit rng)
    if rng.chance(0.3) { mine.machines[0].floor = 0.01 }
    draw_caps(edit mine, 0.15, edit rng)
    limits = draw_limits(mine, edit rng)
    (body, warnings) = run_drawn(mine, limits).stdout.cut_text("\nTO CHECK\n")

    files = files_of(mine)
    var to_check = "", widened = List<Text>()
    for (name, file, column) in [
      ("machines.csv", files.machines, "floor_percent"),
      ("parts.csv", files.parts, "max_packs"),
      ("uses.csv", files.uses, "parent"),
    ] {
      headings = rng.sample(others, rng.below(4))
      widened.push(with_columns(file, headings, edit rng))
      named = headings.filter(heading => heading != "").map(heading => "\"{heading}\"")
      if not file.contains(column) and not named.is_empty() {
        to_check.add("{name} has no column {column}. Ignored: {named.join(", ")}.\n")
      }
    }

    to_check.add(warnings else "")
    stdout: Text = if to_check == "" { body } else { "{body}\nTO CHECK\n{to_check}" }
    with_headings = Files { machines: widened[0], parts: widened[1], uses: widened[2] }
    expect run_on(with_headings, options_for(limits)) == CommandResult { stdout }
  }
}

// Goals with tight allowances.

const light_floor: [u8] = embed "../test/light_floor.out"

test "a floor is met by a dearer order, when only that one is light enough" with scenarios {
  files = Files(
    ["Truck,10,,69.5", "Crusher,2,,"],
    [
      "Filter,10,200,5,,,,", "Pin,1,295,17,,,,", "Spring,1,21,19,,,,", "Liner,1,25,37,,,,",
      "Pump,10,3648,92,,,,", "Belt,1,56,8,,,,",
    ],
    [
      "Truck,Filter,1,19.242", "Crusher,Pin,1,0.259", "Truck,Spring,1,0.16",
      "Crusher,Liner,1,0.845", "Truck,Pump,1,0.748", "Truck,Belt,1,0.97",
    ],
    floors_header,
  )

  expect run_on(files, "--budget 6000 --weight 240") == printed(light_floor)
}

const small_packs: [u8] = embed "../test/small_packs.out"

test "three cheap packs that just fit are preferred to a dear, light one" with scenarios {
  files = Files(
    ["Truck,2,,44"],
    ["Belt,1,60,3,,,,", "Pump,2,613,45,,,,", "Pin,1,43,102,,,,", "Liner,1,19,44,,,,"],
    ["Truck,Belt,1,0.11", "Truck,Pump,1,1.48", "Truck,Pin,1,0.52", "Truck,Liner,1,1.02"],
    floors_header,
  )

  expect run_on(files, "--budget 1000 --weight 180 --target 44") == printed(small_packs)
}

test "a larger budget doesn't make a target dearer" with scenarios {
  budget = each(400, 529, 1000, 2000, 1_000_000)
  files = Files(
    ["Crusher,1,", "Truck,10,"],
    [
      "Belt,10,363,3,,,,", "Pump,10,1670,42,,,,", "Pin,1,12,16,,,,", "Liner,1,47,229,,,,",
      "Spring,2,13,135,,,,", "Switch,2,107,5,,,,",
    ],
    [
      "Truck,Belt,1,0.27", "Truck,Pump,1,0.574", "Crusher,Pin,1,0.27", "Crusher,Liner,1,1.786",
      "Truck,Spring,1,0.059", "Crusher,Switch,1,0.119",
    ],
  )

  result = run_on(files, "--budget {budget} --weight 260 --target 74")

  if budget < 529 {
    expect result.exit_code == 4 and result.stdout == "" and result.stderr.contains("423.00")
  } else {
    expect result.exit_code == 0 and result.stdout.contains("Cost          529.00 of")
  }
}
