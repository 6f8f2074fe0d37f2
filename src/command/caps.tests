// Suppliers' caps.
import random
import server/scenarios
import ../audit { audit_refusal, audit_report }
import ../drawn_mines { Shape, draw_caps, draw_limits, draw_mine, packs_needed }
import ../main { expected_plan, printed, run_drawn, run_on }
import ../samples { Files, caps_header, parts_header, small_mine, truck_and_generator }

const cap_report: [u8] = embed "../../test/cap.out"
const cap_of_zero: [u8] = embed "../../test/cap_of_zero.out"
const cap_and_target: [u8] = embed "../../test/cap_and_target.out"

test "what a capped part can't take goes to another, which can also reach a target" with scenarios {
  (tires, brushes, options, report) = each(
    ("2", "", "--budget 400 --weight 100", cap_report),
    ("0", "9", "--budget 300 --weight 100", cap_of_zero),
    ("2", "", "--budget 5000 --weight 500 --target 80", cap_and_target),
  )

  expect run_on(truck_and_generator(caps: (tires, brushes)), options) == printed(report)
}

const all_at_caps: [u8] = embed "../../test/all_at_caps.out"

test "a cap counts ordered packs, and not pieces or the stock on hand" with scenarios {
  files = Files(
    ["Truck,2,", "Mill,1,", "Pump,1,"],
    ["Tire,2,300,20,1,,,,1", "Liner,1,300,50,1,,,,1", "Motor,1,300,30,,,60,20,2"],
    ["Truck,Tire,1,2", "Mill,Liner,1,0.5", "Pump,Motor,1,2"],
    second_header: caps_header,
  )

  expect run_on(files, "--budget 5000 --weight 500") == printed(all_at_caps)
}

test "caps that are blank or never reached change nothing" with scenarios {
  rows =
    small_mine.parts.trim_prefix(parts_header).replace("\n", ",{each("", "9223372036854775807")}\n")
  files = Files { ..small_mine, parts: caps_header + rows }
  expect run_on(files, "--budget 1500 --weight 100") == printed(expected_plan)
}

const cap_and_floor: [u8] = embed "../../test/cap_and_floor.out"

test "a cap holds above a floor" with scenarios {
  files = truck_and_generator(floors: ("", "85"), caps: ("3", ""))
  expect run_on(files, "--budget 600 --weight 100") == printed(cap_and_floor)
}

test "lifting both limits doesn't lift the caps" with scenarios {
  (floors, options, ending) = each<((Str, Str)?, Str, Str)>(
    (none, "--budget 400 --weight 100 --target 81", "costs 500.00 and weighs 26 kg.\n"),
    (("90", ""), "--budget 5000 --weight 500", "no order was found that meets every goal.\n"),
  )

  result = run_on(truck_and_generator(floors, caps: ("2", "")), options)
  expect result.exit_code == 4 and result.stdout == "" and result.stderr.ends_with(ending)
}

test "the parts at their caps come last in TO CHECK, in the order of parts.csv" with scenarios {
  files = Files(
    ["Truck,2,", "Mill,1,"],
    [
      "Rag,1,1,0,,1200,,,1200", "Belt,1,100,1,,,,,5", "\"Fan\nbelt\",1,1,1,,,,,0",
      "Lamp,1,1,1,,,,,1",
    ],
    ["Truck,Belt,1,3", "Truck,Lamp,1,1"],
    second_header: caps_header,
  )

  result = run_on(files, "--budget 1601 --weight 100")
  expect result.stdout.cut_text("TO CHECK\n").1 == """
    Mill has no parts listed, so it counts as always available.
    No failure calls for Fan\u{fffd}belt, so none is ordered.
    Rag is at its cap of 1,200.
    Fan\u{fffd}belt is at its cap of 0.
    Lamp is at its cap of 1.

    """
}

test "a drawn mine's report keeps its caps, and a cap that's a pack too low is refused"
    with scenarios {
  set_time_limit(120s)
  shape = each(Shape.all)
  var rng = random.new(u64(Int(shape)))
  for _ in 0..6 {
    var mine = draw_mine(shape, 5, edit rng)
    essential = rng.below(5)
    mine.parts[essential].supply.minimum = 5
    draw_caps(edit mine, 0.6, edit rng)
    limits = draw_limits(mine, edit rng)
    audit_report(mine, limits, run_drawn(mine, limits).stdout)

    mine.parts[essential].supply.cap = packs_needed(mine.parts[essential].supply) - 1
    result = run_drawn(mine, limits)
    expect result.exit_code == 1 and result.stdout == ""
    audit_refusal(mine, limits, result.stderr)
  }
}
