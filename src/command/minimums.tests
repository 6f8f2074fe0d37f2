// Essential minimums, and the refusal of a plan when they don't fit.
import random
import server/scenarios { CommandResult }
import ../audit { audit_refusal, audit_report }
import ../drawn_mines { Shape, draw_mine, essential_load }
import ../main { printed, run_drawn, run_on }
import ../order { Load }
import ../samples { Files, caps_header, floors_header, hoses_and_masks, small_mine }

test "refuses a plan whose essential minimums don't fit, and prints no order" with scenarios {
  (limits, reason) = each(
    ("--budget 399.99 --weight 6", "cost 400.00, which is 0.01 over the budget"),
    ("--budget 400 --weight 5.5", "weigh 6 kg, which is 0.5 kg over the allowance"),
    (
      "--budget 0 --weight 0",
      "cost 400.00, which is 400.00 over the budget, and weigh 6 kg, which is 6 kg over the allowance",
    ),
  )

  listing = "Part  Packs    Cost     kg\nMask      2  400.00  6.000\n"
  stderr = "spares: the plan is refused: the essential minimums {reason}\n{listing}"
  expect run_on(small_mine, limits) == CommandResult { exit_code: 1, stderr }
}

const minimums_only: [u8] = embed "../../test/minimums_only.out"

test "minimums that take up both limits are the order, and the curve's only point" with scenarios {
  expect run_on(hoses_and_masks, "--budget 200 --weight 6") == printed(minimums_only)
}

test "minimums that are a gram too heavy are refused" with scenarios {
  expect run_on(hoses_and_masks, "--budget 400 --weight 5.999") == CommandResult {
    exit_code: 1,
    stderr: """
      spares: the plan is refused: the essential minimums weigh 6 kg, which is 0.001 kg over the allowance
      Part  Packs    Cost     kg
      Mask      2  200.00  6.000

      """,
  }
}

test "minimums that are too large to add up are refused" with scenarios {
  files = Files { ..small_mine, parts: small_mine.parts + "Bolt,1,1000000,0,,1000000000000000,," }
  expect run_on(files, "--budget 1500 --weight 100") == CommandResult {
    exit_code: 1,
    stderr: "spares: the plan is refused: the essential minimums cost or weigh too much to count\n",
  }
}

test "a drawn mine's minimums may use the last cent and the last gram, but no more" with scenarios {
  set_time_limit(120s)
  shape = each(Shape.all)
  var rng = random.new(u64(Int(shape)))
  for _ in 0..3 {
    var mine = draw_mine(shape, 5, edit rng)
    mine.parts[rng.below(5)].supply.minimum = 8
    needed = essential_load(mine)
    audit_report(mine, needed, run_drawn(mine, needed).stdout)
    for limits in [
      Load { ..needed, price: needed.price - 0.01 },
      Load { ..needed, weight: needed.weight - 0.001 },
    ] {
      result = run_drawn(mine, limits)
      expect result.exit_code == 1 and result.stdout == ""
      audit_refusal(mine, limits, result.stderr)
    }
  }
}

test "minimums that don't fit are refused before the goals are looked at" with scenarios {
  refusal = run_on(small_mine, "--budget 399 --weight 6")
  floored = Files { ..small_mine, machines: floors_header + "Truck,2,,99\n" }
  expect refusal.exit_code == 1
    and run_on(floored, "--budget 399 --weight 6 --target 99") == refusal
}

test "a minimum that's over its cap is refused, before the goals are looked at" with scenarios {
  (options, other_reason) = each(
    ("--budget 1500 --weight 100", ""),
    ("--budget 1500 --weight 100 --target 100", ""),
    ("--budget 409 --weight 100", "cost 410.00, which is 1.00 over the budget, and "),
  )

  files = Files(
    ["Truck,2,"],
    ["Mask,4,200,3,1,6,,,1", "Belt,1,10,1,,1,,,1"],
    [],
    second_header: caps_header,
  )

  expect run_on(files, options) == CommandResult {
    exit_code: 1,
    stderr: """
      spares: the plan is refused: the essential minimums {other_reason}need 2 packs of Mask, which is over its cap of 1
      Part  Packs    Cost     kg
      Mask      2  400.00  6.000
      Belt      1   10.00  1.000

      """,
  }
}
