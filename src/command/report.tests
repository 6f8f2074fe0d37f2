// What a report says: its figures, its causes of downtime and what to check.
import random
import server/scenarios
import ../audit { audit_report }
import ../drawn_mines { Shape, draw_limits, draw_mine }
import ../main { printed, run_drawn, run_on }
import ../samples { Files, hoses_and_masks, pumps_and_seals, small_mine }

test "every figure in the report of a drawn mine adds up" with scenarios {
  set_time_limit(120s)
  shape = each(Shape.all)
  var rng = random.new(u64(Int(shape)))
  for _ in 0..15 {
    mine = draw_mine(shape, rng.between(3, 7), edit rng)
    limits = draw_limits(mine, edit rng)
    result = run_drawn(mine, limits)
    expect result.exit_code == 0 and result.stderr == ""
    audit_report(mine, limits, result.stdout)
    expect run_drawn(mine, limits) == result
  }
}

test "says so when there's nothing to order" with scenarios {
  files = Files { ..small_mine, parts: small_mine.parts.replace(",1,6,", ",6,6,") }
  expect run_on(files, "--budget 0 --weight 0").stdout.contains("Nothing is ordered.")
}

pub const shared_hoses: [u8] = embed "../../test/shared_hoses.out"

test "a shared part's cause names the machine that it holds up most" with scenarios {
  expect run_on(hoses_and_masks, "--budget 400 --weight 100") == printed(shared_hoses)
}

const waiting_repairs: [u8] = embed "../../test/waiting_repairs.out"

test "an assembly's downtime is divided between scrap, the workshop and its subpart"
    with scenarios {
  expect run_on(pumps_and_seals, "--budget 150 --weight 100") == printed(waiting_repairs)
}

const stopped_mill: [u8] = embed "../../test/stopped_mill.out"

test "a part that runs out after its machine has stopped for good gets no blame" with scenarios {
  files = Files(
    ["Mill,1,"],
    ["Liner,1,5000,600,3,,,", "Ball,100,200,500,8000,,,"],
    ["Mill,Liner,60,1", "Mill,Ball,20000,1"],
  )

  expect run_on(files, "--budget 0 --weight 0") == printed(stopped_mill)
}

const late_filters: [u8] = embed "../../test/late_filters.out"

test "a part that runs out late is blamed only for the machines that were still running"
    with scenarios {
  files = Files(
    ["Truck,3,", "Pump,1,2"],
    ["Filter,10,200,5,30,,,", "Belt,1,100,5,,,,", "Seal,1,100,1,1,,,"],
    ["Truck,Filter,1,20", "Truck,Belt,1,1", "Pump,Seal,1,1"],
  )

  expect run_on(files, "--budget 0 --weight 0") == printed(late_filters)
}

test "points out machines and parts that uses.csv leaves out" with scenarios {
  var files = copy small_mine
  files.machines += "Mill,1,\n"
  files.parts += "\"Fan\nbelt\",1,1,1,,,,\n"
  (_, warnings) = run_on(files, "--budget 1500 --weight 100").stdout.cut_text("TO CHECK\n")
  expect warnings == """
    Mill has no parts listed, so it counts as always available.
    No failure calls for Fan\u{fffd}belt, so none is ordered.

    """
}

const unused_parts: [u8] = embed "../../test/unused_parts.out"

test "the subpart of an assembly that can't be repaired adds failures, and isn't ordered"
    with scenarios {
  files = Files(
    ["Truck,1,", "Mill,1,"],
    ["Lamp,1,100,1,,,,", "Bulb,1,10,1,,,,", "Rag,1,1,1,,,,"],
    ["Truck,Lamp,1,0.5", "Lamp,Bulb,2,0.25"],
  )

  expect run_on(files, "--budget 200 --weight 100") == printed(unused_parts)
}
