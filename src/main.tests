// Runs the real main on a simulated machine. The tests of each of its features are in command/.
import server/scenarios { CommandResult, run_command }
import ./drawn_mines { files_of }
import ./samples { Files, small_mine }

// Runs the command on `folder`, on a machine that has these files in the folder "mine".
pub fn run_on(files: Files, options: Str, folder: Str = "mine") -> CommandResult {
  var result = CommandResult {}
  scenarios.run(
    main,
    autostart: false,
    files: [
      ("mine/machines.csv", files.machines),
      ("mine/parts.csv", files.parts),
      ("mine/uses.csv", files.uses),
    ],
    () => { result = run_command("{folder} {options}") },
  )

  result
}

pub fn run_drawn(mine: Mine, limits: Load, target: Goal? = none) -> CommandResult {
  run_on(files_of(mine), options_for(limits, target))
}

pub fn options_for(limits: Load, target: Goal? = none) -> Text {
  options = "--budget {limits.price} --weight {limits.weight}"
  if target is some(goal) { "{options} --target {goal}" } else { options }
}

pub fn printed(report: [u8]) -> CommandResult { CommandResult { stdout: report.utf8_lossy() } }

pub const expected_plan: [u8] = embed "../test/small_plan.out"

test "prints the plan" with scenarios {
  expect run_on(small_mine, "--budget 1500 --weight 100") == printed(expected_plan)
}

test "a wrong command line exits with 2" with scenarios {
  options = each(
    "--budget 1",
    "--budget -1 --weight 1",
    "--budget 1.001 --weight 1",
    "--budget 1 --weight lots",
    "--target 95",
    "--budget 1500 --weight 100 --target 0",
    "--budget 1500 --weight 100 --target -1",
    "--budget 1500 --weight 100 --target 100.01",
    "--budget 1500 --weight 100 --target 95.001",
    "--budget 1500 --weight 100 --target 95%",
    "--budget 1500 --weight 100 --target=",
  )

  result = run_on(small_mine, options)
  expect result.exit_code == 2 and result.stdout == "" and result.stderr != ""
}

test "a folder that isn't there exits with 2" with scenarios {
  result = run_on(small_mine, "--budget 1 --weight 1", folder: "nowhere")
  expect result.exit_code == 2 and result.stdout == "" and result.stderr != ""
}
