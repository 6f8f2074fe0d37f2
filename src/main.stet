// spares FOLDER --budget AMOUNT --weight KG [--target PERCENT]
import cli
import io
import system
import ./curve { keeps_goals }
import ./demand { TooManyFailures }
import ./goal { Goal, Goals }
import ./input { InputError, Sheet }
import ./mine { Mine, is_ordered_for }
import ./order { Load, Price, Refusal, Weight, minimums_fit }
import ./plan { OutOfReach }
import ./report

// Chooses the spare parts to ship to a mine for a whole year.
//
// The essential minimums come first, and then each floor: the least availability for a kind of
// machine, from the optional column floor_percent in machines.csv. What's left goes where it buys
// the mine the most availability. With a target, the order is instead the cheapest that reaches it.
//
// A floor or a target is above 0 and at most 100, with up to two decimals. It's met if the printed
// figure is at least as high. If no order is found that meets these goals within both limits,
// there's no report and the exit code is 4. The message says what budget and weight would be
// enough.
//
// The optional column max_packs in parts.csv is a part's cap: the most packs that its supplier can
// deliver. It's a whole number, 0 or more, or blank for no cap. Stock on hand doesn't use it up. No
// order goes over a cap, even for a goal, and the plan is refused if an essential minimum would.
// The report ends by naming the parts that are at their caps.
data Options {
  folder: cli.File,  // holds machines.csv, parts.csv and uses.csv
  budget: Price,     // the most that the order may cost
  weight: Weight,    // the most that the order may weigh
  target: Goal?,     // the availability to get the mine, as cheaply as possible
}

Options is cli.Cli {
  folder as "FOLDER",
  budget as "--budget AMOUNT",
  weight as "--weight KG",
  target as "--target PERCENT"
}

const exit_refused: u8 = 1
const exit_bad_input: u8 = 2
const exit_output_lost: u8 = 3
const exit_out_of_reach: u8 = 4

fn read_sheet(folder: Path, sheet: Sheet) -> Text { io.read_text("{folder}/{sheet.file_name}") }

fn read_mine(folder: Path) -> Mine {
  input.parse(read_sheet(folder, :machines), read_sheet(folder, :parts), read_sheet(folder, :uses))
}

fn stop(exit_code: u8, message: Str) -> u8 {
  io.report(exit_code, "spares: {system.unquoted_line(message)}")
}

spec fn limits_of(options: Options) -> Load {
  Load { price: options.budget, weight: options.weight }
}

spec fn goals_of(mine: Mine, options: Options) -> Goals {
  Goals { floors: mine.machines.map(machine => machine.floor), target: options.target }
}

fn main() -> u8 {
  // The report is of the mine in the folder, and of orders that were made for it.
  claim before report.of_plan(reported_mine, reported_curve, reported_target) {
    any cli.read<Options>(_, _, _, _, _) returned options {
      any read_mine(folder) returned mine {
        folder == options.folder.path()
          and identical(reported_mine, mine)
          and every point in reported_curve.points {
            is_ordered_for(point.order, mine, limits_of(options))
          }
          and reported_target == options.target
          and keeps_goals(reported_curve.points, goals_of(mine, options))
      }
    }
  }

  // Apart from --help, that report is all that's ever printed.
  claim never uses Stdout except [io.write_stdout, cli.read, cli.report]
  claim before io.write_stdout(output) {
    io.write_stdout never called
      and any report.of_plan(_, _, _) returned text { output == text.bytes }
  }

  // The plan is refused exactly when the minimums don't fit the limits or the caps, and only goals
  // can be out of reach.
  claim every cli.read<Options>(_, _, _, _, _) returned options {
    every read_mine(_) returned mine {
      (result == 1) == not minimums_fit(mine.parts.map(part => part.supply), limits_of(options))
        and if result == 4 {
          options.target is not none or any machine in mine.machines { machine.floor is not none }
        }
    }
  }

  // A mistake in the files is never planned around, and only a mistake or a goal stops a plan that
  // fits.
  claim if read_mine failed _ { result == 2 }
  claim result == 1
    or result == 4
    or io.write_stdout called
    or cli.read<Options> failed _
    or read_mine failed _
    or demand.Demand.new failed _

  claim if result == 0 { io.write_stdout returned _ }
  claim if result == 1 or result == 2 or result == 4 { io.write_stdout never called }

  options = cli.read<Options>("spares") catch e { return cli.report(e) }
  mine = read_mine(options.folder.path()) catch e {
    return match e {
      io.Error(error) => stop(exit_bad_input, "{error}")
      InputError(error) => stop(exit_bad_input, "{error.sheet.file_name}: {error.message}")
    }
  }

  limits = Load { price: options.budget, weight: options.weight }
  goals = Goals(mine, options.target)
  text = report.of_plan(mine, plan.make(mine, limits, goals), goals.target) catch e {
    match e {
      Refusal(refusal) => {
        io.print_error("spares: the plan is refused: {report.of_refusal(mine, limits, refusal)}")
        return exit_refused
      }
      OutOfReach(missed) => {
        advice = report.of_missed_goals(mine, goals, missed)
        io.print_error("spares: the goals are out of reach\n{advice}")
        return exit_out_of_reach
      }
      TooManyFailures(error) => {
        return stop(exit_bad_input, "uses.csv: \"{error.part}\" fails over a billion times a year")
      }
    }
  }

  io.write_stdout(text) catch e {
    return stop(exit_output_lost, "the output is incomplete: {e}")
  }

  0
}
