// spares FOLDER --budget AMOUNT --weight KG
import cli
import io
import system
import ./curve
import ./demand { TooManyFailures }
import ./input { InputError, Sheet }
import ./mine { Mine }
import ./order { Load, Price, Refusal, Weight }
import ./report
import ./search

// Chooses the spare parts to ship to a mine for a whole year.
data Options {
  folder: cli.File,  // holds machines.csv, parts.csv and uses.csv
  budget: Price,     // the most that the order may cost
  weight: Weight,    // the most that the order may weigh
}

Options is cli.Cli {
  folder as "FOLDER", budget as "--budget AMOUNT", weight as "--weight KG"
}

const exit_refused: u8 = 1
const exit_bad_input: u8 = 2
const exit_output_lost: u8 = 3

fn read_sheet(folder: Path, sheet: Sheet) -> Text { io.read_text("{folder}/{sheet.file_name}") }

fn read_mine(folder: Path) -> Mine {
  input.parse(read_sheet(folder, :machines), read_sheet(folder, :parts), read_sheet(folder, :uses))
}

fn stop(exit_code: u8, message: Str) -> u8 {
  io.report(exit_code, "spares: {system.unquoted_line(message)}")
}

fn main() -> u8 {
  options = cli.read<Options>("spares") catch e { return cli.report(e) }
  mine = read_mine(options.folder.path()) catch e {
    return match e {
      io.Error(error) => stop(exit_bad_input, "{error}")
      InputError(error) => stop(exit_bad_input, "{error.sheet.file_name}: {error.message}")
    }
  }

  limits = Load { price: options.budget, weight: options.weight }
  text = report.of_plan(mine, curve.up_to(mine, search.choose_order(mine, limits))) catch e {
    match e {
      Refusal(refusal) => {
        io.print_error("spares: the plan is refused: {report.of_refusal(mine, limits, refusal)}")
        return exit_refused
      }
      TooManyFailures(error) => {
        return stop(exit_bad_input, "uses.csv: \"{error.part}\" fails over a billion times a year")
      }
    }
  }

  io.write_stdout(text) catch e {
    return stop(exit_output_lost, "the output is incomplete: {e}")
  }

  0
}
