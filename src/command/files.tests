// Reading the planners' files: mistakes in them, and then their headings.
import random { Rng }
import server/scenarios { CommandResult }
import ../drawn_mines { draw_caps, draw_limits, draw_mine, files_of }
import ../main { options_for, printed, run_drawn, run_on }
import ../samples {
  Files, hoses_and_masks, parts_header, pumps_and_seals, small_mine, truck_and_generator,
  uses_header,
}
import ./report { shared_hoses }

test "a mistake in a file exits with 2" with scenarios {
  (row, message) = each(
    ("Truck,Belt,1,1", `line 2: there's no part called "Belt"`),
    ("Truck,Pump,1,1e30", `"Pump" fails over a billion times a year`),
  )

  expect run_on(Files { ..small_mine, uses: uses_header + row }, "--budget 1500 --weight 100")
    == CommandResult { exit_code: 2, stderr: "spares: uses.csv: {message}\n" }
}

test "a part that contains itself exits with 2" with scenarios {
  files = Files { ..pumps_and_seals, uses: pumps_and_seals.uses + "\nSeal,Pump,1,1" }
  expect run_on(files, "--budget 400 --weight 100") == CommandResult {
    exit_code: 2,
    stderr: "spares: uses.csv: a part contains itself: \"Pump\" contains \"Seal\" contains \"Pump\"\n",
  }
}

test "a floor that's out of range exits with 2" with scenarios {
  files = truck_and_generator(floors: ("", "100.5"))
  expect run_on(files, "--budget 400 --weight 100") == CommandResult {
    exit_code: 2,
    stderr: "spares: machines.csv: floor_percent: must be above 0 and at most 100, on line 3\n",
  }
}

test "a cap that isn't a whole number exits with 2" with scenarios {
  result = run_on(truck_and_generator(caps: ("1.5", "")), "--budget 400 --weight 100")
  expect result.exit_code == 2 and result.stdout == "" and result.stderr.contains("max_packs")
}

test "a spreadsheet's export gives the same report as tidy files" with scenarios {
  files = Files {
    ..hoses_and_masks,
    machines: "\u{feff}Importance,MACHINE,Count\r\n,Truck, 2 \r\n,,\r\n3,Loader,1\r\n",
    uses: "part,Parent,Notes,failures_per_year,quantity\r\n"
      + "hose,TRUCK,\"rear, left\",1,1\r\nHOSE,loader,,1,2\r\n",
  }

  expect run_on(files, "--budget 400 --weight 100") == printed(shared_hoses)
}

test "a misspelled heading for a column that's required exits with 2" with scenarios {
  files = Files { ..hoses_and_masks, parts: hoses_and_masks.parts.replace("essential", "esential") }
  expect run_on(files, "--budget 400 --weight 100") == CommandResult {
    exit_code: 2,
    stderr: "spares: parts.csv: there's no column called essential_minimum\n",
  }
}

const misspelled_caps: [u8] = embed "../../test/misspelled_caps.out"
const misspelled_floors: [u8] = embed "../../test/misspelled_floors.out"

test "a file that lacks its column for caps or floors has its ignored headings named"
    with scenarios {
  (kinds, caps_heading, report) = each<(Text, Str, [u8])>(
    (truck_and_generator().machines, "max packs", misspelled_caps),
    (
      "machine,count,importance, Floor \nTruck,1,5,\nGenerator,1,,99\n",
      "max_packs\u{a0}",
      misspelled_floors,
    ),
  )

  header = parts_header.replace("\n", ",{caps_heading},Supplier\n")
  parts = header + "Tire,1,100,10,,,,,2,North\nBrush,1,100,2,,,,,,South\n"
  files = Files { ..truck_and_generator(), machines: kinds, parts }
  expect run_on(files, "--budget 400 --weight 100") == printed(report)
}

fn draw_spaces(edit rng: Rng) -> Text {
  spaces: [Str] = [" ", "\t", "\u{a0}", "\u{202f}", "\u{2007}"]
  List.filled_by(rng.below(3), _ => spaces[rng.below(spaces.size)]).join("")
}

// Puts blank columns with these headings in a file, in this order, and spaces around every heading.
fn with_columns(file: Str, headings: [Str], edit rng: Rng) -> Text {
  var rows = file.lines().map(line => line.split(',').map(cell => Text(cell))), next = 0
  for heading in headings {
    at = rng.between(next, rows[0].size)
    for index, edit row in rows {
      row.insert(at, if index == 0 { heading } else { "" })
    }

    next = at + 1
  }

  for edit heading in rows[0] {
    heading = "\"{draw_spaces(edit rng)}{heading}{draw_spaces(edit rng)}\""
  }

  rows.map(row => row.join(",")).join("\n")
}

test "whatever the headings, a report is the same but for naming those that could hide a column"
    with scenarios {
  set_time_limit(120s)
  others: [Str] = [
    "max packs",
    "Max-Packs",
    "max_pack",
    "Floor %",
    "floor\u{a0}percent",
    "Leverandør",
    "a, b",
    "",
  ]
  var rng = random.new(each(0..4))
  for _ in 0..10 {
    var mine = draw_mine(:tangle, 3, edit rng)
    if rng.chance(0.3) { mine.machines[0].floor = 0.01 }
    draw_caps(edit mine, 0.15, edit rng)
    limits = draw_limits(mine, edit rng)
    (body, warnings) = run_drawn(mine, limits).stdout.cut_text("\nTO CHECK\n")

    files = files_of(mine)
    var to_check = "", widened = List<Text>()
    for (name, file, column) in [
      ("machines.csv", files.machines, "floor_percent"),
      ("parts.csv", files.parts, "max_packs"),
      ("uses.csv", files.uses, "parent"),
    ] {
      headings = rng.sample(others, rng.below(4))
      widened.push(with_columns(file, headings, edit rng))
      named = headings.filter(heading => heading != "").map(heading => "\"{heading}\"")
      if not file.contains(column) and not named.is_empty() {
        to_check.add("{name} has no column {column}. Ignored: {named.join(", ")}.\n")
      }
    }

    to_check.add(warnings else "")
    stdout: Text = if to_check == "" { body } else { "{body}\nTO CHECK\n{to_check}" }
    with_headings = Files { machines: widened[0], parts: widened[1], uses: widened[2] }
    expect run_on(with_headings, options_for(limits)) == CommandResult { stdout }
  }
}
