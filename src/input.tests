import random
import ./drawn_mines { Shape, draw_mine, files_of }
import ./samples { caps_header, floors_header, machines_header, mine_of, parts_header, uses_header }

const pump = "Pump,1,900.50,40,2,3,14,10"
const seal = "Seal,10,25,0.125,,,,"

test "reads machines, assemblies and subparts" {
  found = mine_of(["Truck,4,", "Mill,1,2.5"], [pump, seal], ["Truck,Pump,2,0.5", "Pump,Seal,3,1.5"])
  pumps = Fitting { part: 0, quantity: 2, failures_per_year: 0.5 }
  expect found.machines == [
    Machine { name: "Truck", count: 4, importance: 1, parts: [pumps] },
    Machine { name: "Mill", count: 1, importance: 2.5, parts: [] },
  ]

  expect found.parts[0] == Part {
    name: "Pump",
    supply: Supply { pack: Load { price: 900.50, weight: 40 }, on_hand: 2, minimum: 3 },
    scrapped_share: 0.1,
    repair_days: 14,
    subparts: [Fitting { part: 1, quantity: 3, failures_per_year: 1.5 }],
  }

  seals = Supply { pack: Load { price: 25, weight: 0.125 }, pack_size: 10 }
  expect found.parts[1] == Part { name: "Seal", supply: seals, scrapped_share: 1 }
  expect found.bottom_up == [1, 0]
}

test "reads a spreadsheet's export, with its blank rows, extra columns and loose spelling" {
  found = parse(
    "\u{feff}Notes, Count ,MACHINE,Importance\r\n,,,\r\nold, 2 ,\"Truck, 40 t\",\r\n",
    parts_header + seal,
    uses_header + "\"TRUCK, 40 T\", seal ,1,2",
  )

  expect found.machines.size == 1 and found.machines[0].parts.size == 1
}

test "a mine of any shape reads back as it was written" (shape: Shape, seed: u64) {
  var rng = random.new(seed)
  mine = draw_mine(shape, rng.between(1, 9), edit rng)
  files = files_of(mine)
  found = parse(files.machines, files.parts, files.uses)
  expect found.machines == mine.machines and found.parts == mine.parts

  expect found.bottom_up.sorted() == mine.bottom_up.sorted()
  for at, part in found.bottom_up {
    expect found.parts[part].subparts.all(fitting => found.bottom_up[..at].has(fitting.part))
  }
}

fn mistake(machines: [Str], parts: [Str], uses: [Str]) -> Text {
  _ = mine_of(machines, parts, uses) catch e { return "{e.sheet.file_name}: {e.message}" }
  "accepted"
}

test "a misspelled heading is refused, even if the column may be blank" {
  misspelled = parts_header.replace("essential", "esential")
  expect parse(machines_header + "Truck,1,", misspelled, uses_header) fails InputError {
    sheet: :parts,
    message: "there's no column called essential_minimum",
  }
}

test "a cell that's out of range is refused with its line and column" {
  (row, column) = each(
    (" ,1,1,1,,,,", "part"),
    ("Pump,0,1,1,,,,", "pack_size"),
    ("Pump,1.5,1,1,,,,", "pack_size"),
    ("Pump,9223372036854775807,1,1,1,,,", "pack_size"),
    ("Pump,1,1,1,9223372036854775807,,,", "on_hand"),
    ("Pump,1,-1,1,,,,", "pack_price"),
    ("Pump,1,1.005,1,,,,", "pack_price"),
    ("Pump,1,,1,,,,", "pack_price"),
    ("Pump,1,1,-1,,,,", "pack_kg"),
    ("Pump,1,1,1,-1,,,", "on_hand"),
    ("Pump,1,1,1,,yes,,", "essential_minimum"),
    ("Pump,1,1,1,,-1,,", "essential_minimum"),
    ("Pump,1,1,1,,1000000000000001,,", "essential_minimum"),
    ("Pump,1,1,1,,,-1,", "repair_days"),
    ("Pump,1,1,1,,,nan,", "repair_days"),
    ("Pump,1,1,1,,,inf,", "repair_days"),
    ("Pump,1,1,1,,,5,101", "scrap_percent"),
    ("Pump,1,1,1,,,5,-1", "scrap_percent"),
  )

  message = mistake(["Truck,1,"], [seal, row], [])
  expect message.starts_with("parts.csv")
    and message.contains("line 3")
    and message.contains(column)
}

test "a use that's out of range is refused with its line and column" {
  (row, column) = each(
    ("Truck,Pump,0,1", "quantity"),
    ("Truck,Pump,1.5,1", "quantity"),
    ("Truck,Pump,,1", "quantity"),
    ("Truck,Pump,1,-0.1", "failures_per_year"),
    ("Truck,Pump,1,nan", "failures_per_year"),
    ("Truck,Pump,1,inf", "failures_per_year"),
    ("Truck,Pump,1,", "failures_per_year"),
  )

  message = mistake(["Truck,1,"], [pump], [row])
  expect message.starts_with("uses.csv") and message.contains("line 2") and message.contains(column)
}

test "a column that's there twice is refused, since either could be the one that's meant" {
  parts = parts_header.trim_end() + ",On_Hand\n{pump},50"
  expect parse(machines_header + "Truck,1,", parts, uses_header) fails InputError {
    sheet: :parts,
    message: "two columns have the same name, on line 1",
  }
}

test "a comma in a number is refused, and doesn't shift the cells after it" {
  expect mistake(["Truck,1,"], ["Pump,1,1,200,40,2,3,14,10"], [])
    == "parts.csv: a row has a different number of cells than the header, on line 2"
}

test "machines and parts are checked" {
  expect mistake([], [], []) == "machines.csv: no machine is listed"
  expect mistake(["Truck,0,"], [], []) == "machines.csv: count: must be at least 1, on line 2"
  expect mistake(["Truck,1,{each("0", "inf")}"], [], []).contains("must be a number above 0")
  expect mistake(["Truck,1"], [], []).contains("line 2")
  expect mistake(["pump,1,"], [pump], []) == `parts.csv: line 2: the name "Pump" is already taken`
  expect mistake(["Truck,1,"], ["Pump,1,1,1,,,,{each("20", "99.9")}"], [])
    == "parts.csv: line 2: scrap_percent is below 100, so repair_days is needed"
}

test "uses are checked" {
  (uses, message) = each(
    ("Bus,Pump,1,1", `line 2: there's no machine or part called "Bus"`),
    ("Pump,Truck,1,1", `line 2: there's no part called "Truck"`),
    ("Truck,Pump,1,1\ntruck,pump,2,1", `line 3: "pump" is already listed in "truck"`),
    ("Pump,Pump,1,1", `a part contains itself: "Pump" contains "Pump"`),
    (
      "Pump,Seal,1,1\nSeal,Pump,1,1",
      `a part contains itself: "Pump" contains "Seal" contains "Pump"`,
    ),
  )

  expect mistake(["Truck,1,"], [pump, seal], [uses]) == "uses.csv: {message}"
}

test "a floor may be given, left blank, or have no column" {
  rows = "Truck,1,,\nMill,1,, 98.25 \nPump,1,,100\nFan,1,,0.01"
  expect parse(floors_header + rows, parts_header, uses_header).machines.map(kind => kind.floor)
    == [none, 98.25, 100, 0.01]
  expect mine_of(["Truck,1,"], [], []).machines[0].floor is none
}

test "a floor is above 0 and at most 100, with up to two decimals" {
  floor = each("0", "0.00", "-5", "100.01", "100.5", "95.001", "95%", "nan", "high")
  _ = parse(floors_header + "Truck,1,,{floor}", parts_header, uses_header) catch e {
    expect e.sheet is :machines
      and e.message.contains("floor_percent")
      and e.message.contains("line 2")
    return
  }

  panic("the floor was accepted")
}

test "a cap may be given, left blank, or have no column" {
  rows = "A,1,1,1,,,,,\nB,1,1,1,,,,,0\nC,12,1,1,5,,,, 3 \nD,1,1,1,,,,,9223372036854775807"
  found = parse(machines_header + "Truck,1,", caps_header + rows, uses_header)
  expect found.parts.map(part => part.supply.cap) == [none, 0, 3, Int.max_value()]
  expect mine_of(["Truck,1,"], [seal], []).parts[0].supply.cap is none
}

test "a cap is a whole number, 0 or more" {
  cap = each("-1", "1.5", "0.1", "nan", "inf", "none", "2 packs", "\"1,000\"")
  _ = parse(machines_header + "Truck,1,", caps_header + "{seal},{cap}", uses_header) catch e {
    expect e.sheet is :parts and e.message.contains("max_packs") and e.message.contains("line 2")
    return
  }

  panic("the cap was accepted")
}
