// Helpers for tests that need a mine.
import ./input
import ./mine { Mine }

pub const machines_header = "machine,count,importance\n"
pub const floors_header = "machine,count,importance,floor_percent\n"

pub const parts_header =
  "part,pack_size,pack_price,pack_kg,on_hand,essential_minimum,repair_days,scrap_percent\n"

pub const caps_header = parts_header.replace("\n", ",max_packs\n")
pub const uses_header = "parent,part,quantity,failures_per_year\n"

// The text of the planners' three files.
pub data Files { machines: Text, parts: Text, uses: Text }

// Takes the rows of the three files, without their headers.
pub fn Files.new(
  machines: [Str],
  parts: [Str],
  uses: [Str],
  first_header: Str = machines_header,
  second_header: Str = parts_header,
) -> Files {
  Files {
    machines: first_header + machines.join("\n"),
    parts: second_header + parts.join("\n"),
    uses: uses_header + uses.join("\n"),
  }
}

// Two trucks, whose pumps are repaired with seals. The masks are essential.
pub const small_mine = Files {
  machines: machines_header + "Truck,2,\n",
  parts: parts_header + "Pump,1,1000,40,,,10,\nSeal,5,50,0.5,1,,,\nMask,4,200,3,1,6,,\n",
  uses: uses_header + "Truck,Pump,1,1\nPump,Seal,1,2\n",
}

// A truck and a more important loader share their hoses. The masks are essential, and never fail.
pub const hoses_and_masks = Files(
  ["Truck,2,", "Loader,1,3"],
  ["Hose,2,100,4,1,,,", "Mask,4,100,3,1,6,,"],
  ["Truck,Hose,1,1", "Loader,Hose,2,1"],
)

// Three trucks, whose pumps are mostly repaired, and can wait for seals.
pub const pumps_and_seals = Files(
  ["Truck,3,"],
  ["Pump,1,1000,40,1,,20,10", "Seal,1,50,1,,,,"],
  ["Truck,Pump,1,0.4", "Pump,Seal,1,1"],
)

// `floors` has the cells for the truck and the generator, and `caps` those for the truck's tires
// and the generator's brushes. If either is none, its file has no such column.
pub fn truck_and_generator(floors: (Str, Str)? = none, caps: (Str, Str)? = none) -> Files {
  var files = Files(
    ["Truck,1,5", "Generator,1,"],
    ["Tire,1,100,10,,,,", "Brush,1,100,2,,,,"],
    ["Truck,Tire,1,3", "Generator,Brush,1,1"],
  )

  if floors is some((truck, generator)) {
    files.machines = floors_header + "Truck,1,5,{truck}\nGenerator,1,,{generator}\n"
  }

  if caps is some((tires, brushes)) {
    files.parts = caps_header + "Tire,1,100,10,,,,,{tires}\nBrush,1,100,2,,,,,{brushes}\n"
  }

  files
}

pub fn mine_of(
  machines: [Str],
  parts: [Str],
  uses: [Str],
  first_header: Str = machines_header,
) -> Mine {
  files = Files(machines, parts, uses, first_header)
  input.parse(files.machines, files.parts, files.uses)
}

// The same mine, with a cap for each of the parts that are named.
pub fn with_caps(take mine: Mine, caps: [(Str, Int)]) -> Mine {
  for (name, cap) in caps {
    edit part =
      mine.parts.first_where(part => part.name == name) else panic("the mine has that part")
    part.supply.cap = cap
  }

  mine
}

const example_machines: [u8] = embed "../example/machines.csv"
const example_parts: [u8] = embed "../example/parts.csv"
const example_uses: [u8] = embed "../example/uses.csv"

pub fn example_mine() -> Mine {
  input.parse(example_machines.utf8_lossy(), example_parts.utf8_lossy(), example_uses.utf8_lossy())
}
