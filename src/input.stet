// Reads the planners' three CSV files, and checks each value and each name in them.
import csv
import graph
import unicode
import ./goal { Goal }
import ./mine { Fitting, Machine, Mine, MissingColumn, Part }
import ./order { Load, Packs, Price, Supply, Weight }

pub table Sheet | file_name: Str {
  machines      | "machines.csv"
  parts         | "parts.csv"
  uses          | "uses.csv"
}

pub data InputError { sheet: Sheet, message: Text }

type Name = Text where not unicode.trim(it).is_empty(), "can't be blank"
type Count = Int where it >= 1, "must be at least 1"
type Measure = F64 where it.is_finite() and it >= 0, "must be a number from 0 up"
type Importance = F64 where it.is_finite() and it > 0, "must be a number above 0"
type Percent = F64 where 0 <= it <= 100, "must be from 0 to 100"

// A stock is a sum of a few of these, and has to be exact as an Int and as a float.
const max_pieces = 1_000_000_000_000_000
type PieceCount = Int where 0 <= it <= max_pieces, "must be from 0 to 10^15"
type PiecesInPack = Int where 1 <= it <= max_pieces, "must be from 1 to 10^15"

// Even a column that may be left blank has to be there. Otherwise a misspelled heading would
// silently drop the mine's stock or its essential minimums. Only these may be left out.
const optional_columns: [Str] = ["floor_percent", "max_packs"]

data MachineRow { machine: Name, count: Count, importance: Importance?, floor_percent: Goal? }

data PartRow {
  part: Name,
  pack_size: PiecesInPack,
  pack_price: Price,
  pack_kg: Weight,
  on_hand: PieceCount?,
  essential_minimum: PieceCount?,
  repair_days: Measure?,
  scrap_percent: Percent?,
  max_packs: Packs?,
}

data UseRow { parent: Name, part: Name, quantity: Count, failures_per_year: Measure }

MachineRow is csv.Csv
PartRow is csv.Csv
UseRow is csv.Csv

// What's wrong with a row whose cells are each valid.
data RowError { message: Text }

fn column_name(heading: Str) -> Text { unicode.trim(heading).lower_ascii() }

// Returns the optional columns that these headings lack, and fails if they lack any other.
fn missing_columns(sheet: Sheet, headings: [Text], columns: [Text]) -> List<MissingColumn> {
  ignored = headings
    .map(heading => Text(unicode.trim(heading)))
    .filter(heading => not heading.is_empty() and not columns.has(column_name(heading)))

  var missing = List<MissingColumn>()
  for column in columns {
    if headings.any(heading => column_name(heading) == column) { continue }
    if not optional_columns.has(column) {
      fail InputError { sheet, message: "there's no column called {column}" }
    }

    missing.push(MissingColumn { file_name: sheet.file_name, column, ignored })
  }

  missing
}

// Returns the optional columns that the file lacks.
fn for_each_row<Row: csv.Csv + Owned>(
  sheet: Sheet,
  text: Str,
  handle: fn(Row) fails RowError,
) -> List<MissingColumn> {
  {
    var reader = csv.named_reader(text, ',')
    headings = copy reader.names
    reader.rename_columns(column_name)
    missing = missing_columns(sheet, headings, csv.column_names<Row>())

    while reader.next() {
      if reader.row.all(cell => cell.is_blank()) { continue }
      row = reader.decode<Row>(csv.RecordOptions {
        trim_cells: true,
        allow_missing: optional_columns,
      })

      handle(row) catch e {
        fail InputError { sheet, message: "line {reader.line}: {e.message}" }
      }
    }

    missing
  } catch e {
    match e {
      InputError(error) => fail error
      csv.ParseError(error) => fail InputError { sheet, message: "{error}" }
      csv.RecordError(error) => fail InputError { sheet, message: "{error}" }
    }
  }
}

type Named = machine(Size) | part(Size)

// A Mine that's still being read.
type Draft {
  machines: List<Machine> = [],
  parts: List<Part> = [],
  names: Map<Text, Named> = Map(),
  fitted: Set<(Named, Size)> = Set(),
}

fn Draft.add_name(edit self, name: Str, named: Named) {
  key = unicode.name_key(name)
  if @names.has(key) {
    fail RowError { message: "the name \"{name}\" is already taken" }
  }

  @names[key] = named
}

fn Draft.add_machine(edit self, row: MachineRow) {
  @add_name(row.machine, :machine(@machines.size))
  importance = row.importance else 1
  @machines.push(Machine {
    name: row.machine,
    count: row.count,
    importance,
    floor: row.floor_percent,
    parts: [],
  })
}

fn scrapped_share(row: PartRow) -> F64 {
  if row.repair_days is not none { return (row.scrap_percent else 0) / 100 }
  if row.scrap_percent is some(percent) and percent < 100 {
    fail RowError { message: "scrap_percent is below 100, so repair_days is needed" }
  }

  1
}

fn Draft.add_part(edit self, row: PartRow) {
  @add_name(row.part, :part(@parts.size))
  supply = Supply {
    pack: Load { price: row.pack_price, weight: row.pack_kg },
    pack_size: row.pack_size,
    on_hand: row.on_hand else 0,
    minimum: row.essential_minimum else 0,
    cap: row.max_packs,
  }

  @parts.push(Part {
    name: row.part,
    supply,
    scrapped_share: scrapped_share(row),
    repair_days: row.repair_days else 0,
  })
}

fn Draft.add_use(edit self, row: UseRow) {
  parent = @names.get(unicode.name_key(row.parent))
    else fail RowError { message: "there's no machine or part called \"{row.parent}\"" }
  some(:part(part)) = @names.get(unicode.name_key(row.part))
    else fail RowError { message: "there's no part called \"{row.part}\"" }
  if not @fitted.add((parent, part)) {
    fail RowError { message: "\"{row.part}\" is already listed in \"{row.parent}\"" }
  }

  fitting = Fitting { part, quantity: row.quantity, failures_per_year: row.failures_per_year }
  match parent {
    :machine(machine) => @machines[machine].parts.push(fitting)
    :part(assembly) => @parts[assembly].subparts.push(fitting)
  }
}

fn sort_bottom_up(parts: [Part]) -> List<Size> {
  contents = graph.Graph.of(parts, (edges, part) => {
    for fitting in part.subparts { edges.add(fitting.part) }
  })

  sorted = contents.reverse_toposort() catch cycle {
    names = cycle.nodes.map(part => "\"{parts[part].name}\"")
    fail InputError {
      sheet: :uses,
      message: "a part contains itself: {names.join(" contains ")} contains {names[0]}",
    }
  }

  sorted.map(part => Size(part))
}

pub fn parse(machines: Str, parts: Str, uses: Str) -> Mine {
  var draft = Draft {}
  var missing = for_each_row<MachineRow>(:machines, machines, row => draft.add_machine(row))
  if draft.machines.is_empty() {
    fail InputError { sheet: :machines, message: "no machine is listed" }
  }

  missing += for_each_row<PartRow>(:parts, parts, row => draft.add_part(row))
  missing += for_each_row<UseRow>(:uses, uses, row => draft.add_use(row))
  Mine {
    machines: draft.machines,
    parts: draft.parts,
    bottom_up: sort_bottom_up(draft.parts),
    missing_columns: missing,
  }
}
