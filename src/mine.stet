// What the planners have listed. Machines and parts are referred to by their position in a Mine.
import ./goal { Goal }
import ./order { Load, Order, Supply }

// Where a part is installed: in a machine, or in an assembly, which is a part that has subparts.
pub data Fitting {
  part: Size,
  quantity: Int = 1,
  // For each installed piece. The failures of its own subparts come on top of this.
  failures_per_year: F64,
}

// A kind of machine, of which the mine has `count`.
pub data Machine {
  name: Text,
  count: Int = 1,
  importance: F64 = 1,
  floor: Goal? = none,
  parts: List<Fitting>,
}

pub data Part {
  name: Text,
  supply: Supply,
  scrapped_share: F64 = 1,  // of the failed pieces. It's 1 if the mine can't repair the part.
  repair_days: F64 = 0,
  subparts: List<Fitting> = [],
}

// An optional column that a file lacks, and the headings that were ignored there. One of them may
// have been meant for it.
pub data MissingColumn { file_name: Text, column: Text, ignored: List<Text> }

pub data Mine {
  machines: List<Machine>,
  parts: List<Part>,
  bottom_up: List<Size>,  // every part, with each subpart before the assemblies that contain it
  missing_columns: List<MissingColumn> = [],
}

// Whether an order is for this mine's parts, and these limits. It's then within those limits and
// caps and meets those minimums, since every Order keeps its own.
pub spec fn is_ordered_for(order: Order, mine: Mine, limits: Load) -> Bool {
  order.limits == limits
    and order.lines.size == mine.parts.size
    and every at, line in order.lines { line.supply == mine.parts[at].supply }
}
