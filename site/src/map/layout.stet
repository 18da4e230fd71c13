// Lays out boxes in rows, so that every edge runs downward and passes between the boxes in its way.

pub const row_height = 58.0
pub const box_height = 30.0
const gap = 18.0
const row_width = 520.0
const sweeps = 24

// Boxes are known by their positions in the list of widths.
pub data Edge { upper: Size, lower: Size }
pub data Point { x: F64, y: F64 }

// Each box has its center, and each edge a route from one center to the other.
pub data Layout { centers: List<Point>, routes: List<List<Point>>, width: F64, height: F64 }

// A box, or a place with no width where a long edge crosses a row.
data Slot { row: Int, width: F64, x: F64 = 0.0, neighbors: List<Size> = [] }

// Each box goes just below the lowest one that points to it. One that nothing points to then sinks
// as far as it can.
fn ideal_rows(count: Size, edges: [Edge]) -> List<Int> {
  var rows = List.filled(count, 0)
  for _ in 0..count {
    for edge in edges {
      rows[edge.lower] = max(rows[edge.lower], rows[edge.upper] + 1)
    }
  }

  for box in 0..count {
    if edges.any(edge => edge.lower == box) { continue }
    below =
      edges.filter(edge => edge.upper == box).map(edge => rows[edge.lower]).min() else continue
    rows[box] = below - 1
  }

  rows
}

// A box whose row is full goes further down. Those with no edges are placed last, where they fit.
fn assign_rows(widths: [F64], edges: [Edge]) -> List<Int> {
  var rows = ideal_rows(widths.size, edges)
  var filled = Map<Int, F64>()
  order = List
    .filled_by(widths.size, box => box)
    .sorted_by(box => (not edges.any(edge => edge.upper == box or edge.lower == box), rows[box]))
  for box in order {
    for edge in edges {
      if edge.lower == box { rows[box] = max(rows[box], rows[edge.upper] + 1) }
    }

    while filled.get(rows[box]) is some(used) and used + widths[box] > row_width { rows[box] += 1 }
    filled.get_or_insert(rows[box], 0.0) += widths[box] + gap
  }

  rows
}

// Adds a slot in each row that the edge crosses, and returns all the slots that it joins.
fn thread(edit slots: List<Slot>, edge: Edge) -> List<Size> {
  var path: List<Size> = [edge.upper]
  for row in slots[edge.upper].row + 1..slots[edge.lower].row {
    path.push(slots.size)
    slots.push(Slot { row, width: 0.0 })
  }

  path.push(edge.lower)
  for at in 1..path.size {
    slots[path[at - 1]].neighbors.push(path[at])
    slots[path[at]].neighbors.push(path[at - 1])
  }

  path
}

fn mean(values: [F64]) -> F64 {
  if values.is_empty() { 0.0 } else { values.sum() / F64(values.size) }
}

// Slots that touch and so move as one. Each member has the place where it would like the run to
// begin.
data Run { members: List<Size>, wishes: List<F64>, width: F64 }

fn Run.start(self) -> F64 { mean(@wishes) }

fn Run.join(edit self, next: Run) {
  @members.extend(next.members)
  for wish in next.wishes { @wishes.push(wish - @width) }
  @width += next.width
}

// Moves a row's slots as near to their neighbors as they can get without overlapping. `pull` is the
// share of the way that they're drawn to the middle, which keeps unconnected parts together.
fn settle_row(edit slots: List<Slot>, row: Int, pull: F64) {
  var wishes = List<(Size, F64)>()
  for at, slot in slots {
    if slot.row == row {
      wishes.push((at, mean(slot.neighbors.map(other => slots[other].x)) * (1.0 - pull)))
    }
  }

  wishes.sort_with((a, b) => a.1 < b.1)
  var runs = List<Run>()
  for (at, wish) in wishes {
    width = slots[at].width + gap
    runs.push(Run { members: [at], wishes: [wish - width / 2.0], width })
    while runs is [.., before, last] and before.start() + before.width > last.start() {
      joining = runs.remove(runs.size - 1)
      runs[runs.size - 1].join(joining)
    }
  }

  for run in runs {
    var left = run.start()
    for at in run.members {
      slots[at].x = left + (slots[at].width + gap) / 2.0
      left += slots[at].width + gap
    }
  }
}

pub fn lay_out(widths: [F64], edges: [Edge]) -> Layout {
  rows = assign_rows(widths, edges)
  row_count = (rows.max() else 0) + 1
  var slots = List.filled_by(widths.size, box => Slot { row: rows[box], width: widths[box] })
  var paths = List<List<Size>>()
  for edge in edges { paths.push(thread(edit slots, edge)) }

  for sweep in 0..sweeps {
    // The last sweeps have no pull, so that chains straighten.
    pull = if sweep < sweeps - 6 { 0.15 } else { 0.0 }
    for step in 0..row_count {
      settle_row(edit slots, if sweep % 2 == 0 { row_count - 1 - step } else { step }, pull)
    }
  }

  left = slots.map(slot => slot.x - slot.width / 2.0).min() else 0.0
  right = slots.map(slot => slot.x + slot.width / 2.0).max() else 0.0
  points =
    slots.map(slot => Point { x: slot.x - left, y: F64(slot.row) * row_height + box_height / 2.0 })
  Layout {
    centers: points[..widths.size],
    routes: paths.map(path => path.map(at => points[at])),
    width: right - left,
    height: F64(row_count - 1) * row_height + box_height,
  }
}
