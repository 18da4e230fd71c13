// Lays out boxes in rows, so that every edge runs downward and passes between the boxes in its way.

pub const row_height = 58.0
pub const box_height = 30.0
const gap = 18.0
const loose_boxes_per_row = 4
const sweeps = 12

// Boxes are known by their positions in the list of widths.
pub data Edge { upper: Size, lower: Size }
pub data Point { x: F64, y: F64 }

// Each box has its center, and each edge a route from one center to the other.
pub data Layout { centers: List<Point>, routes: List<List<Point>>, width: F64, height: F64 }

// A box, or a place with no width where a long edge crosses a row.
data Slot { row: Int, width: F64, x: F64 = 0.0, neighbors: List<Size> = [] }

// Each box goes just below the lowest one that points to it. One that nothing points to then sinks
// as far as it can, and those with no edges fill some rows at the bottom.
fn assign_rows(count: Size, edges: [Edge]) -> List<Int> {
  var rows = List.filled(count, 0)
  for _ in 0..count {
    for edge in edges {
      rows[edge.lower] = max(rows[edge.lower], rows[edge.upper] + 1)
    }
  }

  first_free_row = if edges.is_empty() { 0 } else { (rows.max() else 0) + 1 }
  var loose = 0
  for box in 0..count {
    if edges.any(edge => edge.lower == box) { continue }
    if edges.filter(edge => edge.upper == box).map(edge => rows[edge.lower]).min() is some(below) {
      rows[box] = below - 1
    } else {
      rows[box] = first_free_row + loose / loose_boxes_per_row
      loose += 1
    }
  }

  rows
}

// Adds a slot in each row that the edge crosses, and returns all the slots that it joins.
fn thread(edit slots: List<Slot>, edge: Edge) -> List<Size> {
  var path: List<Size> = [edge.upper]
  for row in slots[edge.upper].row + 1..slots[edge.lower].row {
    path.push(slots.size)
    slots.push(Slot { row, width: 0.0 })
  }

  path.push(edge.lower)
  for at in 1..path.size {
    slots[path[at - 1]].neighbors.push(path[at])
    slots[path[at]].neighbors.push(path[at - 1])
  }

  path
}

fn mean(values: [F64]) -> F64 {
  if values.is_empty() { 0.0 } else { values.sum() / F64(values.size) }
}

// Moves a row's slots toward their neighbors, and then apart until none overlap.
fn settle_row(edit slots: List<Slot>, row: Int) {
  var wishes = List<(Size, F64)>()
  for at, slot in slots {
    if slot.row == row {
      wishes.push((at, mean(slot.neighbors.map(other => slots[other].x))))
    }
  }

  wishes.sort_with((a, b) => a.1 < b.1)
  var left_edge = -1.0e9
  for (at, wish) in wishes {
    slots[at].x = max(wish, left_edge + slots[at].width / 2.0)
    left_edge = slots[at].x + slots[at].width / 2.0 + gap
  }

  drift = mean(wishes.map(((at, wish)) => slots[at].x - wish))
  for (at, _) in wishes { slots[at].x -= drift }
}

pub fn lay_out(widths: [F64], edges: [Edge]) -> Layout {
  rows = assign_rows(widths.size, edges)
  row_count = (rows.max() else 0) + 1
  var slots = List.filled_by(widths.size, box => Slot { row: rows[box], width: widths[box] })
  var paths = List<List<Size>>()
  for edge in edges { paths.push(thread(edit slots, edge)) }

  for sweep in 0..sweeps {
    for step in 0..row_count {
      settle_row(edit slots, if sweep % 2 == 0 { row_count - 1 - step } else { step })
    }
  }

  left = slots.map(slot => slot.x - slot.width / 2.0).min() else 0.0
  right = slots.map(slot => slot.x + slot.width / 2.0).max() else 0.0
  points =
    slots.map(slot => Point { x: slot.x - left, y: F64(slot.row) * row_height + box_height / 2.0 })
  Layout {
    centers: points[..widths.size],
    routes: paths.map(path => path.map(at => points[at])),
    width: right - left,
    height: F64(row_count - 1) * row_height + box_height,
  }
}
