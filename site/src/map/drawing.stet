// Turns an exploration into the shapes of its map.
import ../rules/exploration { Exploration }
import ../rules/properties { Property }
import ../rules/wording { label }
import ./layout { Edge, Point, box_height, lay_out }
import ./links { Standing, links }

const most_label_chars = 24
const char_width = 7.6
const padding = 26.0
const head_length = 7.0

// How far each arrow of a pair is moved aside, to make room for the other.
const pair_offset = 7.0

pub data Node { key property: Property, label: Text, center: Point, width: F64 }

// The points run from the edge of one box to the base of the arrow's head.
pub data Arrow { from: Text, to: Text, standing: Standing, points: List<Point> }

pub data Drawing { nodes: List<Node>, arrows: List<Arrow>, width: F64, height: F64 }

fn clipped(text: Str) -> Text {
  if text.char_count() <= most_label_chars { return text }
  var short = ""
  for char in text.chars {
    if short.char_count() < most_label_chars - 1 { short.push_char(char) }
  }

  "{short}…"
}

// Where an arrow meets a box. It leans toward where the arrow is going, which keeps arrows apart.
fn attachment(node: Node, toward: Point) -> F64 {
  reach = max(0.0, (node.width - box_height) / 2.0 - pair_offset)
  node.center.x + ((toward.x - node.center.x) / 2.0).clamp(-reach, reach)
}

// The route runs from center to center. The arrow goes straight through each row on the way.
fn arrow(from: Node, to: Node, standing: Standing, route: [Point], shift: F64) -> Arrow {
  direction = if to.center.y > from.center.y { 1.0 } else { -1.0 }
  half = direction * box_height / 2.0
  var points: List<Point> = [
    Point { x: attachment(from, route[1]) + shift, y: from.center.y + half },
  ]
  for point in route[1..route.size - 1] {
    points.push(Point { x: point.x + shift, y: point.y - half })
    points.push(Point { x: point.x + shift, y: point.y + half })
  }

  end_x = attachment(to, route[route.size - 2]) + shift
  points.push(Point { x: end_x, y: to.center.y - half - direction * head_length })
  Arrow { from: from.label, to: to.label, standing, points }
}

pub fn draw(exploration: Exploration) -> Drawing {
  properties = exploration.vocabulary.names.keys()
  labels = properties.map(property => clipped(label(exploration.vocabulary, property)))
  widths = labels.map(text => F64(text.char_count()) * char_width + padding)
  boxes = Map.of(List.filled_by(properties.size, box => box), box => (properties[box], box))
  all_links = links(exploration)
  edges = all_links.map(link => Edge { upper: boxes[link.upper], lower: boxes[link.lower] })
  layout = lay_out(widths, edges)
  nodes = List.filled_by(properties.size, box => Node {
    property: properties[box],
    label: labels[box],
    center: layout.centers[box],
    width: widths[box],
  })

  var arrows = List<Arrow>()
  for at, link in all_links {
    (upper, lower, route) = (nodes[edges[at].upper], nodes[edges[at].lower], layout.routes[at])
    shift = if link.down is none or link.up is none { 0.0 } else { pair_offset }
    if link.down is some(down) { arrows.push(arrow(upper, lower, down, route, -shift)) }
    if link.up is some(up) {
      arrows.push(arrow(lower, upper, up, route.reversed(), shift))
    }
  }

  Drawing { nodes, arrows, width: layout.width, height: layout.height }
}

// An SVG path that leaves and reaches each point vertically.
pub fn Arrow.shaft(self) -> Text {
  var path = "M{@points[0].x.to_fixed(1)} {@points[0].y.to_fixed(1)}"
  for at in 1..@points.size {
    (from, to) = (@points[at - 1], @points[at])
    (from_x, to_x, middle) =
      (from.x.to_fixed(1), to.x.to_fixed(1), ((from.y + to.y) / 2.0).to_fixed(1))
    path.add("C{from_x} {middle} {to_x} {middle} {to_x} {to.y.to_fixed(1)}")
  }

  path
}

pub fn Arrow.head(self) -> Text {
  base = @points[@points.size - 1]
  length = if base.y > @points[0].y { head_length } else { -head_length }
  "M{(base.x - 4.5).to_fixed(1)} {base.y.to_fixed(1)}h9l-4.5 {length.to_fixed(1)}z"
}
