// Which arrows the map has. It shows only what one property forces by itself.
import ../rules/cells { Row }
import ../rules/exploration { Exploration, verdict_by }
import ../rules/logic { Statement }
import ../rules/properties { Property, set_of }

pub type Standing = proved | open | conjectured

// `upper` is the stronger property. There's an arrow back up if the two may be equivalent. With
// unknown cells the arrows can go round in a circle, so a link may have only the one that points
// up.
pub data Link { upper: Property, lower: Property, down: Standing?, up: Standing? }

// The standing of "from ⇒ to". It's none if that's refuted, or if no example is known to be `from`.
fn standing(exploration: Exploration, rows: [Row], from: Property, to: Property) -> Standing? {
  statement = Statement { premises: set_of([from]), conclusion: :has(to) }
  has_evidence = rows.any(row => row.cells.has.has(from))
  match verdict_by(rows, exploration.theorems, statement) {
    :proved => :proved
    :unsettled if has_evidence and exploration.left_open.has(statement) => :open
    :unsettled if has_evidence => :conjectured
    else => none
  }
}

type Arrows { all: List<Property>, standings: Map<(Property, Property), Standing> }

fn Arrows.new(exploration: Exploration) -> Arrows {
  var arrows = Arrows { all: exploration.vocabulary.names.keys(), standings: Map() }
  rows = exploration.rows()
  for from in arrows.all {
    for to in arrows.all {
      if from != to and standing(exploration, rows, from, to) is some(found) {
        arrows.standings[(from, to)] = found
      }
    }
  }

  arrows
}

fn Arrows.get(self, from: Property, to: Property) -> Standing? { @standings.get((from, to)) }
fn Arrows.is_proved(self, from: Property, to: Property) -> Bool { @get(from, to) == :proved }

// Properties that may be equivalent are put in a column, with the one that proves most at the top.
fn Arrows.rank(self, property: Property) -> (Int, Int) {
  (-@all.count(other => @is_proved(property, other)), property)
}

fn Arrows.is_above(self, upper: Property, lower: Property) -> Bool {
  @get(upper, lower) is not none and (@get(lower, upper) is none or @rank(upper) < @rank(lower))
}

// An order in which each property is before those that it's above, as far as circles allow.
fn Arrows.top_down(self) -> List<Property> {
  var order = List<Property>(), rest = copy @all
  while rest.min_by(each => rest.count(other => @is_above(other, each))) is some(found) {
    next = copy found
    order.push(next)
    rest.retain(other => other != next)
  }

  order
}

// An arrow isn't needed if a chain by way of one of those between already says as much.
fn Arrows.is_needed(self, from: Property, to: Property, between: [Property]) -> Bool {
  match @get(from, to) else return false {
    :proved => not between.any(middle => @is_proved(from, middle) and @is_proved(middle, to))
    :open => true
    :conjectured => between.all(middle => @get(from, middle) is none or @get(middle, to) is none)
  }
}

fn Arrows.link(self, order: [Property], upper: Property, lower: Property) -> Link? {
  (top, bottom) = (try order.find(upper), try order.find(lower))
  if top >= bottom { return none }
  between = order[top + 1..bottom]
  link = Link { upper, lower, down: @get(upper, lower), up: @get(lower, upper) }
  if @is_needed(upper, lower, between) or link.up == :open { return link }
  if @is_needed(lower, upper, between) { Link { ..link, down: none } } else { none }
}

pub fn links(exploration: Exploration) -> List<Link> {
  arrows = Arrows(exploration)
  order = arrows.top_down()
  arrows.all.flat_map(upper => arrows.all.filter_map(lower => arrows.link(order, upper, lower)))
}
