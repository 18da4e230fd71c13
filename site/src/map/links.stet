// Which arrows the map has. It shows only what one property forces by itself.
import ../rules/cells { Row }
import ../rules/exploration { Exploration, verdict_by }
import ../rules/logic { Statement }
import ../rules/properties { Property, set_of }

pub type Standing = proved | open | conjectured

// `upper` is the stronger property. There's an arrow back up if the two may be equivalent.
pub data Link { upper: Property, lower: Property, down: Standing, up: Standing? }

// The standing of "from ⇒ to". It's none if that's refuted, or if no example is known to be `from`.
fn standing(exploration: Exploration, rows: [Row], from: Property, to: Property) -> Standing? {
  statement = Statement { premises: set_of([from]), conclusion: :has(to) }
  has_evidence = rows.any(row => row.cells.has.has(from))
  match verdict_by(rows, exploration.accepted, statement) {
    :proved => :proved
    :unsettled if has_evidence and exploration.left_open.has(statement) => :open
    :unsettled if has_evidence => :conjectured
    else => none
  }
}

type Arrows { all: List<Property>, standings: Map<(Property, Property), Standing> }

fn Arrows.new(exploration: Exploration) -> Arrows {
  var arrows = Arrows { all: exploration.vocabulary.names.keys(), standings: Map() }
  rows = exploration.rows()
  for from in arrows.all {
    for to in arrows.all {
      if from != to and standing(exploration, rows, from, to) is some(found) {
        arrows.standings[(from, to)] = found
      }
    }
  }

  arrows
}

fn Arrows.get(self, from: Property, to: Property) -> Standing? { @standings.get((from, to)) }
fn Arrows.is_proved(self, from: Property, to: Property) -> Bool { @get(from, to) == :proved }

// Properties that may be equivalent are put in a column, with the one that proves most at the top.
fn Arrows.rank(self, property: Property) -> (Int, Int) {
  (-@all.count(other => @is_proved(property, other)), property)
}

fn Arrows.is_above(self, upper: Property, lower: Property) -> Bool {
  @get(upper, lower) is not none and (@get(lower, upper) is none or @rank(upper) < @rank(lower))
}

// A link is left out if a chain of others already says as much.
fn Arrows.link(self, upper: Property, lower: Property) -> Link? {
  if not @is_above(upper, lower) { return none }
  link = Link { upper, lower, down: try @get(upper, lower), up: @get(lower, upper) }
  between = @all.filter(middle => @is_above(upper, middle) and @is_above(middle, lower))
  is_needed = match link.down {
    :proved => not between.any(middle => @is_proved(upper, middle) and @is_proved(middle, lower))
    :open => true
    :conjectured => between.is_empty()
  }

  if is_needed or link.up == :open { link } else { none }
}

pub fn links(exploration: Exploration) -> List<Link> {
  arrows = Arrows(exploration)
  arrows.all.flat_map(upper => arrows.all.filter_map(lower => arrows.link(upper, lower)))
}
