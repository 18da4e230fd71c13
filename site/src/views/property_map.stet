// The map of which single property forces which.
import extra/zoomable { Zoomable }
import ../map/drawing { Arrow, Node, draw }
import ../map/layout { box_height }
import ../map/links { Standing }
import ../rules/properties { Property }
import ../session

const margin = 12.0

// Picks out the current conjecture.
pub fn conjecture_tones() -> Map<Property, Literal> {
  var tones = Map<Property, Literal>()
  statement = session.current else return tones
  for premise in statement.premises.members() { tones[premise] = "as-premise" }
  if statement.conclusion is :has(property) { tones[property] = "as-conclusion" }
  tones
}

// `tones` gives some of the properties a class, which colors their boxes.
pub view PropertyMap(tones: Map<Property, Literal>) {
  live drawing = draw(session.exploration)

  (width, height) = (@drawing.width + 2.0 * margin, @drawing.height + 2.0 * margin)

  <section class="panel" aria-label="Map">
    <header>
      <h2 class="eyebrow">"What one property forces"</h2>
      <ul class="legend">
        for standing in Standing.all { <li class="is-{standing.name}">{standing.name}</li> }
      </ul>
    </header>
    <Zoomable label="Map of the properties" class="frame">
      <div class="canvas">
        <svg class="map" role="group" width={width} viewBox="{-margin} {-margin} {width} {height}">
          for at, arrow in @drawing.arrows key at { <ArrowShape arrow={arrow}/> }
          for node in @drawing.nodes {
            <NodeShape node={node} tone={tones.get(node.property) else "as-plain"}/>
          }
        </svg>
      </div>
    </Zoomable>
  </section>
}

view ArrowShape(arrow: Arrow) {
  <g
    class="arrow is-{arrow.standing.name}"
    role="img"
    aria-label="{arrow.from} ⇒ {arrow.to}: {arrow.standing.name}"
  >
    <path class="shaft" d={arrow.shaft()}/>
    <path class="head" d={arrow.head()}/>
  </g>
}

view NodeShape(node: Node, tone: Literal) {
  <g class="node {tone}" transform="translate({node.center.x} {node.center.y})">
    <rect
      x={-node.width / 2.0}
      y={-box_height / 2.0}
      width={node.width}
      height={box_height}
      rx="15"
    />
    <text y="5.5" text-anchor="middle">{node.label}</text>
  </g>
}
