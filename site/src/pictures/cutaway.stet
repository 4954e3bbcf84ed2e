// Both stones sawn in half. Each layer is the outline that its stone had at the end of a century.
import icons { Icon }
import ./shapes { Point, drawn, drawn_height, outline }
import ../rules/calendar { year }
import ../rules/cave { Cave, Layer }
import ../rules/hill { Land }

pub view Cutaway(cave: Cave, on.read) {
  // The newest layer is painted first, and each older one covers its middle.
  live painted = thinned(cave.layers).reversed()

  <section class="panel cutaway">
    <h2>"Cut open " <small>"by century"</small></h2>
    <svg
      viewBox="-100 -4 240 {drawn_height + 8.0}"
      role="img"
      aria-label="The growth bands of both stones, colored by what was on the hill"
    >
      <g class="stalactite" transform="scale(1.35 1)">
        for layer in @painted key layer.until { <LayerOutline point={:stalactite} layer={layer}/> }
      </g>
      <g class="stalagmite" transform="translate(0 {drawn_height}) scale(1.35 -1)">
        for layer in @painted key layer.until { <LayerOutline point={:stalagmite} layer={layer}/> }
      </g>
      <path class="rock" d="M-100 -1H140M-100 {drawn_height + 1.0}H140"/>
      for layer in milestones(cave.layers) key layer.until {
        <g
          class="milestone"
          transform="translate(0 {drawn_height - drawn(layer.stone.stalagmite())})"
        >
          <path d="M-100 0H0"/>
          <text x="-100" y="-3">"{(layer.until / year).with_commas()} yr"</text>
        </g>
      }
      if cave.layers.is_empty() { <text x="-70" y="150">"No stone yet."</text> }
      <Legend/>
    </svg>
    <button class="small" on.click={on.read()}><Icon name={icons.search}/>"Read the stone"</button>
  </section>
}

view LayerOutline(point: Point, layer: Layer) {
  live length = drawn(point.length_in(layer.stone))

  <path class="layer land-{layer.land.name}" class.dry={layer.is_dry} d={outline(point, @length)}/>
}

view Legend() {
  <g transform="translate(60 70)">
    for index, land in Land.all key index {
      <rect class="swatch land-{land.name}" y={index * 18} width="10" height="10" rx="2"/>
      <text x="15" y={index * 18 + 9}>{land.title}</text>
    }
    <rect class="swatch dry" y={Land.all.size * 18 + 4} width="10" height="3"/>
    <text x="15" y={Land.all.size * 18 + 9}>"Drought"</text>
  </g>
}

// A layer that's too thin to see is left out, and the next takes its place. A drought has no
// thickness at all, but always stays, as a line of dust.
fn thinned(layers: [Layer]) -> List<Layer> {
  var kept = List<Layer>(), reached = 0.0
  for index, layer in layers {
    length = drawn(layer.stone.stalactite() + layer.stone.stalagmite())
    is_surface = layers.get(index + 1)?.is_dry else true
    if layer.is_dry or is_surface or length - reached >= 2.0 {
      kept.push(layer)
      reached = length
    }
  }

  kept
}

// The ends of millennia, as far as there's room to label them.
fn milestones(layers: [Layer]) -> List<Layer> {
  var kept = List<Layer>()
  for layer in layers {
    room = drawn(layer.stone.stalagmite() - (kept.last()?.stone.stalagmite() else 0))
    if layer.until % (1000 * year) == 0 and room >= 17.0 { kept.push(layer) }
  }

  kept
}
