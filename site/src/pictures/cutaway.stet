// Both stones sawn in half. Each band is the outline that its stone had at the end of a century.
import icons { Icon }
import ./shapes { Point, drawn, drawn_height, outline }
import ../rules/calendar { year }
import ../rules/cave { Band, Cave }
import ../rules/hill { Land }

pub view Cutaway(cave: Cave, on.read) {
  // The newest band is painted first, and each older one covers its middle.
  live layers = thinned(cave.bands).reversed()

  <section class="panel cutaway">
    <h2>"Cut open " <small>"by century"</small></h2>
    <svg
      viewBox="-100 -4 240 {drawn_height + 8.0}"
      role="img"
      aria-label="The growth bands of both stones, colored by what was on the hill"
    >
      <g class="stalactite" transform="scale(1.35 1)">
        for band in @layers key band.until { <Layer point={:stalactite} band={band}/> }
      </g>
      <g class="stalagmite" transform="translate(0 {drawn_height}) scale(1.35 -1)">
        for band in @layers key band.until { <Layer point={:stalagmite} band={band}/> }
      </g>
      <path class="rock" d="M-100 -1H140M-100 {drawn_height + 1.0}H140"/>
      for band in milestones(cave.bands) key band.until {
        <g
          class="milestone"
          transform="translate(0 {drawn_height - drawn(band.stone.stalagmite())})"
        >
          <path d="M-100 0H0"/>
          <text x="-100" y="-3">"{(band.until / year).with_commas()} yr"</text>
        </g>
      }
      if cave.bands.is_empty() { <text x="-70" y="150">"No stone yet."</text> }
      <Legend/>
    </svg>
    <button class="small" on.click={on.read()}><Icon name={icons.search}/>"Read the stone"</button>
  </section>
}

view Layer(point: Point, band: Band) {
  live length =
    drawn(if point == :stalactite { band.stone.stalactite() } else { band.stone.stalagmite() })

  <path class="band land-{band.land.name}" class.dry={band.is_dry} d={outline(point, @length)}/>
}

view Legend() {
  <g transform="translate(60 70)">
    for index, land in Land.all key index {
      <rect class="swatch land-{land.name}" y={index * 18} width="10" height="10" rx="2"/>
      <text x="15" y={index * 18 + 9}>{land.title}</text>
    }
    <rect class="swatch dry" y={Land.all.size * 18 + 4} width="10" height="3"/>
    <text x="15" y={Land.all.size * 18 + 9}>"Drought"</text>
  </g>
}

// A band that's too thin to see is left out, and the next takes its place. A drought has no
// thickness at all, but always stays, as a line of dust.
fn thinned(bands: [Band]) -> List<Band> {
  var kept = List<Band>(), reached = 0.0
  for index, band in bands {
    length = drawn(band.stone.stalactite() + band.stone.stalagmite())
    is_surface = bands.get(index + 1)?.is_dry else true
    if band.is_dry or is_surface or length - reached >= 2.0 {
      kept.push(band)
      reached = length
    }
  }

  kept
}

// The ends of millennia, as far as there's room to label them.
fn milestones(bands: [Band]) -> List<Band> {
  var kept = List<Band>()
  for band in bands {
    room = drawn(band.stone.stalagmite() - (kept.last()?.stone.stalagmite() else 0))
    if band.until % (1000 * year) == 0 and room >= 17.0 { kept.push(band) }
  }

  kept
}
