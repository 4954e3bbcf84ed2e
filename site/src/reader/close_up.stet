// A lens on one stone, with the chosen band across its middle and its neighbours to scale.
import ./seams { seams_of }
import ../pictures/brass_lens { BrassLens, Depths, Tag }
import ../pictures/shapes { Point }
import ../rules/bands { Band }
import ../rules/measures

pub const radius = 80.0

// The chosen band is drawn this thick on the stone where it's thinner. On the other it's under
// three times that.
const drawn_thickness = 26.0

const longest_bar = 56.0

// A band's ends lie this much nearer the root than its middle does.
const sag = 12.0

// The drawn size of a femtometre, in both close-ups. A band without stone goes by the thinner of
// the nearest on each side that have some.
fn scale_for(bands: [Band], chosen: Int) -> F64 {
  older = bands[..chosen + 1].last_where(it => it.has_stone())?.gain()
  newer = bands[chosen..].first_where(it => it.has_stone())?.gain()
  thicknesses =
    [older, newer].filter_map(gain => gain.map(it => min(it.stalactite(), it.stalagmite())))

  // With no stone at all, any scale is true.
  drawn_thickness / F64(thicknesses.min() else measures.nanometre)
}

// A band that's in sight, with its edges measured from the lens's middle toward the stone's tip.
data DrawnBand { key index: Int, band: Band, inner: F64, outer: F64 }

fn bands_in_sight(point: Point, bands: [Band], chosen: Int, scale: F64) -> List<DrawnBand> {
  middle = F64(point.length_in(bands[chosen].before) + point.length_in(bands[chosen].after)) / 2.0
  var in_sight = List<DrawnBand>()
  for index, band in bands {
    inner = (F64(point.length_in(band.before)) - middle) * scale
    outer = (F64(point.length_in(band.after)) - middle) * scale

    // Beside one drop's work, a century runs on further than a browser can draw.
    if outer > -radius and inner < radius {
      in_sight.push(DrawnBand {
        index,
        band,
        inner: max(inner, -radius),
        outer: min(outer, radius),
      })
    }
  }

  in_sight
}

// Both close-ups are clipped to this, so it's drawn once beside them.
pub view Glass() {
  <clipPath id="close-up-glass"><circle r={radius}/></clipPath>
}

pub view CloseUp(point: Point, bands: [Band], chosen: Int, on.choose: Int) {
  live scale = scale_for(bands, chosen)
  live in_sight = bands_in_sight(point, bands, chosen, @scale)

  // The bands in sight are in a row, so each is found by how far it is from the first.
  live seams = seams_of(bands, chosen).filter_map(it => @in_sight.get(it - @in_sight[0].index))

  <g class="close-up {point.name}">
    <BrassLens radius={radius} rim={:slim}>
      <g clip-path="url(#close-up-glass)" transform="scale(1 {point.direction()})">
        <Depths radius={radius}/>
        <path class="rock" d={between(-radius, @in_sight[0].inner)}/>
        for drawn in @in_sight {
          if drawn.band.has_stone() {
            // A tap brings its band to the middle, so quick taps in one place walk through the
            // stone.
            <path
              role="presentation"
              data-allow-double-press=""
              class="band land-{drawn.band.land.name}"
              class.odd={drawn.index % 2 == 0}
              class.lit={drawn.index == chosen}
              d={between(drawn.inner, drawn.outer)}
              on.click={on.choose(drawn.index)}
            />
          }
        }
        for drawn in @in_sight {
          if drawn.index == chosen {
            <path class="edges" d="{edge_at(drawn.inner)} {edge_at(drawn.outer)}"/>
          }
        }
        // Every margin is under every line, so that a press on a line can't choose its neighbour.
        for drawn in @seams {
          <Line class="reach" height={drawn.inner} on.click={on.choose(drawn.index)}/>
        }
        for drawn in @seams {
          <Line
            class="seam"
            class.dry={drawn.band.is_dry}
            class.lit={drawn.index == chosen}
            height={drawn.inner}
            on.click={on.choose(drawn.index)}
          />
        }
      </g>
      for drawn in @in_sight {
        if drawn.outer - drawn.inner >= 18.0 {
          <text class="numeral" y={(drawn.inner + drawn.outer) / 2.0 * point.direction() + 5.0}>
            {(drawn.index + 1).with_commas()}
          </text>
        }
      }
    </BrassLens>
    <Tag top={-radius - 21.0} width={100.0} height={22.0}/>
    <text class="title" y={-radius - 5.0}>
      if point == :stalactite { "Stalactite" } else { "Stalagmite" }
    </text>
    <ScaleBar scale={@scale}/>
  </g>
}

view Line(height: F64, ...path) {
  <path role="presentation" data-allow-double-press="" d={edge_at(height)} .../>
}

fn edge_at(height: F64) -> Text {
  "M{-radius} {height - sag}Q0 {height + sag} {radius} {height - sag}"
}

fn between(inner: F64, outer: F64) -> Text {
  "{edge_at(inner)}V{outer - sag}Q0 {outer + sag} {-radius} {outer - sag}Z"
}

view ScaleBar(scale: F64) {
  live length = round_length(longest_bar / scale)
  live drawn = F64(@length) * scale

  <g class="scale-bar" transform="translate(0 {radius + 10.0})">
    <Tag top={-11.0} width={148.0} height={22.0}/>
    <path d="M{-36.0 - @drawn / 2.0} -4v8m0 -4h{@drawn}m0 -4v8"/>
    <text x="32" y="5">{measures.length(@length)}</text>
  </g>
}

// The longest that fits of 1, 2, 5, 10, 20 and so on.
fn round_length(at_most: F64) -> Int {
  var power = 1
  while F64(10 * power) <= at_most { power *= 10 }

  ([5, 2].first_where(it => F64(it * power) <= at_most) else 1) * power
}

expect [1999.0, 2000.0, 9999.0, 1e4].map(it => round_length(it)) == [1000, 2000, 5000, 10_000]
