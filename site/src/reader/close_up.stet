// A lens on one stone, with the chosen band across its middle and its neighbours to scale.
import ../pictures/shapes { Point }
import ../rules/measures
import ../rules/strata { Stratum, seams_of }

pub const radius = 80.0

// The chosen band is drawn this thick on the stone where it's thinner. On the other it's under
// three times that.
const drawn_thickness = 26.0

const longest_bar = 56.0

// A band's ends lie this much nearer the root than its middle does.
const sag = 12.0

// The drawn size of a femtometre, in both close-ups. A band without stone goes by the thinner of
// the nearest on each side that have some.
fn scale_for(strata: [Stratum], chosen: Int) -> F64 {
  older = strata[..chosen + 1].last_where(it => it.has_stone())?.gain()
  newer = strata[chosen..].first_where(it => it.has_stone())?.gain()
  thicknesses =
    [older, newer].filter_map(gain => gain.map(it => min(it.stalactite(), it.stalagmite())))

  // With no stone at all, any scale is true.
  drawn_thickness / F64(thicknesses.min() else measures.nanometre)
}

// A stratum that's in sight, with its edges measured from the lens's middle toward the stone's tip.
data Stripe { key index: Int, stratum: Stratum, inner: F64, outer: F64 }

fn stripes_of(point: Point, strata: [Stratum], chosen: Int, scale: F64) -> List<Stripe> {
  middle = F64(point.length_in(strata[chosen].before) + point.length_in(strata[chosen].after)) / 2.0
  var stripes = List<Stripe>()
  for index, stratum in strata {
    inner = (F64(point.length_in(stratum.before)) - middle) * scale
    outer = (F64(point.length_in(stratum.after)) - middle) * scale

    // Beside one drop's work, a century runs on further than a browser can draw.
    if outer > -radius and inner < radius {
      stripes.push(Stripe { index, stratum, inner: max(inner, -radius), outer: min(outer, radius) })
    }
  }

  stripes
}

// Both close-ups are clipped to this, so it's drawn once beside them.
pub view Glass() {
  <clipPath id="close-up-glass"><circle r={radius}/></clipPath>
}

pub view CloseUp(point: Point, strata: [Stratum], chosen: Int, on.choose: Int) {
  live scale = scale_for(strata, chosen)
  live stripes = stripes_of(point, strata, chosen, @scale)

  // The stripes are strata in a row, so each is found by how far it is from the first.
  live seams = seams_of(strata, chosen).filter_map(it => @stripes.get(it - @stripes[0].index))

  <g class="close-up {point.name}">
    <circle class="shadow" r={radius + 7.0} cy="4"/>
    <g clip-path="url(#close-up-glass)" transform="scale(1 {point.direction()})">
      <circle class="depths" r={radius}/>
      <path class="rock" d={between(-radius, @stripes[0].inner)}/>
      for stripe in @stripes {
        if stripe.stratum.has_stone() {
          // A tap brings its band to the middle, so quick taps in one place walk through the stone.
          <path
            role="presentation"
            data-allow-double-press=""
            class="stratum land-{stripe.stratum.land.name}"
            class.odd={stripe.index % 2 == 0}
            class.lit={stripe.index == chosen}
            d={between(stripe.inner, stripe.outer)}
            on.click={on.choose(stripe.index)}
          />
        }
      }
      for stripe in @stripes {
        if stripe.index == chosen {
          <path class="edges" d="{edge_at(stripe.inner)} {edge_at(stripe.outer)}"/>
        }
      }
      // Every margin is under every line, so that a press on a line can't choose its neighbour.
      for stripe in @seams {
        <Line class="reach" height={stripe.inner} on.click={on.choose(stripe.index)}/>
      }
      for stripe in @seams {
        <Line
          class="seam"
          class.dry={stripe.stratum.is_dry}
          class.lit={stripe.index == chosen}
          height={stripe.inner}
          on.click={on.choose(stripe.index)}
        />
      }
    </g>
    for stripe in @stripes {
      if stripe.outer - stripe.inner >= 18.0 {
        <text class="numeral" y={(stripe.inner + stripe.outer) / 2.0 * point.direction() + 5.0}>
          {(stripe.index + 1).with_commas()}
        </text>
      }
    }
    <circle class="rim" r={radius + 2.0}/>
    <circle class="rim-shine" r={radius + 2.5}/>
    <rect class="tag" x="-50" y={-radius - 21.0} width="100" height="22" rx="11"/>
    <text class="title" y={-radius - 5.0}>
      if point == :stalactite { "Stalactite" } else { "Stalagmite" }
    </text>
    <ScaleBar scale={@scale}/>
  </g>
}

view Line(height: F64, ...path) {
  <path role="presentation" data-allow-double-press="" d={edge_at(height)} .../>
}

fn edge_at(height: F64) -> Text {
  "M{-radius} {height - sag}Q0 {height + sag} {radius} {height - sag}"
}

fn between(inner: F64, outer: F64) -> Text {
  "{edge_at(inner)}V{outer - sag}Q0 {outer + sag} {-radius} {outer - sag}Z"
}

view ScaleBar(scale: F64) {
  live length = round_length(longest_bar / scale)
  live drawn = F64(@length) * scale

  <g class="scale-bar" transform="translate(0 {radius + 10.0})">
    <rect class="tag" x="-74" y="-11" width="148" height="22" rx="11"/>
    <path d="M{-36.0 - @drawn / 2.0} -4v8m0 -4h{@drawn}m0 -4v8"/>
    <text x="32" y="5">{measures.length(@length)}</text>
  </g>
}

// The longest that fits of 1, 2, 5, 10, 20 and so on.
fn round_length(at_most: F64) -> Int {
  var power = 1
  while F64(10 * power) <= at_most { power *= 10 }

  ([5, 2].first_where(it => F64(it * power) <= at_most) else 1) * power
}

expect [1999.0, 2000.0, 9999.0, 1e4].map(it => round_length(it)) == [1000, 2000, 5000, 10_000]
