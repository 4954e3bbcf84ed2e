// Both stones cut open, and enlarged until they fill a niche, with a close-up beside each.
import ./close_up { CloseUp, Glass }
import ./seams { seams_of }
import ../pictures/shapes { Point, half_width, outline }
import ../pictures/tiles { SlimBorder }
import ../rules/bands { Band }
import ../rules/stone { Stone }

const niche = "M54 18H182Q218 18 218 54V416Q218 452 182 452H54Q18 452 18 416V54Q18 18 54 18Z"
const axis = 118.0
const ceiling_y = 42.0
const floor_y = 428.0
const lens_x = 317.0

// The gap isn't to scale, since a young stone would leave no room for anything else.
const drawn_gap = 18.0

pub view Specimen(bands: [Band], chosen: Int?, on.choose: Int) {
  live stone = bands.last()?.after else Stone()
  live room = floor_y - ceiling_y - if @stone.has_met() { 0.0 } else { drawn_gap }

  <svg
    class="specimen"
    viewBox="0 0 410 470"
    role="img"
    aria-label="Both stones cut open, with the chosen band lit"
  >
    <Glass/>
    <clipPath id="niche"><path d={niche}/></clipPath>
    <g clip-path="url(#niche)">
      <path class="niche" d={niche} fill="url(#scales)"/>
      <path class="rock" d="M0 0H240V{ceiling_y}H0ZM0 470H240V{floor_y}H0Z"/>
    </g>
    <SlimBorder path={niche}/>
    if chosen is some(index) {
      for point in Point.all {
        length = @room * share(point.length_in(@stone), @stone.stalactite() + @stone.stalagmite())
        root = if point == :stalactite { ceiling_y } else { floor_y }
        <g
          class="cut {point.name}"
          transform="translate({axis} {root}) scale(1 {point.direction()})"
        >
          <CutStone
            point={point}
            length={length}
            bands={bands}
            chosen={index}
            on.choose={on.choose(value)}
          />
        </g>
        middle = (point.length_in(bands[index].before) + point.length_in(bands[index].after)) / 2
        spot_y = root + point.direction() * length * share(middle, point.length_in(@stone))
        lens_y = if point == :stalactite { 120.0 } else { 350.0 }
        <path
          class="beam"
          d="M{axis} {spot_y}L{lens_x} {lens_y - close_up.radius}v{2.0 * close_up.radius}Z"
        />
        <circle class="spot" cx={axis} cy={spot_y} r="6"/>
        <g transform="translate({lens_x} {lens_y})">
          <CloseUp point={point} bands={bands} chosen={index} on.choose={on.choose(value)}/>
        </g>
      }
    }
  </svg>
}

// There are bands before there's any stone, and then they all lie on the rock.
fn share(some_of: Int, whole: Int) -> F64 {
  if whole == 0 { 0.0 } else { F64(some_of) / F64(whole) }
}

// Every band is a smaller copy of one outline, so that playing doesn't work out hundreds afresh.
const model_length = 110.0
const stalactite_model = outline(:stalactite, model_length)
const stalagmite_model = outline(:stalagmite, model_length)

fn model_of(point: Point) -> Str {
  if point == :stalactite { stalactite_model } else { stalagmite_model }
}

fn foot_of(point: Point) -> F64 {
  if point == :stalactite { 74.0 } else { 88.0 }
}

// This turns the model into a stone of this length, and then scales that by `times`.
fn stretch(point: Point, length: F64, times: F64) -> Text {
  across = foot_of(point) / half_width(point, model_length, 0.0)
  "scale({across * times} {length / model_length * times})"
}

// It's rooted at the origin, with its tip at (0, length).
view CutStone(point: Point, length: F64, bands: [Band], chosen: Int, on.choose: Int) {
  live whole = point.length_in(bands[bands.size - 1].after)
  live inner = share(point.length_in(bands[chosen].before), @whole)
  live outer = share(point.length_in(bands[chosen].after), @whole)

  // The bands are sized against a length that seldom changes, so that playing only resizes the
  // group.
  live yardstick = 1 << F64(@whole + 1).log2().to_int_clamped()

  if @whole > 0 {
    <g transform={stretch(point, length, share(@yardstick, @whole))}>
      // The newest band is painted first, and each older one covers its middle.
      for index, band in reverse bands key index {
        if band.has_stone() {
          <path
            role="presentation"
            class="band land-{band.land.name}"
            class.odd={index % 2 == 0}
            class.lit={index == chosen}
            d={model_of(point)}
            transform="scale({share(point.length_in(band.after), @yardstick)})"
            on.click={on.choose(index)}
          />
        }
      }
    </g>
  }
  <Surface class="edge" point={point} length={length} reached={@inner}/>
  <Surface class="edge" point={point} length={length} reached={@outer}/>
  for index in seams_of(bands, chosen) {
    <Surface
      class="seam"
      class.dry={bands[index].is_dry}
      class.lit={index == chosen}
      point={point}
      length={length}
      reached={share(point.length_in(bands[index].after), @whole)}
      on.click={on.choose(index)}
    />
  }
}

// The stone's outline when it had reached this share of its length.
view Surface(point: Point, length: F64, reached: F64, ...path) {
  <path
    role="presentation"
    d={if reached == 0.0 { "M{-foot_of(point)} 0H{foot_of(point)}" } else { model_of(point) }}
    transform={if reached == 0.0 { "scale(1)" } else { stretch(point, length, reached) }}
    ...
  />
}
