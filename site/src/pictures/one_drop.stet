// One drop, enlarged, with each grain of its lime colored by where that will end up.
import ./shapes { teardrop }
import ../rules/calendar { Time }
import ../rules/cave { Cave }
import ../rules/droplet { Droplet, shares_of }
import ../rules/measures

const nanograms_a_grain = 500

pub view OneDrop(cave: Cave, droplet: Droplet, end_of_drought: Time) {
  live shares = shares_of(cave, droplet)
  live figures = measures.round_drop(@shares.0, @shares.1, @shares.2).account()

  <section class="panel one-drop">
    <h2>
      match droplet {
        :dry => "No drop " <small>"until {calendar.year_name(end_of_drought)}"</small>
        :ended => "The last drop " <small>"carried {@figures.total} of lime"</small>
        else => "One drop " <small>"carries {@figures.total} of lime"</small>
      }
    </h2>
    <svg
      viewBox="0 0 320 200"
      role="img"
      aria-label="It leaves {@figures.ceiling} above and {@figures.floor} below, and {@figures.washed} is carried off."
    >
      <Crusts above={@shares.0} below={@shares.1}/>
      <g transform={placement(droplet)}>
        <path class="water" class.dry={droplet == :dry} d={teardrop}/>
        <Grains shares={@shares}/>
      </g>
      <Figure class="above" y={26} amount={@figures.ceiling} place="stays above"/>
      <Figure
        class="away"
        y={98}
        amount={@figures.washed}
        place={if droplet == :in_cup { "leaves in your cup" } else { "washes away" }}
      />
      <Figure class="below" y={170} amount={@figures.floor} place="settles below"/>
    </svg>
  </section>
}

fn placement(droplet: Droplet) -> Text {
  (radius, drop_by) = match droplet {
    :swelling(ripeness) => (39.0 * ripeness.sqrt(), 0.0)
    :falling(fallen) => (39.0, 20.0 * fallen)
    :ended => (39.0, 20.0)
    else => (39.0, 6.0)
  }

  "translate(84 {33.0 + 1.9 * radius + drop_by}) scale({radius})"
}

// Each tip wears a crust, as thick as what this drop leaves there.
view Crusts(above: Int, below: Int) {
  <clipPath id="tips"><rect width="320" height="200"/></clipPath>
  <g clip-path="url(#tips)">
    <path class="above" d={upper_tip}/>
    <path class="old-stone upper" d={upper_tip} transform="translate(0 {F64(-above) / 1000.0})"/>
    <path class="below" d={lower_tip}/>
    <path class="old-stone lower" d={lower_tip} transform="translate(0 {F64(below) / 1000.0})"/>
  </g>
}

const upper_tip = "M54 0C62 20 72 35 84 35S106 20 114 0Z"
const lower_tip = "M16 200C28 176 54 166 84 166S140 176 152 200Z"

view Grains(shares: (Int, Int, Int)) {
  live count = (shares.0 + shares.1 + shares.2) / nanograms_a_grain
  live split = measures.apportion(shares, @count)

  for index, (x, y) in sunflower(@count) key index {
    <circle
      class={
        if index < @split.0 {
          "grain above"
        } else if index < @count - @split.1 {
          "grain away"
        } else {
          "grain below"
        }
      }
      cx={x}
      cy={y}
      r="0.062"
    />
  }
}

// Points that fill a disc evenly, from top to bottom.
fn sunflower(count: Int) -> List<(F64, F64)> {
  seeds = List.filled_by(count, index => {
    (radius, angle) = (0.88 * ((F64(index) + 0.5) / F64(count)).sqrt(), F64(index) * 2.39996)
    (radius * angle.cos(), radius * angle.sin())
  })

  seeds.sorted_by(it => it.1)
}

view Figure(y: Int, amount: Str, place: Str, ...g) {
  <g transform="translate(196 {y})" ...>
    <path class="leader" d="M-62 0H-10"/>
    <text class="amount" y="5">{amount}</text>
    <text class="place" y="23">{place}</text>
  </g>
}
