// The hill overhead, and whatever lives on it.
import ./light { Light }
import ./shapes { ramp, scatter }
import ../rules/calendar { Time, century }
import ../rules/hill { Land, land_at }

// How much of the hill each thing covers, from 0 to 1.
data Cover {
  heather: F64 = 0.0,
  birches: F64 = 0.0,
  oaks: F64 = 0.0,
  sheep: F64 = 0.0,
  houses: F64 = 0.0,
  walls: F64 = 0.0,
}

table cover_of(land: Land) -> Cover {
  :heath   => Cover { heather: 1.0, birches: 0.08 }
  :birches => Cover { heather: 0.3, birches: 1.0, oaks: 0.1 }
  :forest  => Cover { birches: 0.25, oaks: 1.0 }
  :pasture => Cover { oaks: 0.16, sheep: 1.0, houses: 0.12 }
  :village => Cover { birches: 0.15, oaks: 0.16, sheep: 0.45, houses: 0.5 }
  :town    => Cover { birches: 0.1, houses: 1.0 }
  :ruins   => Cover { heather: 0.5, birches: 0.15, walls: 1.0 }
}

// Over the first century of an age, the last age's cover gives way to its own.
fn share(time: Time, of: fn(Cover) -> F64) -> F64 {
  before = of(cover_of(land_at(max(0, time - century))))
  before + (of(cover_of(land_at(time))) - before) * F64(time % century) / F64(century)
}

data Spot { key index: Int, transform: Text }

// Each thing has a place of its own, and grows there when its turn comes. The golden ratio spreads
// the places evenly, however few of them are taken.
fn spots(count: F64, seed: Int, spread: F64) -> List<Spot> {
  List.filled_by(count.ceil().to_int_clamped(0, 100), index => {
    x = 400.0 + spread * ((F64(index + seed) * 0.618034).floor_mod(1.0) - 0.5)
    y = ground_at(x) + 4.0 + 9.0 * scatter(index + seed)
    size = ramp(count - F64(index), 0.0, 0.4) * (0.85 + 0.4 * scatter(index + seed + 7))
    Spot {
      index,
      transform: "translate({x.to_fixed(1)} {y.to_fixed(1)}) scale({size.to_fixed(2)})",
    }
  })
}

// These two describe the same parabola.
const ground = "M-200 262Q400 -26 1000 262V900H-200Z"
fn ground_at(x: F64) -> F64 { 118.0 + 0.0004 * (x - 400.0).powi(2) }

pub view Hillside(time: Time, light: Light, is_dry: Bool) {
  live oaks = 44.0 * share(time, it => it.oaks)
  live birches = 34.0 * share(time, it => it.birches)
  live walls = 9.0 * share(time, it => it.walls)
  live houses = 20.0 * share(time, it => it.houses)
  live heather = 46.0 * share(time, it => it.heather)
  live sheep = 14.0 * share(time, it => it.sheep)

  <g
    class="hillside"
    class.dry={is_dry}
    class.dim={light.night > 0.0}
    style.--autumn="{(100.0 * light.autumn).round()}%"
    style.--snow="{(90.0 * light.snow).round()}%"
    style.--daylight={1.0 - 0.6 * light.night}
  >
    for spot in spots(@oaks, 3, 800.0) { <Oak spot={spot}/> }
    <path class="turf" d={ground}/>
    for spot in spots(@birches, 100, 780.0) { <Birch spot={spot}/> }
    for spot in spots(@walls, 1, 560.0) {
      <path class="wall" d="M-13 0V-17l5 -7l3 6v5h4v6h6v-5h4v-4h4V0Z" transform={spot.transform}/>
    }
    for spot in spots(@houses, 1, 560.0).reversed() { <House spot={spot}/> }
    for spot in spots(@heather, 200, 800.0) {
      <path
        class="heather"
        d="M-9 1a4 4 0 0 1 4 -6a5 5 0 0 1 10 0a4 4 0 0 1 4 6Z"
        transform={spot.transform}
      />
    }
    for spot in spots(@sheep, 305, 740.0) { <Sheep spot={spot}/> }
  </g>
  <g fill="#ffd978" opacity={light.night}>
    for spot in spots(min(@houses, 10.0), 1, 560.0) {
      <path d={windows} transform={spot.transform}/>
    }
  </g>
  <Bedrock is_dry={is_dry}/>
}

view Oak(spot: Spot) {
  <g class="oak" transform={spot.transform}>
    <path class="trunk" d="M-2.5 0L-1.5 -34H1.5L2.5 0Z"/>
    if spot.index % 3 == 2 {
      <path class="needles" d="M0 -72L11 -49H6L16 -32H9L20 -16H-20L-9 -32H-16L-6 -49H-11Z"/>
    } else {
      <path
        class="leaves"
        class.pale={spot.index % 3 == 1}
        d="M-13 -22a12 12 0 0 1 -4 -23a17 17 0 0 1 34 0a12 12 0 0 1 -4 23Z"
      />
    }
  </g>
}

view Birch(spot: Spot) {
  <g class="birch" transform={spot.transform}>
    <ellipse class="leaves" cy="-29" rx="10" ry="17"/>
    <path class="bark" d="M0 0V-32M0 -18l5 -7M0 -23l-4 -6"/>
  </g>
}

const windows = "M-9 -12h4v5h-4ZM5 -12h4v5h-4Z"

// The later houses are the town's, which stand taller, behind the village's.
view House(spot: Spot) {
  live eaves = if spot.index == 16 { 58 } else if spot.index >= 10 { 32 } else { 17 }

  <g class="house" class.mint={spot.index % 4 == 0} transform={spot.transform}>
    <rect class="plaster" x="-13" y={-@eaves} width="26" height={@eaves}/>
    <path class="roof" d="M-16 {-@eaves}l16 {-9 - @eaves / 4}l7 5v-6h4v10L16 {-@eaves}Z"/>
    <path class="opening" d="{windows}M-2.5 0v-8a2.5 2.5 0 0 1 5 0v8Z"/>
    if @eaves > 17 {
      <path class="opening" d={windows} transform="translate(0 {17 - @eaves})"/>
    }
  </g>
}

view Sheep(spot: Spot) {
  <g class="sheep" transform="{spot.transform} translate(0 7)">
    <path d="M-3 0V-4M3 0V-4" stroke="#463a3d" stroke-width="1.3"/>
    <ellipse cy="-6" rx="6.5" ry="4" fill="#fffaf0"/>
    <circle cx={if spot.index % 2 == 0 { 6 } else { -6 }} cy="-6" r="2.2" fill="#463a3d"/>
  </g>
}

view Bedrock(is_dry: Bool) {
  <path d={ground} transform="translate(0 26)" fill="#5d4644"/>
  for layer in 0..9 {
    <path
      d={ground}
      transform="translate(0 {42 + layer * (17 + 2 * layer)})"
      fill="hsl({350 - 9 * layer} 12% {40 - 2 * layer - layer % 2 * 4}%)"
    />
  }
  <path
    class="seep"
    class.dry={is_dry}
    d="M352 150l14 14l-3 9l22 12l5 13l10 10M441 150l-9 12l2 9l-20 11l-3 13l-11 13M397 147l5 16l-6 14l4 31"
  />
}
