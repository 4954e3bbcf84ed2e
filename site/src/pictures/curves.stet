// The height of each tip against plain, unmagnified time. The curves touch at the meeting date.
import ../rules/bands { Band }
import ../rules/calendar { Time, year }
import ../rules/cave { Cave, Layer }
import ../rules/history { History }
import ../rules/stone { cave_height }

const untended = History {}.ending()

type Grip = loose | pressed(x: F64, y: F64) | dragging

// The chart is 100 units each way, so its units are also percentages.
pub view Curves(cave: Cave, ending: Cave, marked: Band?, on.pick: Time) {
  var grip = Grip.loose

  live longest = max(ending.time, untended.time)
  live tick = 2000 * year * @longest.ceil_div(12_000 * year)
  live span = @longest.round_up(@tick)

  fn pick(event: PointerEvent) {
    on.pick((event.x / event.width * F64(@span)).to_int_clamped(0, @span))
  }

  // A press is only a drag once it has gone mostly sideways, since a finger may be scrolling.
  fn follow(event: PointerEvent) {
    if @grip is :pressed(x, y) and (event.x - x).abs() > max(10.0, (event.y - y).abs()) {
      @grip = :dragging
    }

    if @grip == :dragging { pick(event) }
  }

  <section class="panel curves">
    <h2>
      "Meeting day "
      <small>"{calendar.day_name(ending.time)}, {calendar.year_name(ending.time)}"</small>
    </h2>
    <div
      class="plot"
      on.pointerdown={if event.button == 0 { @grip = :pressed(event.x, event.y) }}
      on.pointermove={follow(event)}
      on.pointerup={
        if @grip != :loose { pick(event) }
        @grip = :loose
      }
      on.pointercancel={@grip = :loose}
    >
      <svg
        viewBox="0 0 100 100"
        preserveAspectRatio="none"
        role="img"
        aria-label="Two curves that meet in {calendar.year_name(ending.time)}"
      >
        if ending.time != untended.time {
          <Pair class="untended" layers={untended.layers} span={@span}/>
        }
        <Pair class="forecast" layers={ending.layers} span={@span}/>
        <Pair class="past" layers={cave.layers} span={@span}/>
        if marked is some(band) {
          // It has an outline, so that even a millisecond shows as a line.
          (left, right) = (across(band.from, @span), across(band.until, @span))
          <path class="marked" d="M {left},0 {right},0 {right},100 {left},100 Z"/>
        }
        <line class="now" x1={across(cave.time, @span)} x2={across(cave.time, @span)} y2="100"/>
      </svg>
      <span
        class="meeting"
        style.left="{across(ending.time, @span)}%"
        style.top="{down(ending.stone.stalactite())}%"
      ></span>
      <span class="height top">"2 m"</span>
      <span class="height bottom">"0"</span>
      for index in 1..=@span / @tick {
        <span class="tick" style.left="{across(index * @tick, @span)}%">
          {(index * @tick / year).with_commas()}
        </span>
      }
      <span class="tick first">"years"</span>
    </div>
    <div class="legend">
      if ending.time != untended.time { <span class="key">"if left alone"</span> }
    </div>
  </section>
}

view Pair(layers: [Layer], span: Int, ...g) {
  live upper = "M 0,0" + layers.map(it => point(it.until, it.stone.stalactite(), span)).join("")
  live lower = "M 0,100"
    + layers.map(it => point(it.until, cave_height - it.stone.stalagmite(), span)).join("")

  <g ...>
    <path class="area above" d="{@upper} V0"/>
    <path class="area below" d="{@lower} V100"/>
    <path class="line above" d={@upper}/>
    <path class="line below" d={@lower}/>
  </g>
}

fn point(time: Time, depth: Int, span: Int) -> Text {
  " {across(time, span).round_to(2)},{down(depth).round_to(2)}"
}

fn across(time: Time, span: Int) -> F64 { 100.0 * F64(time) / F64(span) }
fn down(depth: Int) -> F64 { 100.0 * F64(depth) / F64(cave_height) }
