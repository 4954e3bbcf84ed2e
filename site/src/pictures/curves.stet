// The height of each tip against plain, unmagnified time. The curves touch at the meeting date.
import ../rules/calendar { Time, year }
import ../rules/cave { Band, Cave }
import ../rules/history { History }
import ../rules/stone { cave_height }

const untended = History {}.ending()

// The chart is 100 units each way, so its units are also percentages.
pub view Curves(cave: Cave, ending: Cave, on.pick: Time) {
  var is_dragging = false

  live longest = max(ending.time, untended.time)
  live tick = 2000 * year * @longest.ceil_div(12_000 * year)
  live span = @longest.round_up(@tick)

  fn pick(event: PointerEvent) {
    on.pick((event.x / event.width * F64(@span)).to_int_clamped(0, @span))
  }

  <section class="panel curves">
    <h2>
      "Meeting day "
      <small>"{calendar.day_name(ending.time)}, {calendar.year_name(ending.time)}"</small>
    </h2>
    <div
      class="plot"
      on.pointerdown={
        @is_dragging = event.button == 0
        if @is_dragging and not event.touch { pick(event) }
      }
      on.pointermove={if @is_dragging { pick(event) }}
      on.pointerup={@is_dragging = false}
      on.pointercancel={@is_dragging = false}
    >
      <svg
        viewBox="0 0 100 100"
        preserveAspectRatio="none"
        role="img"
        aria-label="Two curves that meet in {calendar.year_name(ending.time)}"
      >
        if ending.time != untended.time {
          <Pair class="untended" bands={untended.bands} span={@span}/>
        }
        <Pair class="forecast" bands={ending.bands} span={@span}/>
        <Pair class="past" bands={cave.bands} span={@span}/>
        <line class="now" x1={across(cave.time, @span)} x2={across(cave.time, @span)} y2="100"/>
      </svg>
      <span
        class="meeting"
        style.left="{across(ending.time, @span)}%"
        style.top="{down(ending.stone.stalactite())}%"
      ></span>
      <span class="height top">"2 m"</span>
      <span class="height bottom">"0"</span>
      for index in 1..=@span / @tick {
        <span class="tick" style.left="{across(index * @tick, @span)}%">
          {(index * @tick / year).with_commas()}
        </span>
      }
      <span class="tick first">"years"</span>
      if ending.time != untended.time { <span class="key">"if left alone"</span> }
    </div>
  </section>
}

view Pair(bands: [Band], span: Int, ...g) {
  live upper = "M 0,0" + bands.map(it => point(it.until, it.stalactite, span)).join("")
  live lower =
    "M 0,100" + bands.map(it => point(it.until, cave_height - it.stalagmite, span)).join("")

  <g ...>
    <path class="area above" d="{@upper} V0"/>
    <path class="area below" d="{@lower} V100"/>
    <path class="line above" d={@upper}/>
    <path class="line below" d={@lower}/>
  </g>
}

fn point(time: Time, depth: Int, span: Int) -> Text {
  " {across(time, span).round_to(2)},{down(depth).round_to(2)}"
}

fn across(time: Time, span: Int) -> F64 { 100.0 * F64(time) / F64(span) }
fn down(depth: Int) -> F64 { 100.0 * F64(depth) / F64(cave_height) }
