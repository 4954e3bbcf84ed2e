// The timeline: a slider laid over a ruler whose marks spread out as the meeting nears.
import ./range { Range }
import ../playing
import ../rules/calendar { Time, century, day, hour, minute, second, year }
import ../rules/cave { Layer }
import ../rules/measures
import ../rules/timeline { Stage, Timeline, last_notch }
import ../visit

// This is in pixels. The style sheet takes it from here, for the needle and for the slider's unseen
// thumb. The tests and test/needle_ring.py have their own, and check that it agrees.
const needle_width = 20.0

pub view Scrubber() {
  live notch: Int = visit.timeline.notch_at(visit.cave.time)
  live to_go = measures.span(visit.ending.time - visit.cave.time)

  <div class="scrubber">
    <div class="track" style.--needle-width="{needle_width}px">
      <Ruler timeline={visit.timeline} layers={visit.ending.layers}/>
      for index, change in visit.history.changes key index {
        if change.at < visit.ending.time {
          <span
            class="pin"
            class.drought={change.act is :drought}
            class.cup={change.act is :cup}
            style.left="{percent_along(change.at)}%"
          ></span>
        }
      }
      <div class="future" style.left="{percent_along(visit.cave.time)}%"></div>
      <Range
        aria-label="Timeline"
        aria-valuetext="{calendar.year_name(visit.cave.time)}, with {@to_go} to go"
        min={0}
        max={last_notch}
        setting={@notch}
        on.pointerdown={playing.pause()}
        on.slide={visit.go_to(visit.timeline.time_at(value))}
        thumb_width={needle_width}
        on.back_to_start={visit.go_to(0)}
      />
    </div>
    <div class="stages">
      for stage in Stage.all { <StageButton stage={stage}/> }
    </div>
  </div>
}

fn percent_along(time: Time) -> F64 { 100.0 * F64(visit.timeline.notch_at(time)) / F64(last_notch) }

view StageButton(stage: Stage) {
  live start = visit.timeline.start_of(stage)

  <button
    class="plain"
    style.left="{percent_along(@start)}%"
    aria-current={visit.timeline.stage_at(visit.cave.time) == stage}
    on.click={visit.go_to(@start)}
  >
    {visit.timeline.title_of(stage)}
  </button>
}

view Ruler(timeline: Timeline, layers: [Layer]) {
  <svg viewBox="0 0 {last_notch} 30" preserveAspectRatio="none" aria-hidden="true">
    // Each layer is painted to the far end, and the next one covers the rest of it.
    for index, layer in layers key index {
      from = timeline.notch_at(layers.get(index - 1)?.until else 0)
      <rect
        class="age land-{layer.land.name}"
        x={from}
        y="22"
        width={last_notch - from}
        height="8"
      />
    }
    <path class="ticks" d={ticks(timeline)}/>
  </svg>
}

const tick_units = [
  10 * century,
  century,
  10 * year,
  year,
  30 * day,
  5 * day,
  day,
  6 * hour,
  hour,
  10 * minute,
  minute,
  10 * second,
  second,
  second / 10,
]

// Each tick is the smallest unit before the next that leaves room between them, and the more room
// it has, the taller it is. So the ruler swells in waves, one for each unit.
fn ticks(timeline: Timeline) -> Text {
  var path = "", time: Int = timeline.meeting
  while time >= 0 {
    step = timeline.step_at(time)
    unit = tick_units.last_where(it => it >= 3 * step) else tick_units[0]
    path.add("M{timeline.notch_at(time)} 22v{-min(18, 4 + unit / step / 2)}")
    time -= unit
  }

  path
}
