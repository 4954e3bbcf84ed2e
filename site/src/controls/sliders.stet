// The three sliders. Each shows the setting at this moment, and changes it from this moment on.
import ./range { Range }
import ../playing
import ../rules/calendar
import ../rules/inflow
import ../visit

pub view Sliders() {
  live dials = visit.cave.dials
  live is_over = visit.cave.has_met()
  live words = inflow.words_for(visit.cave)

  // Time stops as a slider is taken hold of, so that a whole drag is one change.
  <section class="panel sliders" on.pointerdown={playing.pause()}>
    <h2>
      "Tend the cave "
      <small>
        if @is_over {
          "by going back in time"
        } else {
          "from {calendar.year_name(visit.cave.time)} on"
        }
      </small>
    </h2>
    <Slider name="Drip" reading="{@dials.drip} drops an hour">
      <Range
        aria-label="Drip"
        min={30}
        max="600"
        step="10"
        disabled={@is_over}
        setting={@dials.drip}
        on.slide={visit.reach_in(:drip(value))}
      />
    </Slider>
    <Slider name="Lime" reading="{@dials.lime} mg a litre">
      <Range
        aria-label="Lime in the water"
        min={220}
        max="500"
        step="5"
        disabled={@is_over}
        setting={@dials.lime}
        on.slide={visit.reach_in(:lime(value))}
      />
    </Slider>
    <Slider name="Cave air" reading="{@dials.air.with_commas()} ppm CO₂">
      <Range
        aria-label="Cave air"
        min={400}
        max="3000"
        step="50"
        disabled={@is_over}
        setting={@dials.air}
        on.slide={visit.reach_in(:air(value))}
      />
    </Slider>
    <p class="inflow">"{@words.0} " <b>{@words.1}</b></p>
  </section>
}

view Slider(name: Str, reading: Str, children: view()) {
  <div class="slider">
    <b>{name}</b>
    children()
    <span class="reading">{reading}</span>
  </div>
}
