// The title, and the moment in words.
import ./rules/calendar
import ./rules/cave { Cave }
import ./rules/measures
import ./rules/timeline { Timeline }

pub view Masthead(cave: Cave, timeline: Timeline) {
  <header>
    <div>
      <h1>"The Last Drop " <em>"Between Them"</em></h1>
      <p>
        "Two points of stone grow toward each other, by "
        <a href="#small-print">"simplified chemistry"</a>
        ". Press play, or drag the timeline."
      </p>
    </div>
    <dl>
      <div class="now">
        <dt>{finer_date(cave, timeline)}</dt>
        <dd>{calendar.year_name(cave.time)}</dd>
      </div>
      <div class="wait">
        if cave.has_met() {
          <dt>"They have met, after"</dt>
          <dd>{measures.counted(cave.stone.drops_fallen, "drop")}</dd>
        } else {
          <dt>"They meet in"</dt>
          <dd>{measures.span(timeline.meeting - cave.time)}</dd>
        }
      </div>
    </dl>
  </header>
}

// The day and the hour only appear once time is slow enough to read them.
fn finer_date(cave: Cave, timeline: Timeline) -> Text {
  match timeline.stage_at(cave.time) {
    :centuries | :years => "{cave.land().title} overhead"
    :days => calendar.day_name(cave.time)
    :hours | :last_drop => "{calendar.day_name(cave.time)}, {calendar.clock_face(cave.time)}"
  }
}
