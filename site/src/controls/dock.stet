// The controls for time, which stay at the foot of the window.
import icons { Icon }
import ./reach { Reach }
import ./scrubber { Scrubber }
import ../rules/calendar { year }
import ../rules/measures
import ../visit

// A drag of this many notches is about the width of a finger.
const small_drag = 20

pub view Dock() {
  <section class="dock" aria-label="Time">
    <div class="bar">
      <PlayButton/>
      <Scrubber/>
    </div>
    <div class="bar lower">
      <Reach/>
      <p class="pace">
        "A small drag covers " <b>{measures.rough_span(small_drag * visit.step)}</b>
      </p>
      <YearForm/>
    </div>
  </section>
}

view PlayButton() {
  live label = if visit.is_playing {
    "Pause"
  } else if visit.cave.has_met() {
    "Play from the first drop"
  } else {
    "Play"
  }

  <button class="play plain" aria-label={@label} on.click={visit.play_or_pause()}>
    if visit.is_playing {
      <Icon name={icons.pause}/>
    } else if visit.cave.has_met() {
      <Icon name={icons.rotate_ccw}/>
    } else {
      <Icon name={icons.play}/>
    }
  </button>
}

type YearNumber = Int where it >= 1, "The first year is 1."

view YearForm() {
  var wanted: YearNumber? = none

  fn go() {
    number = @wanted else return
    visit.go_to(min(number - 1, calendar.year_of(visit.ending.time)) * year)
    @wanted = none
  }

  <form on.submit={go()}>
    <input
      aria-label="Go to year"
      placeholder="Go to year"
      inputmode="numeric"
      value={edit @wanted}
    />
    <button>"Go"</button>
  </form>
}
