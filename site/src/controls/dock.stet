// The controls for time, which stay at the foot of the window.
import icons { Icon }
import ./reach { Reach }
import ./scrubber { Scrubber }
import ../playing
import ../rules/calendar { year }
import ../rules/measures
import ../visit

// A drag of this many notches is about the width of a finger.
const small_drag = 20

pub view Dock() {
  <section class="dock" aria-label="Time">
    <div class="bar">
      <PlayButton/>
      <Scrubber/>
    </div>
    <div class="bar lower">
      <Reach/>
      <p class="pace">
        "A small drag covers " <b>{measures.rough_span(small_drag * visit.step)}</b>
      </p>
      <YearForm/>
    </div>
  </section>
  <div id="dock-foot"></div>
}

view PlayButton() {
  live label = if playing.is_on {
    "Pause"
  } else if visit.cave.has_met() {
    "Play from the first drop"
  } else {
    "Play"
  }

  <button class="play plain" aria-label={@label} on.click={playing.toggle()}>
    if playing.is_on {
      <Icon name={icons.pause}/>
    } else if visit.cave.has_met() {
      <Icon name={icons.rotate_ccw}/>
    } else {
      <Icon name={icons.play}/>
    }
  </button>
}

view YearForm() {
  var wanted = ""

  fn go() {
    // The page writes its years with commas, so it has to read them that way too.
    number = @wanted.replace(",", "").to_int() else return
    if number < 1 { return }
    visit.go_to(min(number - 1, calendar.year_of(visit.ending.time)) * year)
    @wanted = ""
  }

  // In a narrow window, this hangs out of sight until the page is scrolled to the dock's own place.
  <form on.submit={go()} on.focusin={Window.scroll_into_view("dock-foot")}>
    <input
      aria-label="Go to year"
      placeholder="Go to year"
      inputmode="numeric"
      pattern="[1-9][0-9,]*"
      title="A year from 1 on, such as 2500"
      maxlength="15"
      value={edit @wanted}
    />
    <button>"Go"</button>
  </form>
}
