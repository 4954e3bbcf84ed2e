// The reader, which takes the place of the cave's picture.
import icons { Icon }
import ./card { Figures }
import ./reading
import ./specimen { Specimen }
import ../pictures/tiles { Glazes }
import ../rules/bands { Band }
import ../visit

pub fn open() {
  reading.start()
  Window.focus("reader")
  Window.scroll_into_view("reader")

  // If the window is too short for it all, the top matters most.
  Window.scroll_into_view("lintel")
}

pub fn toggle() {
  // The handler of the keys may change history, but not by way of this one.
  claim never uses Storage.set

  if reading.is_open { reading.stop() } else { open() }
}

pub view Reader() {
  // Only a choice writes these, so that playing says nothing. The count has the same words said
  // again.
  var announcement = ""
  var choices = 0

  fn choose(index: Int) {
    if not 0 <= index < reading.bands.size { return }

    reading.choose(index)
    @announcement = card.summary_of(reading.bands, index)
    @choices += 1
  }

  fn step(by: Int) { choose((reading.chosen else return) + by) }

  fn press(event: KeyEvent) {
    // With these, an arrow is the browser's Back or Forward.
    if event.alt or event.meta { return }

    match event.key {
      "ArrowLeft" => step(-1)
      "ArrowRight" => step(1)
      else => return
    }

    event.prevent_default()
  }

  <section
    id="reader"
    class="reader"
    aria-label="The stone, band by band"
    tabindex="-1"
    on.keydown={press(event)}
  >
    <svg class="wall" aria-hidden="true">
      <defs><Glazes/></defs>
      <rect width="100%" height="100%" fill="url(#mint-tiles)"/>
      <rect y="380" width="100%" height="100%" fill="url(#rose-tiles)"/>
      <rect class="frieze" x="-1%" y="360" width="102%" height="20" fill="url(#frieze)"/>
    </svg>
    <div id="lintel" class="lintel">
      <h2>"The stone, band by band"</h2>
      <button class="small" on.click={reading.stop()}>
        <Icon name={icons.x}/>
        "Back to the cave"
      </button>
    </div>
    <Specimen bands={reading.bands} chosen={reading.chosen} on.choose={choose(value)}/>
    <div class="band-card">
      if reading.chosen is some(index) {
        <Card bands={reading.bands} index={index} on.step={step(value)}/>
      } else {
        <h3 class="bare">"No stone yet."</h3>
      }
    </div>
    <p class="sr-only" role="status"><span key={@choices}>{@announcement}</span></p>
  </section>
}

view Card(bands: [Band], index: Int, on.step: Int) {
  <h3>{card.title_of(bands, index)}</h3>

  // A button that was really disabled would drop the focus, and the arrow keys with it.
  <div class="steps">
    <button class="small" aria-disabled={index == 0} on.click={on.step(-1)}>
      <Icon name={icons.chevron_left}/>
      "Older"
    </button>
    <button class="small" aria-disabled={index == bands.size - 1} on.click={on.step(1)}>
      "Newer"
      <Icon name={icons.chevron_right}/>
    </button>
  </div>
  <Figures band={bands[index]}/>
  <button class="small to-end" on.click={visit.go_to(bands[index].until)}>"Go to its end"</button>
}
