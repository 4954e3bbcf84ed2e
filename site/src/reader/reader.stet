// The reader, which takes the place of the cave's picture.
import icons { Icon }
import ./card { Figures }
import ../pictures/tiles { Glazes }
import ../rules/strata { Stratum }
import ../visit

pub fn open() {
  visit.start_reading()
  Window.focus("reader")
  Window.scroll_into_view("reader")
}

pub fn toggle() {
  if visit.is_reading { visit.stop_reading() } else { open() }
}

pub view Reader() {
  <section id="reader" class="reader" aria-label="The stone, band by band" tabindex="-1">
    <svg class="wall" aria-hidden="true">
      <defs><Glazes/></defs>
      <rect width="100%" height="100%" fill="url(#mint-tiles)"/>
      <rect y="380" width="100%" height="100%" fill="url(#rose-tiles)"/>
      <rect class="frieze" x="-1%" y="360" width="102%" height="20" fill="url(#frieze)"/>
    </svg>
    <div class="lintel">
      <h2>"The stone, band by band"</h2>
      <button class="small" on.click={visit.stop_reading()}>
        <Icon name={icons.x}/>
        "Back to the cave"
      </button>
    </div>
    <div class="band-card">
      if visit.chosen is some(index) {
        <Card strata={visit.strata} index={index}/>
      } else {
        <h3 class="bare">"No stone yet."</h3>
      }
    </div>
  </section>
}

view Card(strata: [Stratum], index: Int) {
  <h3>{card.title_of(strata, index)}</h3>
  <Figures stratum={strata[index]}/>
}
