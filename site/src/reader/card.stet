// What the reader says about one band.
import ../rules/bands { Band }
import ../rules/calendar { year_name }
import ../rules/chemistry
import ../rules/measures

pub fn title_of(bands: [Band], index: Int) -> Text {
  "Band {(index + 1).with_commas()} of {bands.size.with_commas()}"
}

fn years_of(band: Band) -> Text {
  (first, last) = (year_name(band.from), year_name(band.until - 1))
  if first == last { first } else { "{first} to {last}" }
}

const drought = "Drought. No stone grew."

// The heart of the card, for a screen reader to say.
pub fn summary_of(bands: [Band], index: Int) -> Text {
  (band, gain) = (bands[index], bands[index].gain())
  heading = "{title_of(bands, index)}. {years_of(band)}."
  if band.is_dry { return "{heading} {drought}" }

  (above, below) = (measures.length(gain.stalactite()), measures.length(gain.stalagmite()))
  "{heading} {band.land.title}. {above} on the stalactite and {below} on the stalagmite."
}

pub view Figures(band: Band) {
  <p class="years">{years_of(band)}</p>
  <p class="lasted">{measures.span(band.until - band.from)}</p>
  if band.is_dry { <p class="drought">{drought}</p> } else { <Growth band={band}/> }
}

view Growth(band: Band) {
  live gain = band.gain()
  live lime = measures.round_ledger(@gain).account()
  live drip = chemistry.drops_an_hour(band.dials, band.land)
  live drop = chemistry.drop_under(band.dials, band.land)

  <div class="growth">
    <dl class="setting">
      <Figure name="Hill" class="hill land-{band.land.name}">{band.land.title}</Figure>
      <Figure name="Drip">"{@drip} drops an hour"</Figure>
      <Figure name="Lime">"{@drop.milligrams_a_litre()} mg a litre"</Figure>
      <Figure name="Air">"{band.dials.air.with_commas()} ppm CO₂"</Figure>
    </dl>
    <dl class="grown">
      <Figure name="Stalactite" class="above">{measures.length(@gain.stalactite())}</Figure>
      <Figure name="Stalagmite" class="below">{measures.length(@gain.stalagmite())}</Figure>
      <Figure name="Fell">{measures.counted(@gain.drops_fallen, "drop")}</Figure>
      if @gain.drops_borrowed > 0 {
        <Figure name="Borrowed">{measures.counted(@gain.drops_borrowed, "drop")}</Figure>
      }
    </dl>
    <dl class="lime" aria-label="Its lime">
      <Figure name="On the ceiling" class="above">{@lime.ceiling}</Figure>
      <Figure name="On the floor" class="below">{@lime.floor}</Figure>
      <Figure name="Washed away" class="away">{@lime.washed}</Figure>
      <Figure name="Came in">{@lime.total}</Figure>
    </dl>
  </div>
}

view Figure(name: Str, children: view(), ...div) {<div ...><dt>{name}</dt><dd>children()</dd></div>}
