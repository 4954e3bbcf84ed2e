// What the reader says about one stratum.
import ../rules/calendar { year_name }
import ../rules/chemistry
import ../rules/measures
import ../rules/strata { Stratum }

pub fn title_of(strata: [Stratum], index: Int) -> Text {
  "Band {(index + 1).with_commas()} of {strata.size.with_commas()}"
}

fn years_of(stratum: Stratum) -> Text {
  (first, last) = (year_name(stratum.from), year_name(stratum.until - 1))
  if first == last { first } else { "{first} to {last}" }
}

const drought = "Drought. No stone grew."

// The heart of the card, for a screen reader to say.
pub fn summary_of(strata: [Stratum], index: Int) -> Text {
  (stratum, gain) = (strata[index], strata[index].gain())
  heading = "{title_of(strata, index)}. {years_of(stratum)}."
  if stratum.is_dry { return "{heading} {drought}" }

  (above, below) = (measures.length(gain.stalactite()), measures.length(gain.stalagmite()))
  "{heading} {stratum.land.title}. {above} on the stalactite and {below} on the stalagmite."
}

pub view Figures(stratum: Stratum) {
  <p class="years">{years_of(stratum)}</p>
  <p class="lasted">{measures.span(stratum.until - stratum.from)}</p>
  if stratum.is_dry { <p class="drought">{drought}</p> } else { <Growth stratum={stratum}/> }
}

view Growth(stratum: Stratum) {
  live gain = stratum.gain()
  live lime = measures.round_ledger(@gain).account()
  live drip = chemistry.drops_an_hour(stratum.dials, stratum.land)
  live drop = chemistry.drop_under(stratum.dials, stratum.land)

  <div class="growth">
    <dl class="setting">
      <Figure name="Hill" class="hill land-{stratum.land.name}">{stratum.land.title}</Figure>
      <Figure name="Drip">"{@drip} drops an hour"</Figure>
      <Figure name="Lime">"{@drop.milligrams_a_litre()} mg a litre"</Figure>
      <Figure name="Air">"{stratum.dials.air.with_commas()} ppm CO₂"</Figure>
    </dl>
    <dl class="grown">
      <Figure name="Stalactite" class="above">{measures.length(@gain.stalactite())}</Figure>
      <Figure name="Stalagmite" class="below">{measures.length(@gain.stalagmite())}</Figure>
      <Figure name="Fell">{measures.counted(@gain.drops_fallen, "drop")}</Figure>
      if @gain.drops_borrowed > 0 {
        <Figure name="Borrowed">{measures.counted(@gain.drops_borrowed, "drop")}</Figure>
      }
    </dl>
    <dl class="lime" aria-label="Its lime">
      <Figure name="On the ceiling" class="above">{@lime.ceiling}</Figure>
      <Figure name="On the floor" class="below">{@lime.floor}</Figure>
      <Figure name="Washed away" class="away">{@lime.washed}</Figure>
      <Figure name="Came in">{@lime.total}</Figure>
    </dl>
  </div>
}

view Figure(name: Str, children: view(), ...div) {<div ...><dt>{name}</dt><dd>children()</dd></div>}
