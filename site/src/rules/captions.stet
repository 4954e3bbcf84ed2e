// What the page says about a visitor's changes.
import ./calendar
import ./cave { Act }
import ./history { Change, History }
import ./measures

pub fn title_of(act: Act) -> Text {
  match act {
    :drought => "A century of drought"
    :cup => "A borrowed cupful"
    :drip(drip) => "A drip of {drip} drops an hour"
    :lime(lime) => "Water with {lime} mg of lime a litre"
    :air(air) => "Air with {air.with_commas()} ppm of CO₂"
  }
}

pub fn effect_of(change: Change, history: History) -> Text {
  delay = history.delay_from(change)
  if delay > 0 { return "They must wait {measures.span(delay)} longer." }
  if delay < 0 { return "They meet {measures.span(-delay)} sooner." }
  if history.cave_at(change.at).has_met() { return "They have already met by then." }

  "It makes no difference to their wait."
}

pub fn caption(change: Change, history: History) -> Text {
  when = if change.act is :cup { "in" } else { "from" }
  "{title_of(change.act)}, {when} {calendar.year_name(change.at)}. {effect_of(change, history)}"
}
