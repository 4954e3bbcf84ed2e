// What the page says about a visitor's changes.
import ./adjustment { Adjustment }
import ./calendar
import ./cave { Act }
import ./chemistry { Dials }
import ./history { Change, History }
import ./measures

pub fn title_of(act: Act) -> Text {
  match act {
    :drought => "A century of drought"
    :cup => "A borrowed cupful"
    :drip(drip) => "A drip of {drip} drops an hour"
    :lime(lime) => "Water with {lime} mg of lime a litre"
    :air(air) => "Air with {air.with_commas()} ppm of CO₂"
  }
}

// This is for the list, where a row is about its whole setting.
pub fn effect_of(change: Change, history: History) -> Text {
  words_for_delay(history.delay_from(change), change, history)
}

pub fn caption(adjustment: Adjustment, history: History) -> Text {
  change = adjustment.change()
  effect = words_for_delay(adjustment.delay_in(history), change, history)
  if change.act is :drought {
    cave = adjustment.undone_in(history).cave_at(change.at)
    if cave.is_dry() {
      return "Another century of drought, from {calendar.year_name(cave.dry_until)}. {effect}"
    }
  }

  when = if change.act is :cup { "in" } else { "from" }
  "{deed(adjustment, history)}, {when} {calendar.year_name(change.at)}. {effect}"
}

fn deed(adjustment: Adjustment, history: History) -> Text {
  change = adjustment.change()
  :run(run) = adjustment else return title_of(change.act)
  earlier: Int = match run.replaced() {
    some(:drip(drip)) => drip
    some(:lime(lime)) => lime
    some(:air(air)) => air
    else => return title_of(change.act)
  }

  // Once its row has gone, the slider follows an earlier year, which another tab may have changed.
  has_row = history.changes.has(change)
  act = if has_row { change.act } else { as_set_in(history.cave_at(change.at).dials, change.act) }
  "{title_of(act)} instead of {earlier.with_commas()}"
}

fn as_set_in(dials: Dials, act: Act) -> Act {
  match act {
    :drought | :cup => act
    :drip(_) => :drip(dials.drip)
    :lime(_) => :lime(dials.lime)
    :air(_) => :air(dials.air)
  }
}

fn words_for_delay(delay: Int, change: Change, history: History) -> Text {
  if delay > 0 { return "They must wait {measures.span(delay)} longer." }
  if delay < 0 { return "They meet {measures.span(-delay)} sooner." }
  if history.cave_at(change.at).has_met() { return "They have already met by then." }

  "It makes no difference to their wait."
}
