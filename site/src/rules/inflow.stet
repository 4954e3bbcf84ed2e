// The water that the hill lets through at one moment, in words.
import ./cave { Cave }

// This is one sentence, in two lines.
pub fn words_for(cave: Cave) -> (Text, Text) {
  under = "Under the {cave.land().title.lower_ascii()},"
  if cave.is_dry() {
    return ("{under} in this drought,", "no water reaches the cave.")
  }

  taker = if cave.stone.drops_owed > 0 { "your cup catches" } else { "the cave gets" }
  water = "{cave.drops_an_hour()} drops an hour and {cave.drop().milligrams_a_litre()} mg a litre."
  ("{under} {taker}", water)
}
