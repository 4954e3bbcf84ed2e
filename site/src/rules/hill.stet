// The life of the hill. It depends on the date alone, and repeats every ten thousand years.
import ./calendar { Time, century }

// Both figures are percentages of what the sliders say. Trees drink some of the rain, but their
// soil sours the rest, so that it dissolves more lime on its way down.
pub table Land | title: Str   | water: Int | lime: Int {
  heath        | "Heath"      | 110        | 80
  birches      | "Birch wood" | 90         | 110
  forest       | "Old forest" | 80         | 130
  pasture      | "Pasture"    | 120        | 95
  village      | "Village"    | 100        | 100
  town         | "Town"       | 70         | 85
  ruins        | "Ruins"      | 105        | 90
}

data Age { land: Land, centuries: Size }

fn age(land: Land, centuries: Size) -> Age { Age { land, centuries } }

const ages: List<Age> = [
  age(:heath, 3), age(:birches, 4), age(:forest, 8), age(:pasture, 3), age(:village, 5),
  age(:ruins, 3), age(:birches, 4), age(:forest, 9), age(:pasture, 3), age(:village, 5),
  age(:town, 6), age(:ruins, 4), age(:heath, 4), age(:birches, 5), age(:forest, 10),
  age(:pasture, 3), age(:village, 8), age(:town, 7), age(:ruins, 6),
]

const land_by_century: List<Land> = ages.flat_map(it => List.filled(it.centuries, it.land))

pub fn land_at(time: Time) -> Land {
  claim result == land_in(time / century)

  land_by_century[time / century % land_by_century.size]
}

// The land only changes when the century does.
pub spec fn land_in(centuries: Int) -> Land {
  opaque

  land_by_century[centuries.floor_mod(100)]
}

expect land_by_century.size == 100
expect land_at(3 * century - 1) == :heath and land_at(3 * century) == :birches
expect land_at(99 * century) == :ruins and land_at(100 * century) == :heath
