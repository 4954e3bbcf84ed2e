import ./calendar { second, year }
import ./cave { Act }
import ./history { Change, History }
import ./samples { in_year }

// The years in which the bands of the first four centuries begin.
fn first_years(acts: [(Int, Act)]) -> List<Int> {
  history = History { changes: acts.map(((number, act)) => in_year(number, act)) }
  bands_of(history.cave_at(4 * century).layers).map(it => calendar.year_of(it.from))
}

expect bands_of(History {}.cave_at(0).layers).is_empty()

test "centuries and settings divide bands, and a cupful doesn't" {
  expect first_years([]) == [1, 101, 201, 301]
  expect first_years([(50, :cup), (150, :air(400)), (201, :lime(400))]) == [1, 101, 150, 201, 301]
}

test "a setting that changes nothing divides nothing" {
  expect first_years([(150, :drip(300)), (50, :drip(300))]) == [1, 50, 101, 201, 301]
  expect first_years([(50, :drip(300)), (50, :drip(120))]) == [1, 101, 201, 301]
}

test "unbroken dry time is one band" {
  expect first_years([(50, :drought), (120, :drip(300)), (150, :drought)]) == [1, 50, 250, 301]
  expect first_years([(50, :drought), (151, :drought)]) == [1, 50, 150, 151, 251, 301]
  expect first_years([(1, :drought), (1, :drought)]) == [1, 201, 301]
}

// The dates are on or just after the quarters of a few centuries, and each slider has two settings,
// so that changes tie, droughts touch and settings repeat.
fn crowded_time(number: u8) -> Time {
  Int(number % 16) * 25 * year + [0, 0, 1, 40 * second][number / 64]
}

fn crowded(picks: [(u8, u8)]) -> History {
  acts = [Act.cup, :drought, :drip(120), :drip(30), :lime(320), :lime(500), :air(1250), :air(400)]
  History {
    changes: picks.map(((when, what)) => Change { at: crowded_time(when), act: acts[what % 8] }),
  }
}

// This goes by README.md's rule for where a band begins, and never looks at a cave's layers.
fn begins_at(history: History, time: Time) -> Bool {
  if time == 0 { return true }

  (before, now) = (history.cave_at(time - 1), history.cave_at(time))
  if before.is_dry() != now.is_dry() { return true }

  not now.is_dry() and (time % century == 0 or before.dials != now.dials)
}

fn figures(stone: Stone) -> List<Int> {
  [
    stone.stalactite(), stone.stalagmite(), stone.drops_fallen, stone.drops_borrowed,
    stone.ceiling, stone.floor, stone.washed, stone.arrived,
  ]
}

test "bands begin where they should, and have what the cave gained" (
  picks: List<(u8, u8)>,
  when: u8,
) {
  (history, shown) = (crowded(picks), 2 * crowded_time(when))
  cave = history.cave_at(shown)
  bands = bands_of(cave.layers)
  turns = List.filled_by(8, it => it * century)
    + history.changes.flat_map(it => [Int(it.at), history.cave_at(it.at).dry_until])
  starts = Set.of(turns.filter(it => it < shown and begins_at(history, it)))
  expect bands.size == starts.size and bands.all(it => starts.has(it.from))
  for index, band in bands {
    expect band.from < band.until and band.until == (bands.get(index + 1)?.from else shown)
    (start, end) = (history.cave_at(band.from), history.cave_at(band.until))
    expect (band.land, band.dials, band.is_dry) == (start.land(), start.dials, start.is_dry())
    expect figures(band.gain())
      == List.filled_by(8, it => figures(end.stone)[it] - figures(start.stone)[it])
  }

  expect figures(cave.stone) == List.filled_by(8, row => bands.sum(it => figures(it.gain())[row]))
}

test "a finished band never changes" (picks: List<(u8, u8)>, when: u8) {
  history = crowded(picks)
  bands = bands_of(history.cave_at(crowded_time(when)).layers)
  finished = max(0, bands.size - 1)
  expect bands[..finished] == bands_of(history.ending().layers)[..finished]
}
