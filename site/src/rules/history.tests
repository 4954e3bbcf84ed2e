import ./calendar { century, second, year }
import ./measures
import ./samples { all_at, fastest, hundredths_in, in_year, slowest }

fn history_of(changes: [Change]) -> History {
  var history = History {}
  for change in changes { history.add(change) }

  history
}

// The heath lets 132 drops through in an hour, and each has 25,600 ng, of which 1,623 stay above.
test "the first century is laid down under heath" {
  cave = History {}.cave_at(century)
  drops = 132 * 24 * 365 * 100
  expect cave.stone.drops_fallen == drops and cave.stone.arrived == drops * 25_600
  expect (cave.stone.ceiling, cave.stone.floor) == (drops * 1623, drops * 6757)
  expect cave.layers.map(it => (it.until, it.land)) == [(century, :heath)]
}

// These figures come from a separate calculation, made outside this program.
test "left alone, they meet on a summer afternoon" {
  ending = History {}.ending()
  expect calendar.year_of(ending.time) == 8611 and calendar.day_name(ending.time) == "29 June"
  expect calendar.clock_face(ending.time) == "16:34:00"
  expect ending.stone.drops_fallen == 8_457_421_508
  expect ending.stone.ceiling == 23_238_054_811_200 and ending.stone.floor == 89_494_617_460_800
  expect ending.stone.washed == 172_049_763_184_000
}

test "nothing drips for the hundred years of a drought, and a second one follows on" {
  history = history_of([in_year(1051, :drought), in_year(1101, :drought)])
  before = history.cave_at(1050 * year).stone
  expect history.cave_at(1250 * year - 1).is_dry() and not history.cave_at(1250 * year).is_dry()
  expect history.cave_at(1250 * year).stone == before
  expect history.cave_at(1250 * year + 60 * second).stone.drops_fallen == before.drops_fallen + 1
}

// They meet under a village, so what's taken from another village is made up at the same pace.
test "under a village, a cup costs 2,500 drops' time and a drought just over a century" {
  (cup, drought) = (in_year(2000, :cup), in_year(2000, :drought))
  expect history_of([cup]).delay_from(cup) == 2500 * 30 * second
  expect history_of([cup, cup]).delay_from(cup) == 2500 * 30 * second

  // The last ten years of this delay fall under a town, where they take fifteen to make up.
  expect history_of([drought]).delay_from(drought) == 3_309_129_831_429
}

test "a slider holds until its next change, whichever was made first" {
  history = history_of([in_year(3000, :drip(60)), in_year(1000, :drip(200))])
  expect [500, 2000, 3500].map(it => history.cave_at(it * year).dials.drip) == [120, 200, 60]
}

test "moving a slider leaves one change, and moving it back leaves none" {
  var history = history_of([in_year(9, :air(400)), in_year(9, :lime(400)), in_year(9, :air(500))])
  expect history.changes == [in_year(9, :lime(400)), in_year(9, :air(500))]
  history.add(in_year(9, :air(1250)))
  expect history.changes == [in_year(9, :lime(400))]
}

test "of two acts at one moment, only the same slider's second setting replaces its first" {
  firsts = [Act.drought, :cup, :drip(400), :lime(400), :air(400)]
  seconds = [Act.drought, :cup, :drip(450), :lime(450), :air(450)]
  (one, other) = (each(0..5), each(0..5))
  changes: List<Change> = [in_year(9, firsts[one]), in_year(9, seconds[other])]
  expect history_of(changes).changes == changes[if one == other and one >= 2 { 1 } else { 0 }..]
}

test "a change that comes after the meeting does nothing" {
  expect history_of([in_year(50_000, :drought)]).ending() == History {}.ending()
}

test "they meet even at the sliders' extremes" {
  (soonest, latest) = (history_of(all_at(0, fastest)), history_of(all_at(0, slowest)))
  expect 20 * century < soonest.ending().time < latest.ending().time < 500 * century
}

// This spreads a generated number over 13,000 years, at no round date.
fn moment(number: u16) -> Time { Int(number) * 6_307_199_993 }

fn generated(acts: [(u16, Act)]) -> History {
  history_of(acts.map(((number, act)) => Change { at: moment(number), act }))
}

test "the forecast comes true, with exactly one last drop" (acts: List<(u16, Act)>) {
  history = generated(acts)
  ending = history.ending()
  just_before = history.cave_at(ending.time - 1)
  expect history.cave_at(ending.time) == ending and history.cave_at(ending.time + year) == ending
  expect not just_before.has_met()
  expect just_before.stone.drops_fallen == ending.stone.drops_fallen - 1
}

test "a finished layer never changes" (acts: List<(u16, Act)>, when: u16) {
  history = generated(acts)
  layers = history.cave_at(moment(when)).layers
  finished = max(0, layers.size - 1)
  expect layers[..finished] == history.ending().layers[..finished]
}

test "a cup or a drought always makes them wait longer" (acts: List<(u16, Act)>, when: u16) {
  var history = generated(acts)
  before = history.ending()
  change = Change { at: moment(when) % before.time, act: each(Act.cup, Act.drought) }
  history.add(change)
  expect history.delay_from(change) == history.ending().time - before.time
  expect history.delay_from(change) > 0
  history.take_back(change)
  expect history.ending() == before
}

// Each change is made shortly before the meeting as it then stands, so they tie, overlap, and come
// within milliseconds of the last drop.
test "a cup or a drought delays them, even among changes that crowd the last drops" (
  acts: List<(u8, Act)>,
) {
  var history = History {}
  for (number, act) in acts {
    meeting = history.ending().time
    change = Change { at: meeting - (1 << (Int(number) % 44)), act }
    history.add(change)
    expect history.ending().time > change.at
    if act is :cup | :drought { expect history.ending().time > meeting }
  }
}

// Each step is about a thousandth of the time so far, and `halvings` reaches back to every unit.
test "the printed ledger adds up, and only falls when its unit changes" (
  acts: List<(u16, Act)>,
  when: u16,
  halvings: u8,
) {
  history = generated(acts)
  start = moment(when) >> (halvings % 32)
  ledgers = List.filled_by(20, step => {
    lime = history.cave_at(start + step * (start / 1000 + 10 * second)).stone
    account = measures.round_ledger(lime).account()
    [account.ceiling, account.floor, account.washed, account.total]
  })

  for step in 1..ledgers.size {
    (before, after) = (ledgers[step - 1], ledgers[step])
    expect after[..3].sum(it => hundredths_in(it)) == hundredths_in(after[3])
    if before[3].cut(' ').1 != after[3].cut(' ').1 { continue }
    for row in 0..4 {
      expect hundredths_in(after[row]) >= hundredths_in(before[row])
    }
  }
}
