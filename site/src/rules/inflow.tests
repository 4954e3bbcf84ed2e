import ./calendar { century, hour }
import ./cave { Act }
import ./history { Change, History }

// These are a quarter of a century apart, so that they often fall just as an age or a drought ends.
fn moment(number: u16) -> Int { Int(number) % 400 * century / 4 }

test "the words give just what the next hour brings" (acts: List<(u16, Act)>, when: u16) {
  history = History { changes: acts.map(((number, act)) => Change { at: moment(number), act }) }
  (now, later) = (history.cave_at(moment(when)), history.cave_at(moment(when) + hour))
  if later.has_met() { return }

  (lead, water) = words_for(now)
  fell = later.stone.drops_fallen - now.stone.drops_fallen
  caught = later.stone.drops_borrowed - now.stone.drops_borrowed
  expect lead.ends_with("the cave gets") == (fell > 0)
  expect lead.ends_with("your cup catches") == (caught > 0)
  if later.stone == now.stone {
    expect water == "no water reaches the cave."
  } else {
    // A litre is 10,000 drops, and a milligram is a million nanograms.
    lime = F64((later.stone.arrived - now.stone.arrived) * 10_000 / (fell + caught)) / 1_000_000.0
    expect water == "{fell + caught} drops an hour and {lime} mg a litre."
  }
}
