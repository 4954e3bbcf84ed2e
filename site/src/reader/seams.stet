// A seam is the line that the reader draws for a band without stone.
import ../rules/bands { Band }

// Bands without stone share a line unless there's stone between them. These are the places of
// those that the lines stand for, in the order to paint them, since two lines may be too close to
// tell apart.
pub fn seams_of(bands: [Band], chosen: Int) -> List<Int> {
  claim every seam in result { 0 <= seam < bands.size and not bands[seam].has_stone() }

  // No band without stone is left without a line.
  claim every index in 0..bands.size {
    bands[index].has_stone() or any seam in result { share_a_line(bands, seam, index) }
  }

  // A line stands for the chosen band, or else for its newest drought, or else for its newest.
  claim every seam in result {
    every other in 0..bands.size {
      if other != seam and share_a_line(bands, seam, other) { hides(bands, chosen, seam, other) }
    }
  }

  // By the same rule, a line is never painted over one that should hide it.
  claim every later in 0..result.size {
    every earlier in 0..later { hides(bands, chosen, result[later], result[earlier]) }
  }

  var seams = List<Int>()
  for index, band in bands {
    invariant every seam in seams { 0 <= seam < index and not bands[seam].has_stone() }
    invariant every later in 0..seams.size {
      every earlier in 0..later {
        seams[earlier] < seams[later] and not share_a_line(bands, seams[earlier], seams[later])
      }
    }

    invariant index == 0
      or bands[index - 1].has_stone()
      or (seams.size > 0 and share_a_line(bands, seams[seams.size - 1], index - 1))
    invariant every done in 0..index {
      bands[done].has_stone() or any seam in seams { share_a_line(bands, seam, done) }
    }

    invariant every seam in seams {
      every other in 0..index {
        if other != seam and share_a_line(bands, seam, other) { hides(bands, chosen, seam, other) }
      }
    }

    if band.has_stone() { continue }

    if index == 0 or bands[index - 1].has_stone() {
      seams.push(index)
    } else if rank_of(bands, chosen, index) >= rank_of(bands, chosen, seams[seams.size - 1]) {
      seams[seams.size - 1] = index
    }
  }

  seams.sorted_by(it => (rank_of(bands, chosen, it), it))
}

// These are in order, so each is painted over those before it.
type Rank = wet | dry | chosen

fn rank_of(bands: [Band], chosen: Int, index: Int) -> Int {
  rank: Rank = if index == chosen { :chosen } else if bands[index].is_dry { :dry } else { :wet }
  Int(rank)
}

spec fn share_a_line(bands: [Band], one: Int, other: Int) -> Bool {
  every index in min(one, other)..=max(one, other) { not bands[index].has_stone() }
}

spec fn hides(bands: [Band], chosen: Int, one: Int, other: Int) -> Bool {
  if one == chosen or other == chosen { return one == chosen }
  if bands[one].is_dry != bands[other].is_dry { return bands[one].is_dry }

  one > other
}
