// One coaster's track, as a row of evenly spaced ties.
//
// Energy is measured as a height, in millimeters: how high a train could climb with it if there
// were no drag. That keeps all of the physics in whole numbers.

// The distance from one tie to the next, in millimeters.
pub const tie_spacing = 100
pub const ties_per_meter = 1000 / tie_spacing

// Millimeters above the ground.
pub type Height = Int where 0 <= it <= 100_000

// The energy that a coasting train loses from one tie to the next.
pub type Drag = Int where 1 <= it <= 10

// A chain pulls trains at a steady speed, up a lift or into the station.
pub data Tie { height: Height, has_chain: Bool = false }

pub data Track { ties: List<Tie>, drag: Drag } where ties.size > 0

// Returns whether a train at this tie has to reach the next one on its own energy.
pub fn Track.is_free_after(self, tie: Size) -> Bool {
  tie + 1 < @ties.size and not @ties[tie + 1].has_chain
}

// A train that coasts from this tie reaches the next chain if it has more energy than this. That's
// the worst of the ties on the way, each counted as its height and the drag of getting there.
pub spec fn energy_to_beat(track: Track, tie: Int) -> Int {
  claim result >= 0
  decreases track.ties.size - tie

  if tie < 0 or tie + 1 >= track.ties.size or track.ties[tie + 1].has_chain { return 0 }
  track.drag + max(track.ties[tie + 1].height, energy_to_beat(track, tie + 1))
}

pub fn Track.energy_needed(self, from: Size) -> Int {
  claim result == energy_to_beat(self, from)

  var tie = from, lost = 0, worst = 0
  while @is_free_after(tie) {
    invariant energy_to_beat(self, from) == max(worst, lost + energy_to_beat(self, tie))

    tie += 1
    lost += @drag
    worst = max(worst, @ties[tie].height + lost)
  }

  worst
}

// A crest is the top of a climb that has no chain. Where the top is level it's the last tie, since
// drag leaves a train slowest there.
pub spec fn is_crest(track: Track, tie: Int) -> Bool {
  top = track.ties.get(tie) else return false
  if track.ties.get(tie + 1) is some(next) and not next.has_chain and next.height >= top.height {
    return false
  }

  any below in 0..tie {
    track.ties[below].height < top.height and every at in below + 1..=tie {
      track.ties[at].height == top.height and not track.ties[at].has_chain
    }
  }
}

// `to` is further along the track than `from`, and there's no chain on the way to it.
pub spec fn is_free_between(track: Track, from: Int, to: Int) -> Bool {
  0 <= from < to < track.ties.size and every at in from + 1..=to { not track.ties[at].has_chain }
}

// Returns the crests after this tie, and before the next chain.
pub fn Track.crests_after(self, from: Size) -> List<Size> {
  claim every tie: Size {
    result.has(tie) == (is_free_between(self, from, tie) and is_crest(self, tie))
  }

  var crests = List<Size>(), tie = from
  while @is_free_after(tie) {
    invariant every at: Size { crests.has(at) == (from < at <= tie and is_crest(self, at)) }

    tie += 1
    if @has_crest_at(tie) { crests.push(tie) }
  }

  crests
}

fn Track.has_crest_at(self, tie: Size) -> Bool {
  require tie < @ties.size
  claim result == is_crest(self, tie)

  top = @ties[tie].height
  if @is_free_after(tie) and @ties[tie + 1].height >= top { return false }

  // Go back over a level top, to see whether the track climbed to it.
  var below = tie
  while below > 0 and not @ties[below].has_chain and @ties[below].height == top { below -= 1 }

  @ties[below].height < top
}

test "a crest is where a climb ends, and not a ledge, the top of a lift or a hill beyond one" {
  lift = [Tie { height: 0, has_chain: true }, Tie { height: 9, has_chain: true }]
  hills = [9, 5, 5, 2, 4, 4, 6, 6, 3, 3, 1, 7].map(height => Tie { height })
  rails = Track { ties: lift[..] + hills + lift + hills, drag: 1 }
  expect [1, 8, 9, 12, 13].map(tie => rails.crests_after(tie)) == [[9, 13], [9, 13], [13], [13], []]
  expect rails.crests_after(15) == [23, 27]
}
