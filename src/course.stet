// The two tracks of a twin coaster, and the stretches where they run side by side.
//
// Both tracks have the same ties, so a tie's number is a place on either one. The player rides red.
import ./riders { seat_tie }
import ./track { Height, Tie, Track, ties_per_meter }
import ./train { are_lifts_high_enough, max_ties_per_tick }

// The red track is the smoother one, so red has speed to give away all through a ride.
const red_drag = 1
const blue_drag = 2

// A stretch falls by this many millimeters. That's steeper than drag, so nobody stalls on one.
const stretch_fall = 1000

// The ties from the middle of a train to its first seat, or its last.
const half_train = seat_tie(0, 0)

// A piece of a layout. It's `length` meters long, and ends at the heights `red` and `blue`, also in
// meters.
pub type Section =
  | lift(length: Size, red: Size, blue: Size)
  | hills(length: Size, red: Size, blue: Size)
  | side_by_side(length: Size)
  | station(length: Size)

// The ties from `start` up to, but not including, `end`.
pub data Stretch { start: Size, end: Size }

pub fn Stretch.has(self, tie: Int) -> Bool { @start <= tie < @end }

pub data Course { red: Frozen<Track>, blue: Frozen<Track>, stretches: List<Stretch> }

// A layout that has all that the rules of a ride rely on.
pub type SoundCourse = Course where it.is_sound()

pub fn Course.is_sound(self) -> Bool {
  // If blue stalled, red would wait for it at the next lift forever.
  are_lifts_high_enough(@red)
    and are_lifts_high_enough(@blue)
    and @stretches.all(stretch => is_clear_of_chains(stretch, @red))
    and @stretches.all(stretch => is_clear_of_chains(stretch, @blue))
    and are_far_apart(@stretches)
}

// The stretches are in order, and a train has left each one a tick before it comes to the next.
fn are_far_apart(stretches: [Stretch]) -> Bool {
  every at, later in stretches {
    stretches[..at].all(stretch => stretch.end + 2 * half_train + max_ties_per_tick <= later.start)
  }
}

// A train that has any seat on the stretch is neither on a chain nor at the end of its track.
fn is_clear_of_chains(stretch: Stretch, rails: Track) -> Bool {
  half_train <= stretch.start < stretch.end
    and stretch.end + half_train < rails.ties.size
    and every tie in stretch.start - half_train..stretch.end + half_train {
      not rails.ties[tie].has_chain
    }
}

// Lays both tracks, from a platform at ground level.
pub fn Course.new(sections: [Section]) -> Course {
  var red: List<Tie> = [Tie { height: 0, has_chain: true }]
  var blue = copy red, stretches = List<Stretch>()
  for section in sections {
    start = red.size
    lay(edit red, section, (meters, _) => meters)
    lay(edit blue, section, (_, meters) => meters)
    if section is :side_by_side(_) { stretches.push(Stretch { start, end: red.size }) }
  }

  Course {
    red: Frozen.of(Track { ties: red, drag: red_drag }),
    blue: Frozen.of(Track { ties: blue, drag: blue_drag }),
    stretches,
  }
}

// Adds a section to one track. `choose` picks that track's height from red's and blue's.
fn lay(edit ties: List<Tie>, section: Section, choose: fn(Size, Size) -> Size) {
  from = ties[ties.size - 1].height
  (length, to, has_chain) = match section {
    :lift(meters, red, blue) => (meters, choose(red, blue) * 1000, true)
    :hills(meters, red, blue) => (meters, choose(red, blue) * 1000, false)
    :side_by_side(meters) => (meters, from - stretch_fall, false)
    :station(meters) => (meters, from, true)
  }

  count = length * ties_per_meter
  for done in 1..=count {
    rise = if section is :side_by_side(_) {
      (to - from) * done / count
    } else {
      eased(to - from, done, count)
    }

    ties.push(Tie { height: Height(from + rise), has_chain })
  }
}

// How much of a rise has been made after `done` of `count` ties, on a curve that starts and ends
// level.
fn eased(rise: Int, done: Int, count: Int) -> Int {
  rise * done * done * (3 * count - 2 * done) / count.pow(3)
}

test "each track follows its own heights, and a stretch is found where it was laid" {
  course = Course.new([:lift(10, 8, 6), :hills(20, 3, 3), :side_by_side(5), :station(1)])
  heights = [0, 50, 100, 300, 350, 360].map(tie => {
    (course.red.ties[tie].height, course.blue.ties[tie].height)
  })

  expect heights == [(0, 0), (4000, 3000), (8000, 6000), (3000, 3000), (2000, 2000), (2000, 2000)]
  expect [100, 101, 350, 351].map(tie => course.red.ties[tie].has_chain)
    == [true, false, false, true]
  expect course.stretches == [Stretch { start: 301, end: 351 }]
}

test "a stretch that's within half a train of a chain isn't sound" {
  (before, after) = (each(7, 8), each(7, 8))
  course = Course.new([
    :lift(10, 8, 8),
    :hills(before, 7, 7),
    :side_by_side(5),
    :hills(after, 5, 5),
    :station(1),
  ])
  expect course.is_sound() == (before == 8 and after == 8)
}

test "a hill that either train can't coast over isn't sound" {
  (red, blue) = (each(10, 11), each(10, 11))
  course = Course.new([:lift(10, 8, 8), :hills(10, red, blue), :station(1)])
  expect course.is_sound() == (red == 10 and blue == 10)
}

test "stretches that a train could pass between in one tick aren't sound" {
  between = each(16, 17)
  course = Course.new([
    :lift(10, 8, 8),
    :hills(10, 7, 7),
    :side_by_side(5),
    :hills(between, 5, 5),
    :side_by_side(5),
    :hills(10, 3, 3),
    :station(1),
  ])
  expect course.is_sound() == (between == 17)
}
