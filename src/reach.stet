// When two riders can slap hands.
import ./chart { Chart, Slap }
import ./course { Stretch }
import ./riders { Pair, seat_count, seat_tie }

// Seats are alongside each other when they're at most this many ties apart.
pub const arm_reach = 6

// Hands miss if the trains' speeds differ by more than this, in millimeters per second.
pub const max_speed_difference = 1500

// Where the middle of a train is, and how fast it's going.
pub data Passing { tie: Size, velocity: Int }

// The rule, with its own numbers: seats are 3 m apart, a reach is 0.6 m, and speeds have to be
// within 1.5 m/s.
pub spec fn can_touch_on(stretch: Stretch, red: Passing, blue: Passing, pair: Pair) -> Bool {
  red_seat = red.tie + 75 - 30 * pair.red
  blue_seat = blue.tie + 75 - 30 * pair.blue
  -6 <= red_seat - blue_seat <= 6
    and -1500 <= red.velocity - blue.velocity <= 1500
    and stretch.start <= red_seat < stretch.end
    and stretch.start <= blue_seat < stretch.end
}

pub spec fn can_touch(stretches: [Stretch], red: Passing, blue: Passing, pair: Pair) -> Bool {
  any stretch in stretches { can_touch_on(stretch, red, blue, pair) }
}

// The slap's two riders can touch, on the stretch that it names.
pub spec fn happens_at(slap: Slap, stretches: [Stretch], red: Passing, blue: Passing) -> Bool {
  slap.stretch < stretches.size and can_touch_on(stretches[slap.stretch], red, blue, slap.pair)
}

pub fn are_speeds_close(difference: Int) -> Bool { difference.abs() <= max_speed_difference }

// Returns the stretch on which these two riders are touching, if they are.
fn touching_on(stretches: [Stretch], red: Passing, blue: Passing, pair: Pair) -> Size? {
  claim (result is not none) == can_touch(stretches, red, blue, pair)
  claim if result is some(at) {
    at < stretches.size and can_touch_on(stretches[at], red, blue, pair)
  }

  if not are_speeds_close(red.velocity - blue.velocity) { return none }
  alongside_on(stretches, red.tie, blue.tie, pair)
}

// Returns the stretch on which these two riders' seats are alongside, at any speeds, if they are.
pub fn alongside_on(stretches: [Stretch], red_tie: Size, blue_tie: Size, pair: Pair) -> Size? {
  red_seat = seat_tie(red_tie, pair.red)
  blue_seat = seat_tie(blue_tie, pair.blue)
  if (red_seat - blue_seat).abs() > arm_reach { return none }
  stretches.find_where(stretch => stretch.has(red_seat) and stretch.has(blue_seat))
}

// Puts each pair that's touching now on the chart.
pub fn record_slaps(
  edit chart: Chart,
  stretches: [Stretch],
  red: Passing,
  blue: Passing,
  tick: Size,
) {
  // **In reach.** The chart gains exactly the pairs that can touch.
  claim every pair: Pair {
    chart.has(pair) == ((old chart).has(pair) or can_touch(stretches, red, blue, pair))
  }

  // **Once.** What was on the chart stays as it was.
  claim (old chart).slaps.is_prefix_of(chart.slaps)

  // **A true souvenir.** Each new slap says where and when it happened.
  claim every at in (old chart).slaps.size..chart.slaps.size {
    chart.slaps[at].tick == tick and happens_at(chart.slaps[at], stretches, red, blue)
  }

  for red_seat in 0..seat_count {
    for blue_seat in 0..seat_count {
      invariant every pair: Pair {
        is_done = pair.red < red_seat or (pair.red == red_seat and pair.blue < blue_seat)
        chart.has(pair)
          == ((old chart).has(pair) or (is_done and can_touch(stretches, red, blue, pair)))
      }

      pair = Pair { red: red_seat, blue: blue_seat }
      if touching_on(stretches, red, blue, pair) is some(stretch) {
        chart.record(Slap { pair, stretch, tick })
      }
    }
  }
}
