// Generated rides for the tests in this folder, and what really happens after each look at their
// dashboards. None of this may use the forecast, which it's there to check.
import random
import ../chart { Chart }
import ../course { Stretch }
import ../helpers { ridden }
import ../park { Coaster }
import ../ride { Press, Ride }
import ../riders { Pair, seat_count }
import ../taps { full_taps, perfect_taps }
import ./readout { Readout, readout_of }

// The dashboard at one tick, and what really happens afterward with the brake left alone.
pub data Look {
  shown: Readout,
  now: Ride,
  // The position of the stretch that the heading names.
  stretch: Int,
  // The ride at each later tick, until red is past that stretch.
  later: [Ride],
}

pub fn Look.final_chart(self) -> Chart { @later[@later.size - 1].chart }

// The friends who haven't met yet, from the front of the red train.
pub fn Look.unmet_friends(self) -> List<Pair> {
  friends = @now.coaster.seating().friends
  pairs = List.filled_by(seat_count, blue => Pair { red: friends[blue], blue })
  pairs.filter(pair => not @now.chart.has(pair)).sorted_by(pair => pair.red)
}

// The difference in speed that the gauge should read, worked out with none of the forecast's code.
pub fn Look.faster_by(self) -> Int? {
  Stretch { start, end } = @now.course.stretches[@stretch]
  unmet = @unmet_friends()
  var differences = List<Int>()
  for state in @later {
    are_friends_alongside = unmet.any(pair => {
      red = state.red.tie + 75 - 30 * pair.red
      blue = state.blue.tie + 75 - 30 * pair.blue
      (red - blue).abs() <= 6 and start <= red < end and start <= blue < end
    })

    if are_friends_alongside {
      differences.push(state.red.velocity() - state.blue.velocity())
    }
  }

  if not differences.is_empty() { return differences.min_by(difference => difference.abs()) }

  // Otherwise it's the difference when the trains are first on the stretch together.
  together = try ([@now] + @later).first_where(state => {
    start <= state.red.tie < end and start <= state.blue.tie < end
  })

  together.red.velocity() - together.blue.velocity()
}

// How long it really is until red's front seat gets to the stretch.
pub fn Look.ticks_to_stretch(self) -> Int {
  start = @now.course.stretches[@stretch].start
  if @now.red.tie + 75 >= start { 0 } else { 1 + @later.count(at => at.red.tie + 75 < start) }
}

// Looks at the dashboard from now until red is past the next stretch: once a second on the way, and
// at every tick once its front is nearly there.
pub fn look_ahead(take current: Ride, check: fn(Look)) {
  stretch = current.course.stretches.find_where(next => current.red.tie - 75 < next.end) else return
  Stretch { start: first_tie, end } = current.course.stretches[stretch]

  var states = List<Ride>()
  while not current.is_over() and current.red.tie - 75 < end {
    states.push(current)
    current.tick()
  }

  states.push(current)
  for index, now in states[..states.size - 1] {
    if index % 25 != 0 and now.red.tie < first_tie - 100 { continue }
    shown = readout_of(now)
    later = states[index + 1..]

    // The gauges may be missing only if a lift or a stall comes first, and then nobody misses out.
    is_lift_first = not now.red.is_on_lift() and later.any(state => state.red.is_on_lift())
    has_gauges = not is_lift_first and not current.red.is_stalled()
    expect shown.line(:heading).contains("Stretch {stretch + 1} of") == has_gauges
    if has_gauges {
      check(Look { shown, now, stretch, later })
    } else if not is_lift_first {
      expect current.chart.slaps == now.chart.slaps
    }
  }
}

// A burst of taps near one of a perfect ride's, where friends only just meet or only just miss.
pub data Attempt {
  coaster: Coaster,
  near_press: u8,
  shift: Shift,
  count: FewTaps,
  has_ridden_well_so_far: Bool,
}

pub type Shift = Int where -30 <= it <= 30
pub type FewTaps = Int where 0 <= it <= 10

pub fn Attempt.for_each_look(self, check: fn(Look)) {
  perfect = perfect_taps(@coaster)
  start = perfect[Int(@near_press) % perfect.size].tick + @shift
  earlier = perfect.filter(tap => @has_ridden_well_so_far and tap.tick < start)
  look_ahead(
    ridden(@coaster, earlier + full_taps(start, @count), stop_tick: start + 5 * @count),
    check,
  )
}

// Bursts of taps anywhere in a ride, stopped at any tick, even in the middle of a press.
pub fn any_ride(coaster: Coaster, seed: u64) -> Ride {
  var rng = random.new(seed)
  stop_tick = rng.below(2400)
  var taps = perfect_taps(coaster).filter(_ => rng.below(4) > 0)
  if rng.below(2) == 0 { taps.clear() }
  for _ in 0..rng.below(5) { taps += full_taps(stop_tick - rng.below(400), rng.below(16)) }

  var current = ridden(coaster, taps, stop_tick)
  if rng.below(2) == 0 { current.squeeze_brake(Press.all[rng.below(2)]) }
  current
}
