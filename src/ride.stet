// One ride, from the station and back: two trains, the player's brake and the chart.
part proofs/ride

import ./chart { Chart }
import ./course { SoundCourse }
import ./park { Coaster }
import ./reach { Passing, can_touch, happens_at, record_slaps }
import ./riders { Pair, Seat }
import ./train {
  Train, coasts_freely, front_seat, gains_only_on_chain, is_stalling, moves_forward,
  ticks_per_second, ticks_to_roll,
}

// A terminal doesn't say when a key is let go, so each press brakes for a set number of ticks. A
// full one bridges the gaps between the repeats of a key that's held.
pub table Press | ticks: Size {
  full          | 3
  light         | 1
}

// How long the player watches a stalled train before the ride ends.
const rocking_ticks = 12 * ticks_per_second

pub type Ride {
  pub readonly coaster: Coaster,
  pub readonly course: SoundCourse,
  pub readonly red: Train,
  pub readonly blue: Train,
  pub readonly chart: Chart = Chart.new(),
  pub readonly ticks: Size = 0,
  pub readonly brake_ticks_left: Size = 0,
  ticks_rocked: Size = 0,
}
  // Each train is on its own track.
  claim identical(@red.track, @course.red) and identical(@blue.track, @course.blue)
  // Nobody has slapped hands on a stretch that red's front seat hasn't got to yet.
  claim @red.is_stalled() or every slap in @chart.slaps {
    @course.stretches.get(slap.stretch) is some(stretch) and stretch.start <= front_seat(@red)
  }
  // Presses don't pile up.
  claim @brake_ticks_left <= 3
  // Blue never stalls, and only a stall cuts a ride short.
  claim not is_stalling(@blue)
  claim @ticks_rocked <= rocking_ticks and (@ticks_rocked == 0 or @red.is_stalled())
  // **A true souvenir.** Every ride ends, since the length of its tracks limits its ticks.
  claim @ticks + ticks_left(self) <= 40 * (@course.red.ties.size + @course.blue.ties.size + 1) + 300

// A ride is over after this many more ticks, at most.
pub spec fn ticks_left(ride: Ride) -> Int {
  ticks_to_roll(ride.red) + ticks_to_roll(ride.blue) + rocking_ticks - ride.ticks_rocked
}

pub fn Ride.new(coaster: Coaster) -> Ride {
  claim result.coaster == coaster and result.chart.slaps.is_empty()
  claim result.ticks == 0 and result.brake_ticks_left == 0 and not result.is_over()
  claim result.red.tie == 0 and result.blue.tie == 0 and result.ticks_rocked == 0

  course = coaster.course()
  Ride { coaster, red: Train.new(course.red, 0), blue: Train.new(course.blue, 0), course }
}

pub fn Ride.squeeze_brake(edit self, press: Press) {
  claim identical(self, Ride { ..old self, brake_ticks_left: @brake_ticks_left })

  // A full press brakes for 0.12 s. A light one brakes for 0.04 s, and changes nothing if the brake
  // is on already.
  claim @brake_ticks_left == match press {
    :full => 3
    :light if old @brake_ticks_left == 0 => 1
    :light => old @brake_ticks_left
  }

  // The gauges count on a press, so a later one mustn't take any of it back.
  claim @brake_ticks_left >= old @brake_ticks_left

  @brake_ticks_left = max(@brake_ticks_left, press.ticks)
}

pub fn Ride.is_braking(self) -> Bool {
  claim if result { @brake_ticks_left > 0 }

  @brake_ticks_left > 0 and @red.motion is :coasting
}

pub fn Ride.is_over(self) -> Bool {
  // No ride ends early. Both trains have gone the whole way, or red has rocked for 12 s.
  spec have_arrived =
    @red.tie + 1 == @course.red.ties.size and @blue.tie + 1 == @course.blue.ties.size
  claim if result {
    have_arrived or (@red.motion is :rocking(_) and @ticks_rocked == 12 * 25)
  }

  (@red.is_home() and @blue.is_home()) or @ticks_rocked >= rocking_ticks
}

// A lift's top is the moment when the second train gets there. The station isn't a lift.
pub fn Ride.is_at_top(self) -> Bool {
  @red.motion is :waiting and @blue.motion is :waiting and not @red.is_home()
}

pub fn Ride.score(self) -> Int {
  claim result == @chart.slaps.sum(slap => {
    if @coaster.seating().friends[slap.pair.blue] == slap.pair.red { 100 } else { 10 }
  })

  @chart.score(@coaster.seating())
}

pub fn Ride.friends_met(self) -> Size {
  spec friends = @coaster.seating().friends
  claim result == @chart.slaps.count(slap => friends[slap.pair.blue] == slap.pair.red)

  @chart.friends_met(@coaster.seating())
}

// Returns whether the rider in this red seat has reached their friend.
pub fn Ride.has_met_friend(self, red_seat: Seat) -> Bool {
  seating = @coaster.seating()
  @chart.slaps.any(slap => slap.pair.red == red_seat and seating.are_friends(slap.pair))
}

pub fn Ride.tick(edit self) {
  proved require not @is_over()
  claim @coaster == old @coaster and identical(@course, old @course) and @ticks == old @ticks + 1

  // **A true souvenir.** Each tick brings the ride closer to its end.
  claim terminates
  claim never panics
  claim 0 <= ticks_left(self) < ticks_left(old self)
  claim moves_forward(old @red, @red)

  // The 12 s of rocking are counted in real ticks, from the stall.
  claim @ticks_rocked == old @ticks_rocked + if @red.motion is :rocking(_) { 1 } else { 0 }

  // **Once** and **in reach.** The chart keeps what it had, and gains exactly the pairs that can
  // touch where the trains are now.
  claim (old @chart).slaps.is_prefix_of(@chart.slaps)
  claim every pair: Pair {
    is_touching = can_touch(@course.stretches, passing(@red), passing(@blue), pair)
    @chart.has(pair) == ((old @chart).has(pair) or is_touching)
  }

  // **A true souvenir.** Each new slap says where and when it happened.
  claim every at in (old @chart).slaps.size..@chart.slaps.size {
    slap = @chart.slaps[at]
    slap.tick == @ticks and happens_at(slap, @course.stretches, passing(@red), passing(@blue))
  }

  // Nobody scores on a lift.
  claim if @red.is_on_lift() or @blue.is_on_lift() { @chart.slaps == old @chart.slaps }

  // **No free speed,** for either train. And only red's brake takes any away.
  claim gains_only_on_chain(old @red, @red) and gains_only_on_chain(old @blue, @blue)
  claim coasts_freely(old @blue, @blue)
  claim if not (old self).is_braking() { coasts_freely(old @red, @red) }

  // A press wears off, and until it has, it slows a coasting train by more than drag would.
  claim @brake_ticks_left == max(old @brake_ticks_left - 1, 0)
  claim if old @brake_ticks_left > 0 and old @red.motion is :coasting and @red.motion is :coasting {
    after_drag = old @red.energy - (@red.tie - old @red.tie) * @red.track.drag
    (old @red).energy_of_motion() < 200 or @red.energy < after_drag
  }

  // A braked train coasts on at the speed that the brake left it.
  claim if (old self).is_braking() { coasts_freely((old @red).after_braking(), @red) }

  // The trains leave a lift together.
  claim if old @red.motion is :waiting and old @blue.motion is not :waiting {
    identical(@red, old @red)
  }

  claim if old @blue.motion is :waiting and old @red.motion is not :waiting {
    identical(@blue, old @blue)
  }

  // **An honest warning.** Only braking raises it, and nothing clears it.
  claim if not (old self).is_braking() { is_stalling(@red) == is_stalling(old @red) }
  claim if is_stalling(old @red) { is_stalling(@red) }

  if @is_braking() { @red.brake() }
  if @brake_ticks_left > 0 { @brake_ticks_left -= 1 }

  // The trains leave each lift together, so a mistake costs only the stretches before the next one.
  if @red.motion is :waiting and @blue.motion is :waiting {
    @red.release()
    @blue.release()
  }

  @red.roll()
  @blue.roll()
  @ticks += 1

  // A real swing takes six seconds, which is dull to watch, so a stalled train goes at double time.
  if @red.is_stalled() {
    @red.roll()
    @ticks_rocked += 1
  }

  record_slaps(edit @chart, @course.stretches, passing(@red), passing(@blue), @ticks)
}

// Returns a copy of the ride a tick later, or none if it's over.
pub fn Ride.after_tick(self) -> Ride? {
  if @is_over() { return none }

  var after = copy self
  after.tick()
  after
}

// Returns a copy of the ride with this press made, if there is one. No time passes.
pub fn Ride.after_press(self, press: Press?) -> Ride {
  var after = copy self
  if press is some(made) { after.squeeze_brake(made) }
  after
}

fn passing(mover: Train) -> Passing {
  claim result.tie == mover.tie and result.velocity == mover.velocity()

  Passing { tie: mover.tie, velocity: mover.velocity() }
}
