import ./chart { Slap }
import ./helpers { ridden, tick_pressing }
import ./taps { Burst, Tap, full_taps, perfect_taps, too_many_taps }
import ./warning

test "good braking brings all six pairs of friends together, and gets home" {
  coaster = each(Coaster.all)
  finished = ridden(coaster, perfect_taps(coaster))
  expect finished.friends_met() == 6 and finished.red.is_home() and finished.blue.is_home()
}

test "doing nothing gets home, and brings no friends together" {
  finished = ridden(each(Coaster.all), [])
  expect finished.friends_met() == 0 and finished.red.is_home()
}

test "a full press brakes for three ticks and a light one for one, and they don't add up" {
  (first, second) = (each(Press.all), each(none, some(Press.full), some(Press.light)))
  var current = ridden(:little_dippers, [], stop_tick: 200)
  current.squeeze_brake(first)
  if second is some(press) { current.squeeze_brake(press) }
  for _ in 0..if first is :full or second is some(:full) { 3 } else { 1 } {
    expect current.is_braking()
    current.tick()
  }

  expect not current.is_braking()
}

test "three light taps in a row do what one full press does, from any tick of a ride" {
  set_time_limit(120s)
  var current = Ride.new(each(Coaster.all))
  taps = each(perfect_taps(current.coaster), too_many_taps())
  while not current.is_over() {
    var pressed = current.after_press(:full), tapped = copy current
    for _ in 0..3 {
      if pressed.is_over() { break }
      pressed.tick()
      tapped.squeeze_brake(:light)
      tapped.tick()
      expect tapped.red == pressed.red and tapped.chart == pressed.chart
    }

    expect tapped == pressed or (tapped.is_over() and pressed.is_over())
    tick_pressing(edit current, taps)
  }
}

test "the first train to the top of a lift waits for the other" {
  var current = Ride.new(each(Coaster.all)), releases = 0
  taps = each(List<Tap>(), full_taps(150, 8))
  while not current.is_over() {
    was_waiting = (current.red.motion is :waiting, current.blue.motion is :waiting)
    tick_pressing(edit current, taps)
    red_left = was_waiting.0 and current.red.motion is :coasting
    expect red_left == (was_waiting.1 and current.blue.motion is :coasting)
    if red_left { releases += 1 }
  }

  expect releases == if current.coaster is :camelback_twins { 2 } else { 3 }
}

test "too much braking leaves the train rocking back and forth, and ends the ride" {
  var current = Ride.new(each(Coaster.all)), directions = List<train.Direction>()
  while not current.is_over() {
    tick_pressing(edit current, too_many_taps())
    if current.red.motion is :rocking(direction) { directions.push(direction) }
  }

  expect directions.size == 12 * 25
  directions.dedup()
  expect directions.size >= 3
}

test "a train that only just stalls still rocks before the ride ends" {
  (coaster, taps) = each(
    (Coaster.little_dippers, full_taps(195, 42)),
    (Coaster.camelback_twins, full_taps(1644, 24)),
    (Coaster.midnight_gemini, full_taps(1188, 19)),
  )
  var current = Ride.new(coaster), has_swung_forward = false
  while not current.is_over() {
    tick_pressing(edit current, taps)
    if current.red.motion is :rocking(:forward) { has_swung_forward = true }
  }

  expect current.red.is_stalled() and has_swung_forward
}

test "braking at every tick that's safe gets home, in under five minutes" {
  var current = Ride.new(each(Coaster.all))
  press = each(Press.all)
  while not current.is_over() {
    pressed = current.after_press(press)
    if not warning.is_on(pressed) { current = pressed }
    current.tick()
  }

  expect current.red.is_home() and 2 * 60 < current.ticks / ticks_per_second < 5 * 60
}

// In meters per second, from the textbook's v² = 2gh. The game counts whole millimeters a second.
fn textbook_velocity(mover: Train) -> F64 {
  fall = F64(mover.energy - mover.track.ties[mover.tie].height) / 1000.0
  speed = ((2.0 * 9.81 * fall).sqrt() * 1000.0 + 0.000_001).floor() / 1000.0
  match mover.motion {
    :waiting => 0.0
    :rocking(:backward) => -speed
    :on_chain | :coasting | :rocking(:forward) => speed
  }
}

// SPEC.md's rule, worked out in meters, with none of the game's own code.
fn slaps_now(current: Ride) -> List<Slap> {
  var slaps = List<Slap>()
  faster_by = textbook_velocity(current.red) - textbook_velocity(current.blue)
  if faster_by.abs() > 1.5005 { return slaps }
  for red in 0..6 {
    for blue in 0..6 {
      red_place = F64(current.red.tie) / 10.0 + 3.0 * (2.5 - F64(red))
      blue_place = F64(current.blue.tie) / 10.0 + 3.0 * (2.5 - F64(blue))
      if (red_place - blue_place).abs() > 0.65 { continue }
      beside = current.course.stretches.find_where(stretch => {
        F64(stretch.start) / 10.0 - 0.05 < min(red_place, blue_place)
          and max(red_place, blue_place) < F64(stretch.end) / 10.0 - 0.05
      })

      if beside is some(stretch) {
        slaps.push(Slap { pair: Pair { red, blue }, stretch, tick: current.ticks })
      }
    }
  }

  slaps
}

test "any ride ends, stalls just if warned, and charts who touched, where and when" (
  coaster: Coaster,
  bursts: [Burst; 3],
) {
  set_time_limit(120s)

  // The key is held, so that many of the rides stall.
  taps = bursts.flat_map(burst => Burst { ..burst, interval: 1 }.taps())
  var current = Ride.new(coaster), touched = List<Slap>(), was_warned = false
  while not current.is_over() {
    expect current.ticks < 5 * 60 * ticks_per_second
    tick_pressing(edit current, taps)

    // The forecast stops at a stall, and so does its proof.
    expect not current.red.is_stalled() or slaps_now(current).is_empty()
    for slap in slaps_now(current) {
      if not touched.any(earlier => earlier.pair == slap.pair) { touched.push(slap) }
    }

    if current.ticks % 25 == 0 and warning.is_on(current) { was_warned = true }
  }

  expect current.chart.slaps == touched
  expect current.red.is_home() == not was_warned
}
