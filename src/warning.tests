import ./helpers { ridden, stalls_if_left_alone }
import ./park { Coaster }
import ./taps { Burst, presses_at, taps_of }

test "the warning foretells a stall at every tick of a press, and more presses never clear it" (
  coaster: Coaster,
  drawn: Burst,
) {
  set_time_limit(120s)

  // The taps go on for five minutes, which is longer than any ride.
  Burst { first_tick, interval, kinds, .. } = drawn.after_first_lift()
  taps = taps_of(kinds, first_tick, 5 * 60 * 25 / interval, interval)

  var current = ridden(coaster, [], stop_tick: first_tick), was_on = false
  while not current.is_over() and not current.red.is_stalled() {
    for press in presses_at(current.ticks, taps) {
      before = copy current
      current.squeeze_brake(press)

      // It comes on only with a press, and not with one that's a press too late.
      if is_on(current) and not was_on {
        expect not stalls_if_left_alone(before) and stalls_if_left_alone(current)
        was_on = true
      }
    }

    expect is_on(current) == was_on
    current.tick()
    expect is_on(current) == was_on and not (was_on and current.red.is_on_lift())
  }

  expect current.red.is_stalled() == was_on
}
