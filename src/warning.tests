import ./helpers { ridden, stalls_if_left_alone }
import ./park { Coaster }
import ./ride { Press }

// A press every `interval` ticks, from `start` to the end of the ride. The `kinds` take turns.
data Tapping { coaster: Coaster, start: RideTick, interval: Interval, kinds: [Press; 3] }
type RideTick = Int where 150 <= it <= 2600
type Interval = Int where 1 <= it <= 8

test "the warning foretells a stall at every tick of a press, and more presses never clear it" (
  tapping: Tapping,
) {
  set_time_limit(120s)
  var current = ridden(tapping.coaster, [], stop_tick: tapping.start), was_on = false
  while not current.is_over() and not current.red.is_stalled() {
    if current.ticks % tapping.interval == 0 {
      before = copy current
      current.squeeze_brake(tapping.kinds[current.ticks / tapping.interval % 3])

      // It comes on only with a press, and not with one that's a press too late.
      if is_on(current) and not was_on {
        expect not stalls_if_left_alone(before) and stalls_if_left_alone(current)
        was_on = true
      }
    }

    expect is_on(current) == was_on
    current.tick()
    expect is_on(current) == was_on and not (was_on and current.red.is_on_lift())
  }

  expect current.red.is_stalled() == was_on
}
