import ./helpers { record_until, ridden, tick_pressing }
import ./taps { Tap, full_taps, perfect_taps, presses_at }

type Step = tap(Press) | wait(Ticks) | brake_hard | near_top(Early) | back
type Steps = List<Step> where it.size <= 24
type Ticks = Int where 1 <= it <= 900
type Early = Int where -1 <= it <= 3

// The ticks at which the second train gets to the top of a lift, found by when both then set off.
fn tops(coaster: Coaster, taps: [Tap]) -> List<Int> {
  var current = Ride.new(coaster), found = List<Int>()
  while not current.is_over() {
    was_held = current.blue.motion is :waiting
    tick_pressing(edit current, taps)
    if was_held and current.blue.motion is :coasting { found.push(current.ticks - 1) }
  }

  found
}

expect tops(:little_dippers, perfect_taps(:little_dippers)) == [144, 826, 1542]

test "however often it goes back, it's one unbroken ride with the presses that are left" (
  coaster: Coaster,
  steps: Steps,
) {
  set_time_limit(120s)
  var current = Recording.new(coaster), left = List<Tap>()
  for step in steps {
    if step is not :back { current.carry_on() }
    now = current.ride.ticks
    var stop_tick: Int = now
    match step {
      :tap(press) => if not current.ride.is_over() {
        current.brake(press)
        left.push(Tap { tick: now, press })
      }
      :wait(ticks) => stop_tick += ticks
      :brake_hard => {
        left += full_taps(now, 60)
        stop_tick += 300
        record_until(edit current, full_taps(now, 60), stop_tick)
      }
      :near_top(early) => if tops(coaster, left).first_where(top => top - early > now)
          is some(top) {
        stop_tick = top - early
      }
      :back => {
        current.go_back()
        if tops(coaster, left).last_where(top => top < now) is some(top) {
          left.retain(tap => tap.tick < top)
          stop_tick = top
        }
      }
    }

    record_until(edit current, [], stop_tick)
    var unbroken = ridden(coaster, left, stop_tick)
    if not unbroken.is_over() {
      for press in presses_at(stop_tick, left) { unbroken.squeeze_brake(press) }
    }

    expect current.ride == unbroken
  }
}

test "after going back, a tap counts only once the player has carried on" {
  var current = Recording.new(:camelback_twins)
  record_until(edit current, full_taps(0, 60), stop_tick: 300)
  current.go_back()
  current.brake(:full)
  expect current.ride.brake_ticks_left == 0 and not current.presses.has(144)

  current.carry_on()
  current.brake(:full)
  expect current.ride.brake_ticks_left == 3 and current.presses.has(144)
}

test "both kinds of press in one tick are kept as a full one, in either order" {
  var current = Recording.new(:little_dippers)
  record_until(edit current, [], stop_tick: 220)
  for press in each([Press.full, :light], [Press.light, :full]) { current.brake(press) }
  expect current.ride.brake_ticks_left == 3 and current.presses.values() == [:full]
}
