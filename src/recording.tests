import ./helpers { presses, ridden }

type Step = tap | wait(Ticks) | brake_hard | near_top(Early) | back
type Steps = List<Step> where it.size <= 24
type Ticks = Int where 1 <= it <= 900
type Early = Int where -1 <= it <= 3

// The ticks at which the second train gets to the top of a lift, found by when both then set off.
fn tops(coaster: Coaster, press_ticks: [Int]) -> List<Int> {
  var current = Ride.new(coaster), found = List<Int>()
  while not current.is_over() {
    was_held = current.blue.motion is :waiting
    helpers.tick_pressing(edit current, press_ticks)
    if was_held and current.blue.motion is :coasting { found.push(current.ticks - 1) }
  }

  found
}

expect tops(:little_dippers, helpers.perfect_presses(:little_dippers)) == [144, 826, 1542]

test "however often it goes back, it's one unbroken ride with the presses that are left" (
  coaster: Coaster,
  steps: Steps,
) {
  set_time_limit(120s)
  var current = Recording.new(coaster), left = List<Int>()
  for step in steps {
    if step is not :back { current.carry_on() }
    now = current.ride.ticks
    var stop_tick: Int = now
    match step {
      :tap => if not current.ride.is_over() {
        current.brake()
        left.push(now)
      }
      :wait(ticks) => stop_tick += ticks
      :brake_hard => {
        left += presses(now, 60)
        stop_tick += 300
      }
      :near_top(early) => if tops(coaster, left).first_where(top => top - early > now)
          is some(top) {
        stop_tick = top - early
      }
      :back => {
        current.go_back()
        if tops(coaster, left).last_where(top => top < now) is some(top) {
          left.retain(tick => tick < top)
          stop_tick = top
        }
      }
    }

    helpers.record_until(edit current, left, stop_tick)
    var unbroken = ridden(coaster, left, stop_tick)
    if left.has(unbroken.ticks) and not unbroken.is_over() { unbroken.squeeze_brake(:full) }
    expect current.ride == unbroken
  }
}

test "after going back, a tap counts only once the player has carried on" {
  var current = Recording.new(:camelback_twins)
  helpers.record_until(edit current, presses(0, 60), stop_tick: 300)
  current.go_back()
  current.brake()
  expect current.ride.brake_ticks_left == 0 and not current.presses.has(144)

  current.carry_on()
  current.brake()
  expect current.ride.brake_ticks_left == 3 and current.presses.has(144)
}
