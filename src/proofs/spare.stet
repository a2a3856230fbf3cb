// Why red's energy after a press says what it will have at a crest.
part of spare

proof fn comes_true(now: Ride, ahead: Ride, tie: Size, energy: Int) {
  require now.red.motion is :coasting and is_free_between(now.red.track, now.red.tie, tie)
  require leads_to(now, ahead) and is_short_until(now, ahead, tie)
  require not ahead.is_braking() or ahead.red.tie >= tie
  require if ahead.red.motion is :coasting { energy == after_drag(ahead.red, tie) }
  claim will_have(now, tie, energy)

  only_goes_on(now, ahead)
  prove every later: Ride {
    if gets_to(now, later, tie) and later.red.motion is :coasting {
      identical(later.course, now.course) and energy == after_drag(later.red, tie)
    }
  } by {
    only_goes_on(now, later)
    one_future(now, ahead, later)
    if ahead.ticks < later.ticks and after_ticks(now, later.ticks - now.ticks - 1) is some(before) {
      prove leads_to(now, before) and before.red.tie < tie
      one_future(now, ahead, before)
      only_goes_on(ahead, before)
      still_coasts(now, ahead, tie)
      loses_only_drag(ahead, before, tie)
    }
  }
}

// Short of the next chain, only a stall stops red from coasting.
proof fn still_coasts(now: Ride, later: Ride, tie: Size) {
  require now.red.motion is :coasting and is_free_between(now.red.track, now.red.tie, tie)
  require leads_to(now, later) and later.red.tie < tie and not later.red.is_stalled()
  claim later.red.motion is :coasting
  decreases later.ticks

  only_goes_on(now, later)
  if now.ticks < later.ticks and after_ticks(now, later.ticks - now.ticks - 1) is some(before) {
    only_goes_on(now, before)
    still_coasts(now, before, tie)
  }
}

// Once a press has worn off, red is on course for the same energy at every tick.
proof fn loses_only_drag(now: Ride, later: Ride, tie: Size) {
  require now.red.motion is :coasting and is_free_between(now.red.track, now.red.tie, tie)
  require leads_to(now, later) and now.brake_ticks_left == 0
  require later.red.tie < tie and not later.red.is_stalled()
  claim later.red.motion is :coasting and later.brake_ticks_left == 0
  claim after_drag(later.red, tie) == after_drag(now.red, tie)
  decreases later.ticks

  only_goes_on(now, later)
  still_coasts(now, later, tie)
  if now.ticks < later.ticks and after_ticks(now, later.ticks - now.ticks - 1) is some(before) {
    loses_only_drag(now, before, tie)
  }
}
