// Why red's energy after a press says how the ride will end.
part of warning

proof fn energy_decides(now: Ride, ahead: Ride) {
  require leads_to(now, ahead) and (ahead.brake_ticks_left == 0 or ahead.is_over())
  claim every end: Ride {
    if leads_to(now, end) and end.is_over() { is_stalling(ahead.red) == end.red.is_stalled() }
  } by {
    if end.ticks <= ahead.ticks {
      one_future(now, end, ahead)
      fate_is_settled(end, ahead)
    } else {
      one_future(now, ahead, end)  // The ride goes through `ahead` on its way to the end.
      fate_is_settled(ahead, end)
    }
  }
}

// Once the brake can't act, red neither runs short of energy nor recovers.
proof fn fate_is_settled(now: Ride, later: Ride) {
  require leads_to(now, later) and (now.brake_ticks_left == 0 or now.is_over())
  claim is_stalling(later.red) == is_stalling(now.red)
  claim later.brake_ticks_left == 0 or later.is_over()
  decreases later.ticks

  if now.ticks < later.ticks and after_ticks(now, later.ticks - now.ticks - 1) is some(before) {
    fate_is_settled(now, before)
  }
}
