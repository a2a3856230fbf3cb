// The stall warning that the player sees.
part proofs/warning

import ./hands_off { after_ticks, leads_to, one_future }
import ./ride { Ride }
import ./train { is_stalling }

// A press can't be taken back, so this goes by the energy that's left once it has worn off.
pub fn is_on(current: Ride) -> Bool {
  claim terminates

  // **An honest warning.** With no more presses, the ride ends in a stall just when it's on.
  claim every end: Ride {
    if leads_to(current, end) and end.is_over() { result == (end.red.motion is :rocking(_)) }
  }

  var ahead = copy current
  while ahead.brake_ticks_left > 0 and not ahead.is_over() {
    decreases ahead.brake_ticks_left

    ahead.tick()
  }

  proof energy_decides(current, ahead)
  ahead.red.is_short_of_energy()
}
