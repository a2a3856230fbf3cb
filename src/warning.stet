// The stall warning that the player sees.
import ./hands_off { leads_to }
import ./ride { Ride }

pub fn is_on(current: Ride) -> Bool {
  // **An honest warning.** It's on just when red, with no more presses of the brake, will stall.
  claim result == any later: Ride { leads_to(current, later) and later.red.motion is :rocking(_) }

  current.red.has_stall_warning()
}
