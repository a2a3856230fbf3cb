// The energy "to spare" that the player sees.
import ./hands_off { leads_to }
import ./ride { Ride }
import ./track { is_crest, is_free_between }
import ./train { Train }

spec fn is_crest_ahead(red: Train, tie: Size) -> Bool {
  is_free_between(red.track, red.tie, tie) and is_crest(red.track, tie)
}

// With the brake left alone, `later` is the first tick at which red has got to this tie.
spec fn gets_to(now: Ride, later: Ride, tie: Size) -> Bool {
  leads_to(now, later) and later.red.tie >= tie and is_short_until(now, later, tie)
}

spec fn is_short_until(now: Ride, later: Ride, tie: Size) -> Bool {
  every sooner: Ride {
    if leads_to(now, sooner) and sooner.ticks < later.ticks { sooner.red.tie < tie }
  }
}

// Red will have this much energy of motion as it coasts over this tie. That tick may end a few ties
// further on, so their drag is added back.
spec fn will_have(now: Ride, tie: Size, energy: Int) -> Bool {
  rails = now.red.track
  tie < rails.ties.size and every later: Ride {
    if gets_to(now, later, tie) and later.red.motion is :coasting {
      energy == later.red.energy + (later.red.tie - tie) * rails.drag - rails.ties[tie].height
    }
  }
}

// Returns the least energy of motion that red will have at a crest before the next chain, or none
// if there's no such crest.
pub fn at_tightest_crest(current: Ride) -> Int? {
  require current.red.motion is :coasting
  claim (result is none) == every tie: Size { not is_crest_ahead(current.red, tie) }

  // **An honest reserve.** Left alone, red has just this much at one crest, and no less at any.
  claim if result is some(least) {
    any tie: Size {
      is_crest_ahead(current.red, tie) and will_have(current, tie, least)
    }
  }

  claim every tie: Size {
    if is_crest_ahead(current.red, tie) {
      result is some(least)
        and any energy: Int { least <= energy and will_have(current, tie, energy) }
    }
  }

  current.red.spare_energy()
}
