// The energy "to spare" that the player sees.
part proofs/spare

import ./hands_off { after_ticks, leads_to, one_future, only_goes_on }
import ./ride { Ride }
import ./track { is_crest, is_free_between }
import ./train { Train }

spec fn is_crest_ahead(red: Train, tie: Size) -> Bool {
  is_free_between(red.track, red.tie, tie) and is_crest(red.track, tie)
}

// With the brake left alone, `later` is the first tick at which red has got to this tie.
spec fn gets_to(now: Ride, later: Ride, tie: Size) -> Bool {
  leads_to(now, later) and later.red.tie >= tie and is_short_until(now, later, tie)
}

spec fn is_short_until(now: Ride, later: Ride, tie: Size) -> Bool {
  every sooner: Ride {
    if leads_to(now, sooner) and sooner.ticks < later.ticks { sooner.red.tie < tie }
  }
}

// Red will have this much energy of motion as it coasts over this tie. That tick may end a few ties
// further on, so their drag is added back.
spec fn will_have(now: Ride, tie: Size, energy: Int) -> Bool {
  rails = now.red.track
  tie < rails.ties.size and every later: Ride {
    if gets_to(now, later, tie) and later.red.motion is :coasting {
      energy == later.red.energy + (later.red.tie - tie) * rails.drag - rails.ties[tie].height
    }
  }
}

// Returns the least energy of motion that red will have at a crest before the next chain, or none
// if there's no such crest.
pub fn at_tightest_crest(current: Ride) -> Int? {
  require current.red.motion is :coasting
  claim (result is none) == every tie: Size { not is_crest_ahead(current.red, tie) }

  // **An honest reserve.** Left alone, red has just this much at one crest, and no less at any.
  claim if result is some(least) {
    any tie: Size {
      is_crest_ahead(current.red, tie) and will_have(current, tie, least)
    }
  }

  claim every tie: Size {
    if is_crest_ahead(current.red, tie) {
      result is some(least)
        and any energy: Int { least <= energy and will_have(current, tie, energy) }
    }
  }

  // It's no more than drag alone would leave, and is just that if there's no press to wear off.
  claim every tie: Size {
    if is_crest_ahead(current.red, tie) {
      result is some(least) and least <= after_drag(current.red, tie)
    }
  }

  claim if result is some(least) and not current.is_braking() {
    any tie: Size {
      is_crest_ahead(current.red, tie) and least == after_drag(current.red, tie)
    }
  }

  crests = current.red.track.crests_after(current.red.tie)
  crests.map(crest => energy_at(current, crest)).min()
}

// **An honest reserve.** Starting to brake never raises it, and takes no crest out of the count.
pub proof fn braking_never_raises(coasting: Ride, pressed: Ride) {
  require coasting.red.motion is :coasting and not coasting.is_braking()
  require identical(pressed.red, coasting.red)
  claim match (at_tightest_crest(coasting), at_tightest_crest(pressed)) {
    (some(before), some(after)) => after <= before
    (before, after) => before is none and after is none
  }
}

// Returns the energy of motion that red will have at this tie. A press can't be taken back, so this
// allows for as much of one as comes before the tie.
fn energy_at(current: Ride, tie: Size) -> Int {
  proved require current.red.motion is :coasting
    and is_free_between(current.red.track, current.red.tie, tie)
  claim will_have(current, tie, result)
  claim result <= after_drag(current.red, tie)
  claim if not current.is_braking() { result == after_drag(current.red, tie) }

  var ahead = copy current, energy = after_drag(current.red, tie)
  while ahead.is_braking() and ahead.red.tie < tie {
    invariant leads_to(current, ahead) and identical(ahead.course, current.course)
    invariant if not current.is_braking() { identical(ahead, current) }

    // It's what red would have at the tie if the press ended now.
    invariant if ahead.red.motion is :coasting { energy == after_drag(ahead.red, tie) }

    // A tick brakes first, and may then carry red past the tie and onto a chain.
    energy = after_drag(ahead.red.after_braking(), tie)
    ahead.tick()
  }

  proof comes_true(current, ahead, tie, energy)
  energy
}

// The energy of motion at this tie, for a train that loses only drag on the way.
fn after_drag(red: Train, tie: Size) -> Int {
  red.energy - (tie - red.tie) * red.track.drag - red.track.ties[tie].height
}
