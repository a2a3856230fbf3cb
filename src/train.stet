// How a train moves along its track: up the lifts, over the hills, and back down one that's too
// high for it.
import ./track { Track, energy_to_beat, tie_spacing }

pub const ticks_per_second = 25

// In millimeters per second squared.
const gravity = 9810

// The energy of motion that a chain gives a train, which is a speed of 7 m/s.
const chain_energy = 2500

// Each tick on the brake takes one part in this many of the energy of motion. Like a magnetic
// brake, it bites hardest at speed, and can't stop a train dead.
const brake_share = 120

// A stalled train loses this much energy for each tie that it climbs, so that its swings die down.
// It loses none on the way down, where this much drag would hold it on a gentle slope.
const rocking_drag = 12

// No train is fast enough to pass more ties than this in one tick.
pub const max_ties_per_tick = 18

pub type Direction = forward | backward

pub type Motion =
  | on_chain
  // At the end of a chain, which is the top of a lift or the end of the track.
  | waiting
  | coasting
  // It has stalled, and never recovers.
  | rocking(Direction)

// Millimeters along the track, short of the next tie.
type Travel = Int where 0 <= it < tie_spacing

// A train moves as one point, which is its middle.
pub type Train {
  pub readonly track: Frozen<Track>,
  pub readonly tie: Size,
  // Its height and its energy of motion together.
  pub readonly energy: Int,
  pub readonly motion: Motion,
  // How far it has gone since it reached `tie`.
  travel: Travel = 0,
}
  claim @tie < @track.ties.size
  // A train is never higher than its energy could take it.
  claim @energy > @track.ties[@tie].height
  // Nor has it more than a chain could give it on the highest track.
  claim @energy <= 100_000 + chain_energy
  // Until it's home, a train on a lift is on a chain, and has the chain's speed to leave with.
  claim if @motion is :on_chain or (@motion is :waiting and @tie + 1 < @track.ties.size) {
    @track.ties[@tie].has_chain and @energy == @track.ties[@tie].height + chain_energy
  }

// Returns a train that the chain has hold of, at this tie.
pub fn Train.new(take track: Frozen<Track>, tie: Size) -> Train {
  require tie < track.ties.size and track.ties[tie].has_chain

  energy = track.ties[tie].height + chain_energy
  Train { track, tie, energy, motion: :on_chain }
}

// This counts the station's chain too.
pub fn Train.is_on_lift(self) -> Bool { @motion is :on_chain | :waiting }

// The station's chain is the one that runs to the end of the track.
pub fn Train.is_in_station(self) -> Bool { @track.ties[@tie..].all(tie => tie.has_chain) }

pub fn Train.is_stalled(self) -> Bool { @motion is :rocking(_) }

pub fn Train.is_home(self) -> Bool { @motion is :waiting and @tie + 1 == @track.ties.size }

pub fn Train.energy_of_motion(self) -> Int { @energy - @track.ties[@tie].height }

// In millimeters per second. It's negative while the train rolls backward.
pub fn Train.velocity(self) -> Int {
  // **In reach** rests on this. A moving train has the speed of a free fall from the height of its
  // energy down to its track, which is v² = 2gh, rounded down.
  claim if @motion is not :waiting {
    fall = @energy - @track.ties[@tie].height
    result * result <= 2 * 9810 * fall < (result.abs() + 1) * (result.abs() + 1)
  }

  claim (result == 0) == (@motion is :waiting)
  claim (result < 0) == (@motion is :rocking(:backward))

  speed = (2 * gravity * @energy_of_motion()).isqrt()
  match @motion {
    :waiting => 0
    :on_chain | :coasting | :rocking(:forward) => speed
    :rocking(:backward) => -speed
  }
}

pub fn Train.is_short_of_energy(self) -> Bool {
  // **An honest warning** rests on this. The claims on `roll` and `brake` say what follows from it.
  claim result == is_stalling(self)

  @is_stalled() or (@motion is :coasting and @energy <= @track.energy_needed(@tie))
}

// The train has stalled, or hasn't the energy for the hills ahead.
pub spec fn is_stalling(train: Train) -> Bool {
  match train.motion {
    :on_chain | :waiting => false
    :coasting => train.energy <= energy_to_beat(train.track, train.tie)
    :rocking(_) => true
  }
}

// Returns whether each lift gives a train enough energy to coast to the next.
pub fn are_lifts_high_enough(rails: Track) -> Bool {
  every at, tie in rails.ties {
    not tie.has_chain or tie.height + chain_energy > rails.energy_needed(at)
  }
}

// A train is home or has stalled after this many ticks of rolling, at most. It takes up to two
// steps for each tie, and at its slowest, which is 5 mm a tick, a step takes 20 ticks.
pub spec fn ticks_to_roll(train: Train) -> Int {
  steps = 2 * (train.track.ties.size - train.tie) + if train.motion is :on_chain { 1 } else { 0 }
  if train.is_home() or train.is_stalled() { 0 } else { 20 * steps - train.travel / 5 }
}

// Applies the brake for one tick. It only acts on a coasting train.
pub fn Train.brake(edit self) {
  // **No free speed.** Braking never adds energy, and changes nothing else.
  claim @energy <= old @energy
  claim identical(self, Train { ..old self, energy: @energy })

  // It does nothing on a lift or after a stall.
  claim if @motion is not :coasting { @energy == old @energy }

  // It does work, at any speed above 2 m/s.
  claim if @motion is :coasting and (old self).energy_of_motion() >= 200 { @energy < old @energy }

  // **An honest warning.** Braking can't clear it.
  claim if is_stalling(old self) { is_stalling(self) }

  if @motion is :coasting { @energy -= @energy_of_motion() / brake_share }
}

// Returns a copy of the train that has had one tick's braking, and hasn't moved.
pub fn Train.after_braking(self) -> Train {
  var after = copy self
  after.brake()
  after
}

// Lets a train that's waiting at the top of a lift go.
pub fn Train.release(edit self) {
  claim identical(self, Train { ..old self, motion: @motion })
  spec is_at_top = old @motion is :waiting and not (old self).is_home()
  claim @motion == if is_at_top { Motion.coasting } else { old @motion }

  // **An honest warning.** No train leaves a lift with one, if the lifts are high enough.
  claim if are_lifts_high_enough(@track) { is_stalling(self) == is_stalling(old self) }

  if @motion is :waiting and not @is_home() { @motion = :coasting }
}

// The ties of a train's first and last seats, for claims. Six seats that are 3 m apart reach 7.5 m,
// or 75 ties, each way from the middle. That's spelled out, and not taken from `riders.seat_tie`,
// so that a slip there can't change the claims along with the code.
pub spec fn front_seat(train: Train) -> Int { train.tie + 75 }

pub spec fn last_seat(train: Train) -> Int { train.tie - 75 }

pub spec fn gains_only_on_chain(before: Train, after: Train) -> Bool {
  after.energy <= before.energy or (after.is_on_lift() and after.track.ties[after.tie].has_chain)
}

// A train that coasts for a whole tick, which is a 25th of a second, goes as far as its speed says
// and loses nothing but drag.
pub spec fn coasts_freely(before: Train, after: Train) -> Bool {
  if before.motion is not :coasting or after.motion is not :coasting { return true }
  ties = after.tie - before.tie
  100 * ties + after.travel - before.travel == before.velocity() / 25
    and after.energy == before.energy - ties * before.track.drag
}

pub spec fn moves_forward(before: Train, after: Train) -> Bool {
  after.is_stalled()
    or (not before.is_stalled() and 0 <= after.tie - before.tie <= max_ties_per_tick)
}

// Moves the train for one tick.
pub fn Train.roll(edit self) {
  // **No free speed.** Only a lift adds energy.
  claim gains_only_on_chain(old self, self) and coasts_freely(old self, self)
  claim identical(@track, old @track)

  // **An honest warning.** Rolling doesn't raise it or clear it. So a train stalls only if it was
  // warned, and one that was warned never reaches a lift.
  claim is_stalling(self) == is_stalling(old self)
  claim if @is_stalled() { is_stalling(old self) }
  claim if is_stalling(old self) { not @is_on_lift() }
  claim if (old self).is_stalled() { @is_stalled() }

  // Every ride ends, since a train that has neither stalled nor stopped gets closer to home.
  claim if old @motion is :on_chain | :coasting { ticks_to_roll(self) < ticks_to_roll(old self) }
  claim if old @motion is :waiting { identical(self, old self) }
  claim moves_forward(old self, self)

  // A coasting train is only caught by a chain that's further on, or by the end of its track.
  claim if old @motion is :coasting and @is_on_lift() { @tie > old @tie or @is_home() }

  distance = @travel + @velocity().abs() / ticks_per_second
  @travel = distance % tie_spacing
  for steps in 0..distance / tie_spacing {
    invariant if @motion is :coasting {
      @tie == old @tie + steps and @energy == old @energy - steps * @track.drag
    }

    invariant if steps == 0 {
      identical(self, Train { ..old self, travel: @travel })
    } else {
      old @motion is :rocking(_) or ticks_to_roll(self) < ticks_to_roll(old self)
    }

    @step()
  }
}

// Moves the train by one tie, if it can. Going a tie at a time means that no speed can carry a
// train through a crest.
fn Train.step(edit self) {
  match @motion {
    :waiting => {}
    :on_chain => @follow_chain()
    :coasting => if @track.is_free_after(@tie) { @coast() } else { @follow_chain() }
    :rocking(direction) => @rock(direction)
  }
}

fn Train.follow_chain(edit self) {
  require @motion is :on_chain or not @track.is_free_after(@tie)

  if @track.ties.get(@tie + 1) is some(next) and next.has_chain {
    (@tie, @energy, @motion) = (@tie + 1, next.height + chain_energy, :on_chain)
  } else {
    @motion = :waiting
  }
}

fn Train.coast(edit self) {
  require @motion is :coasting and @tie + 1 < @track.ties.size

  if @energy - @track.drag > @track.ties[@tie + 1].height {
    (@tie, @energy) = (@tie + 1, @energy - @track.drag)
  } else {
    @motion = :rocking(:backward)
  }
}

fn Train.rock(edit self, direction: Direction) {
  require @is_stalled()

  // A stalled train gathers speed down any slope, however gentle.
  claim if @track.ties[@tie].height < @track.ties[old @tie].height {
    @energy_of_motion() > (old self).energy_of_motion()
  }

  (target, opposite) = match direction {
    :forward => (@tie + 1, Direction.backward)
    :backward => (@tie - 1, Direction.forward)
  }

  if @track.ties.get(target) is some(next) and not next.has_chain and next.height < @energy {
    drag = if next.height > @track.ties[@tie].height { rocking_drag } else { 0 }

    // Drag never takes the last of the motion, or the train would stop dead.
    (@tie, @energy) = (target, max(@energy - drag, next.height + 1))
  } else {
    @motion = :rocking(opposite)
  }
}
