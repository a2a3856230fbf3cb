// A ride together with the presses that made it. The same braking always gives the same ride, so
// any earlier moment can be had by riding there again from the start.
part proofs/recording

import ./park { Coaster }
import ./ride { Press, Ride }

// The presses of the brake, by the ride's count of ticks. Of several in one tick, it has the
// longest, which does all that the others would.
pub type Presses = Map<Int, Press>

pub type Mode =
  | riding
  // The player has gone back or taken over, and hasn't carried on yet.
  | gone_back
  // It's a replay, so it has the presses that are still to come too.
  | watching

pub type Recording {
  start: Ride,
  pub readonly ride: Ride,
  pub readonly presses: Presses = Map(),
  // The tick of the latest top before the present moment.
  pub readonly last_top: Size? = none,
  pub readonly retries: Size = 0,
  pub readonly mode: Mode = :riding,
}
  claim identical(some(@start), start_of(@ride.coaster))
  claim @start.coaster == @ride.coaster and @start.ticks == 0 and not @start.is_over()
  // **One unbroken ride** and **a true replay.** A press counts at once, even in a replay.
  claim unbroken(@start, @presses, @ride.ticks) is some(now)
    and identical(@ride, now.after_press(@presses.get(@ride.ticks)))
  // No press that was dropped can come back.
  claim every tick: Int {
    if @presses.has(tick) and tick >= @ride.ticks {
      @mode is :watching or (@mode is :riding and tick == @ride.ticks)
    }
  }
  claim if @mode is :gone_back { not @ride.is_over() }
  claim if @last_top is some(top) { top < @ride.ticks and is_top(@start, @presses, top) }
  claim every tick in 0..@ride.ticks {
    if is_top(@start, @presses, tick) { @last_top is some(top) and tick <= top }
  }

pub fn Recording.new(coaster: Coaster) -> Recording {
  claim identical(result.ride, Ride.new(coaster)) and result.presses.is_empty()
  claim result.retries == 0 and result.mode is :riding

  start = Ride.new(coaster)
  Recording { start, ride: start }
}

// The whole ride that these presses make.
pub fn Recording.finished(coaster: Coaster, presses: Presses, retries: Size) -> Recording {
  claim result.ride.coaster == coaster and result.ride.is_over() and result.retries == retries

  var current = Recording { ..Recording.new(coaster), retries }
  while not current.ride.is_over() {
    if presses.get(current.ride.ticks) is some(press) { current.brake(press) }
    current.tick()
  }

  current
}

pub fn Recording.replay(self) -> Recording {
  claim is_same_ride(result, self) and result.ride.ticks == 0 and result.mode is :watching

  @replay_with(@presses)
}

fn Recording.replay_with(self, presses: Presses) -> Recording {
  ride = @start.after_press(presses.get(0))
  Recording { start: @start, ride, presses, retries: @retries, mode: :watching }
}

pub fn Recording.is_replay(self) -> Bool { @mode is :watching }

pub fn Recording.brake(edit self, press: Press) {
  claim every tick: Int {
    had = (old @presses).get(tick)
    is_new = @mode is :riding and tick == @ride.ticks and had is not some(:full)
    @presses.get(tick) == if is_new { some(press) } else { had }
  }

  if @mode is not :riding { return }
  if @presses.get(@ride.ticks) is not some(:full) { @presses[@ride.ticks] = press }
  @ride.squeeze_brake(press)
}

pub fn Recording.tick(edit self) {
  proved require not @ride.is_over() and @mode is not :gone_back
  claim is_same_ride(self, old self) and @mode == old @mode

  if @ride.is_at_top() { @last_top = @ride.ticks }
  @ride.tick()
  if @mode is :watching and @presses.get(@ride.ticks) is some(press) { @ride.squeeze_brake(press) }
}

// Goes back to the latest top, if there is one. Only a replay keeps the presses from then on.
pub fn Recording.go_back(edit self) {
  claim if old @last_top is some(top) {
    @ride.ticks == top
      and @ride.is_at_top()
      and if (old self).is_replay() {
        @is_replay() and is_same_ride(self, old self)
      } else {
        has_cut(old self, self)
      }
  } else {
    identical(self, old self)
  }

  top = @last_top else return
  @ride_again(top, if @is_replay() { :watching } else { :gone_back })
}

// Rides from the start to this tick. Only a replay keeps the presses from then on.
fn Recording.ride_again(edit self, until: Size, mode: Mode) {
  proved require mode is not :riding
  proved require until < @ride.ticks or (until == @ride.ticks and not @ride.is_over())
  claim @ride.ticks == until and @mode == mode and identical(@start, old @start)
  claim if mode is :watching { is_same_ride(self, old self) } else { has_cut(old self, self) }
  claim identical(unbroken(@start, @presses, until), unbroken(@start, old @presses, until))

  var left = copy @presses
  if mode is :gone_back { left.retain((tick, _) => tick < until) }
  proof later_presses_change_nothing(@start, @presses, left, until)
  proof was_not_over(@start, @presses, until, @ride.ticks)

  var again = @replay_with(left)
  while again.ride.ticks < until {
    invariant again.is_replay() and again.ride.ticks <= until
    invariant identical(again.presses, left) and again.retries == @retries
    invariant again.ride.coaster == @ride.coaster

    proof was_not_over(@start, left, again.ride.ticks, until)
    again.tick()
  }

  self = Recording { ..again, mode }
}

// A press in this very tick has already been made, so dropping it takes riding here again.
pub fn Recording.take_over(edit self) {
  proved require @is_replay() and not @ride.is_over()
  claim is_same_moment(old self, self) and has_cut(old self, self)

  @ride_again(@ride.ticks, :gone_back)
}

// Goes on to the next top, or else to the end.
pub fn Recording.go_ahead(edit self) {
  proved require @is_replay() and not @ride.is_over()
  claim @is_replay() and is_same_ride(self, old self)
  claim @ride.ticks > old @ride.ticks and (@ride.is_at_top() or @ride.is_over())
  claim if @last_top is some(top) { top <= old @ride.ticks }

  @tick()
  while not @ride.is_at_top() and not @ride.is_over() { @tick() }
}

pub fn Recording.carry_on(edit self) {
  if @mode is :gone_back { (@retries, @mode) = (@retries + 1, :riding) }
}

// The rest of this file defines terms for the claims, and the game runs none of it.

// This is optional only because the prover can't tell that `Ride.new` returns.
fn start_of(coaster: Coaster) -> Ride? { Ride.new(coaster) }

// The ride that these presses make with no going back, as it gets to this tick. It's none if the
// ride is over before then.
spec fn unbroken(start: Ride, presses: Presses, tick: Int) -> Ride? {
  if tick <= 0 { return start }
  before = try unbroken(start, presses, tick - 1)
  before.after_press(presses.get(tick - 1)).after_tick()
}

spec fn is_top(start: Ride, presses: Presses, tick: Int) -> Bool {
  unbroken(start, presses, tick) is some(then) and then.is_at_top()
}

// These are two moments of one ride.
pub spec fn is_same_ride(one: Recording, other: Recording) -> Bool {
  one.ride.coaster == other.ride.coaster
    and identical(one.presses, other.presses)
    and one.retries == other.retries
}

// The ride is the player's to carry on, with just the presses from before its present moment.
pub spec fn has_cut(before: Recording, after: Recording) -> Bool {
  after.mode is :gone_back
    and after.ride.coaster == before.ride.coaster
    and after.retries == before.retries
    and every tick: Int {
      after.presses.get(tick)
        == if tick < after.ride.ticks { before.presses.get(tick) } else { none }
    }
}

// The ride is just as it was, but for any press that was made in this very tick.
pub spec fn is_same_moment(before: Recording, after: Recording) -> Bool {
  identical(before.ride, after.ride.after_press(before.presses.get(before.ride.ticks)))
}
