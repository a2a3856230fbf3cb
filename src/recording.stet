// A ride together with the presses that made it. The same braking always gives the same ride, so
// any earlier moment can be had by riding there again from the start.
import ./park { Coaster }
import ./ride { Ride }

pub type Mode =
  | riding
  // The player has gone back or taken over, and hasn't carried on yet.
  | gone_back
  // It's a replay, so it has the presses that are still to come too.
  | watching

pub type Recording {
  start: Ride,
  pub readonly ride: Ride,
  // The ride's count of ticks at each press of the brake.
  pub readonly presses: Set<Int> = Set(),
  // The tick of the latest top before the present moment.
  pub readonly last_top: Size? = none,
  pub readonly retries: Size = 0,
  pub readonly mode: Mode = :riding,
}

pub fn Recording.new(coaster: Coaster) -> Recording {
  claim identical(result.ride, Ride.new(coaster)) and result.presses.is_empty()
  claim result.retries == 0 and result.mode is :riding

  start = Ride.new(coaster)
  Recording { start, ride: start }
}

// The whole ride that these presses make.
pub fn Recording.finished(coaster: Coaster, presses: Set<Int>, retries: Size) -> Recording {
  claim result.ride.coaster == coaster and result.ride.is_over()
  claim identical(result.presses, presses) and result.retries == retries

  var current = Recording { ..Recording.new(coaster), presses, retries }
  while not current.ride.is_over() { current.tick() }
  current
}

pub fn Recording.replay(self) -> Recording {
  Recording { ..self, ride: @start, last_top: none, mode: :watching }
}

pub fn Recording.is_replay(self) -> Bool { @mode is :watching }

pub fn Recording.brake(edit self) {
  if @is_replay() { return }
  @presses.add(@ride.ticks)
  @ride.squeeze_brake()
}

pub fn Recording.tick(edit self) {
  proved require not @ride.is_over()

  if @ride.is_at_top() { @last_top = @ride.ticks }
  if @presses.has(@ride.ticks) { @ride.squeeze_brake() }
  @ride.tick()
}

// Goes back to the latest top, if there is one. Only a replay keeps the presses from then on.
pub fn Recording.go_back(edit self) {
  top = @last_top else return
  (@ride, @last_top) = (@start, none)
  while @ride.ticks < top and not @ride.is_over() { @tick() }
  if not @is_replay() { @take_over() }
}

// Makes the ride the player's from this moment, and drops the presses from then on.
pub fn Recording.take_over(edit self) {
  now = @ride.ticks
  @presses.retain(tick => tick < now)
  @mode = :gone_back
}

// Goes on to the next top, or else to the end.
pub fn Recording.go_ahead(edit self) {
  while not @ride.is_over() {
    @tick()
    if @ride.is_at_top() { return }
  }
}

pub fn Recording.carry_on(edit self) {
  if @mode is :gone_back { (@retries, @mode) = (@retries + 1, :riding) }
}
