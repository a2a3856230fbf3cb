// A ride together with the presses that made it. The same braking always gives the same ride, so
// any earlier moment can be had by riding there again from the start.
import ./park { Coaster }
import ./ride { Ride }

pub type Mode =
  | riding
  // The player has gone back, and hasn't carried on yet.
  | gone_back

pub type Recording {
  start: Ride,
  pub readonly ride: Ride,
  // The ride's count of ticks at each press of the brake.
  pub readonly presses: Set<Int> = Set(),
  // The tick of the latest top before the present moment.
  pub readonly last_top: Size? = none,
  pub readonly retries: Size = 0,
  pub readonly mode: Mode = :riding,
}

pub fn Recording.new(coaster: Coaster) -> Recording {
  claim identical(result.ride, Ride.new(coaster)) and result.presses.is_empty()
  claim result.retries == 0 and result.mode is :riding

  start = Ride.new(coaster)
  Recording { start, ride: start }
}

// The whole ride that these presses make.
pub fn Recording.finished(coaster: Coaster, presses: Set<Int>, retries: Size) -> Recording {
  claim result.ride.coaster == coaster and result.ride.is_over()
  claim identical(result.presses, presses) and result.retries == retries

  var current = Recording { ..Recording.new(coaster), presses, retries }
  while not current.ride.is_over() { current.tick() }
  current
}

pub fn Recording.brake(edit self) {
  @presses.add(@ride.ticks)
  @ride.squeeze_brake()
}

pub fn Recording.tick(edit self) {
  proved require not @ride.is_over()

  if @ride.is_at_top() { @last_top = @ride.ticks }
  if @presses.has(@ride.ticks) { @ride.squeeze_brake() }
  @ride.tick()
}

// Goes back to the latest top, if there is one, and drops the presses from then on.
pub fn Recording.go_back(edit self) {
  top = @last_top else return
  (@ride, @last_top) = (@start, none)
  while @ride.ticks < top and not @ride.is_over() { @tick() }
  @presses.retain(tick => tick < top)
  @mode = :gone_back
}

pub fn Recording.carry_on(edit self) {
  if @mode is :gone_back { (@retries, @mode) = (@retries + 1, :riding) }
}
