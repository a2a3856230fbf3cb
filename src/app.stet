// The state of the game around a ride. This module knows nothing about the screen.
import ./ride { Ride }

pub data App { ride: Ride, is_paused: Bool = false }

pub fn App.new() -> App { App { ride: Ride.new(:little_dippers) } }

pub fn App.tick(edit self) {
  if not @is_paused and not @ride.is_over() { @ride.tick() }
}

pub fn App.brake(edit self) {
  if not @is_paused { @ride.squeeze_brake() }
}

// Skips the rest of a ride whose train has stalled. The chart comes out as it would have.
pub fn App.skip_rocking(edit self) {
  while @ride.red.is_stalled() and not @ride.is_over() { @ride.tick() }
}
