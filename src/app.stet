// The state of the game around a ride. This module knows nothing about the screen.
import ./park { Coaster }
import ./ride { Ride }

pub data App {
  selected: Coaster = :little_dippers,
  // This is none while the player is choosing a coaster.
  ride: Ride? = none,
  is_paused: Bool = false,
  last_finished: Ride? = none,
  best_scores: Map<Coaster, Int> = Map(),
}

pub fn App.new() -> App { App {} }

// Moves along the list of coasters, and wraps around at its ends.
pub fn App.move_selection(edit self, by: Int) {
  @selected = Coaster.all[(Int(@selected) + by).floor_mod(Coaster.all.size)]
}

pub fn App.start_ride(edit self) { (@ride, @is_paused) = (Ride.new(@selected), false) }

pub fn App.is_running(self) -> Bool {
  not @is_paused and @ride is some(current) and not current.is_over()
}

pub fn App.tick(edit self) {
  if not @is_running() { return }

  edit current = @ride else panic("a game that's running has a ride")
  current.tick()
  if current.is_over() {
    edit best = @best_scores.get_or_insert(current.coaster, 0)
    best = max(best, current.score())
    @last_finished = current
  }
}

pub fn App.brake(edit self) {
  if @is_running() and edit @ride is some(current) { current.squeeze_brake() }
}

// Skips the rest of a ride whose train has stalled. The chart comes out as it would have.
pub fn App.skip_rocking(edit self) {
  while @is_running() and @ride is some(current) and current.red.is_stalled() { @tick() }
}
