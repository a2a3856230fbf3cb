// The state of the game around a ride. This module knows nothing about the screen.
import ./hands_off { leads_to, ticked }
import ./park { Coaster }
import ./ride { Ride, ticks_left }

// Only these methods can change it, so no key can get around their claims.
pub type App {
  pub readonly selected: Coaster = :little_dippers,
  // This is none while the player is choosing a coaster.
  pub readonly ride: Ride? = none,
  pub readonly is_paused: Bool = false,
  pub readonly last_finished: Ride? = none,
  pub readonly best_scores: Map<Coaster, Int> = Map(),
}
  // **A true souvenir.** The one that's kept is of a ride that ended, and is the one on show.
  claim if @last_finished is some(finished) { finished.is_over() }
  claim if @ride is some(current) and current.is_over() { identical(@last_finished, @ride) }
  claim every method { keeps_records(old self, self) }

// A ride that has just ended becomes the last souvenir, and its coaster's best score if it beats
// that. Nothing else changes either of those.
spec fn keeps_records(before: App, after: App) -> Bool {
  if before.is_running() and after.ride is some(current) and current.is_over() {
    best = max(before.best_scores.get(current.coaster) else 0, current.score())
    identical(after.last_finished, after.ride) and every coaster: Coaster {
      after.best_scores.get(coaster)
        == if coaster == current.coaster { some(best) } else { before.best_scores.get(coaster) }
    }
  } else {
    identical(after.last_finished, before.last_finished)
      and identical(after.best_scores, before.best_scores)
  }
}

pub fn App.new() -> App {
  claim result.ride is none and result.last_finished is none and result.best_scores.is_empty()

  App {}
}

// Moves along the list of coasters, and wraps around at its ends.
pub fn App.move_selection(edit self, by: Int) {
  claim identical(self, App { ..old self, selected: @selected })

  @selected = Coaster.all[(Int(@selected) + by).floor_mod(Coaster.all.size)]
}

pub fn App.start_ride(edit self, coaster: Coaster) {
  claim @selected == coaster and identical(@ride, some(Ride.new(coaster))) and @is_running()

  (@selected, @ride, @is_paused) = (coaster, Ride.new(coaster), false)
}

pub fn App.leave_ride(edit self) {
  claim identical(self, App { ..old self, ride: none })

  @ride = none
}

pub fn App.toggle_pause(edit self) {
  claim identical(self, App { ..old self, is_paused: not old @is_paused })

  @is_paused = not @is_paused
}

pub fn App.is_running(self) -> Bool {
  claim result == (not @is_paused and @ride?.is_over() == some(false))

  not @is_paused and @ride is some(current) and not current.is_over()
}

pub fn App.tick(edit self) {
  claim never panics
  claim @selected == old @selected and @is_paused == old @is_paused

  // A running ride gets exactly one tick, with no press of the brake.
  claim if (old self).is_running() and old @ride is some(before) {
    @ride is not none and identical(@ride, ticked(before))
  } else {
    identical(self, old self)
  }

  if not @is_running() { return }

  edit current = @ride else panic("a game that's running has a ride")
  current.tick()
  if current.is_over() {
    edit best = @best_scores.get_or_insert(current.coaster, 0)
    best = max(best, current.score())
    @last_finished = current
  }
}

pub fn App.brake(edit self) {
  claim if (old self).is_running() and old @ride is some(before) {
    identical(self, App { ..old self, ride: squeezed(before) })
  } else {
    identical(self, old self)
  }

  if @is_running() and edit @ride is some(current) { current.squeeze_brake() }
}

fn squeezed(before: Ride) -> Ride {
  var after = copy before
  after.squeeze_brake()
  after
}

// Skips the rest of a ride whose train has stalled.
pub fn App.skip_rocking(edit self) {
  claim terminates

  // The ride ends just as it would have, and one that hasn't stalled isn't touched.
  claim if (old self).is_running() and old @ride is some(before) and before.red.is_stalled() {
    @ride is some(after) and after.is_over() and leads_to(before, after)
  } else {
    identical(self, old self)
  }

  while @is_running() and @ride is some(current) and current.red.is_stalled() {
    invariant keeps_records(old self, self) and @is_paused == old @is_paused
    invariant identical(self, old self)
      or ((old self).is_running()
        and old @ride is some(before)
        and before.red.is_stalled()
        and @ride is some(now)
        and now.red.is_stalled()
        and leads_to(before, now))
    decreases if @ride is some(now) { ticks_left(now) } else { 0 }

    @tick()
  }
}
