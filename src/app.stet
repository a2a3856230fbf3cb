// The state of the game around a ride. This module knows nothing about the screen.
import ./album { Album, has_offered, is_new_best }
import ./hands_off { leads_on, leads_to }
import ./park { Coaster }
import ./recording { Recording, has_cut, is_same_moment, is_same_ride }
import ./ride { Press, ticks_left }
import ./saving { SaveOutcome, Saving }

// Only these methods can change it, so no key can get around their claims.
pub type App {
  pub readonly selected: Coaster = :little_dippers,
  // This is none while the player is choosing a coaster.
  pub readonly recording: Recording? = none,
  pub readonly is_paused: Bool = false,
  pub readonly last_finished: Recording? = none,
  pub readonly album: Album,
  pub readonly saving: Saving,
}
  // **A true souvenir.** The one that's kept is of a ride that ended, and is the one on show.
  claim if @last_finished is some(finished) { finished.ride.is_over() }
  claim if @recording is some(current) and is_earned(current) {
    identical(@last_finished, @recording)
  }
  claim every method except [record_save] { keeps_records(old self, self) }
  // **No silent loss.** Only a save settles the album, and any new ride in it unsettles it.
  claim every method except [record_save] {
    if @saving.status is :settled {
      old @saving.status is :settled and identical(@album, old @album)
    }
  }
  claim if @recording?.mode == some(:gone_back) { @is_paused }
  claim every method except [start_ride, watch_best] { goes_on_fairly(old self, self) }

spec fn goes_on_fairly(before: App, after: App) -> Bool {
  now = after.recording else return true
  was = before.recording else return false

  // **Honest retries** and **a true replay.**
  now.retries == was.retries + (if was.mode is :gone_back and not after.is_paused { 1 } else { 0 })
    and if now.is_replay() { was.is_replay() and is_same_ride(now, was) }
}

// The player's own ride has reached its souvenir.
spec fn is_earned(current: Recording) -> Bool {
  current.ride.is_over() and current.mode is not :watching
}

// A ride that has just ended becomes the last souvenir, and its coaster's best ride if it beats
// that. A save is then due if any best ride is unsaved. Nothing else changes any of those, not even
// a replay.
spec fn keeps_records(before: App, after: App) -> Bool {
  if before.is_running() and after.recording is some(current) and is_earned(current) {
    identical(after.last_finished, after.recording)
      and has_offered(current, before.album, after.album)
      and after.saving.was_new_best == is_new_best(current, before.album)
      and (after.saving.status is :due)
        == (after.saving.was_new_best or before.saving.status is not :settled)
  } else {
    identical(after.last_finished, before.last_finished)
      and identical(after.album, before.album)
      and after.saving == before.saving
  }
}

// `found` is none if there's no place for an album, or its file couldn't be read.
pub fn App.new(take found: Album?) -> App {
  claim result.recording is none and result.last_finished is none
  claim if found is some(kept) {
    identical(result.album, kept)
  } else {
    result.album.rides.is_empty()
  }

  App { saving: Saving { is_on: found is not none }, album: found else Album.new() }
}

pub fn App.record_save(edit self, take outcome: SaveOutcome) {
  claim identical(self, App { ..old self, album: @album, saving: @saving })
  claim @saving.was_new_best == old @saving.was_new_best

  // A best ride that isn't saved is still the best.
  claim if outcome is :saved(merged) {
    identical(@album, merged) and @saving.status is :settled
  } else {
    identical(@album, old @album) and @saving.status is :failed
  }

  @saving = @saving.after_try(outcome)
  if outcome is :saved(merged) { @album = merged }
}

// Moves along the list of coasters, and wraps around at its ends.
pub fn App.move_selection(edit self, by: Int) {
  claim identical(self, App { ..old self, selected: @selected })

  @selected = Coaster.all[(Int(@selected) + by).floor_mod(Coaster.all.size)]
}

pub fn App.start_ride(edit self, coaster: Coaster) {
  claim @selected == coaster
    and identical(@recording, some(Recording.new(coaster)))
    and @is_running()

  (@selected, @recording, @is_paused) = (coaster, Recording.new(coaster), false)
}

// Replays the chosen coaster's best ride, if it has one.
pub fn App.watch_best(edit self) {
  claim if @album.rides.get(old @selected) is some(kept) {
    identical(@recording, some(kept.replay())) and @is_running()
  } else {
    identical(self, old self)
  }

  if @album.rides.get(@selected) is some(kept) { (@recording, @is_paused) = (kept.replay(), false) }
}

pub fn App.leave_ride(edit self) {
  claim identical(self, App { ..old self, recording: none })

  @recording = none
}

pub fn App.toggle_pause(edit self) {
  claim identical(self, App { ..old self, is_paused: not old @is_paused, recording: @recording })
  claim identical(@recording?.ride, old @recording?.ride)
  claim identical(@recording?.presses, old @recording?.presses)
  claim if old @recording?.mode != some(:gone_back) { identical(@recording, old @recording) }

  @is_paused = not @is_paused
  if not @is_paused and edit @recording is some(current) { current.carry_on() }
}

pub fn App.is_running(self) -> Bool {
  claim result == (not @is_paused and @recording?.ride.is_over() == some(false))

  not @is_paused and @recording is some(current) and not current.ride.is_over()
}

pub fn App.tick(edit self) {
  claim never panics
  claim @selected == old @selected and @is_paused == old @is_paused

  // A running ride gets exactly one tick, with no press of the brake but a replay's own.
  claim if (old self).is_running() and old @recording is some(before) {
    press = if before.is_replay() { before.presses.get(before.ride.ticks + 1) } else { none }
    @recording is some(after)
      and has_waited(before, after)
      and 0 <= ticks_left(after.ride) < ticks_left(before.ride)
      and before.ride.after_tick() is some(next)
      and identical(after.ride, next.after_press(press))
  } else {
    identical(self, old self)
  }

  if not @is_running() { return }

  edit current = @recording else panic("a game that's running has a ride")
  current.tick()
  if current.ride.is_over() and not current.is_replay() {
    is_best = @album.offer(current)
    @saving = @saving.after_ride(is_best)
    @last_finished = current
  }
}

pub fn App.brake(edit self, press: Press) {
  claim identical(self, App { ..old self, recording: @recording })
  claim if (old self).is_running() and old @recording is some(before) and not before.is_replay() {
    @recording is some(after) and identical(after.ride, before.ride.after_press(press))
  } else {
    identical(self, old self)
  }

  if @is_running() and edit @recording is some(current) { current.brake(press) }
}

// Pauses at the latest top before the present moment, if there is one.
pub fn App.go_back(edit self) {
  claim if old @recording is some(before) and before.last_top is some(top) {
    @is_paused
      and @recording is some(after)
      and after.ride.ticks == top
      and if before.is_replay() { after.is_replay() } else { has_cut(before, after) }
  } else {
    identical(self, old self)
  }

  if edit @recording is some(current) and current.last_top is not none {
    current.go_back()
    @is_paused = true
  }
}

// Pauses a replay at its next top, or else goes to its souvenir.
pub fn App.go_ahead(edit self) {
  claim if old @recording?.mode != some(:watching) { identical(self, old self) }

  if edit @recording is some(current) and current.is_replay() and not current.ride.is_over() {
    current.go_ahead()
    @is_paused = true
  }
}

// Makes a replay the player's own ride, just as if they had gone back to this moment.
pub fn App.take_over(edit self) {
  claim if old @recording is some(before) and before.is_replay() and not before.ride.is_over() {
    @is_paused
      and @recording is some(after)
      and is_same_moment(before, after)
      and has_cut(before, after)
  } else {
    identical(self, old self)
  }

  if edit @recording is some(current) and current.is_replay() and not current.ride.is_over() {
    current.take_over()
    @is_paused = true
  }
}

// Skips the rest of a ride whose train has stalled.
pub fn App.skip_rocking(edit self) {
  claim terminates

  // The ride ends just as it would have, and one that hasn't stalled isn't touched.
  claim if (old self).is_running()
      and old @recording is some(before)
      and before.ride.red.is_stalled() {
    @recording is some(after) and after.ride.is_over() and has_waited(before, after)
  } else {
    identical(self, old self)
  }

  while @is_running() and @recording is some(current) and current.ride.red.is_stalled() {
    invariant identical(self, old self)
      or ((old self).is_running()
        and old @recording is some(before)
        and before.ride.red.is_stalled()
        and @recording is some(now)
        and now.ride.red.is_stalled()
        and has_waited(before, now))
    decreases if @recording is some(now) { ticks_left(now.ride) } else { 0 }

    spec sooner = current
    @tick()
    proof waits_add_up(old @recording else sooner, sooner, @recording else sooner)
  }
}

// Time has gone by with no new presses. A replay may have made some of its own.
spec fn has_waited(before: Recording, after: Recording) -> Bool {
  is_same_ride(before, after)
    and after.mode == before.mode
    and (before.is_replay() or leads_to(before.ride, after.ride))
}

proof fn waits_add_up(first: Recording, sooner: Recording, later: Recording) {
  claim if has_waited(first, sooner) and has_waited(sooner, later) { has_waited(first, later) }

  if leads_to(first.ride, sooner.ride) and leads_to(sooner.ride, later.ride) {
    leads_on(first.ride, sooner.ride, later.ride)
  }
}
