// When the player's best rides are saved, and what they're told if that fails.
//
// 1. A ride of their own ends, and `after_ride` makes a save due if any best ride is unsaved.
// 2. After each frame, and on quitting, main calls `album_place.save_best_rides`. That asks
//    `should_try`, and writes the file.
// 3. `after_try` takes in how it went. Until a save works, the notices below say so.
import ./album { Album }

pub type Status =
  // Each best ride has been saved, or the file had one as good.
  | settled
  // One is unsaved, and there has been no try since the last ride ended.
  | due
  // One is unsaved, and that try didn't work. The next waits for another ride to end, or for
  // quitting, since a try can freeze the screen.
  | failed

pub type Occasion = after_frame | quitting

pub type SaveOutcome =
  // This is all that the file now has, which may include another game's rides.
  | saved(Album)
  // The file is as it was, so a later try may work.
  | not_written
  // The file has turned out to be damaged, or can't be read.
  | unreadable
  // Saving was off already, so the disk wasn't touched.
  | skipped

pub data Saving {
  // It's off for the rest of the game if there's no place for an album, or once the album's file is
  // found to be unreadable.
  is_on: Bool,
  status: Status = :settled,
  // Whether the last ride that the player finished was a new best. It only chooses a notice.
  was_new_best: Bool = false,
}

pub fn Saving.after_ride(self, is_new_best: Bool) -> Saving {
  is_any_unsaved = is_new_best or @status is not :settled
  Saving { ..self, status: if is_any_unsaved { :due } else { :settled }, was_new_best: is_new_best }
}

pub fn Saving.should_try(self, occasion: Occasion) -> Bool {
  match @status {
    :settled => false
    :due => true
    :failed => occasion is :quitting
  }
}

pub fn Saving.after_try(self, outcome: SaveOutcome) -> Saving {
  match outcome {
    :saved(_) => Saving { ..self, status: :settled }
    :not_written | :skipped => Saving { ..self, status: :failed }
    :unreadable => Saving { ..self, status: :failed, is_on: false }
  }
}

pub fn Saving.menu_notice(self) -> Text? {
  if @is_on { none } else { "Your album can't be read, so nothing will be saved." }
}

pub fn Saving.souvenir_notice(self) -> Text? {
  match @status {
    :settled | :due => none
    :failed if @was_new_best => "This ride couldn't be saved."
    :failed => "An earlier best ride couldn't be saved."
  }
}

pub fn Saving.exit_notice(self) -> LogLine? {
  if @status is :settled { none } else { "A best ride couldn't be saved." }
}
