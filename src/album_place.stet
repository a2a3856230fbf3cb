// Where the album is kept, and reading and writing it there.
import io
import settings
import ./album { Album }
import ./album_file
import ./app { App }
import ./saving { Occasion, SaveOutcome }

pub type AlbumPlace {
  file: Path,
  // The game's own folder, which it makes when it first has a ride to save.
  folder: Path? = none,
}

// Returns none if the player named no file, and has no home folder either.
pub fn AlbumPlace.find(named: Path?) -> AlbumPlace? {
  if named is some(file) { return AlbumPlace { file } }
  folder = try (data_folder() catch _ { none })
  AlbumPlace { file: "{folder}/album", folder }
}

fn data_folder() -> Path? {
  settings.path("XDG_DATA_HOME/high-five")
    else settings.path("LOCALAPPDATA/high-five")
    else settings.path("HOME/.local/share/high-five")
}

// Returns none if the album is damaged or can't be read.
pub fn AlbumPlace.load(self) -> Album? {
  some(album_file.load(@file)) catch _ { none }
}

// Tries to save the best rides, if this is the time for that. saving.stet has the rules.
pub fn save_best_rides(edit app: App, place: AlbumPlace?, occasion: Occasion) {
  // The menu has said that nothing will be saved.
  claim if not old app.saving.is_on { album_file.save never called }

  if not app.saving.should_try(occasion) { return }
  outcome = if app.saving.is_on and place is some(known) {
    known.save(app.album)
  } else {
    SaveOutcome.skipped
  }

  app.record_save(outcome)
}

fn AlbumPlace.save(self, ours: Album) -> SaveOutcome {
  // This finishes even if the terminal is closed meanwhile.
  saved = as_cleanup(() => {
    if @folder is some(folder) { io.make_private_folders(folder) }
    album_file.save(@file, ours)
  }) catch _ {
    return if @load() is none { :unreadable } else { :not_written }
  }

  :saved(saved)
}
