// Where the album is kept, and what the game does if it can't be read or written there.
import io
import settings
import ./album { Album }
import ./album_file
import ./app { App, SaveOutcome }

pub type AlbumPlace {
  file: Path,
  // The game's own folder, which it makes when it first has a ride to save.
  folder: Path? = none,
}

// Returns none if the player named no file, and has no home folder either.
pub fn AlbumPlace.find(named: Path?) -> AlbumPlace? {
  if named is some(file) { return AlbumPlace { file } }
  folder = try (data_folder() catch _ { none })
  AlbumPlace { file: "{folder}/album", folder }
}

fn data_folder() -> Path? {
  settings.path("XDG_DATA_HOME/high-five")
    else settings.path("LOCALAPPDATA/high-five")
    else settings.path("HOME/.local/share/high-five")
}

// Returns none if the album is damaged or can't be read.
pub fn AlbumPlace.load(self) -> Album? {
  some(album_file.load(@file)) catch _ { none }
}

pub fn save_if_due(edit state: App, place: AlbumPlace?) {
  claim if not old state.is_album_readable { album_file.save never called }

  if state.saving is :due { save_if_unsaved(edit state, place) }
}

pub fn save_if_unsaved(edit state: App, place: AlbumPlace?) {
  // The menu has said that nothing will be saved.
  claim if not old state.is_album_readable { album_file.save never called }

  if not state.has_unsaved_best() { return }
  outcome = if state.is_album_readable and place is some(known) {
    known.save(state.album)
  } else {
    SaveOutcome.unreadable
  }

  state.record_save(outcome)
}

fn AlbumPlace.save(self, ours: Album) -> SaveOutcome {
  // This finishes even if the terminal is closed meanwhile.
  saved = as_cleanup(() => {
    if @folder is some(folder) { io.make_private_folders(folder) }
    album_file.save(@file, ours)
  }) catch _ {
    return if @load() is none { :unreadable } else { :not_written }
  }

  :saved(saved)
}
