// high-five [--album FILE]
//
// Runs the game on the terminal until the player quits.
import cli
import io
import screen_io { ScreenIo }
import tasks
import terminal
import extra/term_ui as ui
import ./album_place { AlbumPlace }
import ./app { App }
import ./souvenir
import ./view

// Brake a racing roller coaster so that friends on its twin can slap hands.
data Options {
  album: cli.File?,  // where the best rides are kept
}

Options is cli.Cli { album as "--album FILE" }

// How long the program has to finish after a signal such as SIGTERM.
const time_to_stop = 5s

// Takes over the terminal, runs the view until it ends, and then puts the terminal back.
fn run_on_screen(edit app: App, place: AlbumPlace?) -> ui.Ending {
  (ending, received) = terminal.full_screen(time_to_stop, screen => with ScreenIo = screen.io() {
    reason = ui.run(edit app, ui.Options { uses_mouse: false }, (edit draft, edit provider) => {
      with ui.View = edit provider { view.show(edit draft) }
      album_place.save_best_rides(edit draft, place, :after_frame)
    })

    // The keyboard is still raw, so a second Ctrl-C can't kill the game while it waits for its
    // turn. After a signal, there may not be time for that wait.
    if not tasks.is_canceled() { album_place.save_best_rides(edit app, place, :quitting) }
    reason
  })

  // If a signal stopped the program, it exits by that signal once main has returned.
  if received is some(signal) { Signals.exit_with_signal(signal) }
  ending
}

// Returns the exit code.
fn play(edit app: App, place: AlbumPlace?) -> u8 {
  ending = run_on_screen(edit app, place) catch e {
    return io.report(1, "high-five: can't use the terminal: {e}")
  }

  // The last souvenir stays in the terminal, for the player to keep.
  if app.last_finished is some(finished) { Console.print(souvenir.text(finished)) }

  match ending {
    :quit => 0
    :interrupted => 130  // as a shell reports Ctrl-C
  }
}

fn main() -> u8 {
  options = cli.read<Options>("high-five") catch e { return cli.report(e) }
  place = AlbumPlace.find(options.album?.path())
  var app = App.new(place?.load())
  exit_code = play(edit app, place)
  if app.saving.exit_notice() is some(notice) { Log.line(notice) }
  exit_code
}
