// These tests run the real main on a fake terminal. Time is simulated, so waiting takes no time.
import sockets { FakeSignals }
import system { FakeDisk, FakeEnv, FakeLog, FakeStdin, FakeStdout }
import tasks
import unix { FakeTerminal }
import extra/tui
import ./album_file
import ./album
import ./helpers { recorded }
import ./taps { Tap, early_taps, full_taps, key_for, perfect_taps }

with Env = FakeEnv.new(),
  Fs, Disk, FileInfo, FileControl = FakeDisk.new(),
  Log = FakeLog.new(),
  Signals = FakeSignals.new(),
  Stdin = FakeStdin { input: [], stays_open: true },
  Stdout, Console = FakeStdout.new(),
  Terminal = FakeTerminal.new()

const unsaved = "A best ride couldn't be saved."

table Quitting | typed: Str | exit_code: u8 {
  by_q         | "q"        | 0
  by_ctrl_c    | "\x03"     | 130
}

// Starts the coaster that has this number a second into the game, and types the taps. With
// `early_taps`, Little Dippers is over by 95 s.
fn type_ride(number: Int, taps: [Tap]) {
  (start, tick_length) = (1s, 40ms)
  Stdin.after(start, "{number}")

  // Each key comes halfway through its tick, so that it can't race with the game's timer.
  for tap in taps {
    Stdin.after(start + tick_length * tap.tick + tick_length / 2, key_for(tap.press))
  }
}

test "q quits, and the terminal is put back" {
  // If the q were lost, the program would rightly keep running.
  run_as_written()
  Stdin.after(1s, "\r")
  Stdin.after(2s, "q")
  expect main() == 0 and Terminal.mode is :normal
  expect Stdout.out.contains("Score 0") and not Stdout.out.contains("SOUVENIR")
}

test "Ctrl-C isn't a success" {
  run_as_written()
  Stdin.after(1s, "\x03")
  expect main() == 130
}

test "the terminal is put back after SIGTERM" {
  run_as_written()  // If the signal were lost, the program would rightly keep running.
  Signals.after(1s, :term)
  _ = main()
  expect Terminal.mode is :normal and Signals.exit_signal == :term
}

test "it says so if there's no terminal" {
  Terminal.attached = false
  expect main() == 1 and Log.lines.any(line => line.contains("can't use the terminal"))
}

test "the keys of a perfect ride earn its souvenir, which is left in the terminal" {
  run_as_written()  // A late or lost key would make it a different ride.
  set_time_limit(120s)
  type_ride(1, perfect_taps(:little_dippers))
  Stdin.after(2m, "mq")
  expect main() == 0
  expect Stdout.out.contains("SLAP!")
  expect Stdout.out.ends_with(
    souvenir.text(recorded(:little_dippers, perfect_taps(:little_dippers))) + "\n"
  )
}

test "quitting in the middle of a ride prints the souvenir of the one before" {
  run_as_written()  // A late or lost key would make it a different ride.
  set_time_limit(120s)
  Stdin.after(1s, "1")
  Stdin.after(90s, "m2")
  Stdin.after(95s, "q")
  expect main() == 0
  expect Stdout.out.ends_with(souvenir.text(recorded(:little_dippers, [])) + "\n")
}

test "the terminal underlines the letter at the gap's needle, with colors or without" {
  run_as_written()  // A late or lost key would make it a different ride.
  set_time_limit(120s)
  has_colors = each(true, false)
  Env.vars["TERM"] = "xterm-256color"
  if not has_colors { Env.vars["NO_COLOR"] = "1" }
  type_ride(1, full_taps(180, 9))
  Stdin.after(13_020ms, "q")
  expect main() == 0

  // This plays the output up to where the program leaves the full screen.
  var screen = tui.Pane.new(80, 24, 0)
  _ = screen.push(Stdout.out.cut_bytes("\x1b[?1049l").0)
  marked = screen.frame(0).runs().flat_map(row => row).filter(run => run.style.underline)
  expect marked.map(run => (run.text, run.style.reverse, run.style.color != :usual))
    == [("E", true, has_colors)]
}

test "a best ride is saved in the usual place, or where --album says" {
  run_as_written()  // A late or lost key would make it a different ride.
  set_time_limit(120s)
  Env.vars["HOME"] = "/home/ann"
  var file: Path = "/home/ann/.local/share/high-five/album"
  settings_given = each(1..=3)
  if settings_given >= 2 {
    Env.vars["XDG_DATA_HOME"] = "/data"
    file = "/data/high-five/album"
  }

  if settings_given == 3 {
    Env.arguments = ["--album", "rides"]
    file = "rides"
  }

  // Holding Space stalls the train, and Enter then ends the ride just before the game is left.
  type_ride(3, full_taps(150, 40))
  Stdin.after(20s, "\rq")
  expect main() == 0
  expect album_file.load(file).rides.values() == [recorded(:midnight_gemini, full_taps(150, 40))]
}

test "LOCALAPPDATA comes after XDG_DATA_HOME and before HOME, and only one is written to" {
  run_as_written()  // A late or lost key would make it a different ride.
  set_time_limit(120s)
  Env.vars["HOME"] = "/home/ann"
  Env.vars["LOCALAPPDATA"] = "/local"
  var folder: Path = "/local/high-five"
  if each(false, true) {
    Env.vars["XDG_DATA_HOME"] = "/data"
    folder = "/data/high-five"
  }

  (Terminal.columns, Terminal.rows) = (1, 1)  // That's much quicker to draw.
  type_ride(1, early_taps())
  Stdin.after(100s, "q")
  expect main() == 0
  expect album_file.load("{folder}/album").rides.values()
    == [recorded(:little_dippers, early_taps())]
  expect Fs.files.keys().all(name => name.starts_with("{folder}/"))
}

test "with no place for an album, the menu, the souvenir and quitting each say so" {
  run_as_written()  // A late or lost key would make it a different ride.
  set_time_limit(120s)
  type_ride(1, early_taps())
  Stdin.after(100s, "q")
  expect main() == 0 and Fs.files.is_empty()
  expect Stdout.out.contains("Your album can't be read, so nothing will be saved.")
  expect Stdout.out.contains("This ride couldn't be saved.")
  expect Log.lines == [unsaved]
}

test "a saved ride can be watched in the next game, which then prints no souvenir" {
  run_as_written()  // If the q were lost, the program would rightly keep running.
  var kept = album.Album.new()
  kept.offer(recorded(:little_dippers, perfect_taps(:little_dippers), retries: 2))
  _ = album_file.save("rides", kept)
  Env.arguments = ["--album", "rides"]
  Stdin.after(1s, "w" + "\x1b[C".repeat(4))
  Stdin.after(2s, "q")
  expect main() == 0

  (on_screen, printed) = Stdout.out.cut_bytes("\x1b[?1049l")
  expect on_screen.contains("670 points.") and on_screen.contains("With 2 retries.")
  expect printed is some(rest) and not rest.contains("SOUVENIR")
}

test "quitting saves a best ride that couldn't be saved before" {
  run_as_written()  // A late or lost key would make it a different ride.
  set_time_limit(120s)
  quitting = each(Quitting.all)
  Env.arguments = ["--album", "x/a"]
  type_ride(1, early_taps())
  Stdin.after(100s, quitting.typed)
  (exit_code, _) = tasks.all(
    () => main(),
    () => {
      _ = tasks.sleep(95s)
      expect Stdout.out.contains("This ride couldn't be saved.")
      io.make_folders("x")
    },
  )

  expect exit_code == quitting.exit_code and Log.lines.is_empty()
  expect album_file.load("x/a").rides.map((_, kept) => kept.ride.score()) == [200]
}

test "quitting says if a best ride still can't be saved, and prints its souvenir with no notice" {
  run_as_written()  // A late or lost key would make it a different ride.
  set_time_limit(120s)
  (quitting, has_finished) = (each(Quitting.all), each(true, false))
  Fs.files["empty"] = []
  Env.arguments = ["--album", if each(true, false) { "x/a" } else { "empty" }]
  (Terminal.columns, Terminal.rows) = (1, 1)  // That's much quicker to draw.
  type_ride(1, early_taps())
  Stdin.after(if has_finished { 100s } else { 11s }, quitting.typed)
  expect main() == quitting.exit_code and io.read("empty").is_empty()

  if has_finished {
    expect Log.lines == [unsaved]
    expect Stdout.out.ends_with(souvenir.text(recorded(:little_dippers, early_taps())) + "\n")
  } else {
    expect Log.lines.is_empty()
  }
}

test "a signal doesn't hide that a best ride is unsaved" {
  run_as_written()  // If the signal were lost, the program would rightly keep running.
  set_time_limit(120s)
  Env.arguments = ["--album", "x/a"]
  (Terminal.columns, Terminal.rows) = (1, 1)  // That's much quicker to draw.
  type_ride(1, early_taps())
  Signals.after(100s, :term)
  _ = main()
  expect Log.lines == [unsaved] and Signals.exit_signal == :term
}
