// These tests run the real main on a fake terminal. Time is simulated, so waiting takes no time.
import sockets { FakeSignals }
import system { FakeDisk, FakeEnv, FakeLog, FakeStdin, FakeStdout }
import unix { FakeTerminal }
import extra/tui
import ./helpers { perfect_presses, presses, recorded }
import ./album_file
import ./album

with Env = FakeEnv.new(),
  Fs, Disk, FileInfo, FileControl = FakeDisk.new(),
  Log = FakeLog.new(),
  Signals = FakeSignals.new(),
  Stdin = FakeStdin { input: [], stays_open: true },
  Stdout, Console = FakeStdout.new(),
  Terminal = FakeTerminal.new()

test "q quits, and the terminal is put back" {
  // If the q were lost, the program would rightly keep running.
  run_as_written()
  Stdin.after(1s, "\r")
  Stdin.after(2s, "q")
  expect main() == 0 and Terminal.mode is :normal
  expect Stdout.out.contains("Score 0") and not Stdout.out.contains("SOUVENIR")
}

test "Ctrl-C isn't a success" {
  run_as_written()
  Stdin.after(1s, "\x03")
  expect main() == 130
}

test "the terminal is put back after SIGTERM" {
  run_as_written()  // If the signal were lost, the program would rightly keep running.
  Signals.after(1s, :term)
  _ = main()
  expect Terminal.mode is :normal and Signals.exit_signal == :term
}

test "it says so if there's no terminal" {
  Terminal.attached = false
  expect main() == 1 and Log.lines.any(line => line.contains("can't use the terminal"))
}

test "the keys of a perfect ride earn its souvenir, which is left in the terminal" {
  run_as_written()  // A late or lost key would make it a different ride.
  set_time_limit(120s)
  Stdin.after(1s, "1")
  for tick in perfect_presses(:little_dippers) { Stdin.after(1020ms + 40ms * tick, " ") }
  Stdin.after(2m, "mq")
  expect main() == 0
  expect Stdout.out.contains("SLAP!")
  expect Stdout.out.ends_with(
    souvenir.text(recorded(:little_dippers, perfect_presses(:little_dippers))) + "\n"
  )
}

test "quitting in the middle of a ride prints the souvenir of the one before" {
  run_as_written()  // A late or lost key would make it a different ride.
  set_time_limit(120s)
  Stdin.after(1s, "1")
  Stdin.after(90s, "m2")
  Stdin.after(95s, "q")
  expect main() == 0
  expect Stdout.out.ends_with(souvenir.text(recorded(:little_dippers, [])) + "\n")
}

test "the terminal underlines the letter at the gap's needle, with colors or without" {
  run_as_written()  // A late or lost key would make it a different ride.
  set_time_limit(120s)
  has_colors = each(true, false)
  Env.vars["TERM"] = "xterm-256color"
  if not has_colors { Env.vars["NO_COLOR"] = "1" }
  Stdin.after(1s, "1")
  for tick in presses(180, 9) { Stdin.after(1020ms + 40ms * tick, " ") }
  Stdin.after(13_020ms, "q")
  expect main() == 0

  // This plays the output up to where the program leaves the full screen.
  var screen = tui.Pane.new(80, 24, 0)
  _ = screen.push(Stdout.out.cut_bytes("\x1b[?1049l").0)
  marked = screen.frame(0).runs().flat_map(row => row).filter(run => run.style.underline)
  expect marked.map(run => (run.text, run.style.reverse, run.style.color != :usual))
    == [("E", true, has_colors)]
}

test "a best ride is saved in the usual place, or where --album says" {
  run_as_written()  // A late or lost key would make it a different ride.
  set_time_limit(120s)
  Env.vars["HOME"] = "/home/ann"
  var file: Path = "/home/ann/.local/share/high-five/album"
  settings_given = each(1..=3)
  if settings_given >= 2 {
    Env.vars["XDG_DATA_HOME"] = "/data"
    file = "/data/high-five/album"
  }

  if settings_given == 3 {
    Env.arguments = ["--album", "rides"]
    file = "rides"
  }

  // Holding Space stalls the train, and Enter then ends the ride just before the game is left.
  Stdin.after(1s, "3")
  for tick in presses(150, 40) { Stdin.after(1020ms + 40ms * tick, " ") }
  Stdin.after(20s, "\rq")
  expect main() == 0
  expect album_file.load(file).rides.values() == [recorded(:midnight_gemini, presses(150, 40))]
}

test "a saved ride can be watched in the next game, which then prints no souvenir" {
  run_as_written()  // If the q were lost, the program would rightly keep running.
  var kept = album.Album.new()
  kept.offer(recorded(:little_dippers, perfect_presses(:little_dippers), retries: 2))
  _ = album_file.save("rides", kept)
  Env.arguments = ["--album", "rides"]
  Stdin.after(1s, "w" + "\x1b[C".repeat(4))
  Stdin.after(2s, "q")
  expect main() == 0

  (on_screen, printed) = Stdout.out.cut_bytes("\x1b[?1049l")
  expect on_screen.contains("670 points.") and on_screen.contains("With 2 retries.")
  expect printed is some(rest) and not rest.contains("SOUVENIR")
}
