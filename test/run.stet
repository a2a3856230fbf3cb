// Types into the built program, PROGRAM, on a terminal of its own, and checks what it draws.
//
// Keep this to starting, a key or two, saving and quitting. Test whole screens with a ui.Session.
import exec
import net
import settings
import tasks
import extra/tui

// Plays the program's output on `screen`, which is a terminal emulator, until that shows `text`.
// Meanwhile it types `held_keys` over and over.
fn wait_for(terminal: net.Conn, edit screen: tui.Pane, text: Str, held_keys: Str = "") {
  while not screen.frame(0).text().contains(text) {
    terminal.add(held_keys.bytes)
    output = tasks.limit_waits(10s, () => terminal.next()) catch _ { none }
    _ = screen.push(output else panic("it didn't show {text}, but {screen.frame(0).text()}"))
  }
}

// Starts a game with its album in this script's own folder, plays it and quits.
fn with_game<E>(play: fn(net.Conn, edit tui.Pane) fails E) {
  program = settings.program("PROGRAM") else panic("PROGRAM isn't set")
  options = exec.Start {
    input: :terminal,
    output: :terminal,
    rows: 24,
    columns: 80,
    settings: [exec.EnvVar { name: "XDG_DATA_HOME", value: "data" }],
    input_permit: exec.any_input(),
  }

  :started(child) = exec.start(program, options) else panic("it didn't start")
  terminal = Exec.stream(child, :input) else panic("it has no terminal")
  var screen = tui.Pane.new(80, 24, 0)
  play(terminal, edit screen)
  terminal.add("q".bytes)

  // Read to the end, since it can't end while the terminal's buffer is full.
  while tasks.limit_waits(10s, () => terminal.next()) is not none {}
  if not exec.wait_for_end(child) is :exited(0) { panic("it didn't end cleanly") }
}

fn main() {
  with_game((terminal, edit screen) => {
    wait_for(terminal, edit screen, "Midnight Gemini")
    terminal.add("3".bytes)
    wait_for(terminal, edit screen, "m to spare")

    // Pausing keeps the brake on the screen, however slowly this script reads it.
    terminal.add(" p".bytes)
    wait_for(terminal, edit screen, "BRAKING")

    // A stall is the quickest way to a souvenir.
    terminal.add("p".bytes)
    wait_for(terminal, edit screen, "Stalled in a valley.", held_keys: " \r")
  })

  with_game((terminal, edit screen) => wait_for(terminal, edit screen, "best 0. In one go."))
}
