// What the screen shows, and what each key does.
import extra/term_ui as ui
import extra/tui { Frame }
import ./app { App }
import ./dashboard
import ./menu
import ./palette { badge, on_night }
import ./park { Coaster }
import ./recording { Recording }
import ./ride { Ride }
import ./riders { seat_count }
import ./scene
import ./souvenir
import ./train { ticks_per_second }

// This runs again after every key or timer, so change the state only inside a handler, such as
// `if ui.is_pressed(…)` or `if ui.every(…)`.
pub fn show(edit app: App) {
  if app.recording is some(recording) {
    if recording.ride.is_over() {
      show_souvenir(
        recording,
        if recording.is_replay() { none } else { app.saving.souvenir_notice() },
      )
    } else {
      show_ride(recording)
    }

    key_line(ride_keys(recording, app.is_paused))
    handle_ride_keys(edit app)
  } else {
    show_menu(edit app)
  }

  if is_letter_pressed('Q') { ui.quit() }
}

// The help shows capitals, so a letter works in either case.
fn is_letter_pressed(capital: Char) -> Bool {
  ui.is_pressed(:char(capital)) or ui.is_pressed(:char(capital.lower_ascii()))
}

fn show_menu(edit app: App) {
  ui.canvas((edit frame) => menu.draw(edit frame, app))
  var keys: List<Text> = ["↑↓ choose", "Enter or 1-3 ride"]
  if app.album.rides.has(app.selected) { keys.push("W watch best ride") }
  key_line(keys + ["Q quit"])

  if ui.is_pressed(:up) { app.move_selection(-1) }
  if ui.is_pressed(:down) { app.move_selection(1) }
  if ui.is_pressed(:enter) { app.start_ride(app.selected) }
  if is_letter_pressed('W') { app.watch_best() }
  for index, digit in "123".char_list() {
    if ui.is_pressed(:char(digit)) { app.start_ride(Coaster.all[index]) }
  }
}

// Space and L only ever brake, since the player may still be holding one when the souvenir appears.
fn handle_ride_keys(edit app: App) {
  if app.is_running() and ui.every("tick", 1s / ticks_per_second) { app.tick() }
  if ui.is_pressed(:char(' ')) { app.brake(:full) }
  if is_letter_pressed('L') { app.brake(:light) }
  if is_letter_pressed('P') { app.toggle_pause() }
  if ui.is_pressed(:enter) { app.skip_rocking() }
  if ui.is_pressed(:left) { app.go_back() }
  if ui.is_pressed(:right) { app.go_ahead() }
  if is_letter_pressed('T') { app.take_over() }
  if is_letter_pressed('R') { app.start_ride(app.selected) }
  if is_letter_pressed('M') { app.leave_ride() }
}

// The keys that work at this point of a ride.
fn ride_keys(recording: Recording, is_paused: Bool) -> List<Text> {
  is_over = recording.ride.is_over()
  var keys: List<Text> = if is_over {
    []
  } else if is_paused {
    ["PAUSED", "P carry on"]
  } else if recording.ride.red.is_stalled() {
    ["Enter souvenir", "P pause"]
  } else if recording.is_replay() {
    ["P pause"]
  } else {
    ["Space brake", "L light tap", "P pause"]
  }

  if recording.last_top is not none {
    keys.push(if recording.is_replay() { "← back" } else { "← last lift" })
  }

  if recording.is_replay() and not is_over { keys += ["→ ahead", "T take over"] }
  restart: Text = if recording.is_replay() {
    "R ride"
  } else if is_over {
    "R ride again"
  } else {
    "R restart"
  }

  keys + [restart, "M menu", "Q quit"]
}

fn show_ride(recording: Recording) {
  ui.canvas(height: :fixed(1), (edit frame) => {
    draw_score(edit frame, recording.ride)
    if recording.is_replay() { draw_replay_mark(edit frame) }
  })

  ui.canvas((edit frame) => scene.draw(edit frame, recording.ride))
  ui.canvas(
    height: :fixed(dashboard.height),
    (edit frame) => dashboard.draw(edit frame, recording.ride),
  )
}

fn show_souvenir(recording: Recording, notice: Text?) {
  ui.canvas((edit frame) => {
    palette.clear(edit frame)
    rows = souvenir.rows(recording)
    top = max((frame.rows - rows.size) / 2, 0)
    for index, runs in rows {
      column = max((frame.columns - tui.row_width(runs)) / 2, 0)
      frame.put_row(column, top + index, runs)
    }

    if recording.is_replay() { draw_replay_mark(edit frame) }
    if notice is some(text) {
      palette.put_centered(edit frame, top + rows.size + 1, text, on_night(palette.red, true))
    }
  })
}

fn draw_score(edit frame: Frame, ride: Ride) {
  palette.clear(edit frame)
  frame.put(0, 0, " {ride.coaster.title} ", badge(palette.red))

  met = ride.friends_met()
  text = "Friends {"♥".repeat(met)}{"·".repeat(seat_count - met)}   Score {ride.score()} "
  frame.put(frame.columns - text.char_count(), 0, text, on_night(palette.pink, true))
}

fn draw_replay_mark(edit frame: Frame) {
  palette.put_centered(edit frame, 0, " REPLAY ", badge(palette.gold))
}

fn key_line(keys: [Text]) {
  // The longest lists have to be closer together to fit in 80 columns.
  roomy = keys.join("   ")
  text = if roomy.char_count() <= 80 { roomy } else { keys.join("  ") }
  ui.canvas(height: :fixed(1), (edit frame) => {
    palette.clear(edit frame)
    palette.put_centered(edit frame, 0, text, on_night(palette.faint))
  })
}
