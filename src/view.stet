// What the screen shows, and what each key does.
import extra/term_ui as ui
import extra/tui { Frame }
import ./app { App }
import ./dashboard
import ./menu
import ./palette { badge, on_night }
import ./park { Coaster }
import ./ride { Ride }
import ./riders { seat_count }
import ./scene
import ./souvenir
import ./train { ticks_per_second }

// This runs again after every key or timer, so change the state only inside a handler, such as
// `if ui.is_pressed(…)` or `if ui.every(…)`.
pub fn show(edit app: App) {
  if app.ride is some(current) {
    if current.is_over() { show_souvenir(current) } else { show_ride(current, app.is_paused) }
    handle_ride_keys(edit app)
  } else {
    show_menu(edit app)
  }

  if is_letter_pressed('Q') { ui.quit() }
}

// The help shows capitals, so a letter works in either case.
fn is_letter_pressed(capital: Char) -> Bool {
  ui.is_pressed(:char(capital)) or ui.is_pressed(:char(capital.lower_ascii()))
}

fn show_menu(edit app: App) {
  ui.canvas((edit frame) => menu.draw(edit frame, app))
  key_line("↑↓ choose   Enter ride   Q quit")

  if ui.is_pressed(:up) { app.move_selection(-1) }
  if ui.is_pressed(:down) { app.move_selection(1) }
  if ui.is_pressed(:enter) { app.start_ride(app.selected) }
  for index, digit in "123".char_list() {
    if ui.is_pressed(:char(digit)) { app.start_ride(Coaster.all[index]) }
  }
}

// Space only ever brakes, since the player may still be holding it when the souvenir appears.
fn handle_ride_keys(edit app: App) {
  if app.is_running() and ui.every("tick", 1s / ticks_per_second) { app.tick() }
  if ui.is_pressed(:char(' ')) { app.brake() }
  if is_letter_pressed('P') { app.toggle_pause() }
  if ui.is_pressed(:enter) { app.skip_rocking() }
  if is_letter_pressed('R') { app.start_ride(app.selected) }
  if is_letter_pressed('M') { app.leave_ride() }
}

fn show_ride(current: Ride, is_paused: Bool) {
  ui.canvas(height: :fixed(1), (edit frame) => draw_score(edit frame, current))
  ui.canvas((edit frame) => scene.draw(edit frame, current))
  ui.canvas(height: :fixed(dashboard.height), (edit frame) => dashboard.draw(edit frame, current))
  first_keys: Str = if is_paused {
    "PAUSED   P carry on"
  } else if current.red.is_stalled() {
    "Enter souvenir"
  } else {
    "Space brake   P pause"
  }

  key_line("{first_keys}   R restart   M menu   Q quit")
}

fn show_souvenir(finished: Ride) {
  ui.canvas((edit frame) => {
    palette.clear(edit frame)
    rows = souvenir.rows(finished)
    for index, runs in rows {
      column = max((frame.columns - tui.row_width(runs)) / 2, 0)
      frame.put_row(column, max((frame.rows - rows.size) / 2, 0) + index, runs)
    }
  })

  key_line("R ride again   M menu   Q quit")
}

fn draw_score(edit frame: Frame, current: Ride) {
  palette.clear(edit frame)
  frame.put(0, 0, " {current.coaster.title} ", badge(palette.red))

  met = current.friends_met()
  text = "Friends {"♥".repeat(met)}{"·".repeat(seat_count - met)}   Score {current.score()} "
  frame.put(frame.columns - text.char_count(), 0, text, on_night(palette.pink, true))
}

fn key_line(text: Str) {
  ui.canvas(height: :fixed(1), (edit frame) => {
    palette.clear(edit frame)
    palette.put_centered(edit frame, 0, text, on_night(palette.faint))
  })
}
