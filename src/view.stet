// What the screen shows, and what each key does.
import extra/term_ui as ui
import extra/tui { Frame }
import ./app { App }
import ./dashboard
import ./menu
import ./palette { badge, on_night }
import ./park { Coaster }
import ./recording { Recording }
import ./ride { Ride }
import ./riders { seat_count }
import ./scene
import ./souvenir
import ./train { ticks_per_second }

// This runs again after every key or timer, so change the state only inside a handler, such as
// `if ui.is_pressed(…)` or `if ui.every(…)`.
pub fn show(edit app: App) {
  if app.recording is some(current) {
    if current.ride.is_over() {
      show_souvenir(current, is_unsaved: app.saving is :failed)
    } else {
      show_ride(current.ride)
    }

    key_line(ride_keys(current, app.is_paused))
    handle_ride_keys(edit app)
  } else {
    show_menu(edit app)
  }

  if is_letter_pressed('Q') { ui.quit() }
}

// The help shows capitals, so a letter works in either case.
fn is_letter_pressed(capital: Char) -> Bool {
  ui.is_pressed(:char(capital)) or ui.is_pressed(:char(capital.lower_ascii()))
}

fn show_menu(edit app: App) {
  ui.canvas((edit frame) => menu.draw(edit frame, app))
  key_line(["↑↓ choose", "Enter or 1-3 ride", "Q quit"])

  if ui.is_pressed(:up) { app.move_selection(-1) }
  if ui.is_pressed(:down) { app.move_selection(1) }
  if ui.is_pressed(:enter) { app.start_ride(app.selected) }
  for index, digit in "123".char_list() {
    if ui.is_pressed(:char(digit)) { app.start_ride(Coaster.all[index]) }
  }
}

// Space only ever brakes, since the player may still be holding it when the souvenir appears.
fn handle_ride_keys(edit app: App) {
  if app.is_running() and ui.every("tick", 1s / ticks_per_second) { app.tick() }
  if ui.is_pressed(:char(' ')) { app.brake() }
  if is_letter_pressed('P') { app.toggle_pause() }
  if ui.is_pressed(:enter) { app.skip_rocking() }
  if ui.is_pressed(:left) { app.go_back() }
  if is_letter_pressed('R') { app.start_ride(app.selected) }
  if is_letter_pressed('M') { app.leave_ride() }
}

// The keys that work at this point of a ride.
fn ride_keys(current: Recording, is_paused: Bool) -> List<Text> {
  is_over = current.ride.is_over()
  var keys: List<Text> = if is_over {
    []
  } else if is_paused {
    ["PAUSED", "P carry on"]
  } else if current.ride.red.is_stalled() {
    ["Enter souvenir", "P pause"]
  } else {
    ["Space brake", "P pause"]
  }

  if current.last_top is not none { keys.push("← last lift") }
  keys + [if is_over { "R ride again" } else { "R restart" }, "M menu", "Q quit"]
}

fn show_ride(current: Ride) {
  ui.canvas(height: :fixed(1), (edit frame) => draw_score(edit frame, current))
  ui.canvas((edit frame) => scene.draw(edit frame, current))
  ui.canvas(height: :fixed(dashboard.height), (edit frame) => dashboard.draw(edit frame, current))
}

fn show_souvenir(finished: Recording, is_unsaved: Bool) {
  ui.canvas((edit frame) => {
    palette.clear(edit frame)
    rows = souvenir.rows(finished)
    top = max((frame.rows - rows.size) / 2, 0)
    for index, runs in rows {
      column = max((frame.columns - tui.row_width(runs)) / 2, 0)
      frame.put_row(column, top + index, runs)
    }

    if is_unsaved {
      notice = "This ride couldn't be saved."
      palette.put_centered(edit frame, top + rows.size + 1, notice, on_night(palette.red, true))
    }
  })
}

fn draw_score(edit frame: Frame, current: Ride) {
  palette.clear(edit frame)
  frame.put(0, 0, " {current.coaster.title} ", badge(palette.red))

  met = current.friends_met()
  text = "Friends {"♥".repeat(met)}{"·".repeat(seat_count - met)}   Score {current.score()} "
  frame.put(frame.columns - text.char_count(), 0, text, on_night(palette.pink, true))
}

fn key_line(keys: [Text]) {
  ui.canvas(height: :fixed(1), (edit frame) => {
    palette.clear(edit frame)
    palette.put_centered(edit frame, 0, keys.join("   "), on_night(palette.faint))
  })
}
