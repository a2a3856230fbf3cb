// What the screen shows, and what each key does.
import extra/term_ui as ui
import extra/tui { Frame }
import ./app { App }
import ./dashboard
import ./palette { badge, on_night }
import ./ride { Ride }
import ./riders { seat_count }
import ./scene
import ./souvenir
import ./train { ticks_per_second }

// This runs again after every key or timer, so change the state only inside a handler, such as
// `if ui.is_pressed(…)` or `if ui.every(…)`.
pub fn show(edit app: App) {
  if app.ride.is_over() { show_souvenir(app) } else { show_ride(edit app) }
  if ui.is_pressed(:char('r')) { app = App.new() }
  if ui.is_pressed(:char('q')) { ui.quit() }
}

fn show_ride(edit app: App) {
  if ui.every("tick", 1s / ticks_per_second) { app.tick() }
  if ui.is_pressed(:char(' ')) { app.brake() }
  if ui.is_pressed(:char('p')) { app.is_paused = not app.is_paused }
  if ui.is_pressed(:enter) { app.skip_rocking() }
  ui.canvas(height: :fixed(1), (edit frame) => draw_score(edit frame, app.ride))
  ui.canvas((edit frame) => scene.draw(edit frame, app.ride))
  ui.canvas(height: :fixed(dashboard.height), (edit frame) => dashboard.draw(edit frame, app.ride))
  key_line(
    if app.is_paused {
      "PAUSED   P carry on   R restart   Q quit"
    } else if app.ride.red.is_stalled() {
      "Enter souvenir   R restart   Q quit"
    } else {
      "Space brake   P pause   R restart   Q quit"
    }
  )
}

// Space does nothing here, since the player may still be holding it.
fn show_souvenir(app: App) {
  ui.canvas((edit frame) => {
    palette.clear(edit frame)
    rows = souvenir.rows(app.ride)
    for index, runs in rows {
      column = (frame.columns - tui.row_width(runs)) / 2
      row = max((frame.rows - rows.size) / 2, 0) + index
      frame.put_row(max(column, 0), row, runs)
    }
  })

  key_line("R ride again   Q quit")
}

fn draw_score(edit frame: Frame, current: Ride) {
  palette.clear(edit frame)
  frame.put(0, 0, " {current.coaster.title} ", badge(palette.red))

  met = current.friends_met()
  text = "Friends {"♥".repeat(met)}{"·".repeat(seat_count - met)}   Score {current.score()} "
  frame.put(frame.columns - text.char_count(), 0, text, on_night(palette.pink, true))
}

fn key_line(text: Str) {
  ui.canvas(height: :fixed(1), (edit frame) => {
    palette.clear(edit frame)
    palette.put_centered(edit frame, 0, text, on_night(palette.faint))
  })
}
