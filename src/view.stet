// What the screen shows, and what each key does.
import extra/term_ui as ui
import ./app { App }
import ./scene
import ./train { ticks_per_second }

// This runs again after every key or timer, so change the state only inside a handler, such as
// `if ui.is_pressed(…)` or `if ui.every(…)`.
pub fn show(edit app: App) {
  if ui.every("tick", 1s / ticks_per_second) { app.tick() }
  if ui.is_pressed(:char(' ')) { app.brake() }
  if ui.is_pressed(:char('p')) { app.is_paused = not app.is_paused }
  if ui.is_pressed(:char('q')) { ui.quit() }
  ui.canvas((edit frame) => scene.draw(edit frame, app.ride))
}
