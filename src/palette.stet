// The colors of a fairground at night. The game paints its own background, so it looks the same on
// a light terminal.
import extra/tui { Color, Frame, Style }

pub const night = Color.rgb(14, 14, 30)
pub const ink = Color.rgb(230, 230, 240)
pub const faint = Color.rgb(135, 135, 165)
pub const red = Color.rgb(255, 95, 95)
pub const blue = Color.rgb(95, 175, 255)
pub const gold = Color.rgb(255, 215, 95)
pub const green = Color.rgb(115, 225, 135)
pub const pink = Color.rgb(255, 135, 215)

pub fn on_night(color: Color, bold: Bool = false) -> Style {
  Style { color, background: night, bold }
}

// Dark letters on a block of this color. It uses reverse video, so that the cars and the lit part
// of a gauge still show on a terminal with no colors.
pub fn badge(color: Color) -> Style { Style { ..on_night(color, bold: true), reverse: true } }

pub fn clear(edit frame: Frame) {
  for row in 0..frame.rows { frame.put(0, row, " ".repeat(frame.columns), on_night(ink)) }
}

pub fn put_centered(edit frame: Frame, row: Int, text: Str, style: Style) {
  frame.put(max((frame.columns - text.char_count()) / 2, 0), row, text, style)
}
