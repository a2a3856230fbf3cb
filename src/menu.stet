// The first screen, which explains the game and lists the coasters.
import extra/tui { Frame }
import ./app { App }
import ./palette { badge, on_night, put_centered }
import ./park { Coaster }
import ./souvenir { retries_text }

const instructions: List<Text> = [
  "You ride the brake of the red train. It's quicker than the blue one.",
  "Where the tracks run side by side, riders slap hands if their seats",
  "are level and their speeds are close. Friends share an initial.",
  "",
  "Tap Space until a letter lights up, then leave the brake alone and",
  "those friends will meet. The needle shows how close their speeds get,",
  "and the double line is close enough. Speed that you give away is gone",
  "until the next lift, and too little leaves you rocking in a valley.",
  "When Space is too much, L is a light tap that lasts a third as long.",
]

const height = 22

pub fn draw(edit frame: Frame, state: App) {
  palette.clear(edit frame)

  // On a short screen the top is cut off, so that the list can still be used.
  top = min((frame.rows - height) / 2, frame.rows - height)
  draw_logo(edit frame, top)
  for index, line in instructions {
    put_centered(edit frame, top + 7 + index, line, on_night(palette.ink))
  }

  bests = Coaster.all.map(coaster => best_text(state, coaster))
  best_width = bests.map(best => best.size).max() else panic("the park has coasters")
  for index, coaster in Coaster.all {
    is_selected = coaster == state.selected
    best = bests[index].pad_end(best_width)
    text = "{if is_selected { ">" } else { " " }} {index + 1}  {coaster.title.pad_end(17)}{best} "
    style = if is_selected { badge(palette.gold) } else { on_night(palette.gold) }
    put_centered(edit frame, top + 17 + index, text, style)
  }

  put_centered(edit frame, top + height - 1, state.selected.blurb, on_night(palette.faint))
  if state.saving.menu_notice() is some(notice) {
    put_centered(edit frame, top + height, notice, on_night(palette.red, true))
  }
}

fn best_text(state: App, coaster: Coaster) -> Text {
  kept = state.album.rides.get(coaster) else return ""
  "best {kept.ride.score()}. {retries_text(kept.retries)}"
}

fn draw_logo(edit frame: Frame, top: Int) {
  put_centered(edit frame, top, "H I G H   F I V E   C O A S T E R S", on_night(palette.gold, true))

  middle = frame.columns / 2
  frame.put(middle, top + 2, "♥", on_night(palette.pink, true))
  frame.put(middle - 18, top + 3, "\\o/   \\o/      o/", on_night(palette.ink))
  frame.put(middle + 2, top + 3, "\\o      \\o/   \\o/", on_night(palette.ink))
  frame.put(middle - 19, top + 4, "▐███▌-▐███▌-▐████▌", on_night(palette.red))
  frame.put(middle + 2, top + 4, "▐████▌-▐███▌-▐███▌", on_night(palette.blue))
  put_centered(edit frame, top + 5, "╤══".repeat(16) + "╤", on_night(palette.faint))
}
