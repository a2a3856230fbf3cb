import ./helpers { perfect_presses, ridden, too_many_presses }
import ./park { Coaster }

test "each cell says whether its two riders met, and where" {
  coaster = each(Coaster.all)
  finished = ridden(coaster, each(perfect_presses(coaster), [], too_many_presses()))
  printed = text(finished)
  lines = printed.lines()
  blue_names = lines[3].words().list()
  for red in 0..6 {
    cells = lines[4 + red].words().list()
    for blue in 0..6 {
      are_friends = cells[1][0] == blue_names[1 + blue][0]
      expected = match finished.chart.slaps.first_where(slap => slap.pair == Pair { red, blue }) {
        some(slap) => "{if are_friends { "♥" } else { "*" }}{slap.stretch + 1}"
        none => if are_friends { "♡" } else { "·" }
      }

      expect cells[2 + blue] == expected
    }
  }
}

test "a stall is remembered" {
  expect text(ridden(:little_dippers, too_many_presses())).contains("Stalled in a valley.")
}
