// The initials on the gauge of the gap, which are **honest letters.**
import ../helpers { ridden }
import ../park { Coaster }
import ../riders { red_name }
import ../taps { full_taps }
import ./looks { Attempt, Look }
import ./readout { readout_of }

pub fn expect_honest_letters(look: Look) {
  chart = look.final_chart()
  var letters = ""
  for pair in look.unmet_friends() {
    will_meet = chart.slap_of(pair)?.stretch == look.stretch
    if will_meet { letters.add(red_name(pair.red)[..1]) }
    expect look.shown.line(:gap).contains(red_name(pair.red)[..1])
    expect look.shown.advice().contains(red_name(pair.red)) == will_meet
  }

  expect look.shown.lit_letters() == letters
  expect letters.is_empty() or look.shown.is_needle_on_double_line()
}

test "letters are lit, and named as lined up, just for the friends who go on to meet" (
  attempt: Attempt,
) {
  set_time_limit(120s)
  attempt.for_each_look(expect_honest_letters)
}

test "after one burst of taps, the lit letters are those of the friends who go on to meet" {
  (coaster, first_tick, count, letters, score) = each(
    (Coaster.little_dippers, 0, 0, "", 0),
    (Coaster.little_dippers, 200, 5, "", 20),
    (Coaster.little_dippers, 195, 7, "", 80),
    (Coaster.little_dippers, 220, 3, "CD", 200),
    (Coaster.little_dippers, 180, 9, "E", 190),
    (Coaster.camelback_twins, 225, 5, "BCF", 350),
    (Coaster.midnight_gemini, 210, 2, "D", 100),
    (Coaster.midnight_gemini, 200, 6, "", 0),
  )
  var current = ridden(coaster, full_taps(first_tick, count), stop_tick: 300)
  expect readout_of(current).lit_letters() == letters

  while current.ticks < 540 { current.tick() }
  expect current.score() == score
}
