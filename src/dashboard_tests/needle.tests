// The gauge of speed, which has **an honest needle.**
import ../helpers { ridden }
import ../park { Coaster }
import ../taps { full_taps }
import ./looks { Attempt, Look }
import ./readout { readout_of }

pub fn expect_honest_needle(look: Look) {
  gauge = look.shown.line(:speed)
  faster_by = look.faster_by()
  if faster_by is some(difference) {
    side = if difference < 0 { "slow" } else { "fast" }
    expect gauge.ends_with("  {(F64(difference.abs()) / 1000.0).to_fixed(1)} m/s {side}")
  } else {
    expect gauge.ends_with("─") and not gauge.contains("●")
  }

  is_close = faster_by is some(close) and close.abs() <= 1500
  expect look.shown.is_needle_on_double_line() == is_close

  // It never denies a high five.
  expect is_close or not look.unmet_friends().any(pair => look.final_chart().has(pair))
}

test "the speed gauge goes by the closest speeds at which new friends pass" (attempt: Attempt) {
  set_time_limit(120s)
  attempt.for_each_look(expect_honest_needle)
}

test "after one burst of taps, it reads the speed at which friends pass each other" {
  (coaster, first_tick, count, reading, is_close) = each(
    (Coaster.little_dippers, 0, 0, "3.2 m/s fast", false),
    (Coaster.little_dippers, 200, 5, "1.5 m/s fast", false),
    (Coaster.little_dippers, 195, 7, "0.8 m/s fast", true),
    (Coaster.little_dippers, 220, 3, "0.6 m/s fast", true),
    (Coaster.little_dippers, 180, 9, "0.8 m/s fast", true),
    (Coaster.camelback_twins, 225, 5, "0.0 m/s fast", true),
    (Coaster.midnight_gemini, 210, 2, "1.4 m/s fast", true),
    (Coaster.midnight_gemini, 200, 6, "1.7 m/s fast", false),
  )
  shown = readout_of(ridden(coaster, full_taps(first_tick, count), stop_tick: 300))
  expect shown.line(:speed).ends_with("  {reading}")
  expect shown.is_needle_on_double_line() == is_close
}
