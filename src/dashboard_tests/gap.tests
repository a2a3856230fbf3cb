// The reading, the band and the needle on the gauge of the gap.
import ../course { Stretch }
import ../helpers { ridden }
import ../park { Coaster }
import ../taps { full_taps, taps_of }
import ./looks { Attempt, Look }
import ./readout { readout_of }

// The band runs from the gap as the trains come to the stretch to the gap as the first one leaves.
pub fn expect_honest_gap(look: Look) {
  Stretch { start, end } = look.now.course.stretches[look.stretch]
  ties = [(look.now.red.tie, look.now.blue.tie)] + look.later.map(at => (at.red.tie, at.blue.tie))
  arriving = ties.find_where(((red, blue)) => min(red, blue) >= start or red >= end)
    else panic("red gets past the stretch")
  (first_red, first_blue) = ties[arriving]
  (last_red, last_blue) = ties[arriving..].first_where(((red, blue)) => max(red, blue) >= end)
    else panic("red gets past the stretch")

  tenths = (first_red - first_blue).abs()
  side = if first_red < first_blue { "behind" } else { "ahead" }
  expect look.shown.line(:gap).ends_with(" {tenths / 10}.{tenths % 10} m {side}")

  // A column is half a meter, and the needle stays on the gauge.
  first = 40 + (first_red - first_blue + 2).floor_div(5)
  last = 40 + (last_red - last_blue + 2).floor_div(5)
  cells = look.shown.runs(:gap).flat_map(run => run.text.char_list().map(char => (char, run.style)))
  needle = if first < 16 { '<' } else if first > 64 { '>' } else { '●' }
  for column in 16..=64 {
    (char, style) = cells[column]
    is_needle = column == first.clamp(16, 64)
    is_letter = char is 'A'..='F'
    expect style.underline == (is_needle and is_letter)
    if not is_letter {
      expect char == if is_needle { needle } else { '─' }
    }

    if char == '─' {
      expect style.reverse == (min(first, last) <= column <= max(first, last))
    }
  }

  if look.shown.advice().contains("Far ") {
    expect look.shown.advice().contains("Far ahead") == (first_red > first_blue)
  }
}

test "the gap's needle always shows in its column, as itself or as a line under a letter" (
  attempt: Attempt,
) {
  set_time_limit(120s)
  attempt.for_each_look(expect_honest_gap)
}

test "a letter in the needle's column is underlined, whether it's lit or not" {
  (coaster, first_tick, taps, reading, letter, lit) = each(
    (Coaster.little_dippers, 180, 9, "0.0 m ahead", "E", "E"),
    (Coaster.little_dippers, 195, 7, "0.6 m ahead", "F", ""),
    (Coaster.camelback_twins, 190, 12, "7.9 m behind", "", ""),
  )
  shown = readout_of(ridden(coaster, full_taps(first_tick, taps), stop_tick: 300))
  gauge = shown.line(:gap)
  expect gauge.ends_with("  {reading}") and gauge.contains("●") == letter.is_empty()
  expect shown.lit_letters() == lit
  expect shown.underlined() == letter
}

test "with no braking, red is on course to be far ahead" {
  shown = readout_of(ridden(:little_dippers, [], stop_tick: 300))
  expect shown.line(:gap).ends_with("  14.5 m ahead")
}

test "a gap of over 100 m behind shows whole" {
  held = taps_of([:full], 180, 81, interval: 1)
  expect readout_of(ridden(:little_dippers, held, stop_tick: 300))
    .line(:gap)
    .ends_with(" 117.3 m behind")
}
