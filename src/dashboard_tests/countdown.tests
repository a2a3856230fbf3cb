// The heading, which is **an honest countdown.**
import ../course { Stretch }
import ../helpers { ridden }
import ../taps { early_taps }
import ./looks { Look }
import ./readout { readout_of }

pub fn expect_honest_countdown(look: Look) {
  name = "Stretch {look.stretch + 1} of {look.now.course.stretches.size}"
  seconds = look.ticks_to_stretch().ceil_div(25)
  if seconds == 0 {
    expect look.shown.line(:heading).trim() == "{name}, right now"
  } else {
    expect look.shown.line(:heading).trim()
      == "{name}, in {seconds} s, if you leave the brake alone"
    expect look.now.chart.slaps.all(slap => slap.stretch != look.stretch)
  }
}

test "the countdown ends as red gets to the stretch, even if blue is far behind" {
  (tick, when, advice_text) = each(
    (600, "in 2 s", "Far ahead. Brake!"),
    (641, "in 1 s", "Far ahead. Brake!"),
    (642, "right now", "That's it for this stretch."),
    (685, "right now", "That's it for this stretch."),
  )
  shown = readout_of(ridden(:camelback_twins, [], stop_tick: tick))
  expect shown.line(:heading).trim().starts_with("Stretch 2 of 4, {when}")
  expect shown.advice() == advice_text and shown.line(:gap).ends_with("  52.9 m ahead")
}

test "the countdown ends before the first high five" {
  (tick, when) = each((300, "in 4 s"), (393, "in 1 s"), (394, "right now"), (407, "right now"))
  current = ridden(:little_dippers, early_taps(), stop_tick: tick)
  shown = readout_of(current)
  expect shown.line(:heading).trim().starts_with("Stretch 1 of 3, {when}")
  expect shown.line(:gap).ends_with("  7.5 m ahead")
  if tick == 407 { expect current.chart.slaps.first()?.tick == 407 }
}
