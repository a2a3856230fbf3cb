// The dashboard as a whole, with each gauge's check from the other files in this folder.
import ../course { Stretch }
import ../helpers { ridden }
import ../park { Coaster }
import ../taps { full_taps }
import ../warning
import ./advice { expect_honest_advice }
import ./countdown { expect_honest_countdown }
import ./gap { expect_honest_gap }
import ./hearts { expect_hearts_on_cars_of_friends_who_met, expect_honest_hearts }
import ./letters { expect_honest_letters }
import ./looks { any_ride, look_ahead }
import ./needle { expect_honest_needle }
import ./readout { readout_of }

test "it shows the next meeting, and names the friends who will slide into line" {
  shown = readout_of(ridden(:little_dippers, full_taps(210, 4) + full_taps(330, 1), stop_tick: 340))
  expect shown.lines[1..] == [
    "              Stretch 1 of 3, in 3 s, if you leave the brake alone",
    "                        Flo   Eve   Bob   Abe   Dev   Cy",
    "",
    "                                 Fay   Eli   Dot   Cal   Bea   Ada",
    "           gap  ────────────AB──────────EF───────●──CD───────────  4.6 m ahead",
    "         speed  ───────────────═════════════════●═───────────────  1.4 m/s fast",
    "                       ♥ Lined up: Cal & Cy, Dot & Dev ♥",
    "        energy  ■■■■■■■■■■■■■■■■■■■■■■■■ 5.9 m to spare            56 km/h",
  ]
}

test "the route shows the lifts, the stretches and the red train" {
  expect readout_of(ridden(:little_dippers, [], stop_tick: 300)).line(:route)
    == "////─────●─────════──────///────────────═══────────///──────────────═══────────/"
}

test "the gauges are honest after any braking" (coaster: Coaster, seed: u64) {
  set_time_limit(120s)
  look_ahead(any_ride(coaster, seed), look => {
    expect_honest_letters(look)
    expect_honest_needle(look)
    expect_honest_countdown(look)
    expect_honest_advice(look)
    expect_honest_hearts(look)
    expect_hearts_on_cars_of_friends_who_met(look)
    expect_honest_gap(look)
  })
}

type HoldTick = Int where 150 <= it <= 1900

test "the readings show whole after the hardest braking that doesn't stall" (
  coaster: Coaster,
  first_tick: HoldTick,
) {
  set_time_limit(120s)
  var current = ridden(coaster, [], stop_tick: first_tick)
  while not current.is_over() and not warning.is_on(current.after_press(:light)) {
    current.squeeze_brake(:light)
    current.tick()
  }

  look_ahead(current, look => {
    expect_honest_gap(look)
    expect_honest_needle(look)
    expect_honest_advice(look)
    expect look.shown.line(:energy).ends_with(" km/h")
  })
}
