// The row of energy, which has **an honest warning** and **an honest reserve.**
import ../helpers { crests_passed, ridden, stalls_if_left_alone, tick_pressing }
import ../palette
import ../park { Coaster }
import ../ride { Ride }
import ../taps { full_taps, too_many_taps }
import ./looks { any_ride }
import ./readout { readout_of }

test "the warning, the energy to spare and the advice agree with the hills ahead" (
  coaster: Coaster,
  seed: u64,
) {
  var current = any_ride(coaster, seed)
  if current.red.motion is not :coasting { return }
  shown = readout_of(current)

  if stalls_if_left_alone(current) {
    expect shown.line(:energy).trim() == "STALL WARNING: too little energy for the hills ahead"
  } else {
    gauge = if crests_passed(current).map(crest => crest.energy).min() is some(least) {
      bar = "■".repeat(min(least.ceil_div(250), 32))
      caution = if least < 1000 { ". Close to a stall!" } else { "" }
      "{bar} {(F64(least) / 1000.0).to_fixed(1)} m to spare{caution}"
    } else {
      "No more hills to climb."
    }

    expect shown.line(:energy).starts_with("        energy  {gauge}  ")
  }

  while current.red.motion is :coasting { current.tick() }
  expect shown.line(:energy).contains("STALL WARNING") == current.red.is_stalled()
  says_all_is_well = shown.line(:lone_advice).contains("Keep your speed")
    or shown.line(:lone_advice).contains("Coast home")
  expect not (says_all_is_well and current.red.is_stalled())
}

test "the stall warning is on the screen just when the train will stall, after a caution" {
  var current = Ride.new(:midnight_gemini), was_cautioned = false
  while not current.red.is_stalled() {
    line = readout_of(current).line(:energy)
    expect line.contains("STALL WARNING") == stalls_if_left_alone(current)
    if line.contains("Close to a stall") { was_cautioned = true }
    tick_pressing(edit current, too_many_taps())
  }

  expect was_cautioned and readout_of(current).line(:energy).contains("STALLED")
}

test "the warning comes on with the tap that's one too many" {
  (coaster, first_tick, safe_taps) = each(
    (Coaster.little_dippers, 195, 41),
    (Coaster.little_dippers, 1900, 26),
    (Coaster.midnight_gemini, 480, 11),
  )
  var current = ridden(coaster, full_taps(first_tick, safe_taps), first_tick + 5 * safe_taps)
  expect readout_of(current).line(:energy).contains("Close to a stall")

  current.squeeze_brake(:full)
  while not current.red.is_stalled() {
    shown = readout_of(current)
    expect shown.line(:energy).contains("STALL WARNING")
    expect shown.line(:lone_advice)
      .contains(if first_tick == 195 { "You won't make it" } else { "too much brake" })
    current.tick()
  }
}

test "it says when braking after the last stretch before a lift was too much" {
  shown = readout_of(ridden(:midnight_gemini, full_taps(480, 20), stop_tick: 590))
  expect shown.line(:lone_advice).contains("That was too much brake.")
    and shown.line(:energy).contains("STALL WARNING")
}

test "a ride that only just clears its last hill is never warned of a stall" {
  var current = Ride.new(:midnight_gemini)
  while not current.is_over() {
    expect not readout_of(current).line(:energy).contains("STALL")
    tick_pressing(edit current, full_taps(215, 12))
  }
}

test "the stall warning blinks between a block of red and red letters" {
  var current = ridden(:little_dippers, full_taps(195, 42), stop_tick: 425)
  while current.ticks < 450 {
    run = readout_of(current).runs(:energy).first_where(run => run.text.contains("STALL WARNING"))
      else panic("there's no warning")
    expect run.style.color == palette.red and run.style.background == palette.night
    expect run.style.reverse == (current.ticks <= 440)
    current.tick()
  }
}

test "to spare holds steady from the lift to the tightest crest" {
  var current = ridden(:midnight_gemini, [], stop_tick: 150)
  while current.ticks <= 550 {
    expect readout_of(current).reserve() == "4.9 m to spare"
    current.tick()
  }
}

test "to spare counts only the crests before the next lift" {
  (coaster, count, stop_tick, reading) = each(
    (Coaster.midnight_gemini, 0, 625, "No more hills to climb."),
    (Coaster.little_dippers, 0, 410, "10.0 m to spare"),
    (Coaster.little_dippers, 0, 600, "No more hills to climb."),
    (Coaster.little_dippers, 0, 850, "4.7 m to spare"),
    (Coaster.midnight_gemini, 12, 700, "0.0 m to spare. Close to a stall!"),
    (Coaster.midnight_gemini, 12, 810, "No more hills to climb."),
  )
  expect readout_of(ridden(coaster, full_taps(215, count), stop_tick)).reserve() == reading
}

test "with no hills left, the row has no bar, and still has the speed or the brake" {
  var current = ridden(:little_dippers, [], stop_tick: 600)
  row = "        energy  No more hills to climb.                            "
  expect readout_of(current).line(:energy) == row + "56 km/h"

  current.squeeze_brake(:full)
  expect readout_of(current).line(:energy) == row + "BRAKING"
}

test "the chain has you on the way up a lift, and while you wait at its top" {
  (tick, speed) = each((50, "25 km/h"), (800, "0 km/h"))
  current = ridden(:little_dippers, [], stop_tick: tick)
  expect readout_of(current).reserve() == "The chain has you."
  expect readout_of(current).line(:energy).ends_with("  {speed}")
}
