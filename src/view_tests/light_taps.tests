// L, and **three light taps make one.**
import ../dashboard_tests/readout { Row }
import ../helpers { ridden }
import ../taps { full_taps, light_taps, taps_of }
import ./player { Player }

test "L, in either case, brakes for one tick, and the gauges answer at once" {
  var player = Player.riding()
  player.ride_until([], stop_tick: 220)
  player.expect_shown(["14.5 m ahead"])
  before = player.dashboard()
  player.press(each("l", "L"))
  player.expect_shown(["BRAKING"])

  after = player.dashboard()
  for (row, unit) in [(Row.gap, " m ahead"), (Row.speed, " m/s"), (Row.energy, " m to spare")] {
    expect before.line(row).contains(unit)
    expect after.line(row).cut_text(unit).0 != before.line(row).cut_text(unit).0
  }

  player.wait(1)
  expect not player.screen().contains("BRAKING")
}

test "L does nothing on the menu, on a lift or while paused" {
  var player = Player.new()
  before = player.screen()
  player.press("l")
  expect player.screen() == before

  player.press("1")
  for tick in [60, 143] { player.press_at(tick, "l") }
  player.press_at(225, "plp")
  player.ride_until([], stop_tick: 300)
  player.expect_shown(["14.5 m ahead"])
  expect player.app.recording?.ride == ridden(:little_dippers, [], stop_tick: 300)
}

test "light taps in threes do what taps of Space do" {
  var light = Player.riding(), full = Player.riding()
  for tick in [220, 225, 230] { light.type_taps(taps_of([:light], tick, 3, interval: 1)) }
  light.ride_until([], stop_tick: 300)
  full.ride_until(full_taps(220, 3), stop_tick: 300)
  light.expect_shown(["7.5 m ahead", "6.6 m to spare"])
  expect light.screen() == full.screen()

  light.ride_until([])
  full.ride_until([])
  light.expect_shown(["200 points."])
  expect light.screen() == full.screen()
}

test "a light tap lights C and D, where three taps of Space are too few and four too many" {
  (key, gap, letters, points) =
    each(("l", "7.3", "CD", 200), ("", "8.1", "", 0), (" ", "5.8", "", 0))
  var player = Player.riding()
  player.type_taps(full_taps(205, 3))
  player.press_at(220, key)
  player.ride_until([], stop_tick: 300)
  player.expect_shown(["{gap} m ahead"])
  if key == "l" { player.expect_shown(["0.6 m/s fast"]) }
  expect player.dashboard().lit_letters() == letters

  player.ride_until([])
  player.expect_shown([" {points} points.", "{letters.size} of 6 friends, and 0 others"])
}

test "L alone lights one letter, and then another" {
  (count, gap, letters, points) =
    each((9, "8.2", "", 0), (10, "7.6", "C", 100), (11, "7.2", "CD", 200))
  var player = Player.riding()
  player.type_taps(light_taps(200, count))
  player.ride_until([], stop_tick: 300)
  player.expect_shown(["{gap} m ahead"])
  expect player.dashboard().lit_letters() == letters

  player.ride_until([])
  player.expect_shown([" {points} points."])
}

test "on Midnight Gemini, a light tap beats both no tap and Space" {
  (key, points) = each(("l", 250), ("", 160), (" ", 150))
  var player = Player.new()
  player.press("3")
  player.type_taps(full_taps(220, 7))
  player.press_at(255, key)
  player.ride_until([], stop_tick: 300)
  if key == "l" {
    expect player.screen().contains("5.0 m behind") and player.dashboard().lit_letters() == "AB"
  }

  player.ride_until([])
  player.expect_shown([" {points} points."])
  if key == "l" { player.expect_shown(["2 of 6 friends, and 5 others"]) }
}

test "near a stall, one light tap gets home, and a second brings the warning at once" {
  set_time_limit(120s)
  var player = Player.new()
  player.press("3")
  while player.app.is_running() {
    if player.tick_pressing(full_taps(215, 12)) == 275 { player.press("l") }
    expect not player.screen().contains("STALL")
  }

  expect player.app.recording?.ride.red.is_home() == true

  player.press("r")
  player.type_taps(full_taps(215, 12))
  player.type_taps(light_taps(275, 2))
  player.expect_shown(["STALL WARNING"])
  player.ride_until_stalled([])
}
