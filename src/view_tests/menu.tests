// What the menu shows, and choosing a coaster.
import ../taps { perfect_taps, too_many_taps }
import ./player { Player }

test "the menu explains the gauges, with all of it on the smallest screen" {
  var player = Player.new()
  screen = player.screen()
  for words in [
    "H I G H",
    "a letter lights up",
    "double line",
    "in a valley.",
    "L is a light tap",
    "Midnight Gemini",
    "a lift before each.",
  ] {
    expect screen.contains(words)
  }

  list_row = screen.lines().find_where(line => line.contains("> 1")) else panic("there's no list")
  expect screen.lines()[list_row - 1].is_blank()
}

test "on a short screen the menu loses its top, and can still be used" {
  var player = Player.new()
  player.session.resize((80, 10))
  expect not player.screen().contains("H I G H")
  player.expect_shown(["1  Little Dippers", "2  Camelback Twins", "3  Midnight Gemini"])
  player.expect_shown(["↑↓ choose   Enter or 1-3 ride   Q quit"])

  player.press("\x1b[A")
  player.expect_shown(["> 3  Midnight Gemini", "Five short stretches, and hills that bite."])
  player.press("\r")
  expect player.app.is_running() and player.screen().starts_with(" Midnight Gemini")
}

test "a coaster is chosen with the arrows, or by its number" {
  (keys, title) = each(
    ("\x1b[B\r", "Camelback Twins"),
    ("\x1b[A\r", "Midnight Gemini"),
    ("3m1", "Little Dippers"),
  )
  var player = Player.new()
  player.press(keys)
  expect player.screen().starts_with(" {title}")
}

test "the menu keeps the best score of the rides that were finished" {
  var player = Player.new()
  for taps in [perfect_taps(:little_dippers), too_many_taps()] {
    player.app.start_ride(:little_dippers)
    while player.app.is_running() { _ = player.tick_pressing(taps) }
  }

  player.press("m2m")
  expect player.screen().contains("Little Dippers   best 670. In one go.")
  expect player.screen().count("best") == 1
}
