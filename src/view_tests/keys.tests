// The everyday keys, and the line that lists them. model.tests tries all the keys in any order.
import ../taps { too_many_taps }
import ./player { Player, right }

test "the ride runs at 25 ticks a second, and P pauses it" {
  var player = Player.riding()
  player.wait(25)
  player.press("p")
  player.wait(25)
  expect player.app.recording?.ride.ticks == 25

  player.press("p")
  player.wait(5)
  expect player.app.recording?.ride.ticks == 30
}

test "Space brakes" {
  var player = Player.riding()
  player.wait(200)
  player.press(" ")
  expect player.screen().contains("BRAKING")
}

test "Space does nothing while the game is paused" {
  var player = Player.riding()
  player.wait(200)
  player.press("p p")
  expect not player.screen().contains("BRAKING")
}

test "a stalled ride can be skipped to its souvenir, and ridden again" {
  var player = Player.riding()
  player.press("\r")
  expect not player.screen().contains("SOUVENIR")

  while not player.screen().contains("STALLED") {
    player.press(" ")
    player.wait(3)
  }

  player.press("\r ")
  expect player.screen().contains("Stalled in a valley.")

  player.press("r")
  expect player.app.recording?.ride.ticks == 0 and player.screen().contains("Stretch 1 of 3")
}

test "letters work in either case" {
  var player = Player.riding()
  player.press(each("q", "Q"))
  expect player.session.has_quit()
}

test "the menu and each screen of a ride list the keys that work there" {
  var player = Player.new()
  expect player.keys() == "↑↓ choose   Enter or 1-3 ride   Q quit"
  player.press("1")
  expect player.keys() == "Space brake   L light tap   P pause   R restart   M menu   Q quit"
  player.ride_until([], stop_tick: 145)
  expect player.keys()
    == "Space brake   L light tap   P pause   ← last lift   R restart   M menu   Q quit"
  player.ride_until_stalled(too_many_taps())
  expect player.keys() == "Enter souvenir   P pause   ← last lift   R restart   M menu   Q quit"
  player.press("p")
  expect player.keys() == "PAUSED   P carry on   ← last lift   R restart   M menu   Q quit"
  player.press("p\r")
  expect player.keys() == "← last lift   R ride again   M menu   Q quit"
}

test "each screen of a replay lists the keys that work there" {
  var player = Player.new()
  player.ride(1, too_many_taps())
  player.press("m")
  expect player.keys() == "↑↓ choose   Enter or 1-3 ride   W watch best ride   Q quit"
  player.press("w")
  expect player.keys() == "P pause   → ahead   T take over   R ride   M menu   Q quit"
  player.press(right)
  expect player.keys() == "PAUSED   P carry on   → ahead   T take over   R ride   M menu   Q quit"
  player.press("p")
  player.ride_until_stalled([])
  expect player.keys()
    == "Enter souvenir  P pause  ← back  → ahead  T take over  R ride  M menu  Q quit"
  player.press("p")
  expect player.keys()
    == "PAUSED   P carry on   ← back   → ahead   T take over   R ride   M menu   Q quit"
  player.press("p\r")
  expect player.keys() == "← back   R ride   M menu   Q quit"
}
