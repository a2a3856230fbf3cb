// A Session runs the view with no terminal.

type Player { app: App, session: ui.Session }

fn Player.new() -> Player {
  var player = Player { app: App.new(), session: ui.Session.new((80, 24)) }
  _ = player.screen()
  player
}

fn Player.screen(edit self) -> Text {
  @session.render((edit provider) => with ui.View = edit provider { show(edit @app) }).text()
}

fn Player.press(edit self, keys: Str) {
  @session.send_keys(keys)
  _ = @screen()
}

fn Player.wait(edit self, ticks: Int) {
  for _ in 0..ticks {
    @session.advance(40ms)
    _ = @screen()
  }
}

test "both trains start in the station, with their front cars on the foot of the lift" {
  var player = Player.new()
  expect player.screen().contains("▐F▌▐E▌▐D▌▐C▌▐B▌") and player.screen().contains("▐A▌")
  expect player.screen().contains("▐f▌▐e▌▐b▌▐a▌▐d▌") and player.screen().contains("▐c▌")
}

test "the ride runs at 25 ticks a second, and P pauses it" {
  var player = Player.new()
  player.wait(25)
  player.press("p")
  player.wait(25)
  expect player.app.ride.ticks == 25

  player.press("p")
  player.wait(5)
  expect player.app.ride.ticks == 30
}

test "Space brakes" {
  var player = Player.new()
  player.wait(200)
  player.press(" ")
  expect player.app.ride.is_braking()
}

test "a stalled ride can be skipped to its souvenir, and ridden again" {
  var player = Player.new()
  player.press("\r")
  expect not player.screen().contains("SOUVENIR")

  while not player.screen().contains("STALLED") {
    player.press(" ")
    player.wait(3)
  }

  player.press("\r ")
  expect player.screen().contains("Stalled in a valley.")

  player.press("r")
  expect player.app.ride.ticks == 0 and player.screen().contains("Stretch 1 of 3")
}
