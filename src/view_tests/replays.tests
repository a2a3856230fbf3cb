// Watching a best ride, which is **a true replay,** and taking it over.
import io
import system { FakeDisk }
import extra/tui
import ../park { Coaster }
import ../ride { Press, Ride }
import ../taps { early_taps, full_taps, key_for, late_taps, light_taps, too_many_taps }
import ./player { Player, left, right, scene_of }

with Fs, Disk, FileInfo, FileControl = FakeDisk.new()

// A new game, whose album has a perfect ride of Little Dippers. That beat one with a retry, and was
// followed by a worse ride and an equal one.
fn Player.with_perfect_ride() -> Player {
  var player = Player.with_album()
  player.ride(1, early_taps())
  player.press(left + left + "p")
  player.ride_until(late_taps())

  player = Player.with_album()
  perfect = early_taps() + late_taps()
  for taps in [perfect, early_taps(), perfect + full_taps(2000, 1)] {
    player.ride(1, taps)
    player.press("m")
    player.expect_shown(["best 670. In one go."])
  }

  Player.with_album()
}

// The sparks are the only such marks in the scene.
fn has_sparks(scene: [Text]) -> Bool { scene.any(line => line.contains("*")) }

test "a replay shows what its ride showed, and brakes only where that did" {
  set_time_limit(120s)
  var watcher = Player.with_perfect_ride(), rider = Player.riding()
  watcher.press("w")
  for tick in [60, 221, 224, 500, 857, 897, 1150, 2001] {
    watcher.ride_until([], stop_tick: tick)
    rider.ride_until(early_taps() + late_taps(), stop_tick: tick)
    watcher.expect_shown(["REPLAY"])
    expect watcher.scene_and_dashboard() == rider.scene_and_dashboard()
    expect watcher.screen().contains("BRAKING") == [221, 857, 897].has(tick)
  }
}

test "a replay shows BRAKING and sparks at just the ticks that were braked" {
  set_time_limit(120s)
  (taps, ticks_each) = each((light_taps(200, 11), 1), (early_taps(), 3))
  var player = Player.riding()
  player.type_taps(taps)
  player.ride_until([])
  player.expect_shown([" 200 points."])

  player.press("mw")
  while player.app.is_running() {
    now = player.tick_pressing([])
    is_braked = taps.any(tap => tap.tick <= now < tap.tick + ticks_each)
    screen = player.screen()
    expect screen.contains("BRAKING") == is_braked
    if player.app.is_running() { expect has_sparks(scene_of(screen)) == is_braked }
  }
}

// The presses of a few ticks in a row.
type Moments = List<TickPresses> where it.size <= 20
type TickPresses = List<Press> where it.size <= 2

// No ride ends within those few ticks.
type FirstTick = Int where 0 <= it <= 2000

test "at each moment, a replay looks as its ride did once that moment's keys were pressed" (
  coaster: Coaster,
  first_tick: FirstTick,
  moments: Moments,
) {
  set_time_limit(120s)
  var player = Player.new(), seen = List<List<List<tui.Run>>>()
  player.press("{Int(coaster) + 1}")
  for _ in 0..first_tick { player.app.tick() }
  for presses in moments + [[], [], []] {
    player.press(presses.map(key_for).join(""))
    seen.push(player.scene_and_dashboard())
    player.app.tick()
  }

  player.ride_until([])
  player.press("mw")
  for _ in 0..first_tick { player.app.tick() }
  for rows in seen {
    expect player.scene_and_dashboard() == rows
    player.app.tick()
  }
}

test "the arrows move a replay from top to top, and nothing changes how it ends" {
  var player = Player.with_perfect_ride()
  before = io.read("album")
  player.press("\x1b[Bw")
  player.expect_shown(["> 2  Camelback Twins"])
  player.press("\x1b[Aw")
  for (tick, score) in [(144, 0), (826, 200), (1542, 670)] {
    player.press(right)
    player.expect_paused(tick, score)
  }

  player.press(right)
  player.expect_shown(["REPLAY", "670 points.", "In one go."])
  ending = player.screen()
  player.press(left.repeat(3))
  player.expect_paused(tick: 144, score: 0)
  player.press("p")
  player.ride_until(too_many_taps())
  expect player.screen() == ending
  expect player.app.last_finished is none and io.read("album") == before
}

test "T takes a replay over, with only the presses so far" {
  var player = Player.with_perfect_ride()
  player.press("w")
  player.ride_until([], stop_tick: 897)
  player.press("t")
  player.expect_paused(tick: 897, score: 200)
  expect not player.screen().contains("REPLAY")

  player.press("p")
  player.ride_until([])
  player.expect_shown(["230 points.", "With 1 retry."])
  player.press("m")
  player.expect_shown(["best 670. In one go."])
}

test "a ride that's taken over counts on from the kept one's retries, and can beat it" {
  var player = Player.riding()
  player.ride_until([], stop_tick: 150)
  player.press(left + "p")
  player.ride_until(early_taps())
  player.press("mw" + right.repeat(4) + "t")
  player.expect_shown(["REPLAY", "200 points.", "With 1 retry."])

  player.press(left + "t" + left + right + "p")
  player.ride_until(late_taps())
  player.press("m")
  player.expect_shown(["best 670. With 2 retries."])
}

test "a saved ride's light tap is replayed, and is dropped by taking over before it has braked" {
  var player = Player.with_album()
  player.press("1")
  player.type_taps(full_taps(205, 3))
  player.press_at(220, "l")
  player.ride_until([])

  player = Player.with_album()
  player.press("w")
  player.type_taps(light_taps(221, 5))
  player.ride_until([])
  player.expect_shown(["REPLAY", "200 points."])

  (tick, points) = each((220, 0), (221, 200))
  player.press("mw")
  player.press_at(tick, "tp")
  player.ride_until([])
  player.expect_shown([" {points} points.", "With 1 retry."])
}

test "T drops the light tap that a replay is showing" {
  var player = Player.riding()
  player.type_taps(light_taps(200, 11))
  player.ride_until([])
  player.press("mw")
  player.ride_until([], stop_tick: 250)
  player.expect_shown(["BRAKING", "7.2 m ahead"])

  player.press("t")
  expect player.screen().contains("7.6 m ahead") and not player.screen().contains("BRAKING")
  player.press("p")
  player.ride_until([])
  player.expect_shown([" 100 points.", "With 1 retry."])
}

test "a replay starts with a press from the very first tick, and T drops it" {
  var player = Player.riding()
  player.press("l")
  player.ride_until([])
  player.press("mw")
  expect player.app.recording?.ride.brake_ticks_left == 1
  player.press("t")
  expect player.app.recording?.ride == Ride.new(:little_dippers)
}
