// The scene and the top line, and how a ride fits on screens of other sizes.
import ../park { Coaster }
import ../taps { early_taps, full_taps, perfect_taps, taps_of, too_many_taps }
import ./player { Player, scene_of }

test "both trains start in the station, with their front cars on the foot of the lift" {
  var player = Player.riding()
  expect player.screen().contains("▐F▌▐E▌▐D▌▐C▌▐B▌") and player.screen().contains("▐A▌")
  expect player.screen().contains("▐f▌▐e▌▐b▌▐a▌▐d▌") and player.screen().contains("▐c▌")
}

test "the scene cheers each pair of friends for two seconds, under their stretch's banner" {
  var player = Player.riding()
  for (tick, cheer) in [
    (406, ""),
    (407, "SLAP! Cal & Cy"),
    (413, "SLAP! Cal & Cy"),
    (414, "SLAP! Cal & Cy, Dot & Dev"),
    (456, "SLAP! Cal & Cy, Dot & Dev"),
    (457, "SLAP! Dot & Dev"),
    (463, "SLAP! Dot & Dev"),
    (464, ""),
  ] {
    player.ride_until(early_taps(), stop_tick: tick)
    screen = player.screen()
    [banner, below, ..] = scene_of(screen) else panic("the scene has more rows than that")
    expect screen.contains("SLAP!") == not cheer.is_empty()
    expect below.pad_end(80).contains(" {cheer} ")
    if tick == 407 { expect banner.contains("HIGH FIVE 1") }
  }
}

test "the top line counts the friends who have met, and the score" {
  var player = Player.riding()
  while player.tick_pressing(full_taps(180, 9)) < 540 {}
  expect player.screen().lines()[0].contains("Friends ♥·····   Score 190")
}

test "a long reading moves closer to its gauge only if it has to, and the speed stays put" {
  (columns, margin) = each((80, " "), (81, "  "))
  var player = Player.riding()
  player.session.resize((columns, 24))
  player.ride_until(taps_of([:full], 180, 81, interval: 1), stop_tick: 300)
  player.expect_shown(["─{margin}117.3 m behind", "13 km/h"])
  expect player.dashboard().line(:energy).cut_text("13 km/h").0.char_count() == 67
}

test "every part of every ride can be drawn, on a screen of any size" {
  set_time_limit(120s)
  coaster = each(Coaster.all)
  taps = each(perfect_taps(coaster), too_many_taps())
  var player = Player.new()
  sizes = [(0, 0), (1, 1), (7, 12), (40, 10), (80, 24), (79, 3), (250, 70)]
  for size in sizes {
    player.session.resize(size)
    _ = player.screen()
  }

  player.app.start_ride(coaster)
  while player.app.is_running() {
    ticks = player.tick_pressing(taps)
    for index, size in sizes {
      if ticks % 70 != 10 * index and player.app.is_running() { continue }
      player.session.resize(size)
      expect player.screen().contains("Q quit") or size.0 < 80
    }
  }
}
