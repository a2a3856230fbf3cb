// Going back by ←: **one unbroken ride** and **honest retries.**
import system { FakeDisk }
import ../taps { early_taps, full_taps, late_taps }
import ./player { Player, left }

with Fs, Disk, FileInfo, FileControl = FakeDisk.new()

test "← pauses at each earlier top in turn, and then does nothing" {
  var player = Player.riding()
  player.ride_until(early_taps() + late_taps(), stop_tick: 1500)
  player.expect_shown(["Score 670"])
  player.press(left)
  player.expect_paused(tick: 826, score: 200)
  player.expect_shown(["Friends ♥♥····"])
  for _ in 0..2 {
    player.press(left)
    player.expect_paused(tick: 144, score: 0)
  }

  player.press("p")
  player.ride_until([])
  player.expect_shown([" 0 points.", "With 1 retry."])
  player.press("m")
  player.expect_shown(["Little Dippers   best 0. With 1 retry."])
}

test "← doesn't even pause before the first top is behind" {
  var player = Player.riding()
  player.ride_until([], stop_tick: 144)
  player.press(left)
  player.wait(1)
  player.press(left)
  player.expect_paused(tick: 144, score: 0)
}

test "a ride can be taken up again from its souvenir, and is the best in the next game too" {
  var player = Player.with_album()
  player.ride(1, early_taps())
  player.expect_shown(["200 points.", "In one go."])
  player.press(left)
  player.expect_paused(tick: 1542, score: 200)
  player.press(left)
  player.expect_paused(tick: 826, score: 200)

  player.press("p")
  player.ride_until(late_taps())
  player.expect_shown(["670 points.", "6 of 6 friends, and 7 others", "With 1 retry."])

  player = Player.with_album()
  player.expect_shown(["Little Dippers   best 670. With 1 retry."])
}

test "going back undoes a stall, but leaves the stalled ride in the album" {
  var player = Player.new()
  player.press("3")
  player.ride_until(full_taps(215, 6) + full_taps(1000, 30))
  player.expect_shown(["200 points. Stalled in a valley.", "In one go."])
  player.press(left)
  player.expect_paused(tick: 871, score: 200)
  expect not player.screen().contains("STALL")

  player.press("p")
  player.ride_until([])
  player.expect_shown(["200 points. A fine start.", "With 1 retry."])
  expect player.app.album.rides.get(:midnight_gemini)?.ride.red.is_stalled() == true
}

test "going back keeps a press from just before the top, and drops one from the top itself" {
  (tick, first_gap, second_gap) = each((143, "14.4", "14.4"), (144, "14.2", "14.5"))
  var player = Player.riding()
  player.ride_until(full_taps(tick, 1), stop_tick: 300)
  player.expect_shown(["{first_gap} m ahead"])
  player.press(left + "p")
  player.ride_until([], stop_tick: 300)
  player.expect_shown(["{second_gap} m ahead"])
}

test "each carrying on after going back is one retry, and a fresh ride has none" {
  (keys, words) = each(
    ("pp", "In one go."),
    ("<<<p", "With 1 retry."),
    ("p<ppp", "With 1 retry."),
    ("<p<p", "With 2 retries."),
    ("<pr", "In one go."),
    ("<rpp", "In one go."),
  )
  var player = Player.riding()
  player.ride_until([], stop_tick: 1700)
  player.press(keys.replace("<", left))
  player.ride_until([])
  player.expect_shown([words])
}
