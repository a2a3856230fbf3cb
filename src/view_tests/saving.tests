// Saving as the player sees it: **only better,** **a safe album** and **no silent loss.** The try
// on quitting is in main.tests, and the file itself in album_file.tests.
import io
import system { FakeDisk }
import ../park { Coaster }
import ../taps { early_taps, full_taps, late_taps, perfect_taps }
import ./player { Player, right }

with Fs, Disk, FileInfo, FileControl = FakeDisk.new()

const unsaved = "This ride couldn't be saved."
const earlier_unsaved = "An earlier best ride couldn't be saved."
const unreadable = "Your album can't be read, so nothing will be saved."

// The lines on the screen that say a ride couldn't be saved.
fn Player.notices(edit self) -> List<Text> {
  @screen().lines().filter(line => line.contains("couldn't")).map(line => copy line.trim())
}

test "two games on one album keep each other's rides" {
  var first = Player.with_album(), second = Player.with_album()
  first.ride(1, early_taps() + late_taps())
  second.ride(1, early_taps())
  expect second.screen().contains("200 points.") and not second.screen().contains(unsaved)
  second.ride(2, full_taps(225, 5))
  second.press("m1m")

  var third = Player.with_album()
  third.expect_shown(["Little Dippers   best 670.", "Camelback Twins  best 350."])
  expect second.screen() == third.screen() and not third.screen().contains(unreadable)
}

test "a damaged album is left alone, whether that happens before a game or during it" {
  var player = Player.with_album()
  player.ride(2, full_taps(225, 5))
  whole = io.read("album")
  io.save("album", whole[..whole.size / 2])
  if each(true, false) {
    player = Player.with_album()
    player.expect_shown(["H I G H", unreadable])
  }

  player.ride(1, early_taps())
  player.expect_shown(["╔", "200 points.", "╝", unsaved])

  // This one isn't a best ride.
  player.ride(1, early_taps())
  expect player.notices() == [earlier_unsaved]
  player.press("m")
  player.expect_shown(["Little Dippers   best 200.", unreadable])
  player.press("w" + right.repeat(4))
  player.expect_shown(["REPLAY", "200 points."])
  expect io.read("album") == whole[..whole.size / 2]
}

test "a game that can't read its album saves nothing, as its menu says" {
  Fs.denied = ["album"]
  var player = Player.with_album()
  player.expect_shown([unreadable])
  Fs.denied = []
  player.ride(1, early_taps())
  expect player.screen().contains(unsaved) and not io.exists("album")
}

test "a best ride that a full disk refused is still the best, and is saved with the next" {
  var player = Player.with_album()
  Fs.free_bytes = 0
  player.ride(1, early_taps())
  player.expect_shown([unsaved])
  player.press("m")
  expect player.screen().contains("best 200.") and not player.screen().contains(unreadable)

  Fs.free_bytes = 1_000_000
  player.ride(2, full_taps(225, 5))
  expect not player.screen().contains(unsaved)
  player = Player.with_album()
  player.expect_shown(["best 200.", "best 350."])
}

test "an unsaved best ride is saved when the next ride ends, even if that's no better" {
  var player = Player.with_album("x/a")
  player.ride(1, early_taps())
  expect player.notices() == [unsaved]

  io.make_folders("x")
  player.press("mw" + right.repeat(4))
  expect player.screen().contains("200 points.") and not io.exists("x/a")

  player.ride(1, early_taps())
  expect player.notices().is_empty()
  var second = Player.with_album("x/a")
  second.expect_shown(["best 200."])
}

test "a later souvenir says that a best ride is still unsaved, and a replay's doesn't" {
  Fs.files["empty"] = []
  var player = Player.with_album(if each(true, false) { "x/a" } else { "empty" })
  for notice in [unsaved, earlier_unsaved, earlier_unsaved] {
    player.ride(1, early_taps())
    expect player.notices() == [notice]
  }

  player.press("mw" + right.repeat(4))
  expect player.screen().contains("200 points.") and player.notices().is_empty()

  player.ride(1, early_taps() + late_taps())
  expect player.notices() == [unsaved] and io.read("empty").is_empty()
}

// One ride, in either of two games that share an album.
data Outing { is_second_game: Bool, coaster: Coaster, is_perfect: Bool, is_disk_full: Bool }
type Outings = List<Outing> where it.size <= 10

test "however the disk comes and goes, each best ride is saved or its game says so" (
  outings: Outings,
) {
  set_time_limit(120s)
  var players = [Player.with_album(), Player.with_album()]
  for Outing { is_second_game, coaster, is_perfect, is_disk_full } in outings {
    edit player = players[if is_second_game { 1 } else { 0 }]
    had = player.app.album.rides.get(coaster)?.ride.score()
    is_best = had is none or (had == 0 and is_perfect)

    Fs.free_bytes = if is_disk_full { 0 } else { 1_000_000 }
    player.ride(Int(coaster) + 1, perfect_taps(coaster).filter(_ => is_perfect))
    on_disk = Player.with_album().app.album
    are_all_kept = player.app.album.rides.all((ridden, best) => {
      on_disk.rides.get(ridden) is some(kept) and kept.ride.score() >= best.ride.score()
    })

    if are_all_kept {
      expect player.notices().is_empty()
    } else {
      expect is_disk_full
      expect player.notices() == [if is_best { unsaved } else { earlier_unsaved }]
    }
  }
}
