// A Session runs the view with no terminal.
import io
import system { FakeDisk }
import ./album { Album }
import ./album_place { AlbumPlace }
import ./helpers { early_taps, late_taps, perfect_presses, presses, too_many_presses }

const left = "\x1b[D"
const right = "\x1b[C"

with Fs, Disk, FileInfo, FileControl = FakeDisk.new()

type Player { app: App, session: ui.Session, place: AlbumPlace? = none }

fn Player.new() -> Player {
  var player = Player { app: App.new(Album.new()), session: ui.Session.new((80, 24)) }
  _ = player.screen()
  player
}

// Starts a game that saves its rides.
fn Player.with_album(file: Path = "album") -> Player {
  var player = Player.new()
  player.place = AlbumPlace.find(file)
  player.app = App.new(player.place?.load())
  player
}

fn Player.riding() -> Player {
  var player = Player.new()
  player.press("\r")
  player
}

fn Player.frame(edit self) -> Frame {
  @session.render((edit provider) => {
    with ui.View = edit provider { show(edit @app) }
    if @place is not none { album_place.save_if_due(edit @app, @place) }
  })
}

fn Player.screen(edit self) -> Text { @frame().text() }

fn Player.press(edit self, keys: Str) {
  @session.send_keys(keys)
  _ = @screen()
}

fn Player.wait(edit self, ticks: Int) {
  for _ in 0..ticks {
    @session.advance(40ms)
    _ = @screen()
  }
}

// This doesn't draw, so it's much quicker than `wait`. It returns the ride's new count of ticks.
fn Player.tick_pressing(edit self, press_ticks: [Int]) -> Int {
  ticks = @app.recording?.ride.ticks else panic("there's no ride")
  if press_ticks.has(ticks) { @app.brake(:full) }
  @app.tick()
  ticks + 1
}

// Rides on to the souvenir, or until `stop_tick`.
fn Player.ride_until(edit self, press_ticks: [Int], stop_tick: Int? = none) {
  while @app.is_running() and some(@tick_pressing(press_ticks)) != stop_tick {}
  _ = @screen()
}

// Rides the coaster that has this number, from the start to the souvenir.
fn Player.ride(edit self, number: Int, press_ticks: [Int]) {
  @press("m{number}")
  @ride_until(press_ticks)
}

fn Player.ride_until_stalled(edit self, press_ticks: [Int]) {
  while @app.is_running() and @app.recording?.ride.red.is_stalled() == some(false) {
    _ = @tick_pressing(press_ticks)
  }

  @expect_shown(["STALLED"])
}

fn Player.expect_shown(edit self, texts: [Str]) {
  screen = @screen()
  for text in texts { expect screen.contains(text) }
}

fn Player.expect_paused(edit self, tick: Int, score: Int) {
  expect @app.recording?.ride.ticks == tick
  @expect_shown(["PAUSED", "Score {score}"])
}

fn Player.keys(edit self) -> Text { copy @screen().lines()[23].trim() }

test "both trains start in the station, with their front cars on the foot of the lift" {
  var player = Player.riding()
  expect player.screen().contains("▐F▌▐E▌▐D▌▐C▌▐B▌") and player.screen().contains("▐A▌")
  expect player.screen().contains("▐f▌▐e▌▐b▌▐a▌▐d▌") and player.screen().contains("▐c▌")
}

test "the ride runs at 25 ticks a second, and P pauses it" {
  var player = Player.riding()
  player.wait(25)
  player.press("p")
  player.wait(25)
  expect player.app.recording?.ride.ticks == 25

  player.press("p")
  player.wait(5)
  expect player.app.recording?.ride.ticks == 30
}

test "Space brakes" {
  var player = Player.riding()
  player.wait(200)
  player.press(" ")
  expect player.screen().contains("BRAKING")
}

test "a stalled ride can be skipped to its souvenir, and ridden again" {
  var player = Player.riding()
  player.press("\r")
  expect not player.screen().contains("SOUVENIR")

  while not player.screen().contains("STALLED") {
    player.press(" ")
    player.wait(3)
  }

  player.press("\r ")
  expect player.screen().contains("Stalled in a valley.")

  player.press("r")
  expect player.app.recording?.ride.ticks == 0 and player.screen().contains("Stretch 1 of 3")
}

test "a coaster is chosen with the arrows, or by its number" {
  (keys, title) = each(
    ("\x1b[B\r", "Camelback Twins"),
    ("\x1b[A\r", "Midnight Gemini"),
    ("3m1", "Little Dippers"),
  )
  var player = Player.new()
  player.press(keys)
  expect player.screen().starts_with(" {title}")
}

test "Space does nothing while the game is paused" {
  var player = Player.riding()
  player.wait(200)
  player.press("p p")
  expect not player.screen().contains("BRAKING")
}

test "the menu keeps the best score of the rides that were finished" {
  var player = Player.new()
  for press_ticks in [perfect_presses(:little_dippers), too_many_presses()] {
    player.app.start_ride(:little_dippers)
    while player.app.is_running() { _ = player.tick_pressing(press_ticks) }
  }

  player.press("m2m")
  expect player.screen().contains("Little Dippers   best 670. In one go.")
  expect player.screen().count("best") == 1
}

test "the top line counts the friends who have met, and the score" {
  var player = Player.riding()
  while player.tick_pressing(presses(180, 9)) < 540 {}
  expect player.screen().lines()[0].contains("Friends ♥·····   Score 190")
}

test "every part of every ride can be drawn, on a screen of any size" {
  set_time_limit(120s)
  coaster = each(Coaster.all)
  press_ticks = each(perfect_presses(coaster), too_many_presses())
  var player = Player.new()
  sizes = [(0, 0), (1, 1), (7, 12), (40, 10), (80, 24), (79, 3), (250, 70)]
  for size in sizes {
    player.session.resize(size)
    _ = player.screen()
  }

  player.app.start_ride(coaster)
  while player.app.is_running() {
    ticks = player.tick_pressing(press_ticks)
    for index, size in sizes {
      if ticks % 70 != 10 * index and player.app.is_running() { continue }
      player.session.resize(size)
      expect player.screen().contains("Q quit") or size.0 < 80
    }
  }
}

test "letters work in either case" {
  var player = Player.riding()
  player.press(each("q", "Q"))
  expect player.session.has_quit()
}

test "the menu explains the gauges, with all of it on the smallest screen" {
  var player = Player.new()
  screen = player.screen()
  for words in [
    "H I G H",
    "a letter lights up",
    "double line",
    "in a valley.",
    "L is a light tap",
    "Midnight Gemini",
    "a lift before each.",
  ] {
    expect screen.contains(words)
  }

  list_row = screen.lines().find_where(line => line.contains("> 1")) else panic("there's no list")
  expect screen.lines()[list_row - 1].is_blank()
}

test "← pauses at each earlier top in turn, and then does nothing" {
  var player = Player.riding()
  player.ride_until(early_taps() + late_taps(), stop_tick: 1500)
  player.expect_shown(["Score 670"])
  player.press(left)
  player.expect_paused(tick: 826, score: 200)
  player.expect_shown(["Friends ♥♥····"])
  for _ in 0..2 {
    player.press(left)
    player.expect_paused(tick: 144, score: 0)
  }

  player.press("p")
  player.ride_until([])
  player.expect_shown([" 0 points.", "With 1 retry."])
  player.press("m")
  player.expect_shown(["Little Dippers   best 0. With 1 retry."])
}

test "← doesn't even pause before the first top is behind" {
  var player = Player.riding()
  player.ride_until([], stop_tick: 144)
  player.press(left)
  player.wait(1)
  player.press(left)
  player.expect_paused(tick: 144, score: 0)
}

test "a ride can be taken up again from its souvenir, and is the best in the next game too" {
  var player = Player.with_album()
  player.ride(1, early_taps())
  player.expect_shown(["200 points.", "In one go."])
  player.press(left)
  player.expect_paused(tick: 1542, score: 200)
  player.press(left)
  player.expect_paused(tick: 826, score: 200)

  player.press("p")
  player.ride_until(late_taps())
  player.expect_shown(["670 points.", "6 of 6 friends, and 7 others", "With 1 retry."])

  player = Player.with_album()
  player.expect_shown(["Little Dippers   best 670. With 1 retry."])
}

test "going back undoes a stall, but leaves the stalled ride in the album" {
  var player = Player.new()
  player.press("3")
  player.ride_until(presses(215, 6) + presses(1000, 30))
  player.expect_shown(["200 points. Stalled in a valley.", "In one go."])
  player.press(left)
  player.expect_paused(tick: 871, score: 200)
  expect not player.screen().contains("STALL")

  player.press("p")
  player.ride_until([])
  player.expect_shown(["200 points. A fine start.", "With 1 retry."])
  expect player.app.album.rides.get(:midnight_gemini)?.ride.red.is_stalled() == true
}

test "going back keeps a press from just before the top, and drops one from the top itself" {
  (tap, first_gap, second_gap) = each((143, "14.4", "14.4"), (144, "14.2", "14.5"))
  var player = Player.riding()
  player.ride_until([tap], stop_tick: 300)
  player.expect_shown(["{first_gap} m ahead"])
  player.press(left + "p")
  player.ride_until([], stop_tick: 300)
  player.expect_shown(["{second_gap} m ahead"])
}

test "each carrying on after going back is one retry, and a fresh ride has none" {
  (keys, words) = each(
    ("pp", "In one go."),
    ("<<<p", "With 1 retry."),
    ("p<ppp", "With 1 retry."),
    ("<p<p", "With 2 retries."),
    ("<pr", "In one go."),
    ("<rpp", "In one go."),
  )
  var player = Player.riding()
  player.ride_until([], stop_tick: 1700)
  player.press(keys.replace("<", left))
  player.ride_until([])
  player.expect_shown([words])
}

test "the menu and each screen of a ride list the keys that work there" {
  var player = Player.new()
  expect player.keys() == "↑↓ choose   Enter or 1-3 ride   Q quit"
  player.press("1")
  expect player.keys() == "Space brake   L light tap   P pause   R restart   M menu   Q quit"
  player.ride_until([], stop_tick: 145)
  expect player.keys()
    == "Space brake   L light tap   P pause   ← last lift   R restart   M menu   Q quit"
  player.ride_until_stalled(too_many_presses())
  expect player.keys() == "Enter souvenir   P pause   ← last lift   R restart   M menu   Q quit"
  player.press("p")
  expect player.keys() == "PAUSED   P carry on   ← last lift   R restart   M menu   Q quit"
  player.press("p\r")
  expect player.keys() == "← last lift   R ride again   M menu   Q quit"
}

const unsaved = "This ride couldn't be saved."
const earlier_unsaved = "An earlier best ride couldn't be saved."
const unreadable = "Your album can't be read, so nothing will be saved."

test "two games on one album keep each other's rides" {
  var first = Player.with_album(), second = Player.with_album()
  first.ride(1, early_taps() + late_taps())
  second.ride(1, early_taps())
  expect second.screen().contains("200 points.") and not second.screen().contains(unsaved)
  second.ride(2, presses(225, 5))
  second.press("m1m")

  var third = Player.with_album()
  third.expect_shown(["Little Dippers   best 670.", "Camelback Twins  best 350."])
  expect second.screen() == third.screen() and not third.screen().contains(unreadable)
}

test "a damaged album is left alone, whether that happens before a game or during it" {
  var player = Player.with_album()
  player.ride(2, presses(225, 5))
  whole = io.read("album")
  io.save("album", whole[..whole.size / 2])
  if each(true, false) {
    player = Player.with_album()
    player.expect_shown(["H I G H", unreadable])
  }

  player.ride(1, early_taps())
  player.expect_shown(["╔", "200 points.", "╝", unsaved])

  // This one isn't a best ride.
  player.ride(1, early_taps())
  expect player.notices() == [earlier_unsaved]
  player.press("m")
  player.expect_shown(["Little Dippers   best 200.", unreadable])
  player.press("w" + right.repeat(4))
  player.expect_shown(["REPLAY", "200 points."])
  expect io.read("album") == whole[..whole.size / 2]
}

test "a game that can't read its album saves nothing, as its menu says" {
  Fs.denied = ["album"]
  var player = Player.with_album()
  player.expect_shown([unreadable])
  Fs.denied = []
  player.ride(1, early_taps())
  expect player.screen().contains(unsaved) and not io.exists("album")
}

test "a best ride that a full disk refused is still the best, and is saved with the next" {
  var player = Player.with_album()
  Fs.free_bytes = 0
  player.ride(1, early_taps())
  player.expect_shown([unsaved])
  player.press("m")
  expect player.screen().contains("best 200.") and not player.screen().contains(unreadable)

  Fs.free_bytes = 1_000_000
  player.ride(2, presses(225, 5))
  expect not player.screen().contains(unsaved)
  player = Player.with_album()
  player.expect_shown(["best 200.", "best 350."])
}

// The lines on the screen that say a ride couldn't be saved.
fn Player.notices(edit self) -> List<Text> {
  @screen().lines().filter(line => line.contains("couldn't")).map(line => copy line.trim())
}

test "an unsaved best ride is saved when the next ride ends, even if that's no better" {
  var player = Player.with_album("x/a")
  player.ride(1, early_taps())
  expect player.notices() == [unsaved]

  io.make_folders("x")
  player.press("mw" + right.repeat(4))
  expect player.screen().contains("200 points.") and not io.exists("x/a")

  player.ride(1, early_taps())
  expect player.notices().is_empty()
  var second = Player.with_album("x/a")
  second.expect_shown(["best 200."])
}

test "a later souvenir says that a best ride is still unsaved, and a replay's doesn't" {
  Fs.files["empty"] = []
  var player = Player.with_album(if each(true, false) { "x/a" } else { "empty" })
  for notice in [unsaved, earlier_unsaved, earlier_unsaved] {
    player.ride(1, early_taps())
    expect player.notices() == [notice]
  }

  player.press("mw" + right.repeat(4))
  expect player.screen().contains("200 points.") and player.notices().is_empty()

  player.ride(1, early_taps() + late_taps())
  expect player.notices() == [unsaved] and io.read("empty").is_empty()
}

// One ride, in either of two games that share an album.
data Outing { is_second_game: Bool, coaster: Coaster, is_perfect: Bool, is_disk_full: Bool }
type Outings = List<Outing> where it.size <= 10

test "however the disk comes and goes, each best ride is saved or its game says so" (
  outings: Outings,
) {
  set_time_limit(120s)
  var players = [Player.with_album(), Player.with_album()]
  for Outing { is_second_game, coaster, is_perfect, is_disk_full } in outings {
    edit player = players[if is_second_game { 1 } else { 0 }]
    had = player.app.album.rides.get(coaster)?.ride.score()
    is_best = had is none or (had == 0 and is_perfect)

    Fs.free_bytes = if is_disk_full { 0 } else { 1_000_000 }
    player.ride(Int(coaster) + 1, perfect_presses(coaster).filter(_ => is_perfect))
    on_disk = Player.with_album().app.album
    are_all_kept = player.app.album.rides.all((ridden, best) => {
      on_disk.rides.get(ridden) is some(kept) and kept.ride.score() >= best.ride.score()
    })

    if are_all_kept {
      expect player.notices().is_empty()
    } else {
      expect is_disk_full
      expect player.notices() == [if is_best { unsaved } else { earlier_unsaved }]
    }
  }
}

// A new game, whose album has a perfect ride of Little Dippers. That beat one with a retry, and was
// followed by a worse ride and an equal one.
fn Player.with_perfect_ride() -> Player {
  var player = Player.with_album()
  player.ride(1, early_taps())
  player.press(left + left + "p")
  player.ride_until(late_taps())

  player = Player.with_album()
  perfect = early_taps() + late_taps()
  for press_ticks in [perfect, early_taps(), perfect + [2000]] {
    player.ride(1, press_ticks)
    player.press("m")
    player.expect_shown(["best 670. In one go."])
  }

  Player.with_album()
}

test "a replay shows what its ride showed, and brakes only where that did" {
  set_time_limit(120s)
  var watcher = Player.with_perfect_ride(), rider = Player.riding()
  watcher.press("w")
  for tick in [60, 221, 224, 500, 857, 897, 1150, 2001] {
    watcher.ride_until([], stop_tick: tick)
    rider.ride_until(early_taps() + late_taps(), stop_tick: tick)
    watcher.expect_shown(["REPLAY"])
    expect watcher.screen().lines()[1..23] == rider.screen().lines()[1..23]
    expect watcher.screen().contains("BRAKING") == [221, 857, 897].has(tick)
  }
}

test "the arrows move a replay from top to top, and nothing changes how it ends" {
  var player = Player.with_perfect_ride()
  before = io.read("album")
  player.press("\x1b[Bw")
  player.expect_shown(["> 2  Camelback Twins"])
  player.press("\x1b[Aw")
  for (tick, score) in [(144, 0), (826, 200), (1542, 670)] {
    player.press(right)
    player.expect_paused(tick, score)
  }

  player.press(right)
  player.expect_shown(["REPLAY", "670 points.", "In one go."])
  ending = player.screen()
  player.press(left.repeat(3))
  player.expect_paused(tick: 144, score: 0)
  player.press("p")
  player.ride_until(too_many_presses())
  expect player.screen() == ending
  expect player.app.last_finished is none and io.read("album") == before
}

test "T takes a replay over, with only the presses so far" {
  var player = Player.with_perfect_ride()
  player.press("w")
  player.ride_until([], stop_tick: 897)
  player.press("t")
  player.expect_paused(tick: 897, score: 200)
  expect not player.screen().contains("REPLAY")

  player.press("p")
  player.ride_until([])
  player.expect_shown(["230 points.", "With 1 retry."])
  player.press("m")
  player.expect_shown(["best 670. In one go."])
}

test "a ride that's taken over counts on from the kept one's retries, and can beat it" {
  var player = Player.riding()
  player.ride_until([], stop_tick: 150)
  player.press(left + "p")
  player.ride_until(early_taps())
  player.press("mw" + right.repeat(4) + "t")
  player.expect_shown(["REPLAY", "200 points.", "With 1 retry."])

  player.press(left + "t" + left + right + "p")
  player.ride_until(late_taps())
  player.press("m")
  player.expect_shown(["best 670. With 2 retries."])
}

test "each screen of a replay lists the keys that work there" {
  var player = Player.new()
  player.ride(1, too_many_presses())
  player.press("m")
  expect player.keys() == "↑↓ choose   Enter or 1-3 ride   W watch best ride   Q quit"
  player.press("w")
  expect player.keys() == "P pause   → ahead   T take over   R ride   M menu   Q quit"
  player.press(right)
  expect player.keys() == "PAUSED   P carry on   → ahead   T take over   R ride   M menu   Q quit"
  player.press("p")
  player.ride_until_stalled([])
  expect player.keys()
    == "Enter souvenir  P pause  ← back  → ahead  T take over  R ride  M menu  Q quit"
  player.press("p")
  expect player.keys()
    == "PAUSED   P carry on   ← back   → ahead   T take over   R ride   M menu   Q quit"
  player.press("p\r")
  expect player.keys() == "← back   R ride   M menu   Q quit"
}

// Rides on to each of these ticks, and types the keys there.
fn Player.press_at(edit self, ticks: [Int], keys: Str) {
  for tick in ticks {
    @ride_until([], stop_tick: tick)
    @press(keys)
  }
}

// The letters that are lit on the gauge of the gap.
fn Player.lit_letters(edit self) -> Text {
  marked = @frame().runs()[19].filter(run => run.style.reverse and run.style.color == palette.pink)
  marked.flat_map(run => run.text.char_list()).sorted().map(letter => "{letter}").join("")
}

test "L, in either case, brakes for one tick, and the gauges answer at once" {
  var player = Player.riding()
  player.ride_until([], stop_tick: 220)
  player.expect_shown(["14.5 m ahead"])
  before = player.screen().lines().map(line => copy line)
  player.press(each("l", "L"))
  player.expect_shown(["BRAKING"])

  // These are the readings of the gap, the speed and what's to spare.
  for (row, unit) in [(19, " m ahead"), (20, " m/s"), (22, " m to spare")] {
    expect before[row].contains(unit)
    expect player.screen().lines()[row].cut_text(unit).0 != before[row].cut_text(unit).0
  }

  player.wait(1)
  expect not player.screen().contains("BRAKING")
}

test "a light tap lights C and D, where three taps of Space are too few and four too many" {
  (key, gap, letters, points) =
    each(("l", "7.3", "CD", 200), ("", "8.1", "", 0), (" ", "5.8", "", 0))
  var player = Player.riding()
  player.press_at(presses(205, 3), " ")
  player.press_at([220], key)
  player.ride_until([], stop_tick: 300)
  player.expect_shown(["{gap} m ahead"])
  if key == "l" { player.expect_shown(["0.6 m/s fast"]) }
  expect player.lit_letters() == letters

  player.ride_until([])
  player.expect_shown([" {points} points.", "{letters.size} of 6 friends, and 0 others"])
}

test "light taps in threes do what taps of Space do" {
  var light = Player.riding(), full = Player.riding()
  light.press_at([220, 221, 222, 225, 226, 227, 230, 231, 232], "l")
  light.ride_until([], stop_tick: 300)
  full.ride_until(presses(220, 3), stop_tick: 300)
  light.expect_shown(["7.5 m ahead", "6.6 m to spare"])
  expect light.screen() == full.screen()

  light.ride_until([])
  full.ride_until([])
  light.expect_shown(["200 points."])
  expect light.screen() == full.screen()
}

test "L alone lights one letter, and then another" {
  (taps, gap, letters, points) =
    each((9, "8.2", "", 0), (10, "7.6", "C", 100), (11, "7.2", "CD", 200))
  var player = Player.riding()
  player.press_at(presses(200, taps), "l")
  player.ride_until([], stop_tick: 300)
  player.expect_shown(["{gap} m ahead"])
  expect player.lit_letters() == letters

  player.ride_until([])
  player.expect_shown([" {points} points."])
}

test "on Midnight Gemini, a light tap beats both no tap and Space" {
  (key, points) = each(("l", 250), ("", 160), (" ", 150))
  var player = Player.new()
  player.press("3")
  player.press_at(presses(220, 7), " ")
  player.press_at([255], key)
  player.ride_until([], stop_tick: 300)
  if key == "l" {
    expect player.screen().contains("5.0 m behind") and player.lit_letters() == "AB"
  }

  player.ride_until([])
  player.expect_shown([" {points} points."])
  if key == "l" { player.expect_shown(["2 of 6 friends, and 5 others"]) }
}

test "near a stall, one light tap gets home, and a second brings the warning at once" {
  set_time_limit(120s)
  var player = Player.new()
  player.press("3")
  while player.app.is_running() {
    if player.tick_pressing(presses(215, 12)) == 275 { player.press("l") }
    expect not player.screen().contains("STALL")
  }

  expect player.app.recording?.ride.red.is_home() == true

  player.press("r")
  player.press_at(presses(215, 12), " ")
  player.press_at([275, 280], "l")
  player.expect_shown(["STALL WARNING"])
  player.ride_until_stalled([])
}

test "L does nothing on the menu, on a lift or while paused" {
  var player = Player.new()
  before = player.screen()
  player.press("l")
  expect player.screen() == before

  player.press("1")
  player.press_at([60, 143], "l")
  player.press_at([225], "plp")
  player.ride_until([], stop_tick: 300)
  player.expect_shown(["14.5 m ahead"])
  expect player.app.recording?.ride == helpers.ridden(:little_dippers, [], stop_tick: 300)
}

test "a saved ride's light tap is replayed, and is dropped by taking over before it has braked" {
  var player = Player.with_album()
  player.press("1")
  player.press_at(presses(205, 3), " ")
  player.press_at([220], "l")
  player.ride_until([])

  player = Player.with_album()
  player.press("w")
  player.press_at(presses(221, 5), "l")
  player.ride_until([])
  player.expect_shown(["REPLAY", "200 points."])

  (tick, points) = each((220, 0), (221, 200))
  player.press("mw")
  player.press_at([tick], "tp")
  player.ride_until([])
  player.expect_shown([" {points} points.", "With 1 retry."])
}

// The sparks are the only such marks in the scene.
fn has_sparks(screen: Str) -> Bool { screen.lines()[1..14].any(line => line.contains("*")) }

test "a replay shows BRAKING and sparks at just the ticks that were braked" {
  set_time_limit(120s)
  (key, taps, braked) = each(
    ("l", presses(200, 11), presses(200, 11)),
    (" ", early_taps(), presses(220, 3) + presses(221, 3) + presses(222, 3)),
  )
  var player = Player.riding()
  player.press_at(taps, key)
  player.ride_until([])
  player.expect_shown([" 200 points."])

  player.press("mw")
  while player.app.is_running() {
    is_braked = braked.has(player.tick_pressing([]))
    screen = player.screen()
    expect screen.contains("BRAKING") == is_braked
    if player.app.is_running() { expect has_sparks(screen) == is_braked }
  }
}

test "T drops the light tap that a replay is showing" {
  var player = Player.riding()
  player.press_at(presses(200, 11), "l")
  player.ride_until([])
  player.press("mw")
  player.ride_until([], stop_tick: 250)
  player.expect_shown(["BRAKING", "7.2 m ahead"])

  player.press("t")
  expect player.screen().contains("7.6 m ahead") and not player.screen().contains("BRAKING")
  player.press("p")
  player.ride_until([])
  player.expect_shown([" 100 points.", "With 1 retry."])
}

test "a replay starts with a press from the very first tick, and T drops it" {
  var player = Player.riding()
  player.press("l")
  player.ride_until([])
  player.press("mw")
  expect player.app.recording?.ride.brake_ticks_left == 1
  player.press("t")
  expect player.app.recording?.ride == Ride.new(:little_dippers)
}

// What's typed in one tick.
table Tapping | typed: Str {
  nothing     | ""
  space       | " "
  light       | "l"
  both        | " l"
}

type Tappings = List<Tapping> where it.size <= 20
type FirstTick = Int where 0 <= it <= 2000

test "at each moment, a replay looks as its ride did once that moment's keys were pressed" (
  coaster: Coaster,
  first_tick: FirstTick,
  tappings: Tappings,
) {
  set_time_limit(120s)
  var player = Player.new(), seen = List<List<List<tui.Run>>>()
  player.press("{Int(coaster) + 1}")
  for _ in 0..first_tick { player.app.tick() }
  for tapping in tappings + [:nothing, :nothing, :nothing] {
    player.press(tapping.typed)
    seen.push(player.frame().runs()[1..23])
    player.app.tick()
  }

  player.ride_until([])
  player.press("mw")
  for _ in 0..first_tick { player.app.tick() }
  for rows in seen {
    expect player.frame().runs()[1..23] == rows
    player.app.tick()
  }
}

table Key | typed: Str {
  up      | "\x1b[A"
  down    | "\x1b[B"
  enter   | "\r"
  one     | "1"
  two     | "2"
  three   | "3"
  space   | " "
  light   | "l"
  pause   | "p"
  restart | "r"
  menu    | "m"
  back    | left
  ahead   | right
  watch   | "w"
  mine    | "t"
}

type Step = press(Key) | wait | ride_on(Braking, Until) | finish_and_watch(Braking)
type Braking = well | too_much | not_at_all
type Until = stall_or_ten_seconds | stall_or_end | end
type Steps = List<Step> where it.size <= 24

data Earned { ride: Ride, retries: Int, history: List<Ride> }

// README.md's table of keys, with none of App's code. It keeps no presses, and goes back or
// replays by keeping a copy of the ride at each tick, once that tick's keys were pressed.
type Model {
  position: Int = 0,
  ride: Ride? = none,
  history: List<Ride> = [],
  is_replay: Bool = false,
  is_paused: Bool = false,
  has_gone_back: Bool = false,
  retries: Int = 0,
  finished: List<Earned> = [],
}

fn Model.running(self) -> Ride? {
  current = try @ride
  if @is_paused or current.is_over() { none } else { current }
}

fn Model.best(self, coaster: Coaster) -> Earned? {
  var rides = @finished.filter(done => done.ride.coaster == coaster)
  rides.sort_by(done => done.retries)
  rides.sort_by(done => -done.ride.score())
  rides.first()
}

fn Model.start(edit self, position: Int) {
  start = Ride.new(Coaster.all[position])
  self = Model { position, ride: start, history: [start], finished: @finished }
}

fn Model.watch(edit self) {
  best = @best(Coaster.all[@position]) else return
  @start(@position)
  (@history, @retries, @is_replay) = (best.history, best.retries, true)
  @ride = @history[0]
}

fn is_top(at: Ride) -> Bool {
  at.red.velocity() == 0 and at.blue.velocity() == 0 and not at.is_over()
}

fn Model.go_back(edit self) {
  now = @ride?.ticks else return
  top = @history[..now].find_last_where(is_top) else return
  (@ride, @is_paused) = (@history[top], true)
  if not @is_replay { @take_over() }
}

fn Model.take_over(edit self) {
  current = @ride else return
  if current.is_over() { return }

  // This tick's keys are dropped, along with all that came later.
  @history.truncate(current.ticks)
  var untouched = @history.last() else Ride.new(current.coaster)
  if current.ticks > 0 { untouched.tick() }
  @history.push(untouched)
  @ride = untouched
  (@is_replay, @is_paused, @has_gone_back) = (false, true, true)
}

fn Model.go_ahead(edit self) {
  now = @ride?.ticks else return
  next = @history[now + 1..].first_where(later => is_top(later) or later.is_over()) else return
  (@ride, @is_paused) = (next, true)
}

fn Model.tick(edit self) {
  var current = @running() else return
  if @is_replay {
    @ride = @history[current.ticks + 1]
    return
  }

  current.tick()
  @history.push(current)
  if current.is_over() {
    @finished.push(Earned { ride: current, retries: @retries, history: @history })
  }

  @ride = current
}

fn Model.press(edit self, key: Key) {
  is_in_menu = @ride is none
  match key {
    :up if is_in_menu => @position = (@position + 2) % 3
    :down if is_in_menu => @position = (@position + 1) % 3
    :enter if is_in_menu => @start(@position)
    :one | :two | :three if is_in_menu => @start(Int(key) - Int(Key.one))
    :enter => while @running() is some(current) and current.red.is_stalled() { @tick() }
    :space | :light if @running() is not none and not @is_replay => if edit @ride is some(current) {
      current.squeeze_brake(if key is :space { :full } else { :light })
      @history[current.ticks] = current
    }
    :pause if not is_in_menu => {
      if @has_gone_back { @retries += 1 }
      (@is_paused, @has_gone_back) = (not @is_paused, false)
    }
    :restart if @ride is some(current) => @start(Int(current.coaster))
    :menu => @ride = none
    :back => @go_back()
    :ahead if @is_replay => @go_ahead()
    :mine if @is_replay => @take_over()
    :watch if is_in_menu => @watch()
    else => {}
  }
}

fn ride_on(edit player: Player, edit model: Model, braking: Braking, until: Until) {
  coaster = model.ride?.coaster else return
  press_ticks: List<Int> = match braking {
    :well => perfect_presses(coaster)
    :too_much => too_many_presses()
    :not_at_all => []
  }

  for _ in 0..if until is :stall_or_ten_seconds { 250 } else { 10_000 } {
    current = model.running() else return
    if current.red.is_stalled() and until is not :end { return }
    if press_ticks.has(current.ticks) { model.press(:space) }
    model.tick()
    _ = player.tick_pressing(press_ticks)
  }
}

fn expect_agreement(edit player: Player, model: Model) {
  screen = player.screen()
  expect player.app.recording?.ride == model.ride

  expect player.app.last_finished?.ride == model.finished.last()?.ride
  expect player.app.last_finished?.retries == model.finished.last()?.retries
  expect screen.contains("SOUVENIR") == (model.ride?.is_over() == some(true))
  if model.ride is some(current) {
    expect screen.contains("PAUSED") == (model.is_paused and not current.is_over())
    expect player.app.recording?.retries == model.retries
    expect screen.contains("REPLAY") == model.is_replay
    return
  }

  for position, coaster in Coaster.all {
    line = screen.lines().first_where(line => line.contains(coaster.title)) else panic("not listed")
    ending = if model.best(coaster) is some(best) {
      " best {best.ride.score()}. {souvenir.retries_text(best.retries)}"
    } else {
      copy coaster.title
    }

    expect line.trim_end().ends_with(ending)
    expect line.contains(">") == (position == model.position)
  }
}

test "any keys, at any point of a ride, do what a plain model does" (first: Coaster, steps: Steps) {
  set_time_limit(120s)
  var player = Player.new(), model = Model {}
  player.press("{Int(first) + 1}")
  model.start(Int(first))
  for step in steps + [:press(:menu)] {
    match step {
      :press(key) => {
        player.press(key.typed)
        model.press(key)
      }
      :wait => {
        player.wait(1)
        model.tick()
      }
      :ride_on(braking, until) => ride_on(edit player, edit model, braking, until)
      :finish_and_watch(braking) => {
        ride_on(edit player, edit model, braking, :end)
        player.press("mw")
        for key in [Key.menu, :watch] { model.press(key) }
      }
    }

    expect_agreement(edit player, model)
  }
}

test "the scene cheers each pair of friends for two seconds, under their stretch's banner" {
  var player = Player.riding()
  for (tick, cheer) in [
    (406, ""),
    (407, "SLAP! Cal & Cy"),
    (413, "SLAP! Cal & Cy"),
    (414, "SLAP! Cal & Cy, Dot & Dev"),
    (456, "SLAP! Cal & Cy, Dot & Dev"),
    (457, "SLAP! Dot & Dev"),
    (463, "SLAP! Dot & Dev"),
    (464, ""),
  ] {
    player.ride_until(early_taps(), stop_tick: tick)
    screen = player.screen()
    [_, banner, below, ..] = screen.lines() else panic("the screen has 24 rows")
    expect screen.contains("SLAP!") == not cheer.is_empty()
    expect below.pad_end(80).contains(" {cheer} ")
    if tick == 407 { expect banner.contains("HIGH FIVE 1") }
  }
}

test "a long reading moves closer to its gauge only if it has to, and the speed stays put" {
  (columns, margin) = each((80, " "), (81, "  "))
  var player = Player.riding()
  player.session.resize((columns, 24))
  player.ride_until(List.filled_by(81, tick => 180 + tick), stop_tick: 300)
  player.expect_shown(["─{margin}117.3 m behind", "13 km/h"])
  expect player.screen().lines()[22].cut_text("13 km/h").0.char_count() == 67
}

test "on a short screen the menu loses its top, and can still be used" {
  var player = Player.new()
  player.session.resize((80, 10))
  expect not player.screen().contains("H I G H")
  player.expect_shown(["1  Little Dippers", "2  Camelback Twins", "3  Midnight Gemini"])
  player.expect_shown(["↑↓ choose   Enter or 1-3 ride   Q quit"])

  player.press("\x1b[A")
  player.expect_shown(["> 3  Midnight Gemini", "Five short stretches, and hills that bite."])
  player.press("\r")
  expect player.app.is_running() and player.screen().starts_with(" Midnight Gemini")
}
