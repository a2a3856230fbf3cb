// Plays the game for the tests in this folder. A Session runs the view with no terminal.
import extra/term_ui as ui
import extra/tui { Frame, Run }
import ../album { Album }
import ../album_place { AlbumPlace }
import ../app { App }
import ../dashboard_tests/readout { Readout }
import ../taps { Tap, key_for, presses_at }
import ../view { show }

pub const left = "\x1b[D"
pub const right = "\x1b[C"

// A ride's screen has the score at the top, and then the scene, the dashboard and the keys.
const scene_top = 1
const dashboard_top = 14
const keys_row = 23

pub fn scene_of(screen: Str) -> List<Text> {
  screen.lines()[scene_top..dashboard_top].map(line => line.pad_end(80))
}

pub data Player { app: App, session: ui.Session, place: AlbumPlace? = none }

pub fn Player.new() -> Player {
  var player = Player { app: App.new(Album.new()), session: ui.Session.new((80, 24)) }
  _ = player.screen()
  player
}

// Starts a game that saves its rides, for which the test has to provide a disk.
pub fn Player.with_album(file: Path = "album") -> Player {
  var player = Player.new()
  player.place = AlbumPlace.find(file)
  player.app = App.new(player.place?.load())
  player
}

pub fn Player.riding() -> Player {
  var player = Player.new()
  player.press("\r")
  player
}

pub fn Player.frame(edit self) -> Frame {
  @session.render((edit provider) => {
    with ui.View = edit provider { show(edit @app) }
    if @place is not none { album_place.save_best_rides(edit @app, @place, :after_frame) }
  })
}

pub fn Player.screen(edit self) -> Text { @frame().text() }

pub fn Player.dashboard(edit self) -> Readout {
  Readout.new(@frame().runs()[dashboard_top..keys_row])
}

// These are the parts that a replay shows just as its ride did.
pub fn Player.scene_and_dashboard(edit self) -> List<List<Run>> {
  @frame().runs()[scene_top..keys_row]
}

pub fn Player.keys(edit self) -> Text { copy @screen().lines()[keys_row].trim() }

pub fn Player.press(edit self, keys: Str) {
  @session.send_keys(keys)
  _ = @screen()
}

pub fn Player.wait(edit self, ticks: Int) {
  for _ in 0..ticks {
    @session.advance(40ms)
    _ = @screen()
  }
}

// This neither draws nor types, so it's much quicker than `wait`. It returns the ride's new count
// of ticks.
pub fn Player.tick_pressing(edit self, taps: [Tap]) -> Int {
  ticks = @app.recording?.ride.ticks else panic("there's no ride")
  for press in presses_at(ticks, taps) { @app.brake(press) }
  @app.tick()
  ticks + 1
}

// Rides on to the souvenir, or until `stop_tick`.
pub fn Player.ride_until(edit self, taps: [Tap], stop_tick: Int? = none) {
  while @app.is_running() and some(@tick_pressing(taps)) != stop_tick {}
  _ = @screen()
}

// Rides on to this tick, and types the keys there.
pub fn Player.press_at(edit self, tick: Int, keys: Str) {
  @ride_until([], stop_tick: tick)
  @press(keys)
}

// Rides on as far as the last tap, and makes each one by its key.
pub fn Player.type_taps(edit self, taps: [Tap]) {
  for tap in taps { @press_at(tap.tick, key_for(tap.press)) }
}

// Rides the coaster that has this number, from the start to the souvenir.
pub fn Player.ride(edit self, number: Int, taps: [Tap]) {
  @press("m{number}")
  @ride_until(taps)
}

pub fn Player.ride_until_stalled(edit self, taps: [Tap]) {
  while @app.is_running() and @app.recording?.ride.red.is_stalled() == some(false) {
    _ = @tick_pressing(taps)
  }

  @expect_shown(["STALLED"])
}

pub fn Player.expect_shown(edit self, texts: [Str]) {
  screen = @screen()
  for text in texts { expect screen.contains(text) }
}

pub fn Player.expect_paused(edit self, tick: Int, score: Int) {
  expect @app.recording?.ride.ticks == tick
  @expect_shown(["PAUSED", "Score {score}"])
}
