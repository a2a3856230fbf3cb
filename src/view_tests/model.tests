// Any keys in any order, compared with a plain model of the game.
import ../park { Coaster }
import ../ride { Ride }
import ../souvenir
import ../taps { Tap, perfect_taps, presses_at, too_many_taps }
import ./player { Player, left, right }

table Key | typed: Str {
  up      | "\x1b[A"
  down    | "\x1b[B"
  enter   | "\r"
  one     | "1"
  two     | "2"
  three   | "3"
  space   | " "
  light   | "l"
  pause   | "p"
  restart | "r"
  menu    | "m"
  back    | left
  ahead   | right
  watch   | "w"
  mine    | "t"
}

type Step = press(Key) | wait | ride_on(Braking, Until) | finish_and_watch(Braking)
type Braking = well | too_much | not_at_all
type Until = stall_or_ten_seconds | stall_or_end | end
type Steps = List<Step> where it.size <= 24

data Earned { ride: Ride, retries: Int, history: List<Ride> }

// README.md's table of keys, with none of App's code. It keeps no presses, and goes back or
// replays by keeping a copy of the ride at each tick, once that tick's keys were pressed.
type Model {
  position: Int = 0,
  ride: Ride? = none,
  history: List<Ride> = [],
  is_replay: Bool = false,
  is_paused: Bool = false,
  has_gone_back: Bool = false,
  retries: Int = 0,
  finished: List<Earned> = [],
}

fn Model.running(self) -> Ride? {
  current = try @ride
  if @is_paused or current.is_over() { none } else { current }
}

fn Model.best(self, coaster: Coaster) -> Earned? {
  var rides = @finished.filter(done => done.ride.coaster == coaster)
  rides.sort_by(done => done.retries)
  rides.sort_by(done => -done.ride.score())
  rides.first()
}

fn Model.start(edit self, position: Int) {
  start = Ride.new(Coaster.all[position])
  self = Model { position, ride: start, history: [start], finished: @finished }
}

fn Model.watch(edit self) {
  best = @best(Coaster.all[@position]) else return
  @start(@position)
  (@history, @retries, @is_replay) = (best.history, best.retries, true)
  @ride = @history[0]
}

fn is_top(at: Ride) -> Bool {
  at.red.velocity() == 0 and at.blue.velocity() == 0 and not at.is_over()
}

fn Model.go_back(edit self) {
  now = @ride?.ticks else return
  top = @history[..now].find_last_where(is_top) else return
  (@ride, @is_paused) = (@history[top], true)
  if not @is_replay { @take_over() }
}

fn Model.take_over(edit self) {
  current = @ride else return
  if current.is_over() { return }

  // This tick's keys are dropped, along with all that came later.
  @history.truncate(current.ticks)
  var untouched = @history.last() else Ride.new(current.coaster)
  if current.ticks > 0 { untouched.tick() }
  @history.push(untouched)
  @ride = untouched
  (@is_replay, @is_paused, @has_gone_back) = (false, true, true)
}

fn Model.go_ahead(edit self) {
  now = @ride?.ticks else return
  next = @history[now + 1..].first_where(later => is_top(later) or later.is_over()) else return
  (@ride, @is_paused) = (next, true)
}

fn Model.tick(edit self) {
  var current = @running() else return
  if @is_replay {
    @ride = @history[current.ticks + 1]
    return
  }

  current.tick()
  @history.push(current)
  if current.is_over() {
    @finished.push(Earned { ride: current, retries: @retries, history: @history })
  }

  @ride = current
}

fn Model.press(edit self, key: Key) {
  is_in_menu = @ride is none
  match key {
    :up if is_in_menu => @position = (@position + 2) % 3
    :down if is_in_menu => @position = (@position + 1) % 3
    :enter if is_in_menu => @start(@position)
    :one | :two | :three if is_in_menu => @start(Int(key) - Int(Key.one))
    :enter => while @running() is some(current) and current.red.is_stalled() { @tick() }
    :space | :light if @running() is not none and not @is_replay => if edit @ride is some(current) {
      current.squeeze_brake(if key is :space { :full } else { :light })
      @history[current.ticks] = current
    }
    :pause if not is_in_menu => {
      if @has_gone_back { @retries += 1 }
      (@is_paused, @has_gone_back) = (not @is_paused, false)
    }
    :restart if @ride is some(current) => @start(Int(current.coaster))
    :menu => @ride = none
    :back => @go_back()
    :ahead if @is_replay => @go_ahead()
    :mine if @is_replay => @take_over()
    :watch if is_in_menu => @watch()
    else => {}
  }
}

fn ride_on(edit player: Player, edit model: Model, braking: Braking, until: Until) {
  coaster = model.ride?.coaster else return
  taps: List<Tap> = match braking {
    :well => perfect_taps(coaster)
    :too_much => too_many_taps()
    :not_at_all => []
  }

  for _ in 0..if until is :stall_or_ten_seconds { 250 } else { 10_000 } {
    current = model.running() else return
    if current.red.is_stalled() and until is not :end { return }
    for press in presses_at(current.ticks, taps) {
      model.press(if press is :full { :space } else { :light })
    }

    model.tick()
    _ = player.tick_pressing(taps)
  }
}

fn expect_agreement(edit player: Player, model: Model) {
  screen = player.screen()
  expect player.app.recording?.ride == model.ride

  expect player.app.last_finished?.ride == model.finished.last()?.ride
  expect player.app.last_finished?.retries == model.finished.last()?.retries
  expect screen.contains("SOUVENIR") == (model.ride?.is_over() == some(true))
  if model.ride is some(current) {
    expect screen.contains("PAUSED") == (model.is_paused and not current.is_over())
    expect player.app.recording?.retries == model.retries
    expect screen.contains("REPLAY") == model.is_replay
    return
  }

  for position, coaster in Coaster.all {
    line = screen.lines().first_where(line => line.contains(coaster.title)) else panic("not listed")
    ending = if model.best(coaster) is some(best) {
      " best {best.ride.score()}. {souvenir.retries_text(best.retries)}"
    } else {
      copy coaster.title
    }

    expect line.trim_end().ends_with(ending)
    expect line.contains(">") == (position == model.position)
  }
}

test "any keys, at any point of a ride, do what a plain model does" (first: Coaster, steps: Steps) {
  set_time_limit(120s)
  var player = Player.new(), model = Model {}
  player.press("{Int(first) + 1}")
  model.start(Int(first))
  for step in steps + [:press(:menu)] {
    match step {
      :press(key) => {
        player.press(key.typed)
        model.press(key)
      }
      :wait => {
        player.wait(1)
        model.tick()
      }
      :ride_on(braking, until) => ride_on(edit player, edit model, braking, until)
      :finish_and_watch(braking) => {
        ride_on(edit player, edit model, braking, :end)
        player.press("mw")
        for key in [Key.menu, :watch] { model.press(key) }
      }
    }

    expect_agreement(edit player, model)
  }
}
