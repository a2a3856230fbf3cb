import ./park { Coaster }
import ./track { Tie }

// A lift to 10 m, a valley at ground level, a hill of this height, a second valley and a station.
// The slopes are all 1 in 2.
fn one_hill(hill_height: Int) -> Frozen<Track> {
  var ties = List.filled_by(200, i => Tie { height: i * 50, has_chain: true })
  for height in reverse 0..=200 { ties.push(Tie { height: height * 50 }) }
  for height in 1..=hill_height / 50 { ties.push(Tie { height: height * 50 }) }
  for height in reverse 0..hill_height / 50 { ties.push(Tie { height: height * 50 }) }
  ties.grow_by(20, Tie { height: 0, has_chain: true })
  Frozen.of(Track { ties, drag: 1 })
}

const valley = 400

fn released_on(take track: Frozen<Track>) -> Train {
  var train = Train.new(track, 0)
  while train.motion is :on_chain { train.roll() }
  train.release()
  train
}

fn Train.roll_for(edit self, seconds: Int) {
  for _ in 0..seconds * ticks_per_second { @roll() }
}

test "the chain climbs at 7 m/s, and the train waits at the top until it's released" {
  var train = Train.new(one_hill(5000), 0)
  train.roll_for(1)
  expect train.tie == 70 and train.velocity() == 7003

  train.roll_for(10)
  expect train.tie == 199 and train.motion is :waiting and train.velocity() == 0

  train.release()
  train.roll()
  expect train.tie > 199 and train.motion is :coasting
}

test "a drop turns height into speed, as it does in a textbook" {
  var train = released_on(one_hill(5000))
  while train.tie < valley { train.step() }

  // It left 9.95 m at 7 m/s and lost 0.2 m to drag: sqrt(7^2 + 2 * 9.81 * 9.75) is 15.5.
  expect train.velocity() / 100 == 155
}

test "a train that's left alone gets home, and stays there" {
  var train = released_on(one_hill(11_000))
  train.roll_for(20)
  train.release()
  expect train.is_home()
}

test "speed that's given away doesn't come back until the chain" {
  var free = released_on(one_hill(5000))
  var braked = copy free
  for _ in 0..10 { braked.brake() }

  while free.motion is :coasting {
    expect braked.tie == free.tie and braked.velocity() < free.velocity()
    free.step()
    braked.step()
  }

  expect braked.velocity() == free.velocity()
}

test "the brake does nothing on a lift" {
  var train = Train.new(one_hill(5000), 0)
  train.brake()
  expect train.velocity() == 7003
}

test "too little energy leaves the train rocking, until it settles in the valley" {
  var train = released_on(one_hill(13_000)), turns = 0
  for _ in 0..60 * ticks_per_second {
    before = train.motion
    train.roll()
    if train.motion != before { turns += 1 }
  }

  expect train.is_stalled() and turns > 4
  expect (train.tie - valley).abs() <= 1
}

// A train that's about to stall, at each tie of each climb up to its very crest.
fn every_stall(rails: Frozen<Track>) -> List<Train> {
  var trains = List<Train>(), is_climbing = false
  for tie in 0..rails.ties.size - 1 {
    (here, next) = (rails.ties[tie], rails.ties[tie + 1])
    if next.height != here.height { is_climbing = next.height > here.height }
    if next.has_chain { is_climbing = false }
    if is_climbing {
      trains.push(Train { track: rails, tie, energy: here.height + 1, motion: :coasting })
    }
  }

  trains
}

// A ride shows 12 s of rocking, at double time.
const rolls_shown = 2 * 12 * 25

test "wherever a train stalls in the park, it rolls back and swings forward while it's shown" {
  set_time_limit(120s)
  stalls = every_stall(each(Coaster.all).course().red)
  expect stalls.size > 2000
  for stall in stalls {
    var train = copy stall, rolls = 0
    while not train.is_stalled() { train.roll() }
    while train.motion is :rocking(:backward) {
      train.roll()
      rolls += 1
    }

    expect rolls < rolls_shown and train.tie <= stall.tie
  }
}

test "wherever a train stalls in the park, it's too slow to score, whenever blue comes by" {
  set_time_limit(120s)
  course = each(Coaster.all).course()
  has_seat_on_stretch = List.filled_by(course.red.ties.size, tie => {
    course.stretches.any(stretch => stretch.start - 75 <= tie < stretch.end + 75)
  })

  var blue = Train.new(course.blue, 0), blue_speeds = List<Int>()
  while not blue.is_home() {
    blue.release()
    blue.roll()
    if has_seat_on_stretch[blue.tie] { blue_speeds.push(blue.velocity()) }
  }

  var fastest_red = 0
  for stall in every_stall(course.red) {
    var red = copy stall
    while not red.is_stalled() { red.roll() }
    for _ in 0..rolls_shown {
      red.roll()
      if has_seat_on_stretch[red.tie] { fastest_red = max(fastest_red, red.velocity()) }
    }
  }

  expect blue_speeds.min() is some(slowest_blue) and 0 < fastest_red < slowest_blue - 1500
}

test "the warning comes on at the very millimeter where a hill gets too high" {
  // The crest is 441 ties from the top of the lift, so getting over it takes more than 12,441.
  energy = each(12_440, 12_441, 12_442, 12_443)
  var train = Train { ..released_on(one_hill(12_000)), energy }
  expect train.is_short_of_energy() == (energy <= 12_441)

  train.roll_for(60)
  expect train.is_stalled() == (energy <= 12_441)
  expect train.is_home() == (energy > 12_441)
}

test "hills beyond the next lift don't count" {
  var ties = List.filled(2, Tie { height: 1000, has_chain: true })
  ties += [Tie { height: 0 }, Tie { height: 50_000, has_chain: true }, Tie { height: 90_000 }]
  expect not released_on(Frozen.of(Track { ties, drag: 1 })).is_short_of_energy()
}

type Bump = Int where 0 <= it <= 6000

test "the warning foretells a stall on any hills" (
  bumps: List<Bump>,
  drag: track.Drag,
  braking: u8,
) {
  ties = [Tie { height: 3000, has_chain: true }] + bumps.map(height => Tie { height })
  var train = released_on(Frozen.of(Track { ties, drag }))
  for _ in 0..braking { train.brake() }

  was_warned = train.is_short_of_energy()
  while train.motion is :coasting { train.roll() }
  expect train.is_stalled() == was_warned
}

test "the brake fades out at a walking pace" {
  var train = released_on(one_hill(5000))
  for _ in 0..1000 { train.brake() }
  expect 1400 < train.velocity() < 1600
}
