// Rides for the tests to share. They have full presses at `press_ticks`, and light ones at
// `light_ticks`.
import ./park { Coaster }
import ./recording { Recording }
import ./ride { Ride }

// `count` presses of the brake, five a second, from this tick on.
pub fn presses(first_tick: Int, count: Int) -> List<Int> {
  List.filled_by(count, press => first_tick + 5 * press)
}

// The two halves of a perfect ride on Little Dippers, one for each of its first two lifts.
pub fn early_taps() -> List<Int> { presses(220, 3) }

pub fn late_taps() -> List<Int> { presses(855, 6) + presses(890, 3) }

// The ticks at which to press the brake so that all six pairs of friends meet.
pub fn perfect_presses(coaster: Coaster) -> List<Int> {
  match coaster {
    :little_dippers => early_taps() + late_taps()
    :camelback_twins => presses(225, 5) + [750] + presses(1230, 10) + [1680]
    :midnight_gemini => [
      presses(215, 6),
      presses(1095, 7),
      presses(1160, 1),
      presses(1295, 7),
      presses(1360, 2),
      presses(2035, 7),
    ].flat_map(burst => burst)
  }
}

// Enough braking after the first lift to stall on any coaster.
pub fn too_many_presses() -> List<Int> { presses(150, 80) }

pub fn tick_pressing(edit current: Ride, press_ticks: [Int]) {
  if press_ticks.has(current.ticks) { current.squeeze_brake(:full) }
  current.tick()
}

// Rides to the end, or until `stop_tick`.
pub fn ridden(coaster: Coaster, press_ticks: [Int], stop_tick: Int? = none) -> Ride {
  var current = Ride.new(coaster)
  while not current.is_over() and some(current.ticks) != stop_tick {
    tick_pressing(edit current, press_ticks)
  }

  current
}

// Rides on to the end, or until `stop_tick`.
pub fn record_until(
  edit current: Recording,
  press_ticks: [Int],
  stop_tick: Int? = none,
  light_ticks: [Int] = [],
) {
  while not current.ride.is_over() and some(current.ride.ticks) != stop_tick {
    if press_ticks.has(current.ride.ticks) { current.brake(:full) }
    if light_ticks.has(current.ride.ticks) { current.brake(:light) }
    current.tick()
  }
}

// A whole ride. For each retry, it's ridden again in the same way from its last top.
pub fn recorded(
  coaster: Coaster,
  press_ticks: [Int],
  retries: Int = 0,
  light_ticks: [Int] = [],
) -> Recording {
  var current = Recording.new(coaster)
  record_until(edit current, press_ticks, light_ticks: light_ticks)
  for _ in 0..retries {
    current.go_back()
    current.carry_on()
    record_until(edit current, press_ticks, light_ticks: light_ticks)
  }

  current
}

// Rides on with no more presses, until red stalls or a chain takes hold of it.
pub fn stalls_if_left_alone(take current: Ride) -> Bool {
  while current.red.is_on_lift() and not current.is_over() { current.tick() }
  while current.red.motion is :coasting { current.tick() }
  current.red.is_stalled()
}

pub data CrestPassed { tie: Int, energy: Int }

// Rides on with no more presses, until red stalls or a chain takes hold of it. Returns each crest
// that it went over, with the energy of motion that it had there.
pub fn crests_passed(take current: Ride) -> List<CrestPassed> {
  ties = copy current.red.track.ties
  var crests = List<CrestPassed>(), is_climbing = false, tie = 1
  from = current.red.tie
  while current.red.motion is :coasting {
    current.tick()
    while tie <= current.red.tie and current.red.motion is :coasting {
      (before, here, next) = (ties[tie - 1], ties[tie], ties[tie + 1])
      if here.has_chain or here.height != before.height {
        is_climbing = not here.has_chain and here.height > before.height
      }

      if is_climbing and next.height < here.height and tie > from {
        // Red's drag is 1 mm a tie.
        energy = current.red.energy + (current.red.tie - tie) - here.height
        crests.push(CrestPassed { tie, energy })
      }

      tie += 1
    }
  }

  crests
}
