// Rides for the tests to share.
import ./park { Coaster }
import ./recording { Recording }
import ./ride { Ride }
import ./taps { Tap, presses_at }

pub fn tick_pressing(edit current: Ride, taps: [Tap]) {
  for press in presses_at(current.ticks, taps) { current.squeeze_brake(press) }
  current.tick()
}

// Rides to the end, or until `stop_tick`, whose taps it doesn't make.
pub fn ridden(coaster: Coaster, taps: [Tap], stop_tick: Int? = none) -> Ride {
  var current = Ride.new(coaster)
  while not current.is_over() and some(current.ticks) != stop_tick {
    tick_pressing(edit current, taps)
  }

  current
}

// Rides on to the end, or until `stop_tick`.
pub fn record_until(edit recording: Recording, taps: [Tap], stop_tick: Int? = none) {
  while not recording.ride.is_over() and some(recording.ride.ticks) != stop_tick {
    for press in presses_at(recording.ride.ticks, taps) { recording.brake(press) }
    recording.tick()
  }
}

// A whole ride. For each retry, it's ridden again in the same way from its last top.
pub fn recorded(coaster: Coaster, taps: [Tap], retries: Int = 0) -> Recording {
  var recording = Recording.new(coaster)
  record_until(edit recording, taps)
  for _ in 0..retries {
    recording.go_back()
    recording.carry_on()
    record_until(edit recording, taps)
  }

  recording
}

// Rides on with no more presses, until red stalls or a chain takes hold of it.
pub fn stalls_if_left_alone(take current: Ride) -> Bool {
  while current.red.is_on_lift() and not current.is_over() { current.tick() }
  while current.red.motion is :coasting { current.tick() }
  current.red.is_stalled()
}

pub data CrestPassed { tie: Int, energy: Int }

// Rides on with no more presses, until red stalls or a chain takes hold of it. Returns each crest
// that it went over, with the energy of motion that it had there.
pub fn crests_passed(take current: Ride) -> List<CrestPassed> {
  ties = copy current.red.track.ties
  var crests = List<CrestPassed>(), is_climbing = false, tie = 1
  from = current.red.tie
  while current.red.motion is :coasting {
    current.tick()
    while tie <= current.red.tie and current.red.motion is :coasting {
      (before, here, next) = (ties[tie - 1], ties[tie], ties[tie + 1])
      if here.has_chain or here.height != before.height {
        is_climbing = not here.has_chain and here.height > before.height
      }

      if is_climbing and next.height < here.height and tie > from {
        // Red's drag is 1 mm a tie.
        energy = current.red.energy + (current.red.tie - tie) - here.height
        crests.push(CrestPassed { tie, energy })
      }

      tie += 1
    }
  }

  crests
}
