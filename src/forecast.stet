// What will happen at the next stretch if the player leaves the brake alone from now on.
//
// It's found by running a copy of the ride, so it can't disagree with the rules.
import ./chart { Chart }
import ./course { Stretch }
import ./reach { alongside_on }
import ./ride { Ride }
import ./riders { Pair, seat_count, seat_tie }

pub type Outlook =
  | meeting(Meeting)
  // The train stalls before it's through the next stretch.
  | stall
  // There's no stretch before the next lift, so there's nothing to brake for.
  | lift
  | home

pub data Meeting {
  // A position in the course's list.
  stretch: Size,
  ticks_away: Int,
  // How many ties red is ahead by, when both trains have got to the stretch and when the first one
  // leaves it.
  first_gap: Int,
  last_gap: Int,
  // How much faster red is, in millimeters per second, at the closest speeds at which friends who
  // haven't met will be alongside. If none will be, it's taken when both trains have got to the
  // stretch, and is none if they're never on it together.
  faster_by: Int?,
  // The pairs that will touch for the first time.
  pairs: List<Pair>,
}

pub fn outlook(current: Ride) -> Outlook {
  // **An honest needle.** If it foretells that friends meet, it gives a speed within 1.5 m/s.
  claim if result is :meeting(meeting) {
    every pair in meeting.pairs {
      if current.coaster.seating().are_friends(pair) {
        meeting.faster_by is some(difference) and -1500 <= difference <= 1500
      }
    }
  }

  stretches = current.course.stretches
  index = stretches.find_where(stretch => not has_left(current, stretch)) else return :home
  stretch = stretches[index]
  ties_before = current.red.track.ties[min(current.red.tie, stretch.start)..stretch.start]
  if not current.red.is_on_lift() and ties_before.any(tie => tie.has_chain) { return :lift }

  var future = Future { from: current, ride: copy current }
  future.run_until(at => {
    min(at.red.tie, at.blue.tie) >= stretch.start or at.red.tie >= stretch.end
  })

  (ticks_away, first_gap) = (future.ride.ticks - current.ticks, gap(future.ride))
  are_together = stretch.has(future.ride.red.tie) and stretch.has(future.ride.blue.tie)
  on_arrival = if are_together { some(speed_difference(future.ride)) } else { none }

  future.run_until(at => max(at.red.tie, at.blue.tie) >= stretch.end)
  last_gap = gap(future.ride)

  future.run_until(at => has_left(at, stretch))
  if future.ride.red.is_stalled() { return :stall }

  faster_by = future.closest else on_arrival
  pairs = future.ride.chart.slaps[current.chart.slaps.size..].map(slap => slap.pair)
  :meeting(Meeting { stretch: index, ticks_away, first_gap, last_gap, faster_by, pairs })
}

// A copy of a ride that's being run ahead.
type Future {
  from: read Ride,
  ride: Ride,
  // The smallest difference in speed so far at which friends who hadn't met in `from` were
  // alongside.
  closest: Int? = none,
}
  claim @ride.coaster == @from.coaster and @from.chart.slaps.is_prefix_of(@ride.chart.slaps)
  // No friends have met unnoticed.
  claim every pair: Pair {
    is_new = @ride.chart.has(pair) and not @from.chart.has(pair)
    if is_new and @from.coaster.seating().are_friends(pair) {
      @closest is some(difference) and -1500 <= difference <= 1500
    }
  }

fn Future.run_until(edit self, is_there: fn(Ride) -> Bool) {
  while not is_there(@ride) and not @ride.red.is_stalled() and not @ride.is_over() { @tick() }
}

fn Future.tick(edit self) {
  proved require not @ride.is_over()

  @ride.tick()
  if not are_new_friends_alongside(@ride, @from.chart) { return }

  difference = speed_difference(@ride)
  if @closest is some(best) and best.abs() <= difference.abs() { return }
  @closest = difference
}

fn are_new_friends_alongside(at: Ride, met: Chart) -> Bool {
  for blue, red in at.coaster.seating().friends {
    pair = Pair { red, blue }
    stretch = alongside_on(at.course.stretches, at.red.tie, at.blue.tie, pair)
    if stretch is not none and not met.has(pair) { return true }
  }

  false
}

// Returns whether red's last seat is past a stretch.
fn has_left(current: Ride, stretch: Stretch) -> Bool {
  seat_tie(current.red.tie, seat_count - 1) >= stretch.end
}

fn gap(current: Ride) -> Int { current.red.tie - current.blue.tie }

fn speed_difference(current: Ride) -> Int { current.red.velocity() - current.blue.velocity() }
