// What will happen at the next stretch if the player leaves the brake alone from now on.
//
// It's found by running a copy of the ride, so it can't disagree with the rules.
import ./course { Stretch }
import ./ride { Ride }
import ./riders { Pair, seat_count, seat_tie }

pub type Outlook =
  | meeting(Meeting)
  // The train stalls before it's through the next stretch.
  | stall
  // There's no stretch before the next lift, so there's nothing to brake for.
  | lift
  | home

pub data Meeting {
  // A position in the course's list.
  stretch: Size,
  ticks_away: Int,
  // How many ties red is ahead by, when both trains have got to the stretch and when the first one
  // leaves it.
  first_gap: Int,
  last_gap: Int,
  // How much faster red is, in millimeters per second. It's none if the trains are never on the
  // stretch together.
  faster_by: Int?,
  // The pairs that will touch for the first time.
  pairs: List<Pair>,
}

pub fn outlook(current: Ride) -> Outlook {
  // **An honest needle.** If it foretells that friends meet, it gives a speed within 1.5 m/s.
  claim if result is :meeting(meeting) {
    every pair in meeting.pairs {
      if current.coaster.seating().are_friends(pair) {
        meeting.faster_by is some(difference) and -1500 <= difference <= 1500
      }
    }
  }

  stretches = current.course.stretches
  index = stretches.find_where(stretch => not has_left(current, stretch)) else return :home
  stretch = stretches[index]
  ties_before = current.red.track.ties[min(current.red.tie, stretch.start)..stretch.start]
  if not current.red.is_on_lift() and ties_before.any(tie => tie.has_chain) { return :lift }

  var future = copy current
  run_until(
    edit future,
    at => min(at.red.tie, at.blue.tie) >= stretch.start or at.red.tie >= stretch.end,
  )
  (ticks_away, first_gap) = (future.ticks - current.ticks, gap(future))
  are_together = stretch.has(future.red.tie) and stretch.has(future.blue.tie)
  faster_by = if are_together { some(future.red.velocity() - future.blue.velocity()) } else { none }

  run_until(edit future, at => max(at.red.tie, at.blue.tie) >= stretch.end)
  last_gap = gap(future)

  run_until(edit future, at => has_left(at, stretch))
  if future.red.is_stalled() { return :stall }

  pairs = future.chart.slaps[current.chart.slaps.size..].map(slap => slap.pair)
  :meeting(Meeting { stretch: index, ticks_away, first_gap, last_gap, faster_by, pairs })
}

fn run_until(edit future: Ride, is_there: fn(Ride) -> Bool) {
  while not is_there(future) and not future.red.is_stalled() and not future.is_over() {
    future.tick()
  }
}

// Returns whether red's last seat is past a stretch.
fn has_left(current: Ride, stretch: Stretch) -> Bool {
  seat_tie(current.red.tie, seat_count - 1) >= stretch.end
}

fn gap(current: Ride) -> Int { current.red.tie - current.blue.tie }
