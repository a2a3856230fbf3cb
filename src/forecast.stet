// What will happen at the next stretch if the player leaves the brake alone from now on.
//
// It's found by running a copy of the ride, so it can't disagree with the rules.
part proofs/forecast

import ./chart { Chart }
import ./course { Stretch }
import ./hands_off { leads_to, one_future, only_goes_on }
import ./reach { alongside_on }
import ./ride { Ride, ticks_left }
import ./riders { Pair, seat_count, seat_tie }
import ./train { front_seat, last_seat, max_ties_per_tick }

pub type Outlook =
  | meeting(Meeting)
  // The train stalls before it's through the next stretch.
  | stall
  // There's no stretch before the next lift, so there's nothing to brake for.
  | lift
  | home

pub data Meeting {
  // A position in the course's list.
  stretch: Size,
  // How long it is until red's front seat gets to the stretch, wherever blue is. It's 0 from then
  // on.
  ticks_away: Int,
  // How many ties red is ahead by when both trains have got to the stretch, or when red leaves it
  // if blue hasn't come by then. After that moment, it's the present gap.
  first_gap: Int,
  // The same, for when the first train leaves the stretch.
  last_gap: Int,
  // How much faster red is, in millimeters per second, at the closest speeds at which friends who
  // haven't met will be alongside. If none will be, it's taken when both trains have got to the
  // stretch, and is none if they're never on it together.
  faster_by: Int?,
  // The pairs that will touch for the first time.
  pairs: List<Pair>,
}

// The claims' own account of `has_left`.
spec fn is_past(at: Ride, stretch: Stretch) -> Bool { last_seat(at.red) >= stretch.end }

// With the brake left alone, `now` becomes `later`, where red is past the stretch at this position
// in the course's list, and hasn't stalled.
spec fn gets_past(now: Ride, later: Ride, index: Size) -> Bool {
  stretch = now.course.stretches.get(index) else return false
  leads_to(now, later) and is_past(later, stretch) and not later.red.is_stalled()
}

// Red is off its lift, and there's another between it and the stretch at this position.
spec fn is_lift_first(now: Ride, index: Size) -> Bool {
  stretch = now.course.stretches.get(index) else return false
  not now.red.is_on_lift()
    and any at, tie in now.red.track.ties { now.red.tie <= at < stretch.start and tie.has_chain }
}

// Whenever red is past its stretch, the meeting lists exactly the new pairs who have met there.
spec fn will_come_true(meeting: Meeting, now: Ride) -> Bool {
  every later: Ride {
    if gets_past(now, later, meeting.stretch) { lists_who_met(meeting, now.chart, later.chart) }
  }
}

spec fn lists_who_met(meeting: Meeting, before: Chart, after: Chart) -> Bool {
  every pair: Pair {
    has_met_there = any slap in after.slaps {
      slap.pair == pair and slap.stretch == meeting.stretch
    }

    meeting.pairs.has(pair) == (has_met_there and not before.has(pair))
  }
}

// Unless it has stalled, red's front seat has got to the stretch just when the time is up.
spec fn arrives_on_time(now: Ride, stretch: Stretch, ticks_away: Int) -> Bool {
  ticks_away >= 0 and every later: Ride {
    if leads_to(now, later) and not later.red.is_stalled() {
      (front_seat(later.red) >= stretch.start) == (later.ticks >= now.ticks + ticks_away)
    }
  }
}

pub fn outlook(current: Ride) -> Outlook {
  claim terminates

  // It's about the first stretch that red isn't past, unless a lift comes before that.
  spec ahead = current.course.stretches.find_where(stretch => not is_past(current, stretch))
  claim (result is :home) == (ahead is none)
  claim if ahead is some(at) { (result is :lift) == is_lift_first(current, at) }

  // It foretells a meeting there if red will get past it, and a stall if not.
  claim if ahead is some(at) and result is not :lift {
    (result is :meeting(_)) == any later: Ride { gets_past(current, later, at) }
  }

  // **Honest letters** and **honest hearts.** The meeting comes true.
  claim if result is :meeting(meeting) {
    ahead == meeting.stretch and will_come_true(meeting, current)
  }

  // **An honest needle.** If it foretells that friends meet, it gives a speed within 1.5 m/s.
  claim if result is :meeting(meeting) {
    every pair in meeting.pairs {
      if current.coaster.seating().are_friends(pair) {
        meeting.faster_by is some(difference) and -1500 <= difference <= 1500
      }
    }
  }

  // **An honest countdown.** It comes true, and nobody has slapped hands there while it runs.
  claim if result is :meeting(meeting) {
    current.course.stretches.get(meeting.stretch) is some(next)
      and arrives_on_time(current, next, meeting.ticks_away)
  }

  claim if result is :meeting(meeting) and meeting.ticks_away != 0 {
    every slap in current.chart.slaps { slap.stretch != meeting.stretch }
  }

  stretches = current.course.stretches
  index = stretches.find_where(stretch => not has_left(current, stretch)) else return :home
  if has_lift_before(current, stretches[index]) { return :lift }
  if meeting_at(current, index) is some(meeting) { :meeting(meeting) } else { :stall }
}

// A lift that red is on already doesn't count.
fn has_lift_before(current: Ride, stretch: Stretch) -> Bool {
  ties_before = current.red.track.ties[min(current.red.tie, stretch.start)..stretch.start]
  not current.red.is_on_lift() and ties_before.any(tie => tie.has_chain)
}

// Runs a copy of the ride through the next stretch, and stops on the way to take each reading.
// Returns none if red stalls before it's through.
fn meeting_at(current: Ride, index: Size) -> Meeting? {
  proved require current.course.stretches.find_where(next => not is_past(current, next)) == index

  stretch = current.course.stretches[index]
  var future = Future { from: current, stretch, ride: copy current }
  future.run_until(at => has_front_seat_arrived(at, stretch))
  ticks_away = future.ride.ticks - current.ticks
  proof arrives_once(future)

  future.run_until(at => have_both_arrived(at, stretch) or has_red_gone_by(at, stretch))
  first_gap = gap(future.ride)
  on_arrival = speed_difference_on(future.ride, stretch)

  future.run_until(at => has_either_gone_by(at, stretch))
  last_gap = gap(future.ride)

  // Hands can meet until red's last seat has left.
  future.run_until(at => has_left(at, stretch))
  proof shows_if_red_gets_past(future, index)
  if future.ride.red.is_stalled() { return none }

  faster_by = future.closest else on_arrival
  pairs = future.ride.chart.slaps[current.chart.slaps.size..].map(slap => slap.pair)
  meeting = Meeting { stretch: index, ticks_away, first_gap, last_gap, faster_by, pairs }
  proof comes_true(future, meeting)
  meeting
}

// A copy of a ride that's being run ahead, until red has left a stretch or stalled.
type Future {
  from: read Ride,
  stretch: Stretch,
  ride: Ride,
  // The smallest difference in speed so far at which friends who hadn't met in `from` were
  // alongside.
  closest: Int? = none,
}
  claim @ride.coaster == @from.coaster and @from.chart.slaps.is_prefix_of(@ride.chart.slaps)
  claim leads_to(@from, @ride)
  // It hasn't run a tick too far.
  claim every sooner: Ride {
    if leads_to(@from, sooner) and sooner.ticks < @ride.ticks {
      not is_past(sooner, @stretch) and not sooner.red.is_stalled()
    }
  }
  claim @ride.red.is_stalled() or last_seat(@ride.red) < @stretch.end + max_ties_per_tick
  // No friends have met unnoticed.
  claim every pair: Pair {
    is_new = @ride.chart.has(pair) and not @from.chart.has(pair)
    if is_new and @from.coaster.seating().are_friends(pair) {
      @closest is some(difference) and -1500 <= difference <= 1500
    }
  }

fn Future.is_done(self) -> Bool {
  has_left(@ride, @stretch) or @ride.red.is_stalled() or @ride.is_over()
}

fn Future.run_until(edit self, is_there: pure fn(Ride) -> Bool) {
  claim identical(@from, old @from) and @stretch == old @stretch

  // It stops at the first such moment.
  claim is_there(@ride) or @is_done()
  claim every sooner: Ride {
    if leads_to(@from, sooner) and old @ride.ticks <= sooner.ticks < @ride.ticks {
      not is_there(sooner)
    }
  }

  while not is_there(@ride) and not @is_done() {
    decreases ticks_left(@ride)

    @tick()
  }
}

fn Future.tick(edit self) {
  proved require not @is_done()
  claim identical(@from, old @from) and @stretch == old @stretch

  @ride.tick()
  if not are_new_friends_alongside(@ride, @from.chart) { return }

  difference = speed_difference(@ride)
  if @closest is some(best) and best.abs() <= difference.abs() { return }
  @closest = difference
}

fn are_new_friends_alongside(at: Ride, met: Chart) -> Bool {
  for blue, red in at.coaster.seating().friends {
    pair = Pair { red, blue }
    stretch = alongside_on(at.course.stretches, at.red.tie, at.blue.tie, pair)
    if stretch is not none and not met.has(pair) { return true }
  }

  false
}

fn has_front_seat_arrived(at: Ride, stretch: Stretch) -> Bool {
  seat_tie(at.red.tie, 0) >= stretch.start
}

// These three go by the middle of each train.
fn have_both_arrived(at: Ride, stretch: Stretch) -> Bool {
  min(at.red.tie, at.blue.tie) >= stretch.start
}

fn has_red_gone_by(at: Ride, stretch: Stretch) -> Bool { at.red.tie >= stretch.end }

fn has_either_gone_by(at: Ride, stretch: Stretch) -> Bool {
  max(at.red.tie, at.blue.tie) >= stretch.end
}

// Returns whether red's last seat is past a stretch.
fn has_left(current: Ride, stretch: Stretch) -> Bool {
  seat_tie(current.red.tie, seat_count - 1) >= stretch.end
}

fn gap(current: Ride) -> Int { current.red.tie - current.blue.tie }

fn speed_difference(current: Ride) -> Int { current.red.velocity() - current.blue.velocity() }

// Returns none unless both trains are on the stretch.
fn speed_difference_on(at: Ride, stretch: Stretch) -> Int? {
  if stretch.has(at.red.tie) and stretch.has(at.blue.tie) { speed_difference(at) } else { none }
}
