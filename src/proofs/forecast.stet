// Why one run ahead says what will be true at every later tick.
part of forecast

// Red gets past the stretch just when it hasn't stalled by the end of the run.
proof fn shows_if_red_gets_past(future: Future, index: Size) {
  require future.from.course.stretches.get(index) == future.stretch and future.is_done()
  claim future.ride.red.is_stalled() or gets_past(future.from, future.ride, index)
  claim every later: Ride {
    if gets_past(future.from, later, index) {
      leads_to(future.ride, later) and not future.ride.red.is_stalled()
    }
  } by {
    one_future(future.from, future.ride, later)
    only_goes_on(future.ride, later)
  }

  only_goes_on(future.from, future.ride)
}

// The run's slaps are all on its stretch, since red had left those before it and hasn't come to the
// next. No later slap is, since red has left this one too.
proof fn comes_true(future: Future, meeting: Meeting) {
  spec now = future.from

  require now.course.stretches.find_where(stretch => not is_past(now, stretch)) == meeting.stretch
  require now.course.stretches[meeting.stretch] == future.stretch
  require gets_past(now, future.ride, meeting.stretch)
  require meeting.pairs == future.ride.chart.slaps[now.chart.slaps.size..].map(slap => slap.pair)

  claim will_come_true(meeting, now)

  only_goes_on(now, future.ride)
  shows_if_red_gets_past(future, meeting.stretch)
  prove every later: Ride {
    if gets_past(now, later, meeting.stretch) { lists_who_met(meeting, now.chart, later.chart) }
  } by {
    only_goes_on(future.ride, later)
    prove every at in now.chart.slaps.size..later.chart.slaps.size {
      (later.chart.slaps[at].stretch == meeting.stretch) == (at < future.ride.chart.slaps.size)
    }
  }
}

// Red's front seat never goes back from the stretch, unless the train stalls.
proof fn arrives_once(future: Future) {
  spec now = future.from

  require front_seat(future.ride.red) >= future.stretch.start or future.ride.red.is_stalled()
  require every sooner: Ride {
    if leads_to(now, sooner) and sooner.ticks < future.ride.ticks {
      front_seat(sooner.red) < future.stretch.start
    }
  }

  claim arrives_on_time(now, future.stretch, future.ride.ticks - now.ticks)

  prove every later: Ride {
    if leads_to(now, later) and later.ticks >= future.ride.ticks and not later.red.is_stalled() {
      front_seat(later.red) >= future.stretch.start
    }
  } by {
    one_future(now, future.ride, later)
    only_goes_on(future.ride, later)
  }
}
