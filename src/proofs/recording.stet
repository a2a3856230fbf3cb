// Why riding the same presses again comes to the same moment, and so why a replay is true.
part of recording

// **A true replay.** A ride has only one ending.
pub proof fn ends_the_same(kept: Recording, watched: Recording) {
  require is_same_ride(kept, watched) and kept.ride.is_over() and watched.ride.is_over()
  claim identical(watched.ride.chart, kept.ride.chart)
    and identical(watched.ride.red, kept.ride.red)

  was_not_over(kept.start, kept.presses, kept.ride.ticks, watched.ride.ticks)
  was_not_over(kept.start, kept.presses, watched.ride.ticks, kept.ride.ticks)
}

// **A true replay.** At each moment, it's just as its ride was after that moment's presses.
pub proof fn brakes_the_same(ridden: Recording, watched: Recording) {
  spec now = ridden.ride.ticks

  require watched.ride.coaster == ridden.ride.coaster and watched.ride.ticks == now
  require every tick in 0..=now { watched.presses.get(tick) == ridden.presses.get(tick) }

  claim identical(watched.ride, ridden.ride)

  later_presses_change_nothing(ridden.start, watched.presses, ridden.presses, now)
}

proof fn later_presses_change_nothing(start: Ride, all: Presses, left: Presses, now: Int) {
  require every tick in 0..now { left.get(tick) == all.get(tick) }
  claim every tick in 0..=now {
    identical(unbroken(start, left, tick), unbroken(start, all, tick))
  }

  decreases now

  if now > 0 { later_presses_change_nothing(start, all, left, now - 1) }
}

proof fn was_not_over(start: Ride, presses: Presses, sooner: Int, later: Int) {
  require sooner >= 0 and unbroken(start, presses, later) is not none
  claim if sooner < later {
    unbroken(start, presses, sooner) is some(then) and not then.is_over()
  }

  decreases later

  if sooner + 1 < later { was_not_over(start, presses, sooner, later - 1) }
}
