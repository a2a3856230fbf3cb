// What becomes of a ride if the player leaves the brake alone. This module is for claims to use,
// and the game runs none of it.
import ./ride { Ride }
import ./train { front_seat, last_seat }

pub spec fn after_ticks(now: Ride, ticks: Int) -> Ride? {
  if ticks <= 0 { return now }
  before = try after_ticks(now, ticks - 1)
  before.after_tick()
}

// With no more presses of the brake, `now` becomes `later`.
pub spec fn leads_to(now: Ride, later: Ride) -> Bool {
  now.ticks <= later.ticks and identical(after_ticks(now, later.ticks - now.ticks), some(later))
}

// A ride that's left alone has only one future.
pub proof fn one_future(now: Ride, sooner: Ride, later: Ride) {
  require leads_to(now, sooner) and leads_to(now, later) and sooner.ticks <= later.ticks
  claim leads_to(sooner, later)
  decreases later.ticks

  if sooner.ticks < later.ticks and after_ticks(now, later.ticks - now.ticks - 1) is some(before) {
    one_future(now, sooner, before)
  }
}

pub proof fn leads_on(now: Ride, sooner: Ride, later: Ride) {
  require leads_to(now, sooner) and leads_to(sooner, later)
  claim leads_to(now, later)
  decreases later.ticks

  if sooner.ticks < later.ticks
      and after_ticks(sooner, later.ticks - sooner.ticks - 1) is some(before) {
    leads_on(now, sooner, before)
  }
}

// Nothing is undone, and until it stalls, red scores only on the stretches that it goes along.
pub proof fn only_goes_on(now: Ride, later: Ride) {
  require leads_to(now, later)
  claim later.coaster == now.coaster and identical(later.course, now.course)
  claim now.chart.slaps.is_prefix_of(later.chart.slaps)
  claim if not later.red.is_stalled() { not now.red.is_stalled() and now.red.tie <= later.red.tie }
  claim every at in now.chart.slaps.size..later.chart.slaps.size {
    now.course.stretches.get(later.chart.slaps[at].stretch) is some(stretch)
      and (later.red.is_stalled()
        or (last_seat(now.red) < stretch.end and stretch.start <= front_seat(later.red)))
  }

  decreases later.ticks

  if now.ticks < later.ticks and after_ticks(now, later.ticks - now.ticks - 1) is some(before) {
    only_goes_on(now, before)
  }
}
