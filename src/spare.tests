import ./helpers { CrestPassed, crests_passed, ridden }
import ./park { Coaster }
import ./ride { Press }
import ./taps { Burst, Tap, presses_at, taps_of }
import ./warning

// Makes the taps, and looks at every tick until a lift or the stall warning.
fn expect_honest_reserve(take current: Ride, taps: [Tap]) {
  var crests = crests_passed(current)
  while current.red.motion is :coasting {
    for press in presses_at(current.ticks, taps) {
      before = at_tightest_crest(current)
      current.squeeze_brake(press)
      expect match (before, at_tightest_crest(current)) {
        (some(more), some(less)) => less <= more
        (_, after) => after == before
      }

      if warning.is_on(current) { return }
      crests = crests_passed(current)
    }

    crests.retain(crest => crest.tie > current.red.tie)
    expect at_tightest_crest(current) == crests.map(crest => crest.energy).min()
    current.tick()
  }
}

test "at every tick it's what red goes on to have at its tightest crest, and no press raises it" (
  coaster: Coaster,
  drawn: Burst,
) {
  set_time_limit(120s)
  burst = drawn.after_first_lift()
  expect_honest_reserve(ridden(coaster, [], stop_tick: burst.first_tick), burst.taps())
}

test "a press that lasts over a crest counts there only as far as the crest" {
  set_time_limit(120s)
  (coaster, crest_count) =
    each((Coaster.little_dippers, 9), (Coaster.camelback_twins, 10), (Coaster.midnight_gemini, 13))
  kinds = [each(Press.all), each(Press.all)]
  var current = Ride.new(coaster), crests = List<CrestPassed>()
  while not current.is_over() {
    was_on_lift = current.red.is_on_lift()
    current.tick()
    if was_on_lift { crests += crests_passed(current) }
    if crests.any(crest => 0 <= crest.tie - current.red.tie <= 20) {
      for count in 1..=2 {
        expect_honest_reserve(current, taps_of(kinds, current.ticks, count, interval: 1))
      }
    }
  }

  expect crests.size == crest_count
}
