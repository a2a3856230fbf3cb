import ./helpers { ridden }
import ./park { Coaster }
import ./taps { full_taps, perfect_taps, too_many_taps }

fn meeting_of(current: Ride) -> Meeting {
  :meeting(found) = outlook(current) else panic("there's no meeting ahead")
  found
}

test "left alone, red comes to the first stretch early and too fast" {
  ahead = meeting_of(Ride.new(each(Coaster.all)))
  expect ahead.stretch == 0 and ahead.first_gap > 100 and ahead.last_gap > ahead.first_gap
  expect ahead.faster_by is some(difference) and difference > 1500
}

// Both are in valleys, since the brake hardly bites on a crest.
test "braking early gives up more ground than braking late" {
  early = meeting_of(ridden(:little_dippers, full_taps(215, 5), stop_tick: 340))
  late = meeting_of(ridden(:little_dippers, full_taps(310, 5), stop_tick: 340))
  expect early.first_gap < late.first_gap
}

test "the pairs that it foretells are the ones that slap" {
  coaster = each(Coaster.all)
  stop_tick = each(100, 228, 300, 400, 910, 1170, 1300, 1400)
  made = perfect_taps(coaster).filter(tap => tap.tick < stop_tick)
  so_far = ridden(coaster, made, stop_tick)
  if outlook(so_far) is :meeting(ahead) {
    later = ridden(coaster, made).chart.slaps[so_far.chart.slaps.size..]
    expect ahead.pairs == later.filter(slap => slap.stretch == ahead.stretch).map(slap => slap.pair)
  } else {
    expect outlook(so_far) is :lift
  }
}

test "it says when there's no meeting to look forward to" {
  expect outlook(ridden(:midnight_gemini, too_many_taps(), stop_tick: 250)) is :stall
  expect outlook(ridden(:little_dippers, [], stop_tick: 540)) is :lift
  expect outlook(ridden(:little_dippers, [])) is :home
}
