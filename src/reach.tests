const stretches = [Stretch { start: 1000, end: 1400 }, Stretch { start: 3000, end: 3400 }]

// The (red, blue) seats that slap when the trains are at these ties, and red is this much faster.
fn slaps_at(red_tie: Size, blue_tie: Size, faster_by: Int = 0) -> List<(Int, Int)> {
  var chart = Chart.new()
  red = Passing { tie: red_tie, velocity: 9000 + faster_by }
  record_slaps(edit chart, stretches, red, Passing { tie: blue_tie, velocity: 9000 }, 0)
  chart.slaps.map(slap => (slap.pair.red, slap.pair.blue))
}

test "level trains slap all along their length" {
  expect slaps_at(1200, 1200) == [(0, 0), (1, 1), (2, 2), (3, 3), (4, 4), (5, 5)]
}

test "a train that's ahead meets the other's front with its back" {
  expect slaps_at(3260, 3140) == [(4, 0), (5, 1)]
  expect slaps_at(3140, 3260) == [(0, 4), (1, 5)]
}

test "an arm reaches 0.6 m, either way" {
  expect slaps_at(each(1194, 1206), 1200).size == 6
  expect slaps_at(each(1193, 1207), 1200).is_empty()
}

test "speeds have to be within 1.5 m/s, either way" {
  expect slaps_at(1200, 1200, faster_by: each(-1500, 1500)).size == 6
  expect slaps_at(1200, 1200, faster_by: each(-1501, 1501)).is_empty()
}

test "a train that's rolling backward doesn't match one that's going forward as fast" {
  expect slaps_at(1200, 1200, faster_by: -18_000).is_empty()
}

test "both seats have to be on the stretch" {
  expect slaps_at(2000, 2000).is_empty()
  expect slaps_at(925, 925) == [(0, 0)]
  expect slaps_at(925, 924).is_empty()
  expect slaps_at(1474, 1474) == [(5, 5)]
  expect slaps_at(1475, 1474).is_empty()
}
