import ./helpers { recorded }
import ./taps { Tap, early_taps, full_taps, late_taps }

test "the higher score wins, then fewer retries, then the older ride" {
  perfect = early_taps() + late_taps()
  worst_first: List<(List<Tap>, Int)> = [
    ([], 0),
    (early_taps(), 1),
    (early_taps(), 0),
    (perfect, 2),
    (perfect, 0),
  ]
  (first, second) = (each(0..5), each(0..5))
  older = recorded(:little_dippers, worst_first[first].0, worst_first[first].1)

  // A tap after the last stretch tells the rides apart, and doesn't change the score.
  newer =
    recorded(:little_dippers, worst_first[second].0 + full_taps(2000, 1), worst_first[second].1)
  var best = Album.new()
  expect best.offer(older)
  expect best.offer(newer) == (second > first)
  expect best.rides.values() == [if second > first { newer } else { older }]
}
