import ./helpers { recorded }
import ./park { Coaster }
import ./taps { perfect_taps, too_many_taps }

test "each cell says whether its two riders met, and where" {
  coaster = each(Coaster.all)
  finished = recorded(coaster, each(perfect_taps(coaster), [], too_many_taps()))
  printed = text(finished)
  lines = printed.lines()
  blue_names = lines[3].words().list()
  for red in 0..6 {
    cells = lines[4 + red].words().list()
    for blue in 0..6 {
      are_friends = cells[1][0] == blue_names[1 + blue][0]
      expected = match finished.ride.chart.slaps.first_where(
        slap => slap.pair == Pair { red, blue }
      ) {
        some(slap) => "{if are_friends { "♥" } else { "*" }}{slap.stretch + 1}"
        none => if are_friends { "♡" } else { "·" }
      }

      expect cells[2 + blue] == expected
    }
  }
}

test verdict {
  0 => "Maybe wave next time."
  1 => "A fine start."
  2 => "A fine start."
  3 => "Sore palms all round."
  4 => "Sore palms all round."
  5 => "So close!"
  6 => "A perfect ride!"
}

test "it adds up the friends, the others and the points" {
  printed = text(recorded(:little_dippers, perfect_taps(:little_dippers)))
  expect printed.contains("6 of 6 friends, and 7 others")
  expect printed.contains("670 points. A perfect ride!")
}

test "it says how many retries the ride took" {
  (retries, words) = each((0, "In one go."), (1, "With 1 retry."), (2, "With 2 retries."))
  expect text(recorded(:little_dippers, [], retries)).contains(" {words} ")
}

test "a stall is remembered" {
  expect text(recorded(:little_dippers, too_many_taps())).contains("Stalled in a valley.")
}

test "the same braking always gives the same souvenir" {
  (coaster, score, expected) = each(
    (
      Coaster.little_dippers,
      670,
      [
        "· *2 ♥2 · · ·",
        "· · *2 ♥2 · ·",
        "♥1 · · *2 *2 ·",
        "· ♥1 · *2 *2 ·",
        "· · · · ♥2 *2",
        "· · · · · ♥2",
      ],
    ),
    (
      Coaster.camelback_twins,
      700,
      [
        "· · ♥3 *3 · ·",
        "♥1 · · *3 *3 ·",
        "*1 ♥1 · · *3 ·",
        "· *1 *1 · ♥3 *3",
        "· · *1 *1 · ♥3",
        "· · · ♥1 · ·",
      ],
    ),
    (
      Coaster.midnight_gemini,
      840,
      [
        "*1 ♥1 *4 *4 · ·",
        "*3 *1 *1 ♥4 *4 ·",
        "*2 *3 *1 *1 *4 ♥4",
        "♥2 *2 *3 *1 *1 *4",
        "· *2 ♥2 *3 *1 *1",
        "· · *2 *2 ♥3 *1",
      ],
    ),
  )
  finished = recorded(coaster, perfect_taps(coaster))
  printed = text(finished)
  for red, line in printed.lines()[4..10] {
    expect line.words().list()[2..8].join(" ") == expected[red]
  }

  expect finished.ride.score() == score
}
