// The chart that a ride ends with: a row for each red rider, and a column for each blue one.
import extra/tui { Color, Run }
import ./palette
import ./recording { Recording }
import ./ride { Ride }
import ./riders { Pair, red_name, seat_count }

// The columns inside the frame.
const width = 52
const cell_width = 7

type Mark = friends_met(stretch: Size) | strangers_met(stretch: Size) | friends_missed | blank

fn mark_for(ride: Ride, pair: Pair) -> Mark {
  // **A true souvenir.** A pair is marked as having met just when it's on the ride's chart.
  claim (result is :friends_met(_) | :strangers_met(_)) == ride.chart.has(pair)

  // It's marked as friends just when the seating says so, and with the stretch of its own slap.
  claim (result is :friends_met(_) | :friends_missed)
    == (ride.coaster.seating().friends[pair.blue] == pair.red)
  claim if result is :friends_met(stretch) | :strangers_met(stretch) {
    every slap in ride.chart.slaps {
      if slap.pair == pair { slap.stretch == stretch }
    }
  }

  are_friends = ride.coaster.seating().are_friends(pair)
  match ride.chart.slap_of(pair) {
    some(slap) if are_friends => :friends_met(slap.stretch)
    some(slap) => :strangers_met(slap.stretch)
    none if are_friends => :friends_missed
    none => :blank
  }
}

table verdict(friends_met: Size) -> Str {
  0     => "Maybe wave next time."
  1..=2 => "A fine start."
  3..=4 => "Sore palms all round."
  5     => "So close!"
  else  => "A perfect ride!"
}

pub fn retries_text(retries: Size) -> Text {
  if retries == 0 { "In one go." } else { "With {retries.with_noun("retry", "retries")}." }
}

// Returns the rows of the souvenir, which are all as wide as each other.
pub fn rows(recording: Recording) -> List<List<Run>> {
  ride = recording.ride
  seating = ride.coaster.seating()
  var names: List<Run> = [run(" ".repeat(cell_width), palette.ink)]
  for blue in 0..seat_count { names.push(cell(seating.blue_name(blue), palette.blue)) }

  var inside: List<List<Run>> = [
    [run("A SOUVENIR OF {ride.coaster.title.upper_ascii()}", palette.gold)],
    [],
    names,
  ]
  for red in 0..seat_count {
    marks = List.filled_by(seat_count, blue => mark_cell(mark_for(ride, Pair { red, blue })))
    inside.push([cell(red_name(red), palette.red)] + marks)
  }

  met = ride.friends_met()
  others = ride.chart.slaps.size - met
  ending: Str = if ride.red.is_stalled() { "Stalled in a valley." } else { verdict(met) }
  inside += [
    [],
    [run("♥ friends   * others   ♡ friends who missed", palette.faint)],
    [run("The number is the stretch where they met.", palette.faint)],
    [],
    [run("{met} of {seat_count} friends, and {others.with_noun("other", "others")}", palette.ink)],
    [run("{ride.score()} points. {ending}", palette.gold)],
    [run(retries_text(recording.retries), palette.ink)],
  ]

  framed(inside)
}

fn mark_cell(mark: Mark) -> Run {
  match mark {
    :friends_met(stretch) => cell("♥{stretch + 1}", palette.pink)
    :strangers_met(stretch) => cell("*{stretch + 1}", palette.gold)
    :friends_missed => cell("♡", palette.faint)
    :blank => cell("·", palette.faint)
  }
}

fn run(text: Str, color: Color) -> Run { Run { text, style: palette.on_night(color) } }

fn cell(text: Str, color: Color) -> Run { run("  {text}".pad_end(cell_width), color) }

// Centers each row inside a border.
fn framed(inside: [List<Run>]) -> List<List<Run>> {
  var result: List<List<Run>> = [[run("╔{"═".repeat(width)}╗", palette.gold)]]
  for runs in inside {
    spare = width - runs.sum(each_run => each_run.text.char_count())
    left = run("║" + " ".repeat(spare / 2), palette.gold)
    right = run(" ".repeat(spare - spare / 2) + "║", palette.gold)
    result.push([left] + runs + [right])
  }

  result + [[run("╚{"═".repeat(width)}╝", palette.gold)]]
}

// The souvenir with no colors.
pub fn text(recording: Recording) -> Text {
  rows(recording).map(runs => runs.map(each_run => each_run.text).join("")).join("\n")
}
