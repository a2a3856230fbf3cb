import ./helpers { presses, ridden, too_many_presses }
import ./park { Coaster }

fn frame_for(current: Ride) -> Frame {
  var frame = Frame.new((80, height))
  draw(edit frame, current)
  frame
}

fn lines_of(frame: Frame) -> List<Text> { frame.text().lines().map(line => copy line.trim_end()) }

fn lines_for(current: Ride) -> List<Text> { lines_of(frame_for(current)) }

test "it shows the next meeting, and names the friends who will slide into line" {
  lines = lines_for(ridden(:little_dippers, presses(210, 4) + [330], stop_tick: 340))
  expect lines[1..] == [
    "              Stretch 1 of 3, in 4 s, if you leave the brake alone",
    "                        Flo   Eve   Bob   Abe   Dev   Cy",
    "",
    "                                 Fay   Eli   Dot   Cal   Bea   Ada",
    "           gap  ────────────AB──────────EF───────●──CD───────────  4.6 m ahead",
    "         speed  ───────────────═════════════════●═───────────────  1.3 m/s fast",
    "                       ♥ Lined up: Cal & Cy, Dot & Dev ♥",
    "        energy  ■■■■■■■■■■■■■■■■■■■■■■■■ 5.9 m to spare            56 km/h",
  ]
}

test "it tells a player who is too fast to brake, and one who is too slow not to" {
  expect lines_for(ridden(:little_dippers, [], stop_tick: 300))[7].contains("Too fast")
  expect lines_for(ridden(:little_dippers, presses(210, 30), stop_tick: 370))[7]
    .contains("Too slow")
}

test "the stall warning is on the screen just when the train has one, after a caution" {
  var current = Ride.new(:midnight_gemini), was_cautioned = false
  while not current.red.is_stalled() {
    line = lines_for(current)[8]
    expect line.contains("STALL WARNING") == current.red.has_stall_warning()
    if line.contains("Close to a stall") { was_cautioned = true }
    helpers.tick_pressing(edit current, too_many_presses())
  }

  expect was_cautioned and lines_for(current)[8].contains("STALLED")
}

// A coaster, the tick of the first tap and the number of taps.
const reported_rides: List<(Coaster, Int, Int)> = [
  (:little_dippers, 200, 5),
  (:little_dippers, 195, 7),
  (:midnight_gemini, 210, 2),
  (:little_dippers, 220, 3),
  (:little_dippers, 180, 9),
  (:camelback_twins, 225, 5),
  (:midnight_gemini, 200, 6),
  (:little_dippers, 0, 0),
]

// One of the rides in which a player checked the gauges, counting from 1, at 12 s.
fn reported_ride(number: Int) -> Ride {
  (coaster, first_tick, count) = reported_rides[number - 1]
  ridden(coaster, presses(first_tick, count), stop_tick: 300)
}

// The initials on the gauge of the gap that look lit, by reverse video or by their color.
fn lit_letters(frame: Frame) -> Text {
  var letters = List<Char>()
  for run in frame.runs()[5] {
    for char in run.text.chars {
      if char is not 'A'..='F' { continue }
      if run.style.reverse or run.style.color != palette.pink { letters.push(char) }
    }
  }

  letters.sorted().map(letter => "{letter}").join("")
}

test "the reported rides light the letters of the friends who go on to meet" {
  (number, letters, score) = each(
    (1, "", 20),
    (2, "", 80),
    (3, "D", 100),
    (4, "CD", 200),
    (5, "E", 190),
    (6, "BCF", 350),
    (7, "", 0),
    (8, "", 0),
  )
  var current = reported_ride(number)
  frame = frame_for(current)
  while current.ticks < 540 { current.tick() }
  expect current.score() == score
  expect lit_letters(frame) == letters
}
