import random
import ./chart { Chart }
import ./course { Stretch }
import ./dashboard_tests/readout { Readout, Row, readout_of }
import ./helpers { perfect_presses, presses, ridden, too_many_presses }
import ./park { Coaster }
import ./ride { Press, squeezed }

const lift_advice = "The brake works once you leave the lift."
const all_met_advice = "All the friends have met. Other pairs still score 10."

test "it shows the next meeting, and names the friends who will slide into line" {
  shown = readout_of(ridden(:little_dippers, presses(210, 4) + [330], stop_tick: 340))
  expect shown.lines[1..] == [
    "              Stretch 1 of 3, in 3 s, if you leave the brake alone",
    "                        Flo   Eve   Bob   Abe   Dev   Cy",
    "",
    "                                 Fay   Eli   Dot   Cal   Bea   Ada",
    "           gap  ────────────AB──────────EF───────●──CD───────────  4.6 m ahead",
    "         speed  ───────────────═════════════════●═───────────────  1.4 m/s fast",
    "                       ♥ Lined up: Cal & Cy, Dot & Dev ♥",
    "        energy  ■■■■■■■■■■■■■■■■■■■■■■■■ 5.9 m to spare            56 km/h",
  ]
}

test "it tells a player who is too fast to brake, and one who is too slow not to" {
  expect readout_of(ridden(:little_dippers, [], stop_tick: 300)).advice().contains("Too fast")
  expect readout_of(ridden(:little_dippers, presses(210, 30), stop_tick: 370))
    .advice()
    .contains("Too slow")
}

test "the stall warning is on the screen just when the train will stall, after a caution" {
  var current = Ride.new(:midnight_gemini), was_cautioned = false
  while not current.red.is_stalled() {
    line = readout_of(current).line(:energy)
    expect line.contains("STALL WARNING") == helpers.stalls_if_left_alone(current)
    if line.contains("Close to a stall") { was_cautioned = true }
    helpers.tick_pressing(edit current, too_many_presses())
  }

  expect was_cautioned and readout_of(current).line(:energy).contains("STALLED")
}

test "after one burst of taps, the lit letters are those of the friends who go on to meet" {
  (coaster, first_tick, count, letters, score) = each(
    (Coaster.little_dippers, 0, 0, "", 0),
    (Coaster.little_dippers, 200, 5, "", 20),
    (Coaster.little_dippers, 195, 7, "", 80),
    (Coaster.little_dippers, 220, 3, "CD", 200),
    (Coaster.little_dippers, 180, 9, "E", 190),
    (Coaster.camelback_twins, 225, 5, "BCF", 350),
    (Coaster.midnight_gemini, 210, 2, "D", 100),
    (Coaster.midnight_gemini, 200, 6, "", 0),
  )
  var current = ridden(coaster, presses(first_tick, count), stop_tick: 300)
  expect readout_of(current).lit_letters() == letters

  while current.ticks < 540 { current.tick() }
  expect current.score() == score
}

test "after one burst of taps, it reads the speed at which friends pass each other" {
  (coaster, first_tick, count, reading, is_close) = each(
    (Coaster.little_dippers, 0, 0, "3.2 m/s fast", false),
    (Coaster.little_dippers, 200, 5, "1.5 m/s fast", false),
    (Coaster.little_dippers, 195, 7, "0.8 m/s fast", true),
    (Coaster.little_dippers, 220, 3, "0.6 m/s fast", true),
    (Coaster.little_dippers, 180, 9, "0.8 m/s fast", true),
    (Coaster.camelback_twins, 225, 5, "0.0 m/s fast", true),
    (Coaster.midnight_gemini, 210, 2, "1.4 m/s fast", true),
    (Coaster.midnight_gemini, 200, 6, "1.7 m/s fast", false),
  )
  shown = readout_of(ridden(coaster, presses(first_tick, count), stop_tick: 300))
  expect shown.line(:speed).ends_with("  {reading}")
  expect shown.is_needle_on_double_line() == is_close
}

test "after one burst of taps, the advice names who's lined up, or else goes by the speed" {
  (coaster, first_tick, count, words) = each(
    (Coaster.little_dippers, 0, 0, "Too fast"),
    (Coaster.little_dippers, 200, 5, "Too fast"),
    (Coaster.little_dippers, 195, 7, "The speeds match"),
    (Coaster.little_dippers, 220, 3, "Lined up: Cal & Cy, Dot & Dev ♥"),
    (Coaster.little_dippers, 180, 9, "Lined up: Eli & Eve ♥"),
    (Coaster.midnight_gemini, 210, 2, "Lined up: Dot & Dev ♥"),
    (Coaster.midnight_gemini, 200, 6, "Too fast"),
  )
  shown = readout_of(ridden(coaster, presses(first_tick, count), stop_tick: 300))
  expect shown.advice().contains(words)
}

test "after one burst of taps, only the riders who go on to slap hands are joined" {
  (first_tick, count, marks) =
    each((195, 7, "×     ×     ×     │     │     │"), (180, 9, "×     ♥     │     │     │     │"))
  shown = readout_of(ridden(:little_dippers, presses(first_tick, count), stop_tick: 300))
  expect [Row.blue_cars, :hands, :red_cars].map(row => copy shown.line(row).trim())
    == ["Flo   Eve   Bob   Abe   Dev   Cy", marks, "Fay   Eli   Dot   Cal   Bea   Ada"]
}

// A burst of taps near one of a perfect ride's, where friends only just meet or only just miss.
data Attempt {
  coaster: Coaster,
  near_press: u8,
  shift: Shift,
  taps: Taps,
  has_ridden_well_so_far: Bool,
}

type Shift = Int where -30 <= it <= 30
type Taps = Int where 0 <= it <= 10

// The dashboard at one tick, and what really happens afterward with the brake left alone.
type Look {
  shown: Readout,
  now: Ride,
  // The position of the stretch that the heading names.
  stretch: Int,
  // The ride at each later tick, until red is past that stretch.
  later: [Ride],
}

fn Attempt.for_each_look(self, check: fn(Look)) {
  perfect = perfect_presses(@coaster)
  start = perfect[Int(@near_press) % perfect.size] + @shift
  earlier = perfect.filter(tick => @has_ridden_well_so_far and tick < start)
  look_ahead(ridden(@coaster, earlier + presses(start, @taps), stop_tick: start + 5 * @taps), check)
}

// Looks at the dashboard from now until red is past the next stretch: once a second on the way, and
// at every tick once its front is nearly there.
fn look_ahead(take current: Ride, check: fn(Look)) {
  stretch = current.course.stretches.find_where(next => current.red.tie - 75 < next.end) else return
  Stretch { start: first_tie, end } = current.course.stretches[stretch]

  var states = List<Ride>()
  while not current.is_over() and current.red.tie - 75 < end {
    states.push(current)
    current.tick()
  }

  states.push(current)
  for index, now in states[..states.size - 1] {
    if index % 25 != 0 and now.red.tie < first_tie - 100 { continue }
    shown = readout_of(now)
    later = states[index + 1..]

    // The gauges may be missing only if a lift or a stall comes first, and then nobody misses out.
    is_lift_first = not now.red.is_on_lift() and later.any(state => state.red.is_on_lift())
    has_gauges = not is_lift_first and not current.red.is_stalled()
    expect shown.line(:heading).contains("Stretch {stretch + 1} of") == has_gauges
    if has_gauges {
      check(Look { shown, now, stretch, later })
    } else if not is_lift_first {
      expect current.chart.slaps == now.chart.slaps
    }
  }
}

fn Look.final_chart(self) -> Chart { @later[@later.size - 1].chart }

// The friends who haven't met yet, from the front of the red train.
fn Look.unmet_friends(self) -> List<Pair> {
  friends = @now.coaster.seating().friends
  pairs = List.filled_by(seat_count, blue => Pair { red: friends[blue], blue })
  pairs.filter(pair => not @now.chart.has(pair)).sorted_by(pair => pair.red)
}

fn expect_honest_letters(look: Look) {
  chart = look.final_chart()
  var letters = ""
  for pair in look.unmet_friends() {
    will_meet = chart.slap_of(pair)?.stretch == look.stretch
    if will_meet { letters.add(red_name(pair.red)[..1]) }
    expect look.shown.line(:gap).contains(red_name(pair.red)[..1])
    expect look.shown.advice().contains(red_name(pair.red)) == will_meet
  }

  expect look.shown.lit_letters() == letters
  expect letters.is_empty() or look.shown.is_needle_on_double_line()
}

test "letters are lit, and named as lined up, just for the friends who go on to meet" (
  attempt: Attempt,
) {
  set_time_limit(120s)
  attempt.for_each_look(expect_honest_letters)
}

// The difference in speed that the gauge should read, worked out with none of the forecast's code.
fn Look.faster_by(self) -> Int? {
  Stretch { start, end } = @now.course.stretches[@stretch]
  unmet = @unmet_friends()
  var differences = List<Int>()
  for state in @later {
    are_friends_alongside = unmet.any(pair => {
      red = state.red.tie + 75 - 30 * pair.red
      blue = state.blue.tie + 75 - 30 * pair.blue
      (red - blue).abs() <= 6 and start <= red < end and start <= blue < end
    })

    if are_friends_alongside {
      differences.push(state.red.velocity() - state.blue.velocity())
    }
  }

  if not differences.is_empty() { return differences.min_by(difference => difference.abs()) }

  // Otherwise it's the difference when the trains are first on the stretch together.
  together = try ([@now] + @later).first_where(state => {
    start <= state.red.tie < end and start <= state.blue.tie < end
  })

  together.red.velocity() - together.blue.velocity()
}

fn expect_honest_needle(look: Look) {
  gauge = look.shown.line(:speed)
  faster_by = look.faster_by()
  if faster_by is some(difference) {
    side = if difference < 0 { "slow" } else { "fast" }
    expect gauge.ends_with("  {(F64(difference.abs()) / 1000.0).to_fixed(1)} m/s {side}")
  } else {
    expect gauge.ends_with("─") and not gauge.contains("●")
  }

  is_close = faster_by is some(close) and close.abs() <= 1500
  expect look.shown.is_needle_on_double_line() == is_close

  // It never denies a high five.
  expect is_close or not look.unmet_friends().any(pair => look.final_chart().has(pair))
}

test "the speed gauge goes by the closest speeds at which new friends pass" (attempt: Attempt) {
  set_time_limit(120s)
  attempt.for_each_look(expect_honest_needle)
}

// How long it really is until red's front seat gets to the stretch.
fn Look.ticks_to_stretch(self) -> Int {
  start = @now.course.stretches[@stretch].start
  if @now.red.tie + 75 >= start { 0 } else { 1 + @later.count(at => at.red.tie + 75 < start) }
}

fn expect_honest_countdown(look: Look) {
  name = "Stretch {look.stretch + 1} of {look.now.course.stretches.size}"
  seconds = look.ticks_to_stretch().ceil_div(25)
  if seconds == 0 {
    expect look.shown.line(:heading).trim() == "{name}, right now"
  } else {
    expect look.shown.line(:heading).trim()
      == "{name}, in {seconds} s, if you leave the brake alone"
    expect look.now.chart.slaps.all(slap => slap.stretch != look.stretch)
  }
}

// The whole line of advice, from who goes on to slap hands and at what speeds.
fn expect_honest_advice(look: Look) {
  seating = look.now.coaster.seating()
  new_slaps = look.final_chart().slaps[look.now.chart.slaps.size..].map(slap => slap.pair)
  friends = new_slaps.filter(pair => seating.are_friends(pair))
  is_on_stretch = look.ticks_to_stretch() == 0
  expected: Text = match look.faster_by() {
    _ if look.now.red.is_on_lift() => lift_advice
    _ if not friends.is_empty() =>
      "♥ Lined up: {friends.map(pair => seating.names(pair)).join(", ")} ♥"
    some(_) if look.unmet_friends().is_empty() => all_met_advice
    some(difference) if difference > 1500 =>
      "Too fast for friends. Brake early to drop back, or late to keep your place."
    some(difference) if difference < -1500 => "Too slow for friends. Keep off the brake."
    some(_) => "The speeds match, but no new friends line up."
    none if is_on_stretch and new_slaps.is_empty() => "That's it for this stretch."
    none if is_on_stretch => "No new friends, but more hands to slap."
    none if look.shown.line(:gap).ends_with("ahead") => "Far ahead. Brake!"
    none => "Far behind. Keep off the brake."
  }

  expect look.shown.advice() == expected
}

test "the advice rules out only the slaps that don't happen" (attempt: Attempt) {
  set_time_limit(120s)
  attempt.for_each_look(expect_honest_advice)
}

// From the top of the last lift on Little Dippers, to the stretch after it.
type LastHillsTick = Int where 1542 <= it <= 1900
type ManyTaps = Int where 0 <= it <= 25

test "the advice is honest after any braking that follows the sixth pair" (
  first_tick: LastHillsTick,
  taps: ManyTaps,
) {
  set_time_limit(120s)
  press_ticks = perfect_presses(:little_dippers) + presses(first_tick, taps)
  look_ahead(ridden(:little_dippers, press_ticks, first_tick + 5 * taps), expect_honest_advice)
}

// The column of the middle of a rider's car in the view from above, if it's on the screen.
fn car_column(line: Str, name: Str) -> Int? {
  (before, rest) = line.cut_text(name)
  if rest is none { none } else { before.char_count() + 1 }
}

fn expect_honest_hearts(look: Look) {
  seating = look.now.coaster.seating()
  chart = look.final_chart()
  marks = look.shown.line(:hands).pad_end(80).char_list()
  var expected = List.filled(80, ' ')
  for blue in 0..seat_count {
    column = car_column(look.shown.line(:blue_cars), seating.blue_name(blue))
      else panic("blue is always shown")
    for red in 0..seat_count {
      pair = Pair { red, blue }
      offset = (car_column(look.shown.line(:red_cars), red_name(red)) else continue) - column

      // Cars that are drawn a column apart may be in reach or just out of it.
      is_level = offset == 0 or (offset.abs() == 1 and marks[column] != ' ')
      if not is_level { continue }
      joined: Char = if seating.are_friends(pair) { '♥' } else { '│' }
      expected[column] = if chart.has(pair) { joined } else { '×' }
    }
  }

  expect marks == expected
}

test "from above, level riders are joined if they have slapped hands or will, and crossed if not" (
  attempt: Attempt,
) {
  set_time_limit(120s)
  attempt.for_each_look(expect_honest_hearts)
}

fn expect_hearts_on_cars_of_friends_who_met(look: Look) {
  seating = look.now.coaster.seating()
  for blue, red in seating.friends {
    has_met = look.now.chart.has(Pair { red, blue })
    expect look.shown.line(:blue_cars).contains("♥{seating.blue_name(blue)}") == has_met

    // The edge of the screen can cut off a red car's heart.
    if car_column(look.shown.line(:red_cars), red_name(red)) is some(column) and column >= 2 {
      expect look.shown.line(:red_cars).contains("♥{red_name(red)}") == has_met
    }
  }
}

// The band runs from the gap as the trains come to the stretch to the gap as the first one leaves.
fn expect_honest_gap(look: Look) {
  Stretch { start, end } = look.now.course.stretches[look.stretch]
  ties = [(look.now.red.tie, look.now.blue.tie)] + look.later.map(at => (at.red.tie, at.blue.tie))
  arriving = ties.find_where(((red, blue)) => min(red, blue) >= start or red >= end)
    else panic("red gets past the stretch")
  (first_red, first_blue) = ties[arriving]
  (last_red, last_blue) = ties[arriving..].first_where(((red, blue)) => max(red, blue) >= end)
    else panic("red gets past the stretch")

  tenths = (first_red - first_blue).abs()
  side = if first_red < first_blue { "behind" } else { "ahead" }
  expect look.shown.line(:gap).ends_with(" {tenths / 10}.{tenths % 10} m {side}")

  // A column is half a meter, and the needle stays on the gauge.
  first = 40 + (first_red - first_blue + 2).floor_div(5)
  last = 40 + (last_red - last_blue + 2).floor_div(5)
  cells = look.shown.runs(:gap).flat_map(run => run.text.char_list().map(char => (char, run.style)))
  needle = if first < 16 { '<' } else if first > 64 { '>' } else { '●' }
  for column in 16..=64 {
    (char, style) = cells[column]
    is_needle = column == first.clamp(16, 64)
    is_letter = char is 'A'..='F'
    expect style.underline == (is_needle and is_letter)
    if not is_letter {
      expect char == if is_needle { needle } else { '─' }
    }

    if char == '─' {
      expect style.reverse == (min(first, last) <= column <= max(first, last))
    }
  }

  if look.shown.advice().contains("Far ") {
    expect look.shown.advice().contains("Far ahead") == (first_red > first_blue)
  }
}

test "the gap's needle always shows in its column, as itself or as a line under a letter" (
  attempt: Attempt,
) {
  set_time_limit(120s)
  attempt.for_each_look(expect_honest_gap)
}

// Bursts of taps anywhere in a ride, stopped at any tick, even in the middle of a press.
fn any_ride(coaster: Coaster, seed: u64) -> Ride {
  var rng = random.new(seed)
  stop_tick = rng.below(2400)
  var press_ticks = perfect_presses(coaster).filter(_ => rng.below(4) > 0)
  if rng.below(2) == 0 { press_ticks.clear() }
  for _ in 0..rng.below(5) {
    press_ticks += presses(stop_tick - rng.below(400), rng.below(16))
  }

  var current = ridden(coaster, press_ticks, stop_tick)
  if rng.below(2) == 0 { current.squeeze_brake(Press.all[rng.below(2)]) }
  current
}

test "the gauges are honest after any braking" (coaster: Coaster, seed: u64) {
  set_time_limit(120s)
  look_ahead(any_ride(coaster, seed), look => {
    expect_honest_letters(look)
    expect_honest_needle(look)
    expect_honest_countdown(look)
    expect_honest_advice(look)
    expect_honest_hearts(look)
    expect_hearts_on_cars_of_friends_who_met(look)
    expect_honest_gap(look)
  })
}

type HoldTick = Int where 150 <= it <= 1900

test "the readings show whole after the hardest braking that doesn't stall" (
  coaster: Coaster,
  first_tick: HoldTick,
) {
  set_time_limit(120s)
  var current = ridden(coaster, [], stop_tick: first_tick)
  while not current.is_over() and not warning.is_on(squeezed(current, :light)) {
    current.squeeze_brake(:light)
    current.tick()
  }

  look_ahead(current, look => {
    expect_honest_gap(look)
    expect_honest_needle(look)
    expect_honest_advice(look)
    expect look.shown.line(:energy).ends_with(" km/h")
  })
}

test "the warning, the energy to spare and the advice agree with the hills ahead" (
  coaster: Coaster,
  seed: u64,
) {
  var current = any_ride(coaster, seed)
  if current.red.motion is not :coasting { return }
  shown = readout_of(current)

  if helpers.stalls_if_left_alone(current) {
    expect shown.line(:energy).trim() == "STALL WARNING: too little energy for the hills ahead"
  } else {
    gauge = if helpers.crests_passed(current).map(crest => crest.energy).min() is some(least) {
      bar = "■".repeat(min(least.ceil_div(250), 32))
      caution = if least < 1000 { ". Close to a stall!" } else { "" }
      "{bar} {(F64(least) / 1000.0).to_fixed(1)} m to spare{caution}"
    } else {
      "No more hills to climb."
    }

    expect shown.line(:energy).starts_with("        energy  {gauge}  ")
  }

  while current.red.motion is :coasting { current.tick() }
  expect shown.line(:energy).contains("STALL WARNING") == current.red.is_stalled()
  says_all_is_well = shown.line(:lone_advice).contains("Keep your speed")
    or shown.line(:lone_advice).contains("Coast home")
  expect not (says_all_is_well and current.red.is_stalled())
}

test "it says when braking after the last stretch before a lift was too much" {
  shown = readout_of(ridden(:midnight_gemini, presses(480, 20), stop_tick: 590))
  expect shown.line(:lone_advice).contains("That was too much brake.")
    and shown.line(:energy).contains("STALL WARNING")
}

test "the warning comes on with the tap that's one too many" {
  (coaster, first_tick, safe_taps) = each(
    (Coaster.little_dippers, 195, 41),
    (Coaster.little_dippers, 1900, 26),
    (Coaster.midnight_gemini, 480, 11),
  )
  var current = ridden(coaster, presses(first_tick, safe_taps), first_tick + 5 * safe_taps)
  expect readout_of(current).line(:energy).contains("Close to a stall")

  current.squeeze_brake(:full)
  while not current.red.is_stalled() {
    shown = readout_of(current)
    expect shown.line(:energy).contains("STALL WARNING")
    expect shown.line(:lone_advice)
      .contains(if first_tick == 195 { "You won't make it" } else { "too much brake" })
    current.tick()
  }
}

test "to spare holds steady from the lift to the tightest crest" {
  var current = ridden(:midnight_gemini, [], stop_tick: 150)
  while current.ticks <= 550 {
    expect readout_of(current).reserve() == "4.9 m to spare"
    current.tick()
  }
}

test "to spare counts only the crests before the next lift" {
  (coaster, taps, stop_tick, reading) = each(
    (Coaster.midnight_gemini, 0, 625, "No more hills to climb."),
    (Coaster.little_dippers, 0, 410, "10.0 m to spare"),
    (Coaster.little_dippers, 0, 600, "No more hills to climb."),
    (Coaster.little_dippers, 0, 850, "4.7 m to spare"),
    (Coaster.midnight_gemini, 12, 700, "0.0 m to spare. Close to a stall!"),
    (Coaster.midnight_gemini, 12, 810, "No more hills to climb."),
  )
  expect readout_of(ridden(coaster, presses(215, taps), stop_tick)).reserve() == reading
}

test "with no hills left, the row has no bar, and still has the speed or the brake" {
  var current = ridden(:little_dippers, [], stop_tick: 600)
  row = "        energy  No more hills to climb.                            "
  expect readout_of(current).line(:energy) == row + "56 km/h"

  current.squeeze_brake(:full)
  expect readout_of(current).line(:energy) == row + "BRAKING"
}

test "a ride that only just clears its last hill is never warned of a stall" {
  var current = Ride.new(:midnight_gemini)
  while not current.is_over() {
    expect not readout_of(current).line(:energy).contains("STALL")
    helpers.tick_pressing(edit current, presses(215, 12))
  }
}

test "the advice waits for the last slap before it says that's it" {
  taps = presses(210, 7)
  expect readout_of(ridden(:midnight_gemini, taps, stop_tick: 530)).advice()
    == "No new friends, but more hands to slap."

  done = ridden(:midnight_gemini, taps, stop_tick: 540)
  expect readout_of(done).advice() == "That's it for this stretch." and done.score() == 140

  last = ridden(:midnight_gemini, taps).chart.slaps.last_where(slap => slap.stretch == 0)
    else panic("nobody met")
  expect last.tick == 538 and done.coaster.seating().names(last.pair) == "Eli & Cy"
}

// The score for the first stretch alone.
fn first_score(take current: Ride) -> Int {
  while current.red.tie - 75 < current.course.stretches[0].end { current.tick() }
  current.score()
}

test "a speed that's wrong for friends doesn't rule out other riders" {
  fast = ridden(:midnight_gemini, presses(230, 9), stop_tick: 300)
  expect readout_of(fast).advice()
    == "Too fast for friends. Brake early to drop back, or late to keep your place."
  expect first_score(fast) == 60

  slow = ridden(:camelback_twins, presses(190, 12), stop_tick: 300)
  expect readout_of(slow).advice() == "Too slow for friends. Keep off the brake."
  expect first_score(slow) == 20
}

test "a letter in the needle's column is underlined, whether it's lit or not" {
  (coaster, first_tick, taps, reading, letter, lit) = each(
    (Coaster.little_dippers, 180, 9, "0.0 m ahead", "E", "E"),
    (Coaster.little_dippers, 195, 7, "0.6 m ahead", "F", ""),
    (Coaster.camelback_twins, 190, 12, "7.9 m behind", "", ""),
  )
  shown = readout_of(ridden(coaster, presses(first_tick, taps), stop_tick: 300))
  gauge = shown.line(:gap)
  expect gauge.ends_with("  {reading}") and gauge.contains("●") == letter.is_empty()
  expect shown.lit_letters() == lit
  expect shown.underlined() == letter
}

test "the advice says when the brake works on every lift, and not in the station" {
  set_time_limit(120s)
  expect readout_of(ridden(:little_dippers, [], stop_tick: 60)).advice() == lift_advice

  var current = Ride.new(each(Coaster.all))
  station = current.red.track.ties.size - 150
  while not current.is_over() {
    motion = current.red.motion
    current.tick()
    if current.red.motion == motion and current.ticks % 25 != 0 { continue }
    expect readout_of(current).lines.any(line => line.contains(lift_advice))
      == (current.red.motion is not :coasting and current.red.tie < station)
  }
}

test "the countdown ends as red gets to the stretch, even if blue is far behind" {
  (tick, when, advice_text) = each(
    (600, "in 2 s", "Far ahead. Brake!"),
    (641, "in 1 s", "Far ahead. Brake!"),
    (642, "right now", "That's it for this stretch."),
    (685, "right now", "That's it for this stretch."),
  )
  shown = readout_of(ridden(:camelback_twins, [], stop_tick: tick))
  expect shown.line(:heading).trim().starts_with("Stretch 2 of 4, {when}")
  expect shown.advice() == advice_text and shown.line(:gap).ends_with("  52.9 m ahead")
}

test "the countdown ends before the first high five" {
  (tick, when) = each((300, "in 4 s"), (393, "in 1 s"), (394, "right now"), (407, "right now"))
  current = ridden(:little_dippers, helpers.early_taps(), stop_tick: tick)
  shown = readout_of(current)
  expect shown.line(:heading).trim().starts_with("Stretch 1 of 3, {when}")
  expect shown.line(:gap).ends_with("  7.5 m ahead")
  if tick == 407 { expect current.chart.slaps.first()?.tick == 407 }
}

test "obeying the advice to brake from 54 s on Midnight Gemini still gets home" {
  var current = ridden(:midnight_gemini, [], stop_tick: 1350), taps = 0
  while readout_of(current).advice() == "Far ahead. Brake!" {
    if current.ticks % 5 == 0 {
      current.squeeze_brake(:full)
      taps += 1
    }

    expect not warning.is_on(current)
    current.tick()
  }

  expect (taps, current.ticks) == (9, 1393)
  expect readout_of(current).line(:heading).trim() == "Stretch 3 of 5, right now"
  expect readout_of(current).advice() == "That's it for this stretch."
  expect readout_of(current).reserve() == "2.8 m to spare"
  while not current.is_over() {
    expect not warning.is_on(current)
    current.tick()
  }

  expect current.red.is_home()
}

test "the advice stops going on about friends once they have all met" {
  perfect = perfect_presses(:little_dippers)
  expect readout_of(ridden(:little_dippers, perfect, stop_tick: 1500)).advice() == lift_advice

  shown = readout_of(ridden(:little_dippers, perfect, stop_tick: 1625))
  expect shown.advice() == all_met_advice
  expect shown.line(:gap).ends_with("  6.7 m ahead")
    and shown.line(:speed).ends_with("  3.3 m/s fast")

  expect readout_of(ridden(:little_dippers, helpers.early_taps(), stop_tick: 1625))
    .advice()
    .starts_with("Too fast for friends.")
}

test "a gap of over 100 m behind shows whole" {
  held = List.filled_by(81, tick => 180 + tick)
  expect readout_of(ridden(:little_dippers, held, stop_tick: 300))
    .line(:gap)
    .ends_with(" 117.3 m behind")
}

test "the route shows the lifts, the stretches and the red train" {
  expect readout_of(ridden(:little_dippers, [], stop_tick: 300)).line(:route)
    == "////─────●─────════──────///────────────═══────────///──────────────═══────────/"
}

test "the chain has you on the way up a lift, and while you wait at its top" {
  (tick, speed) = each((50, "25 km/h"), (800, "0 km/h"))
  current = ridden(:little_dippers, [], stop_tick: tick)
  expect readout_of(current).reserve() == "The chain has you."
  expect readout_of(current).line(:energy).ends_with("  {speed}")
}

test "with no stretch ahead, the advice says whether a lift or the station comes next" {
  (tick, advice_text) = each(
    (600, "No more stretches before the lift. Keep your speed."),
    (2050, "That was the last stretch. Coast home."),
  )
  expect readout_of(ridden(:little_dippers, [], stop_tick: tick)).line(:red_cars).trim()
    == advice_text
}

test "the stall warning blinks between a block of red and red letters" {
  var current = ridden(:little_dippers, presses(195, 42), stop_tick: 425)
  while current.ticks < 450 {
    run = readout_of(current).runs(:energy).first_where(run => run.text.contains("STALL WARNING"))
      else panic("there's no warning")
    expect run.style.color == palette.red and run.style.background == palette.night
    expect run.style.reverse == (current.ticks <= 440)
    current.tick()
  }
}

test "after a stall, the advice says that the crew is coming" {
  shown = readout_of(ridden(:little_dippers, presses(195, 42), stop_tick: 750))
  expect shown.line(:energy).trim() == "STALLED"
  expect shown.line(:lone_advice).trim() == "Back and forth. The crew is on its way."
}

test "with no braking, red is on course to be far ahead" {
  shown = readout_of(ridden(:little_dippers, [], stop_tick: 300))
  expect shown.line(:gap).ends_with("  14.5 m ahead")
}
