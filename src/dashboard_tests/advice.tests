// **Honest advice.** What it says when a stall is coming is tested with the warning, in
// energy.tests.
import ../course { Stretch }
import ../helpers { ridden }
import ../park { Coaster }
import ../ride { Ride }
import ../taps { early_taps, full_taps, perfect_taps }
import ../warning
import ./looks { Attempt, Look, look_ahead }
import ./readout { readout_of }

const lift_advice = "The brake works once you leave the lift."
const all_met_advice = "All the friends have met. Other pairs still score 10."

// The score for the first stretch alone.
fn first_score(take current: Ride) -> Int {
  while current.red.tie - 75 < current.course.stretches[0].end { current.tick() }
  current.score()
}

// The whole line of advice, from who goes on to slap hands and at what speeds.
pub fn expect_honest_advice(look: Look) {
  seating = look.now.coaster.seating()
  new_slaps = look.final_chart().slaps[look.now.chart.slaps.size..].map(slap => slap.pair)
  friends = new_slaps.filter(pair => seating.are_friends(pair))
  is_on_stretch = look.ticks_to_stretch() == 0
  expected: Text = match look.faster_by() {
    _ if look.now.red.is_on_lift() => lift_advice
    _ if not friends.is_empty() =>
      "♥ Lined up: {friends.map(pair => seating.names(pair)).join(", ")} ♥"
    some(_) if look.unmet_friends().is_empty() => all_met_advice
    some(difference) if difference > 1500 =>
      "Too fast for friends. Brake early to drop back, or late to keep your place."
    some(difference) if difference < -1500 => "Too slow for friends. Keep off the brake."
    some(_) => "The speeds match, but no new friends line up."
    none if is_on_stretch and new_slaps.is_empty() => "That's it for this stretch."
    none if is_on_stretch => "No new friends, but more hands to slap."
    none if look.shown.line(:gap).ends_with("ahead") => "Far ahead. Brake!"
    none => "Far behind. Keep off the brake."
  }

  expect look.shown.advice() == expected
}

test "the advice rules out only the slaps that don't happen" (attempt: Attempt) {
  set_time_limit(120s)
  attempt.for_each_look(expect_honest_advice)
}

// From the top of the last lift on Little Dippers, to the stretch after it.
type LastHillsTick = Int where 1542 <= it <= 1900
type ManyTaps = Int where 0 <= it <= 25

test "the advice is honest after any braking that follows the sixth pair" (
  first_tick: LastHillsTick,
  count: ManyTaps,
) {
  set_time_limit(120s)
  taps = perfect_taps(:little_dippers) + full_taps(first_tick, count)
  look_ahead(ridden(:little_dippers, taps, first_tick + 5 * count), expect_honest_advice)
}

test "it tells a player who is too fast to brake, and one who is too slow not to" {
  expect readout_of(ridden(:little_dippers, [], stop_tick: 300)).advice().contains("Too fast")
  expect readout_of(ridden(:little_dippers, full_taps(210, 30), stop_tick: 370))
    .advice()
    .contains("Too slow")
}

test "after one burst of taps, the advice names who's lined up, or else goes by the speed" {
  (coaster, first_tick, count, words) = each(
    (Coaster.little_dippers, 0, 0, "Too fast"),
    (Coaster.little_dippers, 200, 5, "Too fast"),
    (Coaster.little_dippers, 195, 7, "The speeds match"),
    (Coaster.little_dippers, 220, 3, "Lined up: Cal & Cy, Dot & Dev ♥"),
    (Coaster.little_dippers, 180, 9, "Lined up: Eli & Eve ♥"),
    (Coaster.midnight_gemini, 210, 2, "Lined up: Dot & Dev ♥"),
    (Coaster.midnight_gemini, 200, 6, "Too fast"),
  )
  shown = readout_of(ridden(coaster, full_taps(first_tick, count), stop_tick: 300))
  expect shown.advice().contains(words)
}

test "a speed that's wrong for friends doesn't rule out other riders" {
  fast = ridden(:midnight_gemini, full_taps(230, 9), stop_tick: 300)
  expect readout_of(fast).advice()
    == "Too fast for friends. Brake early to drop back, or late to keep your place."
  expect first_score(fast) == 60

  slow = ridden(:camelback_twins, full_taps(190, 12), stop_tick: 300)
  expect readout_of(slow).advice() == "Too slow for friends. Keep off the brake."
  expect first_score(slow) == 20
}

test "the advice waits for the last slap before it says that's it" {
  taps = full_taps(210, 7)
  expect readout_of(ridden(:midnight_gemini, taps, stop_tick: 530)).advice()
    == "No new friends, but more hands to slap."

  done = ridden(:midnight_gemini, taps, stop_tick: 540)
  expect readout_of(done).advice() == "That's it for this stretch." and done.score() == 140

  last = ridden(:midnight_gemini, taps).chart.slaps.last_where(slap => slap.stretch == 0)
    else panic("nobody met")
  expect last.tick == 538 and done.coaster.seating().names(last.pair) == "Eli & Cy"
}

test "the advice stops going on about friends once they have all met" {
  perfect = perfect_taps(:little_dippers)
  expect readout_of(ridden(:little_dippers, perfect, stop_tick: 1500)).advice() == lift_advice

  shown = readout_of(ridden(:little_dippers, perfect, stop_tick: 1625))
  expect shown.advice() == all_met_advice
  expect shown.line(:gap).ends_with("  6.7 m ahead")
    and shown.line(:speed).ends_with("  3.3 m/s fast")

  expect readout_of(ridden(:little_dippers, early_taps(), stop_tick: 1625))
    .advice()
    .starts_with("Too fast for friends.")
}

test "obeying the advice to brake from 54 s on Midnight Gemini still gets home" {
  var current = ridden(:midnight_gemini, [], stop_tick: 1350), taps = 0
  while readout_of(current).advice() == "Far ahead. Brake!" {
    if current.ticks % 5 == 0 {
      current.squeeze_brake(:full)
      taps += 1
    }

    expect not warning.is_on(current)
    current.tick()
  }

  expect (taps, current.ticks) == (9, 1393)
  expect readout_of(current).line(:heading).trim() == "Stretch 3 of 5, right now"
  expect readout_of(current).advice() == "That's it for this stretch."
  expect readout_of(current).reserve() == "2.8 m to spare"
  while not current.is_over() {
    expect not warning.is_on(current)
    current.tick()
  }

  expect current.red.is_home()
}

test "the advice says when the brake works on every lift, and not in the station" {
  set_time_limit(120s)
  expect readout_of(ridden(:little_dippers, [], stop_tick: 60)).advice() == lift_advice

  var current = Ride.new(each(Coaster.all))
  station = current.red.track.ties.size - 150
  while not current.is_over() {
    motion = current.red.motion
    current.tick()
    if current.red.motion == motion and current.ticks % 25 != 0 { continue }
    expect readout_of(current).lines.any(line => line.contains(lift_advice))
      == (current.red.motion is not :coasting and current.red.tie < station)
  }
}

test "with no stretch ahead, the advice says whether a lift or the station comes next" {
  (tick, advice_text) = each(
    (600, "No more stretches before the lift. Keep your speed."),
    (2050, "That was the last stretch. Coast home."),
  )
  expect readout_of(ridden(:little_dippers, [], stop_tick: tick)).line(:red_cars).trim()
    == advice_text
}

test "after a stall, the advice says that the crew is coming" {
  shown = readout_of(ridden(:little_dippers, full_taps(195, 42), stop_tick: 750))
  expect shown.line(:energy).trim() == "STALLED"
  expect shown.line(:lone_advice).trim() == "Back and forth. The crew is on its way."
}
