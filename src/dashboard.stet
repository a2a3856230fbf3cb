// The instruments below the scene, which tell the player when to brake.
import extra/tui { Color, Frame, Style }
import ./advice
import ./forecast { Meeting, Outlook }
import ./palette { badge, on_night, put_centered }
import ./reach { are_speeds_close, arm_reach }
import ./ride { Ride }
import ./riders { Pair, red_name, seat_count, seat_spacing, seat_tie }
import ./spare
import ./track { tie_spacing }
import ./train { ticks_per_second }
import ./warning

pub const height = 9

const route_row = 0
const heading_row = 1
const blue_cars_row = 2
const hands_row = 3
const red_cars_row = 4
const gap_row = 5
const speed_row = 6
const advice_row = 7
const energy_row = 8

// With no gauges to show, the advice is in the middle.
const lone_advice_row = 4

// The scale of the view from above, and of the gauge of the gap.
const ties_per_column = 5

// The scale of the gauge of speed, in millimeters per second.
const speed_per_column = 166

// A gauge has this many columns on each side of its middle.
const gauge_reach = 24

// Less spare energy than this is shown as a caution, in millimeters.
const low_spare_energy = 1000
const energy_per_column = 250
const max_energy_columns = 32

pub fn draw(edit frame: Frame, current: Ride) {
  palette.clear(edit frame)
  draw_route(edit frame, route_row, current)

  outlook = forecast.outlook(current)
  if outlook is :meeting(meeting) {
    put_centered(edit frame, heading_row, heading(current, meeting), on_night(palette.faint))
    draw_trains_from_above(edit frame, current, meeting)
    draw_gap_gauge(edit frame, gap_row, current, meeting)
    draw_speed_gauge(edit frame, speed_row, meeting)
    draw_advice(edit frame, advice_row, current, outlook)
  } else {
    draw_advice(edit frame, lone_advice_row, current, outlook)
  }

  if warning.is_on(current) {
    draw_stall_warning(edit frame, energy_row, current)
  } else {
    draw_captions(edit frame, energy_row, "energy", speedometer(current))
    draw_reserve(edit frame, energy_row, current)
  }
}

// The whole ride in one row, with its lifts, its stretches and the red train.
fn draw_route(edit frame: Frame, row: Int, current: Ride) {
  ties = current.red.track.ties
  for column in 0..frame.columns {
    tie = column * ties.size / frame.columns
    (mark, color) = if column == current.red.tie * frame.columns / ties.size {
      ("●", palette.red)
    } else if current.course.stretches.any(stretch => stretch.has(tie)) {
      ("═", palette.gold)
    } else {
      (if ties[tie].has_chain { "/" } else { "─" }, palette.faint)
    }

    frame.put(column, row, mark, on_night(color))
  }
}

fn heading(current: Ride, meeting: Meeting) -> Text {
  name = "Stretch {meeting.stretch + 1} of {current.course.stretches.size}"
  if meeting.ticks_away == 0 { return "{name}, right now" }
  "{name}, in {meeting.ticks_away.ceil_div(ticks_per_second)} s, if you leave the brake alone"
}

// Blue stays in the middle, and red slides along it.
fn draw_trains_from_above(edit frame: Frame, current: Ride, meeting: Meeting) {
  seating = current.coaster.seating()
  for seat in 0..seat_count {
    blue_column = frame.columns / 2 + seat_tie(0, seat) / ties_per_column
    blue_name = seating.blue_name(seat)
    blue_has_met = current.has_met_friend(seating.friends[seat])
    draw_car(edit frame, blue_column, blue_cars_row, blue_name, palette.blue, blue_has_met)

    red_column = blue_column + columns_for(meeting.first_gap, ties_per_column)
    red_has_met = current.has_met_friend(seat)
    draw_car(edit frame, red_column, red_cars_row, red_name(seat), palette.red, red_has_met)

    for red in 0..seat_count {
      (mark, color) = hands_mark(current, meeting, Pair { red, blue: seat }) else continue
      frame.put(blue_column, hands_row, mark, on_night(color, true))
    }
  }
}

// What goes between two riders, or none if they aren't level.
fn hands_mark(current: Ride, meeting: Meeting, pair: Pair) -> (Str, Color)? {
  if (meeting.first_gap - level_gap(pair)).abs() > arm_reach { return none }
  if not current.chart.has(pair) and not meeting.pairs.has(pair) { return ("×", palette.faint) }
  if current.coaster.seating().are_friends(pair) {
    ("♥", palette.pink)
  } else {
    ("│", palette.gold)
  }
}

fn draw_car(edit frame: Frame, middle: Int, row: Int, name: Str, color: Color, has_met: Bool) {
  frame.put(middle - 2, row, "{if has_met { "♥" } else { " " }}{name.pad_end(4)}", badge(color))
}

// How far ahead red has to be for this pair's seats to be level.
fn level_gap(pair: Pair) -> Int { (pair.red - pair.blue) * seat_spacing }

// Rounds to the nearest column.
fn columns_for(amount: Int, per_column: Int) -> Int {
  (amount + per_column / 2).floor_div(per_column)
}

// A band covers the gaps that red will slide through on the stretch.
fn draw_gap_gauge(edit frame: Frame, row: Int, current: Ride, meeting: Meeting) {
  first = columns_for(meeting.first_gap, ties_per_column)
  last = columns_for(meeting.last_gap, ties_per_column)
  band = needle_style(meeting)
  for offset in -gauge_reach..=gauge_reach {
    is_in_band = min(first, last) <= offset <= max(first, last)
    style = if is_in_band { band } else { on_night(palette.faint) }
    frame.put(frame.columns / 2 + offset, row, "─", style)
  }

  side = if meeting.first_gap < 0 { "behind" } else { "ahead" }
  draw_captions(edit frame, row, "gap", "{decimal(meeting.first_gap.abs() * tie_spacing)} m {side}")
  draw_needle(edit frame, row, first, band)

  // These come last, so that neither the band nor the needle hides one.
  draw_initials(edit frame, row, current, meeting, needle: on_gauge(first))
}

// Each pair of friends who haven't met has its initial at the gap that lines them up. It's lit if
// they'll meet, which depends on more than the gap, so the band has no say in it. One that covers
// the needle is underlined.
fn draw_initials(edit frame: Frame, row: Int, current: Ride, meeting: Meeting, needle: Int) {
  var taken = List<Int>()
  for blue, red in current.coaster.seating().friends {
    if current.has_met_friend(red) { continue }

    // Pairs that share a gap go next to each other.
    pair = Pair { red, blue }
    var offset = level_gap(pair) / ties_per_column
    while taken.has(offset) { offset += 1 }
    taken.push(offset)

    style = if meeting.pairs.has(pair) { badge(palette.pink) } else { on_night(palette.pink, true) }

    marked = Style { ..style, underline: offset == needle }
    frame.put(frame.columns / 2 + offset, row, red_name(red)[..1], marked)
  }
}

fn draw_speed_gauge(edit frame: Frame, row: Int, meeting: Meeting) {
  for offset in -gauge_reach..=gauge_reach {
    is_close = is_on_double_line(offset)
    (mark, color) = if is_close { ("═", palette.green) } else { ("─", palette.faint) }
    frame.put(frame.columns / 2 + offset, row, mark, on_night(color))
  }

  difference = meeting.faster_by else return draw_captions(edit frame, row, "speed", "")
  side = if difference < 0 { "slow" } else { "fast" }
  draw_captions(edit frame, row, "speed", "{decimal(difference.abs())} m/s {side}")
  draw_needle(edit frame, row, speed_offset(difference), needle_style(meeting))
}

fn is_on_double_line(offset: Int) -> Bool { are_speeds_close(offset * speed_per_column) }

// Returns how many columns the needle is from the middle of the gauge of speed.
fn speed_offset(difference: Int) -> Int {
  // **An honest needle.**
  claim is_on_double_line(result) == (-1500 <= difference <= 1500)

  // And it's less than a column from where the scale would put it.
  claim (result * speed_per_column - difference).abs() < speed_per_column

  nearest = columns_for(difference, speed_per_column)
  is_rounded_onto_line = is_on_double_line(nearest) and not are_speeds_close(difference)
  if is_rounded_onto_line { nearest + difference.sign() } else { nearest }
}

fn draw_captions(edit frame: Frame, row: Int, name: Str, reading: Str) {
  frame.put(frame.columns / 2 - gauge_reach - name.size - 2, row, name, on_night(palette.faint))

  // The longest readings, such as "117.3 m behind", have to be closer to fit in 80 columns.
  gauge_end = frame.columns / 2 + gauge_reach + 1
  margin = if gauge_end + 2 + reading.size <= frame.columns { 2 } else { 1 }
  frame.put(gauge_end + margin, row, reading, on_night(palette.ink))
}

fn needle_style(meeting: Meeting) -> Style {
  is_close = meeting.faster_by is some(difference) and are_speeds_close(difference)
  badge(if is_close { palette.green } else { palette.gold })
}

// A needle that's off the scale stays at the end, and points the way.
fn draw_needle(edit frame: Frame, row: Int, offset: Int, style: Style) {
  mark = if offset < -gauge_reach { "<" } else if offset > gauge_reach { ">" } else { "●" }
  frame.put(frame.columns / 2 + on_gauge(offset), row, mark, style)
}

fn on_gauge(offset: Int) -> Int { offset.clamp(-gauge_reach, gauge_reach) }

fn decimal(thousandths: Int) -> Text { (F64(thousandths) / 1000.0).to_fixed(1) }

fn draw_advice(edit frame: Frame, row: Int, current: Ride, outlook: Outlook) {
  chosen = advice.choose(current, outlook)
  color = match chosen {
    :stalled | :stall_before_stretch | :stall_before_chain => palette.red
    :lined_up(_) => palette.pink
    else => palette.ink
  }

  put_centered(edit frame, row, chosen.words(current.coaster.seating()), on_night(color, true))
}

fn draw_stall_warning(edit frame: Frame, row: Int, current: Ride) {
  text = if current.red.is_stalled() {
    "STALLED"
  } else {
    "STALL WARNING: too little energy for the hills ahead"
  }

  style = if is_blink_lit(current.ticks) { badge(palette.red) } else { on_night(palette.red, true) }
  put_centered(edit frame, row, "  {text}  ", style)
}

// It's lit for the first two thirds of each second.
fn is_blink_lit(ticks: Size) -> Bool { ticks % ticks_per_second < ticks_per_second * 2 / 3 }

fn speedometer(current: Ride) -> Text {
  if current.is_braking() { "BRAKING" } else { "{km_per_hour(current.red.velocity())} km/h" }
}

fn km_per_hour(mm_per_second: Int) -> Int {
  (seconds_per_hour, mm_per_km) = (3600, 1_000_000)
  mm_per_second * seconds_per_hour / mm_per_km
}

fn draw_reserve(edit frame: Frame, row: Int, current: Ride) {
  left = frame.columns / 2 - gauge_reach
  if current.red.is_on_lift() {
    frame.put(left, row, "The chain has you.", on_night(palette.faint))
  } else if spare.at_tightest_crest(current) is some(energy) {
    draw_energy_bar(edit frame, left, row, energy)
  } else {
    frame.put(left, row, "No more hills to climb.", on_night(palette.green))
  }
}

fn draw_energy_bar(edit frame: Frame, left: Int, row: Int, energy: Int) {
  color = if energy < low_spare_energy { palette.gold } else { palette.green }
  bar = "■".repeat(min(energy.ceil_div(energy_per_column), max_energy_columns))
  caution = if energy < low_spare_energy { ". Close to a stall!" } else { "" }
  frame.put(left, row, "{bar} {decimal(energy)} m to spare{caution}", on_night(color))
}
