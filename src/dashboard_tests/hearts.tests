// The trains from above, which have **honest hearts.**
import ../helpers { ridden }
import ../riders { Pair, red_name, seat_count }
import ../taps { full_taps }
import ./looks { Attempt, Look }
import ./readout { Row, readout_of }

// The column of the middle of a rider's car in the view from above, if it's on the screen.
fn car_column(line: Str, name: Str) -> Int? {
  (before, rest) = line.cut_text(name)
  if rest is none { none } else { before.char_count() + 1 }
}

pub fn expect_honest_hearts(look: Look) {
  seating = look.now.coaster.seating()
  chart = look.final_chart()
  marks = look.shown.line(:hands).pad_end(80).char_list()
  var expected = List.filled(80, ' ')
  for blue in 0..seat_count {
    column = car_column(look.shown.line(:blue_cars), seating.blue_name(blue))
      else panic("blue is always shown")
    for red in 0..seat_count {
      pair = Pair { red, blue }
      offset = (car_column(look.shown.line(:red_cars), red_name(red)) else continue) - column

      // Cars that are drawn a column apart may be in reach or just out of it.
      is_level = offset == 0 or (offset.abs() == 1 and marks[column] != ' ')
      if not is_level { continue }
      joined: Char = if seating.are_friends(pair) { '♥' } else { '│' }
      expected[column] = if chart.has(pair) { joined } else { '×' }
    }
  }

  expect marks == expected
}

pub fn expect_hearts_on_cars_of_friends_who_met(look: Look) {
  seating = look.now.coaster.seating()
  for blue, red in seating.friends {
    has_met = look.now.chart.has(Pair { red, blue })
    expect look.shown.line(:blue_cars).contains("♥{seating.blue_name(blue)}") == has_met

    // The edge of the screen can cut off a red car's heart.
    if car_column(look.shown.line(:red_cars), red_name(red)) is some(column) and column >= 2 {
      expect look.shown.line(:red_cars).contains("♥{red_name(red)}") == has_met
    }
  }
}

test "from above, level riders are joined if they have slapped hands or will, and crossed if not" (
  attempt: Attempt,
) {
  set_time_limit(120s)
  attempt.for_each_look(expect_honest_hearts)
}

test "after one burst of taps, only the riders who go on to slap hands are joined" {
  (first_tick, count, marks) =
    each((195, 7, "×     ×     ×     │     │     │"), (180, 9, "×     ♥     │     │     │     │"))
  shown = readout_of(ridden(:little_dippers, full_taps(first_tick, count), stop_tick: 300))
  expect [Row.blue_cars, :hands, :red_cars].map(row => copy shown.line(row).trim())
    == ["Flo   Eve   Bob   Abe   Dev   Cy", marks, "Fay   Eli   Dot   Cal   Bea   Ada"]
}
