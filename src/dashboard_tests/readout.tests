// Reads a dashboard back as a player would. The rows' positions are given again here, and not taken
// from the game, so that the tests notice if one moves.
import extra/tui { Frame, Run }
import ../dashboard
import ../palette
import ../ride { Ride }

pub table Row | position: Size {
  route       | 0
  heading     | 1
  blue_cars   | 2
  hands       | 3
  red_cars    | 4
  gap         | 5
  speed       | 6
  advice      | 7
  energy      | 8
  // With no gauges to show, the advice is in the middle.
  lone_advice | 4
}

pub data Readout { rows: List<List<Run>>, lines: List<Text> }

pub fn Readout.new(rows: [List<Run>]) -> Readout {
  Readout { rows, lines: rows.map(runs => copy runs.map(run => run.text).join("").trim_end()) }
}

// The dashboard on a screen of 80 columns.
pub fn readout_of(ride: Ride) -> Readout {
  var frame = Frame.new((80, dashboard.height))
  dashboard.draw(edit frame, ride)
  Readout.new(frame.runs())
}

pub fn Readout.line(self, row: Row) -> Text { @lines[row.position] }

pub fn Readout.runs(self, row: Row) -> List<Run> { @rows[row.position] }

// The initials on the gauge of the gap that look lit. Reverse video makes each a block of pink,
// which nothing else on the gauge is, and shows without colors too.
pub fn Readout.lit_letters(self) -> Text {
  var letters = List<Char>()
  for run in @runs(:gap) {
    for char in run.text.chars {
      is_letter = char is 'A'..='F'
      expect (run.style.color == palette.pink) == is_letter
      if is_letter and run.style.reverse { letters.push(char) }
    }
  }

  letters.sorted().map(letter => "{letter}").join("")
}

// All that's underlined, in any row.
pub fn Readout.underlined(self) -> Text {
  runs = @rows.flat_map(row => row)
  runs.filter(run => run.style.underline).map(run => run.text).join("")
}

// The double line is the 19 columns in the middle of the gauge of speed.
pub fn Readout.is_needle_on_double_line(self) -> Bool {
  marks = @line(:speed).char_list()
  for column, mark in marks {
    if mark != '●' { expect (mark == '═') == (31 <= column <= 49) }
  }

  marks.find('●') is some(needle) and 31 <= needle <= 49
}

pub fn Readout.advice(self) -> Text { copy @line(:advice).trim() }

// What the row of energy says after its bar, without the speed.
pub fn Readout.reserve(self) -> Text {
  marks = @line(:energy).pad_end(80).char_list()
  copy marks[16..66].filter(mark => mark != '■').map(mark => "{mark}").join("").trim()
}
