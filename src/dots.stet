// Lines that are finer than a character, drawn with braille's grid of 2 by 4 dots.

pub const dots_per_column = 2
pub const dots_per_row = 4

const blank_braille = 0x2800

// The bit for each dot of a character, by its column and then its row.
const dot_bits: [[u8; dots_per_row]; dots_per_column] = [[1, 2, 4, 64], [8, 16, 32, 128]]

pub data Mark { column: Int, row: Int, text: Text }

// Returns the characters of a graph. `heights` has the row of dots, counted from the top, for each
// column of dots. Steep parts are filled in, so that the line has no gaps.
pub fn graph(heights: [Int]) -> List<Mark> {
  var cells = Map<(Int, Int), u8>()
  for x, y in heights {
    next = heights.get(x + 1) else y
    for dot in min(y, next + 1)..=max(y, next - 1) {
      edit bits = cells.get_or_insert((x / dots_per_column, dot.floor_div(dots_per_row)), 0)
      bits |= dot_bits[x % dots_per_column][dot.floor_mod(dots_per_row)]
    }
  }

  cells.map(((column, row), bits) => Mark { column, row, text: braille(bits) })
}

fn braille(bits: u8) -> Text {
  char = Char.of(blank_braille + u32(bits)) else panic("each pattern of dots is a character")
  "{char}"
}

expect graph([0, 1, 2, 3]).map(mark => mark.text) == ["⠑", "⢄"]

expect graph([-2, 2])
  == [Mark { column: 0, row: -1, text: "⡄" }, Mark { column: 0, row: 0, text: "⠣" }]
