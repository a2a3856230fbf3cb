// The view from the side, which follows the red train. A column is a meter of track.
import extra/tui { Color, Frame, Style }
import ./dots { dots_per_column, dots_per_row }
import ./palette
import ./ride { Ride }
import ./riders { Seat, red_name, seat_count, seat_tie }
import ./track { Tie, Track, ties_per_meter }
import ./train { Train, ticks_per_second }

// The tallest lift in the park, in millimeters.
const tallest = 26_000

// The blue track is behind the red one, which the picture shows by drawing it this much higher.
const depth_rows = 2

// Any taller, and the hills would look like spikes.
const max_hill_rows = 20

const meters_per_support = 6

// Riders throw their hands up above this speed, in millimeters per second.
const thrilling_speed = 17_000

const cheering_ticks = ticks_per_second

// One of the two tracks, with its train.
type Side { train: read Train, is_red: Bool, color: Color, support_color: Color }

type Camera { first_meter: Int, rows: Size, on_stretch: List<Bool> }

pub fn draw(edit frame: Frame, current: Ride) {
  first_meter = current.red.tie / ties_per_meter - frame.columns * 3 / 10
  on_stretch = List.filled_by(frame.columns, column => {
    current.course.stretches.any(stretch => stretch.has((first_meter + column) * ties_per_meter))
  })

  camera = Camera { first_meter, rows: frame.rows, on_stretch }
  sides = [
    Side {
      train: current.blue,
      is_red: false,
      color: palette.blue,
      support_color: :rgb(50, 70, 120),
    },
    Side { train: current.red, is_red: true, color: palette.red, support_color: :rgb(115, 60, 80) },
  ]

  draw_sky(edit frame, camera)
  draw_banners(edit frame, camera, current)
  for side in sides { draw_supports(edit frame, camera, side) }
  for side in sides { draw_rail(edit frame, camera, side) }
  for side in sides { draw_riders(edit frame, camera, side, current) }
  for side in sides { draw_cars(edit frame, camera, side, current) }
  if current.is_braking() { draw_sparks(edit frame, camera, sides[1], current.ticks) }
  draw_cheer(edit frame, current)
}

// The sky fades to dusk at the horizon, and the stretches are floodlit.
fn Camera.background(self, column: Int, row: Int) -> Color {
  if row >= @rows - 1 { return :rgb(20, 55, 40) }
  dusk = 40 * row.clamp(0, @rows) / max(@rows, 1)
  glow = if @on_stretch.get(column) == some(true) { 34 } else { 0 }
  :rgb(u8(12 + dusk / 2 + glow), u8(12 + dusk / 4 + glow), u8(34 + dusk / 2 - glow / 3))
}

// Writes over the sky, keeping its color.
fn Camera.put(self, edit frame: Frame, column: Int, row: Int, text: Str, color: Color) {
  for offset, char in text.char_list() {
    background = @background(column + offset, row)
    frame.put(column + offset, row, "{char}", Style { color, background })
  }
}

fn Camera.column_of(self, tie: Int) -> Int { tie.floor_div(ties_per_meter) - @first_meter }

fn Camera.tie_at(self, column: Int) -> Int { (@first_meter + column) * ties_per_meter }

// Returns the row of dots that a side's rail is on at this tie.
fn Camera.rail_dot(self, side: Side, tie: Int) -> Int {
  // Above the tallest hill there has to be room for the blue train and its riders.
  hill_rows = (@rows - depth_rows - 3).clamp(1, max_hill_rows)
  ground = (@rows - 1 - if side.is_red { 0 } else { depth_rows }) * dots_per_row - 1
  ground - scenery_tie(side.train.track, tie).height * hill_rows * dots_per_row / tallest
}

fn Camera.rail_row(self, side: Side, tie: Int) -> Int {
  @rail_dot(side, tie).floor_div(dots_per_row)
}

// The platforms carry on past both ends of a track.
fn scenery_tie(rails: Track, tie: Int) -> Tie { rails.ties[tie.clamp(0, rails.ties.size - 1)] }

fn draw_sky(edit frame: Frame, camera: Camera) {
  for row in 0..frame.rows {
    for column in 0..frame.columns {
      // The stars are far away, so they drift by slowly. The arithmetic just scatters them.
      x = column + camera.first_meter.floor_div(12)
      is_star = row < frame.rows / 2 and (x * x * 31 + x * row * 17 + row * 59).floor_mod(67) == 0
      is_tuft = row == frame.rows - 1 and (camera.first_meter + column).pow(3).floor_mod(29) < 4
      if is_tuft {
        camera.put(edit frame, column, row, "\"", :rgb(70, 140, 90))
      } else {
        camera.put(edit frame, column, row, if is_star { "·" } else { " " }, palette.faint)
      }
    }
  }
}

fn draw_banners(edit frame: Frame, camera: Camera, current: Ride) {
  for index, stretch in current.course.stretches {
    (first, end) = (camera.column_of(stretch.start) + 1, camera.column_of(stretch.end) + 1)
    for column in max(first, 0)..min(end, frame.columns) {
      flag_colors = [palette.gold, palette.pink, palette.green]
      along = column - first
      if along % 2 == 0 {
        camera.put(edit frame, column, 0, "▼", flag_colors[along / 2 % 3])
      }
    }

    title = " HIGH FIVE {index + 1} "
    frame.put((first + end - title.size).floor_div(2), 0, title, palette.badge(palette.gold))
  }
}

fn draw_supports(edit frame: Frame, camera: Camera, side: Side) {
  phase = if side.is_red { 0 } else { meters_per_support / 2 }
  for column in 0..frame.columns {
    if (camera.first_meter + column).floor_mod(meters_per_support) != phase { continue }
    for row in camera.rail_row(side, camera.tie_at(column)) + 1..frame.rows - 1 {
      camera.put(edit frame, column, row, "│", side.support_color)
    }
  }
}

fn draw_rail(edit frame: Frame, camera: Camera, side: Side) {
  heights = List.filled_by(frame.columns * dots_per_column, x => {
    camera.rail_dot(side, camera.tie_at(0) + x * ties_per_meter / dots_per_column)
  })

  for mark in dots.graph(heights) {
    has_chain = scenery_tie(side.train.track, camera.tie_at(mark.column)).has_chain
    is_link = has_chain and (camera.first_meter + mark.column).floor_mod(2) == 0
    color = if is_link { palette.ink } else { side.color }
    camera.put(edit frame, mark.column, mark.row, mark.text, color)
  }
}

fn draw_cars(edit frame: Frame, camera: Camera, side: Side, current: Ride) {
  for seat in 0..seat_count {
    (column, row) = car_place(camera, side, seat)
    name = if side.is_red { red_name(seat) } else { current.coaster.seating().blue_name(seat) }

    // Without color, the case of the letter still tells the trains apart.
    initial = if side.is_red { copy name[..1] } else { name[..1].lower_ascii() }
    camera.put(edit frame, column - 1, row, "▐ ▌", side.color)
    frame.put(column, row, initial, palette.badge(side.color))
  }
}

fn draw_riders(edit frame: Frame, camera: Camera, side: Side, current: Ride) {
  for seat in 0..seat_count {
    (column, row) = car_place(camera, side, seat)
    is_cheering = current.chart.slaps.any(slap => {
      rider = if side.is_red { slap.pair.red } else { slap.pair.blue }
      rider == seat and current.ticks - slap.tick < cheering_ticks
    })

    if is_cheering {
      camera.put(edit frame, column - 1, row - 1, "\\o/", palette.gold)
    } else if side.train.velocity().abs() > thrilling_speed {
      camera.put(edit frame, column - 1, row - 1, "\\o/", palette.ink)
    } else {
      camera.put(edit frame, column, row - 1, "o", palette.ink)
    }
  }
}

// A car sits half a row above its rail.
fn car_place(camera: Camera, side: Side, seat: Seat) -> (Int, Int) {
  column = camera.column_of(seat_tie(side.train.tie, seat))
  dot = camera.rail_dot(side, camera.tie_at(column)) - dots_per_row / 2
  (column, dot.floor_div(dots_per_row))
}

fn draw_sparks(edit frame: Frame, camera: Camera, side: Side, ticks: Size) {
  for seat in 0..seat_count {
    (column, row) = car_place(camera, side, seat)
    spark = ["*", "+", "'"][(ticks + seat) % 3]
    camera.put(edit frame, column - 1, row + 1, spark, palette.gold)
  }
}

// Names the friends who have just met.
fn draw_cheer(edit frame: Frame, current: Ride) {
  seating = current.coaster.seating()
  fresh = current.chart.slaps.filter(slap => {
    seating.are_friends(slap.pair) and current.ticks - slap.tick < 2 * cheering_ticks
  })

  if fresh.is_empty() { return }
  names = fresh.map(slap => seating.names(slap.pair)).join(", ")
  palette.put_centered(edit frame, 1, " SLAP! {names} ", palette.badge(palette.pink))
}
