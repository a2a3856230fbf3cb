import ./helpers { presses, ridden, too_many_presses }

fn lines_for(current: Ride) -> List<Text> {
  var frame = Frame.new((80, height))
  draw(edit frame, current)
  frame.text().lines().map(line => copy line.trim_end())
}

test "it shows the next meeting, and names the friends who will slide into line" {
  lines = lines_for(ridden(:little_dippers, presses(210, 4) + [330], stop_tick: 340))
  expect lines[1..] == [
    "              Stretch 1 of 3, in 4 s, if you leave the brake alone",
    "                        Flo   Eve   Bob   Abe   Dev   Cy",
    "",
    "                                 Fay   Eli   Dot   Cal   Bea   Ada",
    "           gap  ────────────AB──────────EF───────●──CD───────────  4.6 m ahead",
    "         speed  ───────────────═════════════════●═───────────────  1.3 m/s fast",
    "                       ♥ Lined up: Cal & Cy, Dot & Dev ♥",
    "        energy  ■■■■■■■■■■■■■■■■■■■■■■■■ 5.9 m to spare            56 km/h",
  ]
}

test "it tells a player who is too fast to brake, and one who is too slow not to" {
  expect lines_for(ridden(:little_dippers, [], stop_tick: 300))[7].contains("Too fast")
  expect lines_for(ridden(:little_dippers, presses(210, 30), stop_tick: 370))[7]
    .contains("Too slow")
}

test "the stall warning is on the screen just when the train has one, after a caution" {
  var current = Ride.new(:midnight_gemini), was_cautioned = false
  while not current.red.is_stalled() {
    line = lines_for(current)[8]
    expect line.contains("STALL WARNING") == current.red.has_stall_warning()
    if line.contains("Close to a stall") { was_cautioned = true }
    helpers.tick_pressing(edit current, too_many_presses())
  }

  expect was_cautioned and lines_for(current)[8].contains("STALLED")
}
