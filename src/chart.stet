// The record of which riders have reached each other, and the score that it comes to.
import ./riders { Pair, Seating }

pub const friend_points = 100
pub const stranger_points = 10

// `stretch` is a position in the course's list, and `tick` counts from the start of the ride.
pub data Slap { pair: Pair, stretch: Size, tick: Size }

pub type Chart { pub readonly slaps: List<Slap> = [] }
  // **Once.** No pair is on the chart twice.
  claim every i in 0..@slaps.size {
    every j in 0..i { @slaps[i].pair != @slaps[j].pair }
  }

pub fn Chart.new() -> Chart { Chart {} }

pub fn Chart.has(self, pair: Pair) -> Bool {
  // Most claims about the chart are in terms of this.
  claim result == any slap in @slaps { slap.pair.red == pair.red and slap.pair.blue == pair.blue }

  @slaps.any(slap => slap.pair == pair)
}

pub fn Chart.slap_of(self, pair: Pair) -> Slap? { @slaps.first_where(slap => slap.pair == pair) }

// Adds a slap, unless its pair has already had one.
pub fn Chart.record(edit self, slap: Slap) {
  claim @slaps == if (old self).has(slap.pair) { old @slaps } else { old @slaps + [slap] }

  if not @has(slap.pair) { @slaps.push(slap) }
}

pub fn Chart.friends_met(self, seating: Seating) -> Size {
  claim result == @slaps.count(slap => seating.friends[slap.pair.blue] == slap.pair.red)

  @slaps.count(slap => seating.are_friends(slap.pair))
}

pub fn Chart.score(self, seating: Seating) -> Int {
  // **Once.** Each pair on the chart counts once, and nothing else counts.
  claim result == @slaps.sum(slap => {
    if seating.friends[slap.pair.blue] == slap.pair.red { 100 } else { 10 }
  })

  @slaps.sum(slap => points_for(seating, slap.pair))
}

fn points_for(seating: Seating, pair: Pair) -> Int {
  if seating.are_friends(pair) { friend_points } else { stranger_points }
}

test "friends are worth more than strangers, and a second slap is worth nothing" {
  seating = Seating { friends: [2, 3, 0, 1, 4, 5] }
  var chart = Chart.new()
  chart.record(Slap { pair: Pair { red: 2, blue: 0 }, stretch: 0, tick: 1 })
  chart.record(Slap { pair: Pair { red: 2, blue: 1 }, stretch: 0, tick: 2 })
  chart.record(Slap { pair: Pair { red: 2, blue: 0 }, stretch: 1, tick: 3 })
  expect chart.score(seating) == 110 and chart.friends_met(seating) == 1
  expect chart.slap_of(Pair { red: 2, blue: 0 })?.stretch == 0
}
