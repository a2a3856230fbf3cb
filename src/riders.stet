// Who sits where. Each car has one rider on the side that faces the other track.

pub const seat_count = 6

// The distance from one seat to the next, in ties.
pub const seat_spacing = 30

// Seat 0 is at the front.
pub type Seat = Int where 0 <= it < seat_count

// One rider from each train.
pub data Pair { red: Seat, blue: Seat }

// Friends share an initial, so a player can match them at a glance, even without color.
const red_names: [Str; seat_count] = ["Ada", "Bea", "Cal", "Dot", "Eli", "Fay"]
const friend_names: [Str; seat_count] = ["Abe", "Bob", "Cy", "Dev", "Eve", "Flo"]

// For each blue seat, the red seat of that rider's friend.
pub data Seating { friends: [Seat; seat_count] }

pub fn Seating.are_friends(self, pair: Pair) -> Bool { @friends[pair.blue] == pair.red }

pub fn Seating.blue_name(self, seat: Seat) -> Str { friend_names[@friends[seat]] }

pub fn red_name(seat: Seat) -> Str { red_names[seat] }

pub fn Seating.names(self, pair: Pair) -> Text { "{red_name(pair.red)} & {@blue_name(pair.blue)}" }

// Returns where a seat is when the middle of its train is at this tie.
pub fn seat_tie(middle: Size, seat: Seat) -> Int {
  middle + (seat_count - 1) * seat_spacing / 2 - seat * seat_spacing
}
