// One coaster's track, as a row of evenly spaced ties.
//
// Energy is measured as a height, in millimeters: how high a train could climb with it if there
// were no drag. That keeps all of the physics in whole numbers.

// The distance from one tie to the next, in millimeters.
pub const tie_spacing = 100
pub const ties_per_meter = 1000 / tie_spacing

// Millimeters above the ground.
pub type Height = Int where 0 <= it <= 100_000

// The energy that a coasting train loses from one tie to the next.
pub type Drag = Int where 1 <= it <= 10

// A chain pulls trains at a steady speed, up a lift or into the station.
pub data Tie { height: Height, has_chain: Bool = false }

pub data Track { ties: List<Tie>, drag: Drag } where ties.size > 0

// Returns whether a train at this tie has to reach the next one on its own energy.
pub fn Track.is_free_after(self, tie: Size) -> Bool {
  tie + 1 < @ties.size and not @ties[tie + 1].has_chain
}
