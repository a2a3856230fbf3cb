// How the tests describe braking, which is always as a list of taps.
import ./park { Coaster }
import ./ride { Press }

pub data Tap { tick: Int, press: Press }

pub table key_for(press: Press) -> Str {
  :full  => " "
  :light => "l"
}

// `count` taps, one every `interval` ticks from `first_tick`. The `kinds` take turns.
pub fn taps_of(kinds: [Press], first_tick: Int, count: Int, interval: Int) -> List<Tap> {
  List.filled_by(count, index => {
    Tap { tick: first_tick + interval * index, press: kinds[index % kinds.size] }
  })
}

// Taps of Space, five a second.
pub fn full_taps(first_tick: Int, count: Int) -> List<Tap> {
  taps_of([:full], first_tick, count, interval: 5)
}

// Taps of L, five a second.
pub fn light_taps(first_tick: Int, count: Int) -> List<Tap> {
  taps_of([:light], first_tick, count, interval: 5)
}

// Braking for a test to take as a parameter, and have generated.
pub data Burst { first_tick: RideTick, count: TapCount, interval: Interval, kinds: [Press; 3] }

pub type RideTick = Int where 0 <= it <= 2600
pub type TapCount = Int where 0 <= it <= 80
pub type Interval = Int where 1 <= it <= 8

pub fn Burst.taps(self) -> List<Tap> { taps_of(@kinds, @first_tick, @count, @interval) }

// Puts it off until the train has left its first lift, where the brake does nothing.
pub fn Burst.after_first_lift(self) -> Burst { Burst { ..self, first_tick: max(@first_tick, 150) } }

// The presses to make when a ride has got to this tick.
pub fn presses_at(tick: Int, taps: [Tap]) -> List<Press> {
  taps.filter(tap => tap.tick == tick).map(tap => tap.press)
}

// The two halves of a perfect ride on Little Dippers, one for each of its first two lifts.
pub fn early_taps() -> List<Tap> { full_taps(220, 3) }

pub fn late_taps() -> List<Tap> { full_taps(855, 6) + full_taps(890, 3) }

// With these, all six pairs of friends meet.
pub fn perfect_taps(coaster: Coaster) -> List<Tap> {
  bursts: List<(Int, Int)> = match coaster {
    :little_dippers => return early_taps() + late_taps()
    :camelback_twins => [(225, 5), (750, 1), (1230, 10), (1680, 1)]
    :midnight_gemini => [(215, 6), (1095, 7), (1160, 1), (1295, 7), (1360, 2), (2035, 7)]
  }

  bursts.flat_map(((first_tick, count)) => full_taps(first_tick, count))
}

// Enough braking after the first lift to stall on any coaster.
pub fn too_many_taps() -> List<Tap> { full_taps(150, 80) }
