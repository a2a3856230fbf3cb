// Each coaster's best ride.
import ./park { Coaster }
import ./recording { Recording }

pub type Album { pub readonly rides: Map<Coaster, Recording> = Map() }
  claim every coaster, kept in @rides { kept.ride.coaster == coaster and kept.ride.is_over() }
  claim every method { only_improves(old self, self) }

// **Only better.** Every ride is still there, unless it has been beaten.
pub spec fn only_improves(before: Album, after: Album) -> Bool {
  every coaster: Coaster {
    if before.rides.get(coaster) is some(was) {
      after.rides.get(coaster) is some(now) and (identical(now, was) or is_better(now, was))
    }
  }
}

pub spec fn is_better(newer: Recording, older: Recording) -> Bool {
  newer.ride.score() > older.ride.score()
    or (newer.ride.score() == older.ride.score() and newer.retries < older.retries)
}

pub spec fn is_new_best(finished: Recording, before: Album) -> Bool {
  if before.rides.get(finished.ride.coaster) is some(kept) { is_better(finished, kept) }
}

// The ride has gone into the album if it's a new best, and nothing else has changed.
pub spec fn has_offered(finished: Recording, before: Album, after: Album) -> Bool {
  every coaster: Coaster {
    if coaster == finished.ride.coaster and is_new_best(finished, before) {
      after.rides.get(coaster) is some(kept) and identical(kept, finished)
    } else {
      identical(after.rides.get(coaster), before.rides.get(coaster))
    }
  }
}

pub fn Album.new() -> Album {
  claim result.rides.is_empty()

  Album {}
}

// Keeps the ride if it's its coaster's best so far, and returns whether it is.
pub fn Album.offer(edit self, finished: Recording) -> ignorable Bool {
  require finished.ride.is_over()
  claim result == is_new_best(finished, old self) and has_offered(finished, old self, self)

  coaster = finished.ride.coaster
  if @rides.get(coaster) is some(kept) and rank(finished) <= rank(kept) { return false }
  @rides[coaster] = finished
  true
}

pub fn Album.offer_all(edit self, other: Album) {
  // None of the other's rides is passed over for a worse one.
  claim every _, finished in other.rides { not is_new_best(finished, self) }

  for _, finished in other.rides { @offer(finished) }
}

fn rank(finished: Recording) -> (Int, Int) { (finished.ride.score(), -finished.retries) }
