// The album on disk, which other games may be using too.
import bytes { Bytes }
import crc
import io
import ./album { Album, is_new_best, only_improves }
import ./chart { Slap }
import ./park { Coaster }
import ./recording { Presses, Recording }
import ./ride { Press }

// The file holds this, and then its checksum.
data SavedAlbum { rides: Map<Coaster, SavedRide> }
SavedAlbum is Bytes { is_saved = true }

// A ride is made again from its presses. What they earned is saved too, so that a game with other
// hills or physics can't pass off a different ride as this one.
data SavedRide {
  // The ticks of the full presses, and of the light ones.
  presses: Set<Int>,
  light_presses: Set<Int> = Set(),
  retries: Size,
  slaps: List<Slap>,
  score: Int,
  is_stalled: Bool,
}

pub data Damaged {}

// No album comes near this, even with a press at every tick. It stops some other, huge file from
// filling the memory.
const max_bytes = 16_000_000

// How long the screen may freeze while another game is saving.
const max_wait = 3s

pub fn load(file: Path) -> Album {
  claim never uses files except [files.read]

  // Reading a named pipe could wait forever.
  if io.stat(file) is some(found) and found.kind is not :file { fail io.error(file, :not_file) }
  contents = io.read(file, max_bytes) catch io.Error { reason: :missing, .. } { return Album.new() }
  decode(contents)
}

// Saves those of our rides that beat the file's, and returns all that the file then has.
pub fn save(file: Path, ours: Album) -> Album {
  claim never uses files except [io.update]

  var saved = Album.new()
  io.update(file, max_bytes, max_wait, contents => {
    saved = merged(contents, ours)
    encode(saved)
  })

  saved
}

fn merged(contents: [u8]?, ours: Album) -> Album {
  // **Only better** and **a safe album.** It builds on what's in the file, or else it fails.
  claim if succeeds and contents is some(found) {
    decode(found) returns theirs and only_improves(theirs, result)
  }

  // **No silent loss.** It has each of our rides, or one as good.
  claim if succeeds {
    every _, finished in ours.rides { not is_new_best(finished, result) }
  }

  var both = if contents is some(found) { decode(found) } else { Album.new() }
  both.offer_all(ours)
  both
}

fn encode(kept: Album) -> List<u8> {
  rides = Map.of_pairs(kept.rides.map((coaster, finished) => (coaster, saved_form(finished))))
  var contents = bytes.encode(SavedAlbum { rides })
  contents.put_be32(crc.crc32(0, contents))
  contents
}

fn decode(contents: [u8]) -> Album {
  checksum = contents.be32(contents.size - 4) else fail Damaged {}
  body = contents[..contents.size - 4]
  if crc.crc32(0, body) != checksum { fail Damaged {} }
  saved = bytes.try_decode<SavedAlbum>(body) else fail Damaged {}

  var found = Album.new()
  for coaster, ride in saved.rides { found.offer(restored(coaster, ride)) }
  found
}

fn saved_form(finished: Recording) -> SavedRide {
  SavedRide {
    presses: ticks_of(:full, finished.presses),
    light_presses: ticks_of(:light, finished.presses),
    retries: finished.retries,
    slaps: finished.ride.chart.slaps,
    score: finished.ride.score(),
    is_stalled: finished.ride.red.is_stalled(),
  }
}

fn ticks_of(kind: Press, presses: Presses) -> Set<Int> {
  Set.of(presses.filter((_, press) => press == kind).keys())
}

fn restored(coaster: Coaster, saved: SavedRide) -> Recording {
  var presses: Presses = Map()
  for tick in saved.presses { presses[tick] = :full }
  for tick in saved.light_presses { presses[tick] = :light }

  finished = Recording.finished(coaster, presses, saved.retries)
  if saved_form(finished) != saved { fail Damaged {} }
  finished
}
