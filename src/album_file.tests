import codec
import sim
import system { FakeDisk }
import tasks
import ./helpers { recorded }
import ./taps { Burst, Tap, early_taps, full_taps, perfect_taps, too_many_taps }

with Fs, Disk, FileInfo, FileControl = FakeDisk.new()

fn album_of(rides: [Recording]) -> Album {
  var kept = Album.new()
  for finished in rides { kept.offer(finished) }
  kept
}

fn perfect(coaster: Coaster) -> Recording { recorded(coaster, perfect_taps(coaster)) }

fn modest() -> Recording { recorded(:little_dippers, early_taps()) }

test "a missing file is an empty album" { expect load("album").rides.is_empty() }

test "only an ordinary file is read" {
  io.make_folders("album")
  expect load("album") fails io.Error { reason: :not_file, .. }
}

type Retries = Int where 0 <= it <= 2

test "any ride reads back just as it was" (coaster: Coaster, bursts: [Burst; 4], retries: Retries) {
  set_time_limit(120s)
  taps = perfect_taps(coaster) + bursts.flat_map(burst => burst.taps())
  ours = album_of([recorded(coaster, taps, retries)])
  expect save("album", ours) == ours and load("album") == ours
}

// A file that the game saved before it had light taps, in hex.
const first_album: List<Text> = [
  "81a74564c0997a85ba420c46b162227aadd2199e0201ad03000df526f26b0082367728c00002199701008236",
  "7728c00103199e010182367728c002001959040182367728c003011959040182367728c00402196004018236",
  "7728c001001992040182367728c002011992040182367728c003021992040182367728c00403199204018236",
  "7728c005041992040182367728c0030319cd040182367728c0040419cd040182367728c0050519cd046c18dc",
  "18e118e6195703195c03196103196603196b03197003197a03197f0319840300c0c42885ba420c46b162227a",
  "add20000606d18d718dc18e118e618eb18f018f518fa18ff190401190901190e011913010183b3b905",
]

test "an album from before light taps opens, with the same rides" {
  Fs.files["album"] = codec.from_hex(first_album.join("")) else panic("it's hex")
  expect load("album") == album_of([
    recorded(:little_dippers, perfect_taps(:little_dippers), retries: 1),
    recorded(:midnight_gemini, full_taps(215, 13)),
  ])
}

test "an album that's cut short, or has any byte changed, is refused and left alone" {
  ours = album_of([modest()])
  whole = encode(ours)
  for at in 0..whole.size {
    var changed = copy whole
    changed[at] ^= 1
    for damaged in [changed, copy whole[..at]] {
      Fs.files["album"] = damaged
      expect load("album") fails Damaged {}
      expect save("album", ours) fails Damaged {}
      expect io.read("album") == damaged
    }
  }
}

test "presses that don't earn the souvenir that was saved with them are refused" {
  saved = saved_form(modest())
  taps = each(List<Tap>(), early_taps() + full_taps(850, 80))
  presses = Set.of(taps.map(tap => tap.tick))
  expect restored(:little_dippers, SavedRide { ..saved, presses }) fails Damaged {}
}

test "of two equal rides, the one that was saved first stays" {
  first = save("album", album_of([recorded(:little_dippers, too_many_taps())]))
  expect save("album", album_of([recorded(:little_dippers, [])])) == first
  expect load("album") == first
}

test "games that save at the same time lose only the rides that were beaten" {
  set_time_limit(120s)
  rides = [perfect(:little_dippers), perfect(:camelback_twins), modest()]
  simulate(only: [], () => {
    _ = tasks.map(rides, finished => save("album", album_of([finished])))
  })

  expect load("album") == album_of(rides[..2])
}

test "a crash or a failing disk leaves the old album or the new one" {
  set_time_limit(120s)
  before = save("album", album_of([modest()]))
  after = album_of([perfect(:little_dippers)])
  was_saved = simulate(() => sim.with_crashes(() => {
    _ = save("album", after) catch _ { return false }
    true
  }))

  found = load("album")
  expect found == after or (found == before and not was_saved)
}

test "a power cut at any point of a save leaves the old album or the new one" {
  set_time_limit(120s)
  before = save("album", album_of([modest()]))
  after = album_of([perfect(:little_dippers)])
  Disk.power_loss_after = each(0..10)
  saved = save("album", after) catch _ { before }
  Disk.restart(each(0..4))
  expect [saved, after].has(load("album"))
}
