// Finds tracks that were given twice, in a copied file or under another run's name.
import splitmix
import ./sheet { BadInput }
import ./uptime { Instant }

// Stands for some tracks' times and angles, whatever their order.
pub type Fingerprint { tracks: Int = 0, sum: u64 = 0 }

pub fn Fingerprint.new() -> Fingerprint { Fingerprint {} }

pub fn Fingerprint.add(edit self, instant: Instant, x: F64, y: F64) {
  var hash = splitmix.mix(u64.wrap(instant) +% splitmix.increment)

  // Adding 0 turns -0 into 0, which is the same angle.
  for angle in [x, y] { hash = splitmix.mix(hash ^ (angle + 0.0).bits()) }

  @tracks += 1
  @sum = @sum +% hash
}

// Fewer tracks than this could match by chance, if their times and angles are coarse.
const enough_to_tell = 10

// Where each fingerprint was first seen.
pub type Register { sources: Map<Fingerprint, Text> = Map() }

pub fn Register.new() -> Register { Register {} }

// Records the tracks that one file has for one run, and fails if they've been seen before.
pub fn Register.add(edit self, fingerprint: Fingerprint, run: Str, file: Str) {
  if fingerprint.tracks < enough_to_tell { return }
  if @sources.get(fingerprint) is some(source) {
    fail BadInput { message: "run {run} has the same tracks as {source}" }
  }

  @sources[fingerprint] = "run {run} in {file}"
}
