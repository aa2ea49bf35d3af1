// Forges one verdict at a time, all over the table, and has the audit name each. A sound table
// would pass even if the audit skipped a part of it, so this is what shows that it doesn't.
import parallel
import ../src/address { Address, flock_count, flock_start, position_count }
import ../src/audit { Audit, Flaw }
import ../src/blocks { ring_size }
import ../src/board { max_geese }
import ../src/solver

fn main() {
  sound = solver.packed_verdicts()
  places = places_to_forge()
  parallel.each_index(places.size, i => {
    at = places[i]
    flaw = flaw_in(forged(sound, at, is_next: i % 2 == 0))
    if flaw != some(Flaw.wrong_verdict(at)) { panic("the audit missed the forgery at {at}") }
  })
}

fn places_to_forge() -> List<Address> {
  // The stride is a prime, so it comes to each of a row's places. It's shorter than a full batch.
  var places = List<Address>()
  for at in 0..position_count by 6_337 { places.push(at) }

  // The edges are each size's first and last flock, and the two where the ring starts over.
  for size in 0..=max_geese {
    for rank in [0, flock_count(size) - 1, ring_size - 1, ring_size] {
      if rank >= flock_count(size) { continue }
      for at in flock_start(size, rank)..flock_start(size, rank + 1) { places.push(at) }
    }
  }

  places
}

// Changes the verdict at this address to one of the other two.
fn forged(sound: [u8], at: Address, is_next: Bool) -> List<u8> {
  var packed = sound.list()
  shift = 2 * (at % 4)
  code = (packed[at / 4] >> shift) & 0b11
  packed[at / 4] ^= (code ^ ((code + u8(is_next)) % 3 + 1)) << shift
  packed
}

fn flaw_in(packed: [u8]) -> Flaw? {
  var audit = Audit.new()
  for piece in packed.chunks(16_384) { audit.add(piece) }
  _ = audit.finish() catch flaw { return flaw }
  none
}
