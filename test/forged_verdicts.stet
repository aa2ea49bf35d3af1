// Forges one verdict at a time, all over the table, and has the audit name each. A sound table
// would pass even if the audit skipped a part of it, so this is what shows that it doesn't.
import parallel
import ../src/address { Address, flock_count, flock_start, position_count }
import ../src/audit { Audit, Flaw }
import ../src/blocks { ring_size }
import ../src/board { max_geese }
import ../src/solver
import ./forgery { forge }

fn main() {
  sound = solver.packed_verdicts()
  places = places_to_forge()
  parallel.each_index(places.size, i => {
    at = places[i]
    var packed = copy sound
    forge(edit packed, at, is_next: i % 2 == 0)
    flaw = flaw_in(packed)
    if flaw != some(Flaw.wrong_verdict(at)) { panic("the audit missed the forgery at {at}") }
  })
}

fn places_to_forge() -> List<Address> {
  // The stride is a prime, so it comes to each of a row's places. It's shorter than a full batch.
  var places = List<Address>()
  for at in 0..position_count by 6_337 { places.push(at) }

  // The edges are each size's first and last flock, and the two where the ring starts over.
  for size in 0..=max_geese {
    for rank in [0, flock_count(size) - 1, ring_size - 1, ring_size] {
      if rank >= flock_count(size) { continue }
      for at in flock_start(size, rank)..flock_start(size, rank + 1) { places.push(at) }
    }
  }

  places
}

fn flaw_in(packed: [u8]) -> Flaw? {
  var audit = Audit.new()
  for piece in packed.chunks(16_384) { audit.add(piece) }
  _ = audit.finish() catch flaw { return flaw }
  none
}
