// Forges verdicts, for the tests and scripts that expect a wrong one to be found.
import ../src/address { Address }

// Changes the packed verdict at this address to one of the other two. `is_next` chooses which.
pub fn forge(edit packed: [u8], at: Address, is_next: Bool) {
  shift = 2 * (at % 4)
  code = (packed[at / 4] >> shift) & 0b11
  packed[at / 4] ^= (code ^ ((code + u8(is_next)) % 3 + 1)) << shift
}
