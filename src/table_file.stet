// The table as a file: an 8-byte signature, the packed verdicts, and a little-endian CRC-32 of
// both.
import crc
import ./verdicts { Table, packed_size }

// The last byte is a version. Raise it if the game's rules or the addresses change, since an older
// table would then give wrong verdicts.
const signature = "FOXGEES1"

const checksum_at = signature.size + packed_size
pub const file_size = checksum_at + 4

pub table Problem | message: LogLine {
  not_a_table     | "it isn't a table from this version of the program"
  wrong_size      | "it's the wrong size for a table"
  damaged         | "the table is damaged"
}

// Passes a whole file to `add`, with the packed verdicts that `fill` passes to its own argument.
pub fn write<E>(add: fn([u8]) fails E, fill: fn(fn([u8]) fails E) fails E) {
  var checksum = crc.crc32(0, signature)
  add(signature)
  fill(piece => {
    checksum = crc.crc32(checksum, piece)
    add(piece)
  })

  add(checksum.le_bytes())
}

pub fn decode(bytes: [u8]) -> Table {
  if not bytes.starts_with(signature) { fail Problem.not_a_table }
  if bytes.size != file_size { fail Problem.wrong_size }
  if bytes.load_le32(checksum_at) != crc.crc32(0, bytes[..checksum_at]) { fail Problem.damaged }
  Table.from_packed(bytes[signature.size..checksum_at]) else fail Problem.damaged
}
