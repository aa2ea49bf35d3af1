// The table as a file: an 8-byte signature, the packed verdicts, and a little-endian CRC-32 of
// both.
import crc
import ./verdicts { Table, packed_size }

// Every version's signature begins with this.
pub const family = "FOXGEES"

// The last byte is a version. Raise it if the game's rules or the addresses change, since an older
// table would then give wrong verdicts.
const signature = "FOXGEES1"

// There's only one right table, and this is its checksum. A file's own checksum shows that it's as
// it was saved, but not that what was saved is right.
const right_checksum: u32 = 3_078_173_110

pub const packed_at = signature.size
pub const checksum_at = packed_at + packed_size
pub const file_size = checksum_at + 4

pub table Problem | message: LogLine {
  not_a_table     | "it isn't a table from this version of the program"
  wrong_size      | "it's the wrong size for a table"
  damaged         | "the table is damaged"
  wrong_verdicts  | "the table has wrong verdicts"
}

// Passes a whole file to `add`, with the packed verdicts that `fill` passes to its own argument.
pub fn write<E>(add: fn([u8]) fails E, fill: fn(fn([u8]) fails E) fails E) {
  var checksum = crc.crc32(0, signature), written = packed_at
  add(signature)
  fill(piece => {
    checksum = crc.crc32(checksum, piece)

    // With a cut here, a buffered save writes whole runs of pages. The system then caches the file
    // in larger parts, and it's quicker to read.
    cut = min(written.round_up(65_536) - written, piece.size)
    add(piece[..cut])
    add(piece[cut..])
    written += piece.size
  })

  add(checksum.le_bytes())
}

// The file has the right signature, size and checksum, and no verdict is missing.
pub spec fn is_intact(bytes: [u8]) -> Bool {
  bytes.size == file_size
    and bytes[..packed_at] == signature.bytes
    and bytes.load_le32(checksum_at) == crc.crc32(0, bytes[..checksum_at])
    and verdicts.are_sound(bytes[packed_at..checksum_at], 0)
}

pub spec fn is_believable(bytes: [u8]) -> Bool {
  is_intact(bytes) and bytes.load_le32(checksum_at) == right_checksum
}

// The one test of a table's file. It takes the file in pieces of any size, in order.
pub type Checker {
  at: Size = 0,
  // The signature, and all that follows the verdicts, as the file has them.
  head: List<u8> = [],
  tail: List<u8> = [],
  // Of the bytes so far, apart from the tail.
  pub readonly checksum: u32 = 0,
  is_complete: Bool = true,
  pub readonly seen: ProofOnly<List<u8>> = proof_only([]),
}
  claim @at == @seen.size
  claim @head == @seen[..min(@at, packed_at)] and @tail == @seen[min(@at, checksum_at)..]
  claim @checksum == crc.crc32(0, @seen[..min(@at, checksum_at)])
  claim @is_complete
    == every i in packed_at..min(@at, checksum_at) { verdicts.is_sound(@seen[i], i - packed_at) }

pub fn Checker.new() -> Checker {
  claim result.seen.is_empty()

  Checker {}
}

// Takes the next piece, and passes any verdicts in it to `visit`, with the number of packed bytes
// before them. They mustn't be believed until `finish` has succeeded.
pub fn Checker.add(edit self, piece: [u8], visit: fn([u8], Size)) {
  claim @seen == old @seen + piece

  start = (packed_at - @at).clamp(0, piece.size)
  end = (checksum_at - @at).clamp(0, piece.size)
  @head.extend(piece[..start])
  @tail.extend(piece[end..])
  @checksum = crc.crc32(@checksum, piece[..end])
  if start < end {
    before = @at + start - packed_at
    @is_complete = @is_complete and verdicts.is_complete(piece[start..end], before)
    visit(piece[start..end], before)
  }

  @at += piece.size
  @seen = proof_only(@seen + piece)
}

pub fn Checker.finish(self) {
  claim succeeds == is_believable(@seen)
  claim if fails Problem.wrong_verdicts { is_intact(@seen) }
  claim never panics

  if @head != signature.bytes { fail Problem.not_a_table }
  if @at != file_size { fail Problem.wrong_size }
  if @tail.load_le32(0) != @checksum or not @is_complete { fail Problem.damaged }
  if @checksum != right_checksum { fail Problem.wrong_verdicts }
}

// Checks a file that's all in memory, and keeps every verdict.
pub fn decode(bytes: [u8]) -> Table {
  claim succeeds == is_believable(bytes)
  claim if succeeds { result.knows_everything() }
  claim if succeeds {
    result is :whole(packed) and packed == bytes[packed_at..checksum_at]
  }

  claim never panics

  var checker = Checker.new()
  checker.add(bytes, (_, _) => {})
  checker.finish()
  :whole(copy bytes[packed_at..checksum_at])
}
