part of verdicts

spec fn is_marked(marks: u64) -> Bool { marks | 0x5555_5555_5555_5555 == u64.max_value() }

spec fn are_all_marked(marks: [[u64; 8]; 4]) -> Bool {
  every row in 0..4 {
    every k in 0..8 { is_marked(marks[row][k]) }
  }
}

spec fn is_full_to(bytes: [u8], end: Int) -> Bool {
  every i in 0..min(end, bytes.size) { is_full(bytes[i]) }
}

proof fn mark_byte(marks: u8, byte: u8) {
  claim ((marks & (byte | (byte <<% 1))) | 0x55 == 0xff)
    == (marks | 0x55 == 0xff and is_full(byte)) by bits
}

proof fn mark_word(marks: u64, bytes: [u8], at: Int) {
  require 0 <= at, at + 8 <= bytes.size

  spec word = bytes.load_le64(at)
  claim is_marked(marks & (word | (word <<% 1)))
    == (is_marked(marks) and every i in at..at + 8 { is_full(bytes[i]) })
}
