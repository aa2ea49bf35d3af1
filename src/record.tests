import ./notation { position_text }

const opening = "GGGGG/..G../...../...../..F..:geese"
const ending = "...../G..../..G../GG.../FGG..:geese"

// Gives the start and the moves that were read, or else what's wrong.
fn read_in_pieces(bytes: [u8], piece_size: Int) -> Text {
  history = {
    var parser = Parser.new()
    for piece in bytes.chunks(piece_size) { parser.add(piece) }
    parser.finish()
  } catch bad {
    return "{bad.line}: {bad.reason}"
  }

  position_text(history.start) + history.moves.map(move => " {move_text(move)}").join("")
}

fn read_whole(text: Str) -> Text {
  whole = read_in_pieces(text, text.size + 1)
  expect read_in_pieces(text, 1) == whole
  whole
}

test "a record starts from its first word, or else from the opening" {
  expect read_whole("") == opening
  expect read_whole(" \r\n# and/or\n") == opening
  expect read_whole("c4-c3") == "{opening} c4-c3"
  expect read_whole("# A trap\n{ending}\r\n") == ending
  expect read_whole("\u{feff}{ending} a4-a3") == "{ending} a4-a3"
}

test "moves are read in every one-word form, between blanks and comments" {
  expect read_whole("C4C3\tc1xc2#c3-b2 é\r\n\n  b5-b4 # x\r# y\nc2-c4#")
    == "{opening} c4-c3 c1-c2 b5-b4 c2xc4"
}

test "the first bad word is refused, with its line" {
  expect read_whole("\nGGGGG/...../...../...../.....:fox x") == "2: there has to be exactly one fox"
  expect read_whole("c4-c3\r\n\r\nc1 c2\nx") == "3: \"c1\" isn't a move"
  expect read_whole("c4-c3\rc1-c2 # x\ry") == "3: \"y\" isn't a move"
  expect read_whole("137211") == "1: \"137211\" isn't a move"
  expect read_whole("{opening}\n{ending}") == "2: \"{ending}\" isn't a move"
  expect read_whole("c4-c3 {ending}") == "1: \"{ending}\" isn't a move"
  expect read_whole("c4-c3\n#\nb5-b4\nx")
    == "3: b5-b4 isn't legal. The fox can play c1-b1, c1-d1, c1-b2, c1-c2 or c1-d2."
  expect read_whole("{ending}\na4-a3\na1-a2") == "3: a1-a2 comes after the game is over"
}

test "a word that never ends is refused without being kept" {
  var parser = Parser.new()
  parser.add("#{"x".repeat(1000)}\n{"x".repeat(100)}")
  expect parser.add("x") fails BadWord { line: 2, .. }
}

test "any bytes are read the same, wherever they're cut" (bytes: List<u8>, piece_size: u8) {
  expect read_in_pieces(bytes, Int(piece_size) + 1) == read_in_pieces(bytes, 1)
}

table LineEnd | text: Str {
  lf          | "\n"
  crlf        | "\r\n"
  cr          | "\r"
}

type Word = nothing | next_move | longest_word
type Line { word: Word, has_comment: Bool, end: LineEnd }

test "a record is read the same, however each of its lines ends" (lines: List<Line>) {
  var history = History.new(board.opening), plain = "", mixed = ""
  for line in lines {
    var words = ""
    if line.word is :longest_word { words.add("x".repeat(max_word_bytes)) }
    if line.word is :next_move and rules.moves(history.position).first() is some(move) {
      words.add(move_text(move))
      history.play(move)
    }

    if line.has_comment { words.add("# c4-c3") }

    // A blank keeps a CR and the next line's LF from being one CRLF.
    if words.is_empty() and mixed.ends_with("\r") and line.end is :lf { words.add(" ") }
    plain.add("{words}\n")
    mixed.add("{words}{line.end.text}")
  }

  expect read_whole(mixed) == read_whole(plain)
  if lines.all(line => line.word is not :longest_word) {
    expect read_whole("{mixed}?") == "{lines.size + 1}: \"?\" isn't a move"
  }
}
