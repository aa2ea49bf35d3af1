test "the opening is read, written and drawn" {
  text = "GGGGG/..G../...../...../..F..:geese"
  expect parse_position(text) == board.opening
  expect position_text(board.opening) == text
  expect drawing(board.opening).lines() == [
    `  5  G - G - G - G - G`,
    `     | \ | / | \ | / |`,
    `  4  . - . - G - . - .`,
    `     | / | \ | / | \ |`,
    `  3  . - . - . - . - .`,
    `     | \ | / | \ | / |`,
    `  2  . - . - . - . - .`,
    `     | / | \ | / | \ |`,
    `  1  . - . - F - . - .`,
    `     a   b   c   d   e`,
  ]
}

test "a position that's written reads back" (geese: [Point; 6], fox: Point, turn: Side) {
  var flock: Points = 0
  for goose in geese { flock |= only(goose) }
  position = Position { geese: flock & ~only(fox), fox, turn }
  expect parse_position(position_text(position)) == position
}

test "a position that can't be is refused, with the reason" {
  expect parse_position("") fails :bad_shape
  expect parse_position("GGGGG/..G../...../..F..:geese") fails :bad_shape
  expect parse_position("GGGGG/..G.../..../...../..F..:geese") fails :bad_shape
  expect parse_position("GGGGG/..G../...../...../..F.é:geese") fails :bad_symbol
  expect parse_position("GGGGG/..G../...../...../..F..") fails :bad_turn
  expect parse_position("GGGGG/..G../...../...../..F..:hounds") fails :bad_turn
  expect parse_position("GGGGG/..G../...../...../.....:fox") fails :not_one_fox
  expect parse_position("GGGGG/..G../...../...../.FF..:fox") fails :not_one_fox
  expect parse_position("GGGGG/.GG../...../...../..F..:fox") fails :too_many_geese
}

test "a move that's written reads back" (move: Move) { expect parse_move(move_text(move)) == move }

test "a move may be typed in several ways" {
  expect parse_move(each("c4-c3", "c4c3", " C4 C3 ", "c4 - c3", "c4xc3"))
    == Move { from: 17, to: 12 }
  expect parse_move(each("", "c4", "c4-", "c4-c6", "f4-e3", "c0-c1", "c4--c3", "c4-c3-c2")) is none
}

test "nothing that's typed makes a parser panic" (line: List<u8>, text: Text) {
  _ = parse_move(line)
  _ = parse_position(text) catch _ { board.opening }
}
