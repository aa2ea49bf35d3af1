// Positions and moves as people type and see them.
import ./board { Direction, Flock, Point, Points, Position, Side, has, only, width }
import ./rules { Move, Verdict }

pub table Problem | message: LogLine {
  bad_shape       | "a position is five rows of five points, with / between the rows"
  bad_symbol      | "a point is G for a goose, F for the fox or . if it's empty"
  bad_turn        | "a position ends with :geese or :fox, to say whose turn it is"
  not_one_fox     | "there has to be exactly one fox"
  too_many_geese  | "there can't be more than six geese"
}

// Reads a position such as GGGGG/..G../...../...../..F..:geese, whose first row is the top one.
pub fn parse_position(text: Str) -> Position {
  (diagram, turn_name) = text.cut(':')
  rows = diagram.split('/').list()
  if rows.size != width or rows.any(row => row.char_count() != width) { fail Problem.bad_shape }

  var geese: Points = 0, foxes: Points = 0
  for index, row in rows {
    for column, symbol in row.bytes {
      match symbol {
        'G' => geese |= only(point_at(width - 1 - index, column))
        'F' => foxes |= only(point_at(width - 1 - index, column))
        '.' => {}
        else => fail Problem.bad_symbol
      }
    }
  }

  if foxes.count_ones() != 1 { fail Problem.not_one_fox }
  flock = Flock.of(geese) else fail Problem.too_many_geese
  name = turn_name else fail Problem.bad_turn
  turn = Side.from_name(name) else fail Problem.bad_turn
  Position { geese: flock, fox: foxes.trailing_zeros(), turn }
}

pub fn position_text(position: Position) -> Text {
  var text = ""
  for row in reverse 0..width {
    for column in 0..width { text.add(symbol_at(position, point_at(row, column))) }
    text.add(if row > 0 { "/" } else { ":" })
  }

  text + position.turn.name
}

// Draws the board with its lines, and ends with a newline.
pub fn drawing(position: Position) -> Text {
  var text = ""
  for row in reverse 0..width {
    points = List.filled_by(width, column => point_at(row, column))
    text.add("  {row + 1}  {points.map(point => symbol_at(position, point)).join(" - ")}\n")
    if row == 0 { continue }
    text.add("     |")
    for point in points[..width - 1] {
      text.add(if has(Direction.down_right.starts, point) { ` \ |` } else { " / |" })
    }

    text.add("\n")
  }

  text + "     a   b   c   d   e\n"
}

// Reads a move such as c4-c3, c4xc2, "c4 c3" or c4c3. It needn't be legal.
pub fn parse_move(text: [u8]) -> Move? {
  typed = text.trim().lower_ascii()
  if typed.size < 4 { return none }
  between = typed[2..typed.size - 2].trim()
  if not (between.is_empty() or between == "-".bytes or between == "x".bytes) { return none }
  Move { from: try parse_point(typed[..2]), to: try parse_point(typed[typed.size - 2..]) }
}

pub fn move_text(move: Move) -> Text {
  "{point_text(move.from)}{if move.is_jump() { "x" } else { "-" }}{point_text(move.to)}"
}

pub fn one_of(moves: [Move]) -> Text {
  names = moves.map(move => move_text(move))
  if names.size < 2 { return names.join("") }
  "{names[..names.size - 1].join(", ")} or {names[names.size - 1]}"
}

pub table verdict_text(verdict: Verdict) -> Str {
  :fox_wins  => "the fox wins"
  :geese_win => "the geese win"
  :draw      => "a draw"
}

// Gives a position's verdict, and says whether the game is over.
pub fn standing(position: Position, verdict: Verdict) -> Text {
  timing = if rules.outcome(position) is none { "with best play" } else { "and the game is over" }
  "{verdict_text(verdict)}, {timing}"
}

fn parse_point(text: [u8]) -> Point? {
  [column, row] = text else return none
  if column is not 'a'..='e' or row is not '1'..='5' { return none }
  point_at(row - '1', column - 'a')
}

fn point_text(point: Point) -> Text { "{Char(u8('a' + point % width))}{point / width + 1}" }

fn point_at(row: Int, column: Int) -> Point { row * width + column }

fn symbol_at(position: Position, point: Point) -> Str {
  if point == position.fox { "F" } else if has(position.geese, point) { "G" } else { "." }
}
