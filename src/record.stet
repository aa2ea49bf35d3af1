// A game as text: its starting position, its moves and any comments.
import ./board { Position }
import ./history { History }
import ./notation { move_text, one_of }
import ./rules { Move }

// Puts the position and each move on a line of its own.
pub fn text(history: History) -> Text {
  "{notation.position_text(history.start)}\n"
    + history.moves.map(move => "{move_text(move)}\n").join("")
}

// What's wrong with a record's first bad word.
pub data BadWord { line: Int, reason: Text }

// A position has at most 35 bytes. This leaves room to say what's wrong with one that's mistyped.
const max_word_bytes = 100

const byte_order_mark: [u8; 3] = [0xef, 0xbb, 0xbf]

// Reads a record in pieces. It keeps only the word that it's in, so comments take no memory.
pub type Parser {
  // None until the first word has been read.
  history: History? = none,
  word: List<u8> = [],
  line: Int = 1,
  bytes_read: Int = 0,
  is_in_comment: Bool = false,
  // The CR of a CRLF ends the line, and its LF may come in the next piece.
  is_after_cr: Bool = false,
}

pub fn Parser.new() -> Parser { Parser {} }

pub fn Parser.add(edit self, piece: [u8]) {
  for byte in piece {
    @bytes_read += 1
    match byte {
      '\n' if @is_after_cr => {}
      '\n' | '\r' => {
        @end_word()
        @line += 1
        @is_in_comment = false
      }
      _ if @is_in_comment => {}
      ' ' | '\t' => @end_word()
      '#' => {
        @end_word()
        @is_in_comment = true
      }
      else => {
        @word.push(byte)
        if @bytes_read == byte_order_mark.size and @word == byte_order_mark { @word.clear() }
        if @word.size > max_word_bytes {
          fail @bad("a word is too long to be a position or a move")
        }
      }
    }

    @is_after_cr = byte == '\r'
  }
}

pub fn Parser.finish(take self) -> History {
  @end_word()
  @history else History.new(board.opening)
}

fn Parser.end_word(edit self) {
  if @word.is_empty() { return }

  word = replace(edit @word, [])
  if @history is none and word.has('/') {
    start = notation.parse_position(word.utf8_lossy()) catch problem {
      fail @bad("{problem.message}")
    }

    @history = History.new(start)
    return
  }

  var history = @history.take() else History.new(board.opening)
  history.play(@legal_move(history.position, word))
  @history = history
}

fn Parser.legal_move(self, position: Position, word: [u8]) -> Move {
  claim if succeeds { rules.is_legal(position, result) }

  move = notation.parse_move(word) else fail @bad("\"{word.utf8_lossy()}\" isn't a move")
  if rules.is_legal(position, move) { return move }

  moves = rules.moves(position)
  if moves.is_empty() { fail @bad("{move_text(move)} comes after the game is over") }
  fail @bad("{move_text(move)} isn't legal. The {position.turn.name} can play {one_of(moves)}.")
}

fn Parser.bad(self, take reason: Text) -> BadWord { BadWord { line: @line, reason } }
