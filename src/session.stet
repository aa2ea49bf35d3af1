// The conversation during a game. It takes the lines that the person types, and returns the text to
// show them.
import random
import ./board { Position, Side }
import ./game { Game }
import ./notation { move_text, one_of }
import ./oracle
import ./rules { Move, Verdict }
import ./search { is_lost_for, is_right }
import ./taunts
import ./verdicts { Table }

const help = """
  Pieces move one step along a line, and geese only move down the board.
  The fox may also jump a goose in a straight line, and eats it.
  The fox wins by eating its way down to three geese, and loses if it can't move.
  When the geese can't move, they win if five or six are left, and draw with four.
  Type a move such as c4-c3, or: moves, help, quit.
  """

// The number of the person's moves after which an undecided game is called a draw.
pub type Limit = Int where 1 <= it <= 99

pub type Session {
  pub readonly game: Game,
  pub readonly limit: Limit?,
  rng: random.Rng,
  has_gloated: Bool = false,
  pub readonly is_over: Bool = false,
  // Every table that it has been given was right.
  pub readonly is_informed: ProofOnly<Bool>,
}
  claim if @is_informed { @game.is_informed }

  // Once the oracle has gloated, the game is lost, and can only end in the oracle's win.
  claim if @is_informed and @has_gloated { is_lost_for(@game.position(), @game.person) }
  claim if @is_informed and @has_gloated and not rules.can_move(@game.position()) {
    rules.final_verdict(@game.position()) == rules.win_for(@game.person.opponent)
  }

  // A gloat is never taken back, and nobody changes sides.
  claim every method {
    (@has_gloated or not old @has_gloated) and @game.person == old @game.person
  }

  claim every method { @limit == old @limit }

// The oracle has said and done all that it should. It has gloated if the game is lost, and unless
// the game is over, the person has a move to make. Only a gloat lets that move be past the limit.
pub spec fn Session.is_up_to_date(self) -> Bool {
  (not @is_informed or @has_gloated == is_lost_for(@game.position(), @game.person))
    and (@is_over or (@game.position().turn == @game.person and rules.can_move(@game.position())))
    and (@is_over
      or @has_gloated
      or if @limit is some(limit) { @game.moves_made < limit } else { true })
}

// The person has used up their moves, and neither the rules nor a gloat have decided the game.
pub spec fn Session.is_drawn_by_limit(self) -> Bool {
  @limit is some(limit)
    and @game.moves_made == limit
    and rules.can_move(@game.position())
    and not @has_gloated
}

// Lists the positions whose verdicts `start` needs.
pub fn needs_to_start(position: Position, person: Side) -> List<Position> {
  claim every table: Table {
    if table.knows_all(result) { can_respond(table, position, person) }
  }

  if position.turn == person { [position] } else { oracle.needs(position) + [position] }
}

// Returns the session and its first words, which include the oracle's move if it goes first.
pub fn start(
  table: Table,
  position: Position,
  person: Side,
  seed: u64,
  limit: Limit? = none,
) -> (Session, Text) {
  proved require can_respond(table, position, person)
  claim result.0.is_up_to_date() and result.0.is_informed == is_right(table)
  claim result.0.game.person == person and result.0.game.history.start == position
  claim result.0.limit == limit and result.0.game.moves_made == 0
  claim result.0.is_over == not rules.can_move(result.0.game.position())
  claim Session.call_draw never called
  claim if is_right(table) { result.0.has_gloated == is_lost_for(position, person) }
  claim taunts.gloat.calls.size == Int(result.0.has_gloated) and taunts.needle never called
  claim if is_right(table) and taunts.last_word called { result.0.has_gloated }
  claim never panics

  var session = Session {
    game: Game.new(position, person),
    limit,
    rng: random.new(seed),
    is_informed: proof_only(is_right(table)),
  }

  text = "You are the {person.name}.\n{help}\n\n{session.respond(table)}"
  (session, text)
}

pub fn Session.prompt(self) -> Text { "Move {@game.moves_made + 1}> " }

// Lists the positions whose verdicts `answer` needs for this line.
pub fn Session.needs(self, line: [u8]) -> List<Position> {
  claim every table: Table {
    if table.knows_all(result) { @can_answer(table, line) }
  }

  now = @game.position()
  move = notation.parse_move(line) else return []
  if not rules.is_legal(now, move) { return [] }
  oracle.needs(rules.after(now, move)) + rules.next_positions(now) + [now]
}

pub spec fn Session.can_answer(self, table: Table, line: [u8]) -> Bool {
  now = @game.position()
  move = notation.parse_move(line) else return true
  if not rules.is_legal(now, move) { return true }
  table.knows(now) and table.knows_moves(now) and oracle.can_choose(table, rules.after(now, move))
}

pub spec fn can_respond(table: Table, position: Position, person: Side) -> Bool {
  table.knows(position) and (position.turn == person or oracle.can_choose(table, position))
}

pub spec fn is_farewell(line: [u8]) -> Bool {
  word = line.trim().lower_ascii().utf8_lossy()
  word == "quit" or word == "resign"
}

pub fn Session.answer(edit self, table: Table, line: [u8]) -> Text {
  require not @is_over
  proved require @is_up_to_date(), @can_answer(table, line)
  claim @is_up_to_date() and @is_informed == (old @is_informed and is_right(table))

  // The only move that's made for the person is the one that they typed.
  claim before Game.play_person(_, _, move) { notation.parse_move(line) == move }
  claim Game.play_person.calls.size <= 1
  claim if notation.parse_move(line) is some(move) and rules.is_legal(old @game.position(), move) {
    @game.moves_made == old @game.moves_made + 1
      and @is_over == (not rules.can_move(@game.position()) or @is_drawn_by_limit())
  } else {
    @game == old @game and @is_over == is_farewell(line)
  }

  // The limit's draw is announced just when a move has ended a game that could have gone on.
  claim Session.call_draw.calls.size == Int(
    @game.moves_made > old @game.moves_made and @is_over and rules.can_move(@game.position())
  )

  // If it gloats now, this line is the move that lost, and that's the last slip.
  claim if @is_informed and @has_gloated and not old @has_gloated {
    @game.slips.last() is some(slip)
      and notation.parse_move(line) == slip.move
      and (slip.number, slip.position) == (old @game.moves_made + 1, old @game.position())
  }

  // No reply, not even to a line that isn't a move, has a taunt out of turn.
  claim taunts.gloat.calls.size == Int(@has_gloated and not old @has_gloated)
  claim if taunts.needle called { old @has_gloated }
  claim if @is_informed and taunts.last_word called { @has_gloated and @is_over }
  claim never panics

  @is_informed = proof_only(@is_informed and is_right(table))

  match line.trim().lower_ascii().utf8_lossy() {
    "" => ""
    "help" | "?" => "{help}\n"
    "moves" => "{@legal_moves()}\n"
    "quit" | "resign" => @leave()
    else => {
      move =
        notation.parse_move(line) else return "Type a move such as c4-c3, or: moves, help, quit.\n"
      if not rules.is_legal(@game.position(), move) {
        return "That isn't legal. {@legal_moves()}\n"
      }

      @game.play_person(table, move)
      "\n{@respond(table)}"
    }
  }
}

// Ends a game that isn't finished.
pub fn Session.leave(edit self) -> Text {
  claim @is_over and @has_gloated == old @has_gloated and @is_informed == old @is_informed
  claim @game == old @game

  @is_over = true
  "You left the game.\n{@list_of_mistakes()}"
}

// Says all that there is to say before the person's next move.
fn Session.respond(edit self, table: Table) -> Text {
  proved require can_respond(table, @game.position(), @game.person)
  proved require not @is_over, not @is_informed or is_right(table)
  proved require if @limit is some(limit) { @has_gloated or @game.moves_made <= limit }
  claim @is_up_to_date() and @is_informed == old @is_informed
  claim @is_over == (not rules.can_move(@game.position()) or @is_drawn_by_limit())
  claim Session.call_draw.calls.size == Int(@is_drawn_by_limit())
  claim @game.slips == old @game.slips and @game.history.start == old @game.history.start
  claim if @is_informed {
    @has_gloated == is_lost_for(old @game.position(), @game.person)
  }

  // The gloat is spoken just once, and comes first, with the blame right after it.
  claim taunts.gloat.calls.size == Int(@has_gloated and not old @has_gloated)
  claim if @has_gloated and not old @has_gloated {
    any taunts.gloat(_, _) returned words { result.starts_with(spoken(words) + (old self).blame()) }
  }

  // The other taunts only follow a gloat, and all are in the oracle's own voice.
  claim if taunts.needle called { old @has_gloated }
  claim if @is_informed and taunts.last_word called { @has_gloated and @is_over }
  claim before taunts.gloat(voice, _) { voice != old @game.person }
  claim before taunts.needle(voice, _) { voice != old @game.person }
  claim before taunts.last_word(voice) { voice != old @game.person }
  claim never panics

  side = @game.person.opponent
  was_gloating = @has_gloated
  var text = ""
  if not was_gloating and @game.is_lost(table) {
    @has_gloated = true
    text.add(spoken(taunts.gloat(side, edit @rng)))
    text.add("{@blame()}\n\n")
  }

  if @game.play_oracle(table, edit @rng) is some(move) {
    text.add(
      "The oracle plays {move_text(move)}{if move.is_jump() { ", and eats a goose" } else { "" }}.\n"
    )
  }

  text.add("{notation.drawing(@game.position())}\n")
  if rules.outcome(@game.position()) is some(outcome) {
    @is_over = true
    text.add("Game over: {notation.verdict_text(outcome)}. {ending(@game.position())}\n")
    if outcome == rules.win_for(side) { text.add(spoken(taunts.last_word(side))) }
    text.add(@list_of_mistakes())
  } else if was_gloating {
    text.add(spoken(taunts.needle(side, @game.moves_made)))
  } else if not @has_gloated and @limit is some(limit) and @game.moves_made == limit {
    // A gloat promises a win, so a game that has had one is played to its end.
    text.add(@call_draw())
  }

  text
}

fn Session.call_draw(edit self) -> Text {
  // There's a limit, the person has made all of its moves, and the oracle has replied.
  proved require @limit is some(limit) and @game.moves_made >= limit
  proved require @game.position().turn == @game.person

  // The draw overturns neither a finished game's result nor a gloat.
  proved require rules.can_move(@game.position()), not @has_gloated

  @is_over = true
  "Game over: a draw. The move limit has been reached.\n{@list_of_mistakes()}"
}

fn Session.blame(self) -> Text {
  proved require not @is_informed or is_lost_for(@game.position(), @game.person)

  // It blames the move that led from a game that wasn't lost to one that was, if there was one.
  claim if @is_informed {
    if @game.slips.last() is some(slip) {
      result == slip.description(slip.harm())
        and not is_lost_for(slip.position, @game.person)
        and is_lost_for(rules.after(slip.position, slip.move), @game.person)
    } else {
      is_lost_for(@game.history.start, @game.person)
    }
  }

  slip = @game.slips.last() else return "You were lost before you made a move."
  slip.description(slip.harm())
}

// Lists the person's slips, each with the options that replay the game from just before it.
fn Session.list_of_mistakes(self) -> Text {
  if @game.slips.is_empty() {
    return if @game.moves_made > 0 { "You made no mistakes.\n" } else { "" }
  }

  var text = ""
  for slip in @game.slips {
    text.add("\n{slip.description(slip.harm())}\n{slip.how_to_retry()}\n")
  }

  text
}

fn Session.legal_moves(self) -> Text { "You can play {one_of(rules.moves(@game.position()))}." }

// Says why a finished game is over.
fn ending(position: Position) -> Text {
  geese = position.geese.count_ones()
  if geese < rules.geese_to_draw { return "Too few geese are left." }
  if position.turn is :fox {
    "The fox is trapped."
  } else {
    "{geese} geese have gone as far as they can."
  }
}

fn spoken(words: Str) -> Text { "Oracle: \"{words}\"\n" }
