// A slow and obvious version of the game, written from README.md's words. It has rows, columns and
// lists, and uses none of the program's code, apart from its types.
import random
import ./board { Position, Side }
import ./rules { Verdict }

pub data Model { geese: List<(Int, Int)>, fox: (Int, Int), turn: Side }

pub fn Model.of(position: Position) -> Model {
  points = List.filled_by(25, n => n).filter(n => (position.geese >> n) % 2 == 1)
  Model {
    geese: points.map(n => (n / 5, n % 5)),
    fox: (position.fox / 5, position.fox % 5),
    turn: position.turn,
  }
}

pub fn Model.position(self) -> Position {
  geese = u32(@geese.sum(((row, column)) => 1 << (5 * row + column)))
  Position { geese, fox: 5 * @fox.0 + @fox.1, turn: @turn }
}

fn Model.is_free(self, point: (Int, Int)) -> Bool {
  0 <= point.0 < 5 and 0 <= point.1 < 5 and point != @fox and not @geese.has(point)
}

fn lines_from(point: (Int, Int)) -> List<(Int, Int)> {
  var lines: List<(Int, Int)> = [(0, 1), (0, -1), (1, 0), (-1, 0)]
  if (point.0 + point.1) % 2 == 0 { lines.extend([(1, 1), (1, -1), (-1, 1), (-1, -1)]) }
  lines
}

// Lists what each legal move leads to.
pub fn Model.successors(self) -> List<Model> {
  var found = List<Model>()
  if @geese.size <= 3 { return found }
  for from in if @turn is :geese { copy @geese } else { List.filled(1, @fox) } {
    for (up, right) in lines_from(from) {
      beside = (from.0 + up, from.1 + right)
      beyond = (from.0 + 2 * up, from.1 + 2 * right)
      if @turn is :geese {
        if up == -1 and @is_free(beside) {
          geese = @geese.map(goose => if goose == from { beside } else { goose })
          found.push(Model { geese, fox: @fox, turn: :fox })
        }
      } else if @is_free(beside) {
        found.push(Model { geese: @geese, fox: beside, turn: :geese })
      } else if @geese.has(beside) and @is_free(beyond) {
        geese = @geese.filter(goose => goose != beside)
        found.push(Model { geese, fox: beyond, turn: :geese })
      }
    }
  }

  found
}

// Searches every line of play to its end, and remembers nothing.
pub fn Model.search(self) -> Verdict {
  if @geese.size <= 3 { return :fox_wins }
  results = @successors().map(next => next.search())
  if results.is_empty() {
    return if @turn is :geese and @geese.size == 4 { :draw } else { :geese_win }
  }

  (win, loss) = if @turn is :fox {
    (Verdict.fox_wins, Verdict.geese_win)
  } else {
    (Verdict.geese_win, Verdict.fox_wins)
  }

  if results.has(win) { win } else if results.has(:draw) { :draw } else { loss }
}

// Says whether this side can force a win with at most this many moves of its own.
pub fn Model.wins_within(self, winner: Side, moves: Int) -> Bool {
  if moves < 0 { return false }
  nexts = @successors()
  if nexts.is_empty() {
    return @search() == if winner is :fox { :fox_wins } else { :geese_win }
  }

  if @turn == winner {
    nexts.any(next => next.wins_within(winner, moves - 1))
  } else {
    nexts.all(next => next.wins_within(winner, moves))
  }
}

// Scatters the pieces, and keeps those whose geese have at most `steps` rows to go between them.
pub fn random_position(edit rng: random.Rng, geese: Int, steps: Int = 24) -> Position {
  var points = List.filled_by(25, n => (n / 5, n % 5))
  loop {
    rng.shuffle(edit points)
    if points[..geese].sum(goose => goose.0) > steps { continue }
    turn: Side = if rng.chance(0.5) { :fox } else { :geese }
    return Model { geese: copy points[..geese], fox: points[geese], turn }.position()
  }
}
