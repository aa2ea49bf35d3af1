import ./board
import ./notation
import ./solver

fn main() {
  Console.print(notation.drawing(board.opening))
  Console.print("{solver.solve().verdict(board.opening)}")
}
