import ./board
import ./notation

fn main() { Console.print(notation.drawing(board.opening)) }
