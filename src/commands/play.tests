// Playing a game, with or without a limit.
import server/scenarios { read_file, run_command }
import ../board { Side }
import ../main { board_of, printed, trap, with_table }

const help = """
  Pieces move one step along a line, and geese only move down the board.
  The fox may also jump a goose in a straight line, and eats it.
  The fox wins by eating its way down to three geese, and loses if it can't move.
  When the geese can't move, they win if five or six are left, and draw with four.
  Type a move such as c4-c3, or: moves, help, quit.
  """

fn greeting(person: Side) -> Text { "You are the {person.name}.\n{help}\n" }

test "a game is lost, gloated over and reviewed" with scenarios {
  with_table(() => {
    from = "...../...../..G../.F.../GG..G:geese"
    result = run_command("play --from {from} --seed 1", input: "c3-c2\n")
    expect result.exit_code == 0 and result.stderr == ""
    expect result.stdout.contains("You cannot escape.\"\nMove 1, c3-c2, lost the game.")
    expect result.stdout.contains("The oracle plays b2xd2, and eats a goose.")
    expect result.stdout.ends_with("To try again: play --as geese --from {from}\n")
  })
}

test "the oracle opens against the fox, and the end of input leaves the game" with scenarios {
  with_table(() => {
    result = run_command("play --as fox --seed 7")
    expect result.exit_code == 0 and result.stdout.count("The oracle plays") == 1
    expect result.stdout.ends_with("Move 1> \nYou left the game.\n")
    expect run_command("play --as fox --seed 7") == result
  })
}

test "a game that's lost from the start has its gloat at once, and can be resigned" with scenarios {
  with_table(() => {
    rows = "...../...../...../G.G../G..FG"
    expect run_command("play --from {rows}:geese --seed 1", "help\nresign\n") == printed("""
      {greeting(:geese)}
      Oracle: "Do you hear that? It's the oven, warming up. You cannot escape."
      You were lost before you made a move.

      {board_of(rows)}
      Move 1> {help}
      Move 1> You left the game.
      """)
  })
}

test "a game that's over from the start has no prompt, and no list of mistakes" with scenarios {
  with_table(() => {
    rows = "...../...../...../G..../FGGG."
    expect run_command("play --from {rows}:geese") == printed("""
      {greeting(:geese)}
      {board_of(rows)}
      Game over: a draw. 4 geese have gone as far as they can.
      """)
  })
}

test "only the person's legal moves count toward the limit" with scenarios {
  with_table(() => {
    command = "play --as fox --from ...G./...../G..../...../.FGGG:geese --limit 2"
    expect run_command(command, "pass\nb1xb3\n\nmoves\na1-e4\nb3-c3\nc3-b2\n") == printed("""
      {greeting(:fox)}
      The oracle plays a3-b2.
      {board_of("...G./...../...../.G.../.FGGG")}
      Move 1> Type a move such as c4-c3, or: moves, help, quit.
      Move 1>{" "}
      The oracle plays d5-d4.
      {board_of("...../...G./.F.../...../..GGG")}
      Move 2> Move 2> You can play b3-b2, b3-a3, b3-c3 or b3-b4.
      Move 2> That isn't legal. You can play b3-b2, b3-a3, b3-c3 or b3-b4.
      Move 2>{" "}
      The oracle plays d4-e3.
      {board_of("...../...../..F.G/...../..GGG")}
      Game over: a draw. The move limit has been reached.
      You made no mistakes.
      """)
  })
}

test "a game that's won on the last move of its limit is a win" with scenarios {
  with_table(() => {
    rows = "...../.G.../...../.G..G/GFGG."
    expect run_command("play --as geese --from {rows}:geese --limit 1", "b4-b3\n") == printed("""
      {greeting(:geese)}
      {board_of(rows)}
      Move 1>{" "}
      {board_of("...../...../.G.../.G..G/GFGG.")}
      Game over: the geese win. The fox is trapped.
      You made no mistakes.
      """)
  })
}

test "a win that's too slow for the limit is a draw, and no mistake" with scenarios {
  with_table(() => {
    rows = "...../.G.../...../.G.../GFGGG"
    command = "play --as geese --from {rows}:geese --limit 1 --seed 7"
    expect run_command(command, "b4-a3\n") == printed("""
      {greeting(:geese)}
      {board_of(rows)}
      Move 1>{" "}
      The oracle plays b1xb3, and eats a goose.
      {board_of("...../...../GF.../...../G.GGG")}
      Game over: a draw. The move limit has been reached.
      You made no mistakes.
      """)
  })
}

test "a called game lists its mistakes, and is reviewed as unfinished" with scenarios {
  with_table(() => {
    rows = "...../.G.../...../GG.../GFGG."
    command = "play --as geese --from {rows}:geese --limit 1 --record short.txt"
    expect run_command(command, "b4-a3\n") == printed("""
      {greeting(:geese)}
      {board_of(rows)}
      Move 1>{" "}
      The oracle plays b1xb3, and eats a goose.
      {board_of("...../...../GF.../G..../G.GG.")}
      Game over: a draw. The move limit has been reached.

      Move 1, b4-a3, threw away the win. b4-b3 or b4-c3 would have won.
      To try again: play --as geese --from {rows}:geese
      """)
    expect read_file("short.txt") == "{rows}:geese\nb4-a3\nb1xb3\n"
    expect run_command("review short.txt") == printed("""
      Start: {rows}:geese, the geese win, with best play.
      Geese: Move 1, b4-a3, threw away the win. b4-b3 or b4-c3 would have won.
        Missed a win in 1: b4-b3
        To try again: play --as geese --from {rows}:geese
      End: ...../...../GF.../G..../G.GG.:geese, a draw, with best play.
      """)
  })
}

test "the limit is no escape from a gloat" with scenarios {
  with_table(() => {
    input = "c3-c2\nc2-c1\n"
    result = run_command("play --from {trap} --seed 1 --limit 1", input)
    expect result.stdout.contains("Game over: the fox wins.")
    expect result == run_command("play --from {trap} --seed 1", input)
  })
}

test "a limit is a whole number from 1 to 99" with scenarios {
  with_table(() => {
    for value in ["0", "100", "-1", "1.5", "ten", "99999999999999999999", ""] {
      result = run_command("play --record game --limit {value}")
      expect result.exit_code == 2 and result.stdout == "" and result.stderr.contains("--limit")
      expect read_file("game") is none and run_command("play --limit {value}") == result
    }

    expect run_command("play --seed 1 --limit 99") == run_command("play --seed 1")
    for command in ["--help", "play --help"] {
      expect run_command(command).stdout.contains("--limit")
    }
  })
}
