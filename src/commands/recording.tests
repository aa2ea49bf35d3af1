// Recording a game while it's played.
import file_details
import io
import server/scenarios {
  HostProcess, becomes_true, main_host, power_loss, read_file, read_file_bytes, remove_file,
  run_command, set_disk_fault, start_command, write_file,
}
import ../main { printed, refusal, trap, with_table }

fn await_prompt(player: HostProcess, number: Int) {
  expect becomes_true(5s, () => player.stdout().ends_with("Move {number}> "))
}

// Calls `disturb` at this prompt of a recorded game, which then has to go on without its record.
fn expect_record_left_alone(prompt: Int, disturb: fn()) {
  moves = ["c3-c2\n", "c2-c1\n"]
  player = start_command("play --from {trap} --seed 1 --record game")
  for move in moves[..prompt - 1] { player.type_text(move) }
  await_prompt(player, prompt)
  disturb()
  left = read_file_bytes("game")

  for move in moves[prompt - 1..] { player.type_text(move) }
  exit_code = player.wait_for_exit(5s)
  expect read_file_bytes("game") == left
  expect exit_code == 1
  expect player.stderr().lines() is [warning] and warning.starts_with("foxgeese: \"game\": ")
  expect player.stdout() == run_command("play --from {trap} --seed 1", moves.join("")).stdout
}

fn edit_in_place(path: Path, contents: [u8]) {
  main_host().run_function(() => {
    file = io.open_to_write(path)
    file.write_at(0, contents)
    file.resize(contents.size)
  })
}

// What a person can do to a file.
type Meddling =
  | overwrite(at: u8, byte: u8)
  | splice(at: u8, removed: u8, added: List<u8>)
  | replace(added: List<u8>)
  | replace_with_link
  | move_away
  | remove

test "a game is recorded, and then reviewed" with scenarios {
  with_table(() => {
    input = "moves\nc3-c4\nC3 C2\nc2c1\n"
    result = run_command("play --from {trap} --seed 1 --record mine.txt", input)
    expect result == run_command("play --from {trap} --seed 1", input)
    expect result == printed("""
      You are the geese.
      Pieces move one step along a line, and geese only move down the board.
      The fox may also jump a goose in a straight line, and eats it.
      The fox wins by eating its way down to three geese, and loses if it can't move.
      When the geese can't move, they win if five or six are left, and draw with four.
      Type a move such as c4-c3, or: moves, help, quit.

        5  . - . - . - . - .
           | \\ | / | \\ | / |
        4  . - . - . - . - .
           | / | \\ | / | \\ |
        3  . - . - G - . - .
           | \\ | / | \\ | / |
        2  G - . - . - . - .
           | / | \\ | / | \\ |
        1  G - F - G - . - G
           a   b   c   d   e

      Move 1> You can play c3-b2, c3-c2 or c3-d2.
      Move 1> That isn't legal. You can play c3-b2, c3-c2 or c3-d2.
      Move 1>{" "}
      Oracle: "Do you hear that? It's the oven, warming up. You cannot escape."
      Move 1, c3-c2, lost the game. c3-b2 would have drawn.

      The oracle plays b1xd1, and eats a goose.
        5  . - . - . - . - .
           | \\ | / | \\ | / |
        4  . - . - . - . - .
           | / | \\ | / | \\ |
        3  . - . - . - . - .
           | \\ | / | \\ | / |
        2  G - . - G - . - .
           | / | \\ | / | \\ |
        1  G - . - . - F - G
           a   b   c   d   e

      Move 2>{" "}
      The oracle plays d1xb1, and eats a goose.
        5  . - . - . - . - .
           | \\ | / | \\ | / |
        4  . - . - . - . - .
           | / | \\ | / | \\ |
        3  . - . - . - . - .
           | \\ | / | \\ | / |
        2  G - . - . - . - .
           | / | \\ | / | \\ |
        1  G - F - . - . - G
           a   b   c   d   e

      Game over: the fox wins. Too few geese are left.
      Oracle: "Delicious. I did tell you."

      Move 1, c3-c2, lost the game. c3-b2 would have drawn.
      To try again: play --as geese --from ...../...../..G../G..../GFG.G:geese
      """)
    expect read_file("mine.txt") == "{trap}\nc3-c2\nb1xd1\nc2-c1\nd1xb1\n"
    expect run_command("review mine.txt") == printed("""
      Start: ...../...../..G../G..../GFG.G:geese, a draw, with best play.
      Geese: Move 1, c3-c2, lost the game. c3-b2 would have drawn.
        The fox wins in 2: b1xd1 c2-c1 d1xb1
        To try again: play --as geese --from ...../...../..G../G..../GFG.G:geese
      End: ...../...../...../G..../GF..G:geese, the fox wins, and the game is over.
      """)
  })
}

test "a record never replaces a file, and isn't made for a game that can't begin" with scenarios {
  with_table(() => {
    write_file("ending.txt", "mine")
    expect run_command("play --record ending.txt", input: "quit\n")
      == refusal(1, "\"ending.txt\": it already exists")
    expect read_file("ending.txt") == "mine"
    expect run_command("play --record no/game") == refusal(1, "\"no/game\": no such file or folder")
    expect run_command("play --record game --from x").exit_code == 2
    expect run_command("play --record game --table none").exit_code == 1
    expect read_file("game") is none
  })
}

test "the record is complete at each prompt, and outlasts a kill or a power cut" with scenarios {
  set_time_limit(120s)
  is_power_cut = each(false, true)
  with_table(() => {
    player = start_command("play --from {trap} --seed 1 --record game")
    await_prompt(player, 1)
    expect read_file("game") == "{trap}\n"
    player.type_text("c3-c2\n")
    await_prompt(player, 2)
    if is_power_cut { power_loss() } else { player.signal(:kill) }
    expect read_file("game") == "{trap}\nc3-c2\nb1xd1\n"
    expect run_command("review game").stdout.ends_with("  The fox wins in 1: c2-c1 d1xb1\n")
  })
}

test "of two games that start with the same record, just one is played" with scenarios {
  with_table(() => {
    players = List.filled_by(2, _ => start_command("play --from {trap} --record game"))
    for player in players { player.close_input() }
    expect players.filter_map(player => player.wait_for_exit(5s)).sorted() == [0, 1]
    expect read_file("game") == "{trap}\n"
  })
}

test "a failed write is told of once, and the game goes on without its record" with scenarios {
  with_table(() => {
    player = start_command("play --from {trap} --seed 1 --record game")
    await_prompt(player, 1)
    set_disk_fault(:full)
    player.type_text("c3-c2\n")
    await_prompt(player, 2)
    warning = "foxgeese: \"game\": the disk is full. The rest of the game isn't recorded.\n"
    expect player.stderr() == warning

    set_disk_fault(:ok)
    player.type_text("c2-c1\n")
    expect player.wait_for_exit(5s) == 1 and player.stderr() == warning
    expect player.stdout() == run_command("play --from {trap} --seed 1", "c3-c2\nc2-c1\n").stdout
    expect read_file("game") == "{trap}\n"
  })
}

test "a record that's given a comment, or removed, during its game is left alone" with scenarios {
  set_time_limit(120s)
  change = each("comment first", "comment last", "remove")
  with_table(() => expect_record_left_alone(2, () => match change {
    "comment first" => edit_in_place("game", "# Monday\n{trap}\nc3-c2\nb1xd1\n")
    "comment last" => edit_in_place("game", "{trap}\nc3-c2\nb1xd1\n# unsure\n")
    else => remove_file("game")
  }))
}

test "whatever is done to a record during its game, play leaves it so, and says so once" (
  meddling: Meddling,
  is_before_first_move: Bool,
) with scenarios {
  set_time_limit(120s)
  saved = if is_before_first_move { "{trap}\n" } else { "{trap}\nc3-c2\nb1xd1\n" }
  var edited = copy saved.bytes
  match meddling {
    :overwrite(at, byte) => edited[at % saved.size] = byte
    :splice(at, removed, added) => {
      start = at % (saved.size + 1)
      edited = concat([edited[..start], added, edited[min(start + removed, saved.size)..]])
    }
    else => {}
  }

  if meddling is :overwrite(_, _) | :splice(_, _, _) and edited == saved.bytes { return }
  with_table(() => expect_record_left_alone(if is_before_first_move { 1 } else { 2 }, () => {
    match meddling {
      :overwrite(_, _) | :splice(_, _, _) => edit_in_place("game", edited)
      :replace(added) => main_host().run_function(() => io.save("game", concat([saved, added])))
      :replace_with_link => main_host().run_function(() => {
        io.rename("game", "moved")
        file_details.make_symlink("moved", "game")
      })
      :move_away => main_host().run_function(() => io.rename("game", "moved"))
      :remove => remove_file("game")
    }
  }))
}
