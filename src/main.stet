// The command line, each command's steps, and the messages and exit codes for their failures.
import cli
import io
import system
import ./address { Address, position_count }
import ./advice
import ./audit { Audit }
import ./board { Position, Side }
import ./history { History }
import ./judge
import ./lines { Finder }
import ./notation
import ./record
import ./recorder { Recorder }
import ./review
import ./saved_table { SavedTable }
import ./saving
import ./session
import ./solver
import ./table_file

// Solves a small game of fox and geese, judges its positions, and plays it against you.
data Options {
  table: cli.File?,  // the table's file, in place of foxgeese.table
  command: Command,
}

type Command =
  | solve                         // solve every position, and save the table
  | judge(position: Text)         // give the verdicts for a position, or an address, and its moves
  | play(Play)                    // play against the oracle, with an optional --record and --limit
  | review(file: cli.FileOrDash)  // show the mistakes in a recorded game, and the winning lines
  | check                         // test every saved verdict against the rules

data Play {
  side: Side = :geese,    // the side that you play
  from: Text?,            // a position or an address to start from, in place of the opening
  seed: u64?,             // makes the oracle's choices repeatable
  record: cli.File?,      // a new file to record the game in, for review
  limit: session.Limit?,  // call a draw after N of your moves, unless the oracle has gloated
}

Play is cli.Cli {
  side as "--as", from as "--from POSITION", record as "--record FILE"
}

Options is cli.Cli { table as "-t --table FILE", command as "COMMAND" }

// A position, an address or a record that the person gave is wrong.
data BadUsage { message: Text }

// The table is missing or wrong.
data BadTable { reason: Text }

const failed: u8 = 1
const bad_usage: u8 = 2

fn main() -> u8 {
  options =
    plain_judge(Env.args()) else (cli.read<Options>("foxgeese") catch e { return cli.report(e) })
  path: Path = options.table?.path() else "foxgeese.table"
  run(options.command, path) catch failure {
    match failure {
      BadUsage(bad) => report(bad_usage, bad.message)
      io.Error(e) => report(failed, "{e}")
      saving.NotReplaced(refusal) => report(failed, refusal.message)
      BadTable(bad) => report_bad_table(bad.reason, path, options.table?.text())
    }
  }
}

fn report(exit_code: u8, message: Str) -> u8 {
  io.report(exit_code, "foxgeese: {system.unquoted_line(message)}")
}

fn report_bad_table(reason: Str, path: Path, name: Str?) -> u8 {
  var message = "foxgeese: {reason}"
  if saving.would_mend(path) {
    message.add(". Run `{advice.solve_command(name)}` to make a new table.")
  }

  // `io.report` would escape a line break in the name, and so change the command.
  io.print_error(message)
  failed
}

// `judge POSITION` is the command that's run most, and the full parser adds a twentieth to its
// time.
fn plain_judge(args: [system.Setting]) -> Options? {
  [command, position] = args else return none
  if command != "judge" or not position.contains("/") or position.starts_with("-") { return none }
  Options { table: none, command: :judge("{position}") }
}

// Returns the exit code.
fn run(command: Command, path: Path) -> u8 {
  match command {
    :solve => solve(path)
    :check => check(path)
    :play(options) => {
      position = if options.from is some(text) { read_position(text) } else { board.opening }
      seed = options.seed else u64(Random.below(1 << 62))
      saved = reading(() => SavedTable.open(path))
      recorder = options.record.map(file => Recorder.create(file.path()))
      return play(saved, position, options.side, seed, options.limit, recorder)
    }
    :judge(text) => report_on(path, read_position(text))
    :review(file) => review_game(path, read_record(file))
  }

  0
}

fn solve(path: Path) {
  // The table may have gone to where we print, and a summary there would spoil it.
  if saving.save(path, add => solver.solve_in_pieces(add)) is :directly { return }

  size = table_file.file_size.with_commas()
  Console.print("Solved {position_count.with_commas()} positions, and saved them in {size} bytes.")
}

fn play(
  take saved: SavedTable,
  position: Position,
  person: Side,
  seed: u64,
  limit: session.Limit?,
  take recorder: Recorder?,
) -> u8 {
  saved.fetch(session.needs_to_start(position, person))
  var (talk, text) = session.start(saved.table, position, person, seed, limit)
  var input = io.stdin()
  while not talk.is_over {
    // At each prompt, the oracle has gloated if the game is lost.
    invariant talk.is_up_to_date()

    keep_record(edit recorder, talk.game.history)
    io.write_stdout(text + talk.prompt())
    if input.read_line() is some(typed) {
      saved.fetch(talk.needs(typed))
      text = talk.answer(saved.table, typed)
    } else {
      text = "\n{talk.leave()}"
    }
  }

  keep_record(edit recorder, talk.game.history)
  io.write_stdout(text)
  if recorder?.has_failed() == true { failed } else { 0 }
}

fn keep_record(edit recorder: Recorder?, history: History) {
  if edit recorder is some(open) {
    open.update(history) catch stopped { Log.line("foxgeese: {stopped}") }
  }
}

fn report_on(path: Path, position: Position) {
  // The verdicts come from this file, which has passed its test.
  claim before judge.report(table, judged) {
    judged == position
      and any saved_table.look_up(from, _) returned found { from == path and found == table }
  }

  table = reading(() => saved_table.look_up(path, judge.needs(position)))
  show(judge.report(table, position))
}

fn review_game(path: Path, history: History) {
  // The verdicts come from this file, which has passed its test.
  claim before review.report(used, _) {
    any saved_table.read_whole(from) returned table { from == path and table == used.table }
  }

  var finder = Finder.new(reading(() => saved_table.read_whole(path)))
  show(review.report(edit finder, history))
}

fn check(path: Path) {
  // Nothing is called right unless the audit has passed it.
  claim before Console.print(_) { Audit.finish returned _ }

  var audit = Audit.new()
  reading(() => {
    // If the file is intact but wrong, the audit has seen all of it, and says where.
    saved_table.scan(
      path,
      (piece, _) => audit.add(piece),
    ) catch table_file.Problem.wrong_verdicts {}
  })

  tally = audit.finish() catch flaw {
    fail match flaw {
      :wrong_board(at) => panic("address {at} doesn't give its own board back")
      :wrong_verdict(at) => BadTable { reason: "the verdict at address {at} is wrong" }
    }
  }

  Console.print("All {position_count.with_commas()} verdicts are right.")
  Console.print("  the fox wins   {tally.fox_wins.with_commas().pad_start(9)}")
  Console.print("  the geese win  {tally.geese_win.with_commas().pad_start(9)}")
  Console.print("  drawn          {tally.draws.with_commas().pad_start(9)}")
}

// Tells a table that's missing or wrong, which solving may mend, from one that can't be read.
fn reading<T: Owned>(read_table: fn() -> T fails io.Error | table_file.Problem) -> T {
  read_table() catch failure {
    match failure {
      io.Error(e) if e.reason is :missing | :too_large => fail BadTable { reason: "{e}" }
      io.Error(e) => fail e
      table_file.Problem(problem) => fail BadTable { reason: "{problem.message}" }
    }
  }
}

// Reads a position or an address.
fn read_position(text: Str) -> Position {
  if text.is_empty() or not text.bytes.all(byte => byte.is_digit() or byte == '-') {
    return notation.parse_position(text) catch problem {
      fail BadUsage { message: "{problem.message}" }
    }
  }

  if text.to_int() is some(number) and Address.of(number) is some(at) {
    return address.position_at(at)
  }

  fail BadUsage { message: "an address is from 0 to {position_count - 1}" }
}

fn read_record(file: cli.FileOrDash) -> History {
  {
    var parser = record.Parser.new()
    for piece in io.reader_or_stdin(file.path()) { parser.add(piece) }
    parser.finish()
  } catch record.BadWord(bad) {
    fail BadUsage { message: "line {bad.line}: {bad.reason}" }
  }
}

// Prints lines that already end with a newline.
fn show(lines: Str) { Console.print(lines.trim_suffix("\n")) }
