# Notes

## Open questions
- SPEC.md leaves the game to the builder. This one can be drawn, so that neither side is lost before
  its first move. If the owner wants every game to have a winner, the count in `rules.outcome` and
  its twins in `rules.final_verdict`, the two solvers, the audit and the tests' model are what to
  change, along with the signature and `right_checksum` in src/table_file.stet.
- Must rules 3 and 6 hold against a player who forges the table, so that it has wrong verdicts and
  still has the right table's CRC-32? Today only `check` finds that. A built-in SHA-256 would stop
  it, but takes about 2 ms each time the table is opened, which would make `judge` and `play` three
  times as slow.

## Rules that must always hold
1. Every board has an address of its own, and that address gives the same board back.
2. A verdict is what a search of every line of play would find.
3. Once the oracle has gloated, it wins whatever I try.
4. It gloats as soon as my defeat is forced, and the move that it blames is the one that lost.
5. Only legal moves are played, by either of us, and every game ends.
6. A damaged or half-written table is never believed.

## Other rules that a player would notice
- Among winning moves, the oracle prefers to end the game, then to eat, and then to leave the fewest
  replies. It may not take the shortest way, since the table has no distances.
- When it can't win, it leaves the largest share of replies that are mistakes. Chance breaks ties.
- A move that turns a win into a draw isn't pointed out until the game ends or is left.
- In a game that starts from a lost position, the oracle gloats at once and blames no move.
- There's no undo, since that would escape a gloat. The review gives options to replay each mistake.
- A line that isn't a legal move costs no turn. `resign` and the end of input are the same as `quit`.
- Any placing of one fox and up to six geese is a position, even if no game could reach it.
- `solve` replaces whatever file is at the table's path.
- `solve` can save to /dev/null, or to a stream such as /dev/stdout, /dev/stderr or /dev/fd/3. Other
  devices are denied. A stream gets the table alone, and no summary is printed.
- If the table's file is overwritten or can't be read during a game, the game goes on without a
  word, by a table that's solved again in memory.
