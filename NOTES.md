# Notes

## Open questions
None.

## Rules that must always hold
1. Every board has an address of its own, and that address gives the same board back.
2. A verdict is what a search of every line of play would find.
3. Once the oracle has gloated, it wins whatever I try.
4. It gloats as soon as my defeat is forced, and the move that it blames is the one that lost.
5. Only legal moves are played, by either of us, and every game ends.
6. A damaged or half-written table is never believed.
7. "In N" is exact: the line is legal and ends in that win, no defence lasts longer, and no faster
   win can be forced.
8. In a review, at most one move "lost the game", and its mover is lost in every position after it.
9. Reviewing a game that `play` recorded finds just the mistakes that `play` told me of, with the
   same numbers, and none by the oracle.
10. No game is called a draw for its length before I've made my N moves and the oracle has replied.
11. Without `--limit`, no game is called a draw for its length.
12. Neither `play` nor `solve` writes over anything that I wrote, other than a table.
13. A record gets the same review whether its lines end in LF, CRLF or CR.
14. If I'm advised to run `solve`, and that very command succeeds, my table is then accepted.

The owner allows one exception: a table that's forged on purpose to keep the right checksum need
only be found by `check`.

## Other rules that a player would notice
- Among winning moves, the oracle prefers to end the game, then to eat, and then to leave the fewest
  replies. It may not take the shortest way, since the table has no distances.
- When it can't win, it leaves the largest share of replies that are mistakes. Chance breaks ties.
- A move that turns a win into a draw isn't pointed out until the game ends or is left.
- In a game that starts from a lost position, the oracle gloats at once and blames no move.
- There's no undo, since that would escape a gloat. The review gives options to replay each mistake.
- A line that isn't a legal move costs no turn. `resign` and the end of input are the same as `quit`.
- `--limit` changes none of the oracle's moves or taunts. If my Nth move loses, it gloats and plays
  on. Nothing is said when a lost game passes the limit.
- If an option is repeated, only its last value is read.
- A table that's piped to `play` on standard input uses up that input, so the game is left.
- Any placing of one fox and up to six geese is a position, even if no game could reach it.
- `solve` refuses a file that it can't read, since it can't tell that it's a table.
- The advice to solve goes by what's at the table's path. It doesn't ask whether the folder exists or
  whether I may write there, which `solve` then tells me. A device gets no such advice.
- The advised command is for a POSIX shell. It has `--table=NAME` if the name begins with a dash,
  and uses `printf` to spell a name that a terminal can't show.
- `solve` can save to /dev/null, or to a terminal by its descriptor. Other devices are denied,
  except in a development build. It waits for a named pipe to have a reader.
- If the table's file is overwritten or can't be read during a game, the game goes on without a
  word, by a table that's solved again in memory.
- A record may be empty, may begin with a byte-order mark, and may have any bytes in its comments.
  It can't start from an address.
- A review never says "in 0". If each of the fox's moves ends the game in its defeat, the line is
  "The geese win at once, whatever the fox plays."
- `review` stops reading at the first bad word. One of over 100 bytes is just called too long.
- `play --record` creates its file only once the position and the table have been accepted. If the
  file is created but the starting position can't be written, that counts as a later write.
- After a write fails, the record is cut back to what it held before that write, if the disk allows,
  so that it can still be reviewed.
- `play` looks at its record before each prompt and at the end, so it tells me of a change even if
  there's no move to add. A record that's moved, or replaced by a copy or a link, counts as changed.
  One that's only touched, or saved in place with the same bytes, doesn't.
