# Notes

## Open questions
None.

## Rules that must always hold
1. Every board has an address of its own, and that address gives the same board back.
2. A verdict is what a search of every line of play would find.
3. Once the oracle has gloated, it wins whatever I try.
4. It gloats as soon as my defeat is forced, and the move that it blames is the one that lost.
5. Only legal moves are played, by either of us, and every game ends.
6. A damaged or half-written table is never believed.
7. "In N" is exact: the line is legal and ends in that win, no defence lasts longer, and no faster
   win can be forced.
8. In a review, at most one move "lost the game", and its mover is lost in every position after it.
9. Reviewing a game that `play` recorded finds just the mistakes that `play` told me of, with the
   same numbers, and none by the oracle.
10. A game is called a draw for its length only if I gave `--limit N`, I've made my N moves, and the
    oracle has replied.
11. Neither `play` nor `solve` writes over anything that I wrote, other than a table.
12. A record gets the same review whether its lines end in LF, CRLF or CR.
13. If I'm advised to run `solve`, and that very command succeeds, my table is then accepted.

The owner allows one exception: a table that's forged on purpose to keep the right checksum need
only be found by `check`.

## Other rules that a player would notice
### Playing
- Any placing of one fox and up to six geese is a position, even if no game could reach it.
- Among winning moves, the oracle prefers to end the game, then to eat, and then to leave the fewest
  replies, which may not be the shortest way. When it can't win, it leaves the largest share of
  replies that are mistakes. Chance breaks ties.
- In a game that starts from a lost position, the oracle gloats at once and blames no move.
- A move that turns a win into a draw isn't pointed out until the game ends or is left.
- A line that isn't a legal move costs no turn, and there's no undo, since that would escape a
  gloat. `resign` and the end of input are the same as `quit`.
- If the last move of my limit loses, the oracle gloats and plays on. Nothing is said when a lost
  game passes the limit.
- If the table's file is overwritten or can't be read during a game, the game goes on without a
  word, by a table that's solved again in memory.

### Records and reviews
- A record may be empty, may begin with a byte-order mark, and may have any bytes in its comments.
  It can't start from an address. `review` stops reading at the first bad word, and just calls one
  of over 100 bytes too long.
- A review never says "in 0". If each of the fox's moves ends the game in its defeat, the line is
  "The geese win at once, whatever the fox plays."
- `play --record` creates its file only once the position and the table have been accepted. After
  any write fails, even that of the starting position, the record is cut back to what it held
  before, if the disk allows, and the game goes on.
- `play` tells me of a change to its record at the next prompt or at the end, even if there's no
  move to add. A record that's moved, or replaced by a copy or a link, counts as changed. One that's
  only touched, or saved in place with the same bytes, doesn't.

### Saving the table
- `solve` refuses a file that it can't read, since it can't tell that it's a table.
- `solve` can save to /dev/null, or to a terminal by its descriptor. Other devices are denied,
  except in a development build. It waits for a named pipe to have a reader.
- The advice to solve goes by what's at the table's path, so a device gets none, and it's `solve`
  that tells me of a folder that's missing or that I may not write in. The command is for a POSIX
  shell: it has `--table=NAME` if the name begins with a dash, and uses `printf` to spell a name
  that a terminal can't show.
