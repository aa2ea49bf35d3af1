# Reviews

## 2027-01-06, at 257883f
**No bug was found.**

### What was tried
- The saved table has the same 9,502,550 verdicts as a separate solver, written from README.md's
  rules and its formula for addresses.
- 5,000 random games were played against that solver's answers, as both sides, from the opening and
  from random positions, finished ones included. They had no limit or one of 1, 2, 3, 5, 10 or 99,
  and bad lines among the moves. The judgement of each start, the gloat, the blame, the oracle's
  moves, the ending, the mistakes and the record at each prompt were all right.
- The reviews of those games, and of 5,000 random records with comments, CRLF and byte-order marks,
  were right to the byte. The slowest random record took 0.6 s. A win in 22, which is the longest
  there is, took 0.3 s and 12 MB.
- Tables that were cut short, doubled, or had a bit changed, with or without a new checksum. Tables
  that were cut short, overwritten or removed during a game, reached through links and pipes, or
  saved by eight runs at once.
- Odd limits, seeds, addresses and file names, a typed line of 200 MB, closed and full streams,
  signals during a recorded game at a terminal, and the program piped into itself.

### For the owner to decide
None of these is counted as a bug, but each could catch a user out.
1. **`solve --table FILE` overwrites any file without asking.** Given the name of a game's record, it
   replaced the record with a table, and exited with 0. NOTES.md says that it does. Should it refuse
   a file that isn't a table?
2. **A record whose lines end in a bare CR can be misread without a warning.** A comment then runs to
   the end of the file, so `printf '# game\rc4-c3\rc1-c2\r' | foxgeese review -` reviews a game of no
   moves, says "No mistakes." and exits with 0. Only LF and CRLF were asked for. Should it be refused?
3. **A lost game goes on past `--limit`, and nothing says why.** With
   `play --from ...../...../..G../G..../GFG.G:geese --limit 1`, `c3-c2` gets a gloat and then
   `Move 2>`. This is the open question in NOTES.md. It's common: 715 of the 5,000 games went past
   their limit.
4. **A bad limit is ignored if a good one follows it.** `play --limit 0 --limit 3 --record FILE` plays
   and makes the record, since only the last `--limit` is read.

The gap that the owner has already allowed is as README.md describes it. With address 137211 forged
to a fox's win under the right checksum, `judge` and `review` gave the wrong verdict, and the oracle
gloated and then only drew. `check` named the address.

## 2027-01-06, at 3644391
A second review, of what the first didn't try. **Two bugs were found,** both in writing files. Each
shows in a release as well as in a plain build.

### Bugs
1. **A record that's edited during its game loses moves, without a warning.** Here a comment is added
   at the second prompt, as by an editor that saves in place:

       { echo c4-c3; sleep 1
         old=$(cat game); printf '# Monday\n%s\n' "$old" > game
         echo c3-b2
       } | foxgeese play --seed 1 --record game

   - *Right:* the record has all four moves, `c4-c3 c1-c2 c3-b2 c2xa2`, since README.md allows
     comments and says that a record is complete at each prompt. Or else `play` says that it has
     stopped recording, leaves the file alone and exits with 1, as it does if the editor saves by
     renaming.
   - *Seen:* no warning, and exit 0. The record's moves are `c4-c3-b2` and `c2xa2`, so `c1-c2` is
     gone, and `review game` refuses it. With `echo '# unsure' >> game` as the edit, the moves
     survive and the comment is wiped out. A record that's emptied gets 48 NUL bytes before its
     later moves.
2. **`solve` doesn't treat /dev/fd/3 as a stream, unless it's also standard output or error.**

       foxgeese solve --table /dev/fd/3 3>&1 >/dev/null | wc -c
       echo hello > log; foxgeese solve --table /dev/fd/3 3>> log

   - *Right:* the first prints 2375650. The second adds the table after `hello`, as
     `--table /dev/stdout >> log` does. NOTES.md says that `solve` can save to "a stream such as
     /dev/stdout, /dev/stderr or /dev/fd/3".
   - *Seen:* in the first, `solve` writes nothing, and exits with 1 and "it's a pipe, a socket or a
     device that can't be used here". So does `solve --table >(gzip > table.gz)`. The second exits
     with 0, and `hello` is lost.

### What else was tried
- `judge` on 6,343 addresses, and on their boards: either side of every page of the file and of each
  number of geese, and random ones. Its moves and addresses matched a separate model, and its verdicts
  the table. From the 6,246 unfinished ones, the oracle's move had the preferences in NOTES.md.
- Each command on an emulated processor without AVX-512. The table was the same.
- 280 runs of `solve` and `play --record`, each set to get an error or a kill at one read, write,
  sync, close or rename. The table was always the old or the new, and a record had only whole turns.
- Input or output stalled for over five minutes. Input a byte at a time, by a socket and by a
  non-blocking pipe. Ctrl-D within a line, and stopping and resuming at a terminal.
- Options in each place and spelling, names that aren't UTF-8 or have 255 bytes, `..` after a link,
  a doubled record, a UTF-16 one, and twelve games racing for one record.

### For the owner to decide
1. **A record that's replaced or removed during a game, or fails to sync, gets two or three
   messages,** where README.md says "once". The extra ones are meant for a programmer, such as "To
   handle that, call Disk.close". The exit code is right. Should a player see them?
2. **`cat foxgeese.table | foxgeese play --table /dev/stdin` leaves the game at once,** and exits
   with 0, since the table has used up the input. Should it be refused?
