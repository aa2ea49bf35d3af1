# Reviews

## 2027-01-06, at 257883f
**No bug was found.**

### What was tried
- The saved table has the same 9,502,550 verdicts as a separate solver, written from README.md's
  rules and its formula for addresses.
- 5,000 random games were played against that solver's answers, as both sides, from the opening and
  from random positions, finished ones included. They had no limit or one of 1, 2, 3, 5, 10 or 99,
  and bad lines among the moves. The judgement of each start, the gloat, the blame, the oracle's
  moves, the ending, the mistakes and the record at each prompt were all right.
- The reviews of those games, and of 5,000 random records with comments, CRLF and byte-order marks,
  were right to the byte. The slowest random record took 0.6 s. A win in 22, which is the longest
  there is, took 0.3 s and 12 MB.
- Tables that were cut short, doubled, or had a bit changed, with or without a new checksum. Tables
  that were cut short, overwritten or removed during a game, reached through links and pipes, or
  saved by eight runs at once.
- Odd limits, seeds, addresses and file names, a typed line of 200 MB, closed and full streams,
  signals during a recorded game at a terminal, and the program piped into itself.

### For the owner to decide
None of these is counted as a bug, but each could catch a user out.
1. **`solve --table FILE` overwrites any file without asking.** Given the name of a game's record, it
   replaced the record with a table, and exited with 0. NOTES.md says that it does. Should it refuse
   a file that isn't a table?
2. **A record whose lines end in a bare CR can be misread without a warning.** A comment then runs to
   the end of the file, so `printf '# game\rc4-c3\rc1-c2\r' | foxgeese review -` reviews a game of no
   moves, says "No mistakes." and exits with 0. Only LF and CRLF were asked for. Should it be refused?
3. **A lost game goes on past `--limit`, and nothing says why.** With
   `play --from ...../...../..G../G..../GFG.G:geese --limit 1`, `c3-c2` gets a gloat and then
   `Move 2>`. This is the open question in NOTES.md. It's common: 715 of the 5,000 games went past
   their limit.
4. **A bad limit is ignored if a good one follows it.** `play --limit 0 --limit 3 --record FILE` plays
   and makes the record, since only the last `--limit` is read.

The gap that the owner has already allowed is as README.md describes it. With address 137211 forged
to a fox's win under the right checksum, `judge` and `review` gave the wrong verdict, and the oracle
gloated and then only drew. `check` named the address.
