#!/bin/sh
# Runs the built program, $PROGRAM, on the whole game. It starts in an empty folder.
set -e

"$PROGRAM" solve
test "$(wc -c < foxgeese.table)" -eq 2375650
"$PROGRAM" judge GGGGG/..G../...../...../..F..:geese | grep -qF 'a draw, with best play'

# Every address gives its board back, and every verdict follows from the rules. The totals were
# also found by a separate depth-first search.
"$PROGRAM" check > checked
diff - checked <<'END'
All 9,502,550 addresses and verdicts are right.
  the fox wins   2,648,203
  the geese win  2,436,032
  drawn          4,418,315
END

# A wrong verdict is found, even under a checksum that has been made to match.
python3 - <<'END'
import zlib
table = bytearray(open("foxgeese.table", "rb").read()[:-4])
table[8] ^= 0b11
open("forged", "wb").write(table + zlib.crc32(table).to_bytes(4, "little"))
END
code=0
"$PROGRAM" check --table forged 2> refusal || code=$?
test "$code" -eq 1
grep -qF 'the verdict at address 0 is wrong' refusal

printf 'c3-c2\n' | "$PROGRAM" play --from 137211 > game
grep -qF 'Move 1, c3-c2, lost the game. c3-d2 would have drawn.' game
grep -qF 'Game over: the fox wins.' game

# A table may come through a pipe, and one that's too long is refused.
"$PROGRAM" judge 137211 > judged
mkfifo pipe
cat foxgeese.table > pipe &
"$PROGRAM" judge 137211 --table pipe | diff judged -
wait
cat foxgeese.table > pipe &
printf 'c3-c2\n' | "$PROGRAM" play --from 137211 --table pipe | grep -qF 'Game over: the fox wins.'
wait
cat foxgeese.table judged > long
code=0
"$PROGRAM" judge 137211 --table long || code=$?
test "$code" -eq 1

# A table may be saved to a device.
"$PROGRAM" solve --table /dev/stdout | cat > printed
head -c 2375650 printed | cmp - foxgeese.table
