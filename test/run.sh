#!/bin/sh
# Runs the built program, $PROGRAM, on the whole game. It starts in an empty folder.
set -e

"$PROGRAM" solve
test "$(wc -c < foxgeese.table)" -eq 2375650
"$PROGRAM" judge GGGGG/..G../...../...../..F..:geese | grep -qF 'a draw, with best play'
