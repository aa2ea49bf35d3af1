#!/bin/sh
# Runs the built program, $PROGRAM, on the whole game. It starts in an empty folder.
set -e

"$PROGRAM" solve
test "$(wc -c < foxgeese.table)" -eq 2375650
"$PROGRAM" judge GGGGG/..G../...../...../..F..:geese | grep -qF 'a draw, with best play'

# Every flock has its rank, and every verdict follows from the rules. The totals were also found by
# a separate depth-first search.
"$PROGRAM" check > checked
diff - checked <<'END'
All 9,502,550 verdicts are right.
  the fox wins   2,648,203
  the geese win  2,436,032
  drawn          4,418,315
END

printf 'c3-c2\n' | "$PROGRAM" play --from 137211 > game
grep -qF 'Move 1, c3-c2, lost the game. c3-d2 would have drawn.' game
grep -qF 'Game over: the fox wins.' game

# A record that can't grow, even in the middle of a line, keeps its whole turns and spoils no game.
python3 - <<'END'
import os, resource, subprocess
start = "...../...../..G../G..../GFG.G:geese"
play = [os.environ["PROGRAM"], "play", "--from", start, "--seed", "1"]
typing = dict(input="c3-c2\nc2-c1\n", capture_output=True, text=True)
expected = subprocess.run(play, **typing).stdout
stages = ["", f"{start}\n", f"{start}\nc3-c2\nb1xd1\n"]
for size in range(len(stages[-1] + "c2-c1\nd1xb1\n")):
    limit = lambda: resource.setrlimit(resource.RLIMIT_FSIZE, (size, size))
    game = subprocess.run(play + ["--record", f"cut{size}"], preexec_fn=limit, **typing)
    assert (game.returncode, game.stdout) == (1, expected), game

    # A development build's runtime adds a line of its own, which a release's doesn't.
    said = game.stderr.replace("Disk.write_at failed: too_large (said once an hour)\n", "", 1)
    warning = "it's too large. The rest of the game isn't recorded."
    assert said == f'foxgeese: "cut{size}": {warning}\n', game
    assert open(f"cut{size}").read() == [text for text in stages if len(text) <= size][-1]
END

# A record that's meddled with is left as it is, even if its size and time are what they were. The
# runtime has warnings of its own about such files, which only a real disk brings out.
python3 - <<'END'
import os, subprocess
start = "...../...../..G../G..../GFG.G:geese"
play = [os.environ["PROGRAM"], "play", "--from", start, "--seed", "1"]
for case, meddling in enumerate([
    "echo '# unsure' >> game",
    ": > game",
    "cp -p game old; printf '#' 1<> game; touch -r old game",
    "cp -p game new; mv new game",
    "mv game moved",
    "rm game",
    "rm game; mkfifo game",
    "rm game; mkdir game",
    "rm game; ln -s ../../checked game",
    "cd ..; rm -r games",
    "cd ..; mv games moved",
]):
    for typed in [b"c2-c1\n", b"quit\n"]:
        top = f"meddled{case}-{len(typed)}"
        os.makedirs(f"{top}/games")
        contents = lambda: subprocess.check_output(["tar", "cf", "-", top])
        pipes = dict(stdin=subprocess.PIPE, stdout=subprocess.PIPE, stderr=subprocess.PIPE)
        game = subprocess.Popen(play + ["--record", f"{top}/games/game"], bufsize=0, **pipes)
        game.stdin.write(b"c3-c2\n")
        shown = b""
        while not shown.endswith(b"Move 2> ") and game.poll() is None:
            shown += game.stdout.read(4096)
        subprocess.run(meddling, shell=True, cwd=f"{top}/games", check=True)
        left = contents()
        rest, said = game.communicate(typed, timeout=60)
        assert game.returncode == 1 and contents() == left, meddling
        assert said.count(b"\n") == 1 and f'"{top}/games/game"' in said.decode(), (meddling, said)
        assert shown + rest == subprocess.check_output(play, input=b"c3-c2\n" + typed), meddling
END

# Whatever has the record's name is left alone, even a link that leads nowhere.
ln -s nowhere dangling
mkfifo pipe
for taken in foxgeese.table dangling pipe . /dev/null /dev/stdout; do
  code=0
  "$PROGRAM" play --record "$taken" < /dev/null > game 2> refusal || code=$?
  test "$code" -eq 1
  test ! -s game
  grep -qF "\"$taken\"" refusal
done
test ! -e nowhere
"$PROGRAM" check | diff checked -

# One of the largest searches, at the end of a record that's far larger than a review's memory.
{
  yes '# c4-c3' | head -n 10000000
  echo GGGGG/...G./...../....F/.....:fox
} | "$PROGRAM" review - > reviewed
grep -qF '  The geese win in 22: ' reviewed

# No game is as long as the largest limit. Typing every move, over and over, plays one to its end.
python3 - > typed <<'END'
points = [column + row for column in "abcde" for row in "12345"]
print("".join(f"{a}-{b}\n" for a in points for b in points) * 99)
END
for side in geese fox; do
  "$PROGRAM" play --as "$side" --seed 1 < typed > game
  grep -qF 'Game over: ' game
  "$PROGRAM" play --as "$side" --seed 1 --limit 99 < typed | cmp game -
done
