#!/bin/sh
# Runs the built program, $PROGRAM, on the whole game. It starts in an empty folder.
set -e

"$PROGRAM" solve
test "$(wc -c < foxgeese.table)" -eq 2375650
"$PROGRAM" judge GGGGG/..G../...../...../..F..:geese | grep -qF 'a draw, with best play'

# Every flock has its rank, and every verdict follows from the rules. The totals were also found by
# a separate depth-first search.
"$PROGRAM" check > checked
diff - checked <<'END'
All 9,502,550 verdicts are right.
  the fox wins   2,648,203
  the geese win  2,436,032
  drawn          4,418,315
END

# A wrong verdict is found, even under a checksum that has been made to match.
python3 - <<'END'
import zlib
table = bytearray(open("foxgeese.table", "rb").read()[:-4])
table[8] ^= 0b11
open("forged", "wb").write(table + zlib.crc32(table).to_bytes(4, "little"))
END
code=0
"$PROGRAM" check --table forged 2> refusal || code=$?
test "$code" -eq 1
grep -qF 'the verdict at address 0 is wrong' refusal

# A pipe is read by other code, which doesn't believe it either.
for command in 'judge 0' play; do
  code=0
  cat forged | "$PROGRAM" $command --table /dev/stdin 2> refusal || code=$?
  test "$code" -eq 1
  grep -qF 'the table has wrong verdicts' refusal
done

printf 'c3-c2\n' | "$PROGRAM" play --from 137211 > game
grep -qF 'Move 1, c3-c2, lost the game. c3-d2 would have drawn.' game
grep -qF 'Game over: the fox wins.' game

# A table may come through a pipe, and one that's too long is refused.
"$PROGRAM" judge 137211 > judged
mkfifo pipe
cat foxgeese.table > pipe &
"$PROGRAM" judge 137211 --table pipe | diff judged -
wait
cat foxgeese.table > pipe &
printf 'c3-c2\n' | "$PROGRAM" play --from 137211 --table pipe | grep -qF 'Game over: the fox wins.'
wait
cat foxgeese.table judged > long
code=0
"$PROGRAM" judge 137211 --table long || code=$?
test "$code" -eq 1

# A table may be saved to a stream. Whatever it's called, and even if it's all that the program can
# print to, its reader gets the table and nothing else.
for stream in /dev/stdout /dev/./stdout /dev/stderr /dev/fd/1 /dev/fd/2 /dev/fd/3; do
  "$PROGRAM" solve --table "$stream" > redirected 2>&1 3>&1
  cmp redirected foxgeese.table
  "$PROGRAM" solve --table "$stream" 2>&1 3>&1 | cmp - foxgeese.table
done

# A stream needn't be standard output, and what it already holds is kept.
"$PROGRAM" solve --table /dev/fd/3 3>&1 > /dev/null | cmp - foxgeese.table
echo hello > log
"$PROGRAM" solve --table /dev/fd/3 3>> log
echo hello | cat - foxgeese.table | cmp - log

# That goes for each kind of stream, by each of its names.
python3 - <<'END'
import os, subprocess
table = open("foxgeese.table", "rb").read()
def shell(line):
    done = subprocess.run(["bash", "-o", "pipefail", "-c", line], capture_output=True, timeout=60)
    return done.returncode, done.stdout, done.stderr, open("log", "rb").read()

solve = '"$PROGRAM" solve --table'
os.symlink("/dev/fd", "descriptors")
os.symlink("/dev/stdout", "to_output")
os.symlink("/dev/fd/3", "to_third")
os.symlink("pipe", "to_pipe")
names = [(1, "/dev/stdout"), (1, "to_output"), (2, "/dev/stderr"), (3, "to_third")]
for folder in ["/dev/fd", "/dev/./fd", "/proc/self/fd", "descriptors"]:
    names += [(number, f"{folder}/{number}") for number in [1, 2, 3, 12]]

lines = [f"{solve} {name} {number}{how} log" for number, name in names for how in [">>", "<>"]]
for number, name in names:
    lines.append(f"exec 8>&1; {solve} {name} 9>&1 >&8 {number}>&9 | cat >> log")
lines += [f"timeout 30 cat pipe >> log & {solve} {name} && wait" for name in ["pipe", "to_pipe"]]
lines.append(f"{solve} >(cat >> log) && wait $!")
for line in lines:
    for held in [b"", b"hello\n", b"FOXGEES1"]:
        open("log", "wb").write(held)
        result = shell(line)
        assert result == (0, b"", b"", held + table), (line, held, result[:3])

for number, name in names:
    assert shell(f"{solve} {name} {number}> /dev/null")[:3] == (0, b"", b""), name

# What can't take a table is named, and no file is harmed.
for name, rest in [
    ("/dev/fd/3", "3< log"),
    ("/dev/stdin", "< log"),
    ("/dev/fd/3", "3< <(echo hello)"),
    ("/dev/stdin", "< <(echo hello)"),
    ("/dev/fd/3", "3>&1 > /dev/null | true"),
    ("/dev/stdout", "| true"),
    ("/dev/stdout", "> /dev/full"),
    ("/dev/full", ""),
]:
    code, printed, said, log = shell(f"echo hello > log; {solve} {name} {rest}")
    assert (code, printed, log) == (1, b"", b"hello\n") and name in said.decode(), (name, rest, said)
END

# A file that isn't a table isn't replaced, by any of its names, even while it's a descriptor's too.
echo c4-c3 > mine
ln -s mine soft
ln mine hard
for name in mine soft hard "$PWD/mine" /proc/self/cwd/mine; do
  code=0
  "$PROGRAM" solve --table "$name" < mine 3>> mine > summary 2> refusal || code=$?
  test "$code" -eq 1
  test ! -s summary
  grep -qF "\"$name\": it isn't a table. Remove it" refusal
  echo c4-c3 | cmp - "$name"
done

# The advice for a bad table mends it when it's pasted into a shell, whatever the table is called.
python3 - <<'END'
import os, subprocess
os.makedirs("advised/bin")
os.chdir("advised")
os.symlink(os.environ["PROGRAM"], "bin/foxgeese")
os.environ["PATH"] = os.path.abspath("bin") + ":" + os.environ["PATH"]
def run(*command):
    return subprocess.run(command, stdin=subprocess.DEVNULL, capture_output=True, timeout=60)

signs = [bytes([byte]) for byte in range(1, 128) if not chr(byte).isalnum() and byte not in b"./"]
signs += [b"\xff", b"\xc3", "\xe9".encode(), "\x85".encode(), "\u202e".encode(), b"\\n", b"%s"]
names = [sign + b"1" + sign for sign in signs] + [b"~", b"*", b"$HOME", b"{a,b}", b"-\t", b"--"]
for name in names + [b"".join(signs), b"a\n\n", b"\n"]:
    judge = ["foxgeese", "judge", "5", b"--table=" + name]
    for shell in ["sh", "bash"]:
        open(name, "wb").write(b"FOXGEES1UUUU")
        said = run(*judge).stderr.decode()
        assert said.replace("\n", "").isprintable(), said
        advice = said.partition("Run `")[2].rpartition("` to make a new table.")[0]
        assert run(shell, "-c", advice).returncode == 0 and run(*judge).returncode == 0, said
        os.remove(name)
assert os.listdir() == ["bin"]

# There's no advice to solve where that wouldn't help.
open("cut", "wb").write(b"FOXGEES1UUUU")
os.symlink("/dev/null", "to_null")
for command in ["judge 5", "play", "review /dev/null", "check"]:
    for table in [
        "<(cat cut)", "<(cat ../forged)", "<(cat ../long)", "/dev/stdin < cut", "/dev/fd/3 3< cut",
        "/dev/fd/63", "/proc/self/fd/63", "../pipe & cat cut > ../pipe; wait $!",
        "/dev/null", "to_null", "/dev/zero", ".", "cut/table", "../mine",
    ]:
        done = run("bash", "-c", f"foxgeese {command} --table {table}")
        assert done.returncode == 1 and done.stderr.startswith(b"foxgeese: "), done
        assert b"solve" not in done.stderr, done
END

# A game goes on unchanged if its table is solved again, or wiped, while it waits for a move.
python3 - <<'END'
import os, subprocess
program = os.environ["PROGRAM"]
play = [program, "play", "--from", "137211", "--seed", "1"]
expected = subprocess.run(play, input=b"c3-c2\n", capture_output=True, check=True).stdout
for disturb in [[program, "solve"], ["cp", "/dev/null", "foxgeese.table"]]:
    game = subprocess.Popen(play, stdin=subprocess.PIPE, stdout=subprocess.PIPE, bufsize=0)
    greeting = game.stdout.read(1)
    subprocess.run(disturb, check=True)
    assert greeting + game.communicate(b"c3-c2\n")[0] == expected and game.returncode == 0
END

# A record that can't grow, even in the middle of a line, keeps its whole turns and spoils no game.
"$PROGRAM" solve
python3 - <<'END'
import os, resource, subprocess
start = "...../...../..G../G..../GFG.G:geese"
play = [os.environ["PROGRAM"], "play", "--from", start, "--seed", "1"]
typing = dict(input="c3-c2\nc2-c1\n", capture_output=True, text=True)
expected = subprocess.run(play, **typing).stdout
stages = ["", f"{start}\n", f"{start}\nc3-c2\nb1xd1\n"]
for size in range(len(stages[-1] + "c2-c1\nd1xb1\n")):
    limit = lambda: resource.setrlimit(resource.RLIMIT_FSIZE, (size, size))
    game = subprocess.run(play + ["--record", f"cut{size}"], preexec_fn=limit, **typing)
    assert (game.returncode, game.stdout) == (1, expected), game

    # A development build's runtime adds a line of its own, which a release's doesn't.
    said = game.stderr.replace("Disk.write_at failed: too_large (said once an hour)\n", "", 1)
    warning = "it's too large. The rest of the game isn't recorded."
    assert said == f'foxgeese: "cut{size}": {warning}\n', game
    assert open(f"cut{size}").read() == [text for text in stages if len(text) <= size][-1]
END

# A record that's meddled with is left as it is, even if its size and time are what they were. The
# runtime has warnings of its own about such files, which only a real disk brings out.
python3 - <<'END'
import os, subprocess
start = "...../...../..G../G..../GFG.G:geese"
play = [os.environ["PROGRAM"], "play", "--from", start, "--seed", "1"]
for case, meddling in enumerate([
    "echo '# unsure' >> game",
    ": > game",
    "cp -p game old; printf '#' 1<> game; touch -r old game",
    "cp -p game new; mv new game",
    "mv game moved",
    "rm game",
    "rm game; mkfifo game",
    "rm game; mkdir game",
    "rm game; ln -s ../../checked game",
    "cd ..; rm -r games",
    "cd ..; mv games moved",
]):
    for typed in [b"c2-c1\n", b"quit\n"]:
        top = f"meddled{case}-{len(typed)}"
        os.makedirs(f"{top}/games")
        contents = lambda: subprocess.check_output(["tar", "cf", "-", top])
        pipes = dict(stdin=subprocess.PIPE, stdout=subprocess.PIPE, stderr=subprocess.PIPE)
        game = subprocess.Popen(play + ["--record", f"{top}/games/game"], bufsize=0, **pipes)
        game.stdin.write(b"c3-c2\n")
        shown = b""
        while not shown.endswith(b"Move 2> ") and game.poll() is None:
            shown += game.stdout.read(4096)
        subprocess.run(meddling, shell=True, cwd=f"{top}/games", check=True)
        left = contents()
        rest, said = game.communicate(typed, timeout=60)
        assert game.returncode == 1 and contents() == left, meddling
        assert said.count(b"\n") == 1 and f'"{top}/games/game"' in said.decode(), (meddling, said)
        assert shown + rest == subprocess.check_output(play, input=b"c3-c2\n" + typed), meddling
END

# Whatever has the record's name is left alone, even a link that leads nowhere.
ln -s nowhere dangling
for taken in foxgeese.table dangling pipe . /dev/null /dev/stdout; do
  code=0
  "$PROGRAM" play --record "$taken" < /dev/null > game 2> refusal || code=$?
  test "$code" -eq 1
  test ! -s game
  grep -qF "\"$taken\"" refusal
done
test ! -e nowhere
"$PROGRAM" check | diff checked -

# One of the largest searches, at the end of a record that's far larger than a review's memory.
{
  yes '# c4-c3' | head -n 10000000
  echo GGGGG/...G./...../....F/.....:fox
} | "$PROGRAM" review - > reviewed
grep -qF '  The geese win in 22: ' reviewed

# No game is as long as the largest limit. Typing every move, over and over, plays one to its end.
python3 - > typed <<'END'
points = [column + row for column in "abcde" for row in "12345"]
print("".join(f"{a}-{b}\n" for a in points for b in points) * 99)
END
for side in geese fox; do
  "$PROGRAM" play --as "$side" --seed 1 < typed > game
  grep -qF 'Game over: ' game
  "$PROGRAM" play --as "$side" --seed 1 --limit 99 < typed | cmp game -
done
