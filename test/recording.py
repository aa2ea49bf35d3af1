#!/usr/bin/env python3
"""Recording a game on a real disk, where the runtime has limits and warnings of its own."""
import os
import resource
from pathlib import Path

from harness import TABLE, output, refusal, run, start, test

START = "...../...../..G../G..../GFG.G:geese"
PLAY = ["foxgeese", "play", "--from", START, "--seed", "1"]


@test
def a_record_that_cannot_grow_keeps_its_whole_turns_and_spoils_no_game():
    typed = b"c3-c2\nc2-c1\n"
    expected = output(PLAY, typed)
    stages = ["", f"{START}\n", f"{START}\nc3-c2\nb1xd1\n"]
    for size in range(len(stages[-1] + "c2-c1\nd1xb1\n")):
        limit = lambda: resource.setrlimit(resource.RLIMIT_FSIZE, (size, size))
        game = run(PLAY + ["--record", f"cut{size}"], typed, preexec_fn=limit)
        assert (game.returncode, game.stdout) == (1, expected), game

        # A development build's runtime adds a line of its own, which a release's doesn't.
        extra = "Disk.write_at failed: too_large (said once an hour)\n"
        warning = f'foxgeese: "cut{size}": it\'s too large. The rest of the game isn\'t recorded.\n'
        assert game.stderr.decode().replace(extra, "", 1) == warning, game
        assert Path(f"cut{size}").read_text() == [text for text in stages if len(text) <= size][-1]


@test
def a_record_that_is_meddled_with_is_left_as_it_is_even_with_its_old_size_and_time():
    for case, meddling in enumerate([
        "echo '# unsure' >> game",
        ": > game",
        "cp -p game old; printf '#' 1<> game; touch -r old game",
        "cp -p game new; mv new game",
        "mv game moved",
        "rm game",
        "rm game; mkfifo game",
        "rm game; mkdir game",
        "rm game; echo mine > ../mine; ln -s ../mine game",
        "cd ..; rm -r games",
        "cd ..; mv games moved",
    ]):
        for typed in [b"c2-c1\n", b"quit\n"]:
            top = f"meddled{case}-{len(typed)}"
            os.makedirs(f"{top}/games")
            game = start(PLAY + ["--record", f"{top}/games/game"])
            game.stdin.write(b"c3-c2\n")
            shown = b""
            while not shown.endswith(b"Move 2> ") and game.poll() is None:
                shown += game.stdout.read(4096)

            output(f"cd {top}/games; {meddling}")
            left = output(f"tar cf - {top}")
            rest, said = game.communicate(typed, timeout=60)
            assert game.returncode == 1 and output(f"tar cf - {top}") == left, meddling
            assert said.count(b"\n") == 1, (meddling, said)
            assert f'"{top}/games/game"' in said.decode(), (meddling, said)
            assert shown + rest == output(PLAY, b"c3-c2\n" + typed), meddling


@test
def whatever_has_the_records_name_is_left_alone_even_a_link_that_leads_nowhere():
    table = TABLE.read_bytes()
    os.symlink("nowhere", "dangling")
    os.mkfifo("pipe")
    for taken in [TABLE, "dangling", "pipe", ".", "/dev/null", "/dev/stdout"]:
        assert f'"{taken}"' in refusal(f"foxgeese play --record {taken}"), taken
    assert not os.path.exists("nowhere") and TABLE.read_bytes() == table
