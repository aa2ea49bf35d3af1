#!/usr/bin/env python3
"""Reading a table that comes through a pipe, is wrong, or changes during a game."""
import os
from pathlib import Path

from harness import TABLE, forged_table, output, refusal, start, test


@test
def a_table_may_come_through_a_pipe():
    os.mkfifo("pipe")
    piped = f"timeout 30 cat {TABLE} > pipe & foxgeese"
    assert output(f"{piped} judge 137211 --table pipe") == output("foxgeese judge 137211")
    game = output(f"{piped} play --from 137211 --table pipe", b"c3-c2\n")
    assert b"Game over: the fox wins." in game


@test
def a_wrong_verdict_is_found_under_a_checksum_that_matches():
    Path("forged").write_bytes(forged_table())
    for table in ["forged", "<(cat forged)"]:
        assert "the verdict at address 0 is wrong" in refusal(f"foxgeese check --table {table}")
    for command in ["judge 0", "play", "review /dev/null"]:
        said = refusal(f"cat forged | foxgeese {command} --table /dev/stdin")
        assert "the table has wrong verdicts" in said, command


@test
def a_table_that_is_too_long_is_refused():
    Path("long").write_bytes(TABLE.read_bytes() + b"more")
    assert "it's too large" in refusal("foxgeese judge 137211 --table long")


@test
def a_game_goes_on_unchanged_if_its_table_is_solved_again_or_wiped():
    play = ["foxgeese", "play", "--from", "137211", "--seed", "1"]
    expected = output(play, b"c3-c2\n")
    for disturbance in ["foxgeese solve", f"cp /dev/null {TABLE}"]:
        game = start(play)
        greeting = game.stdout.read(1)
        output(disturbance)
        assert greeting + game.communicate(b"c3-c2\n", timeout=60)[0] == expected, disturbance
        assert game.returncode == 0
