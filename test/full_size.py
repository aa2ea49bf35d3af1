#!/usr/bin/env python3
"""Each command on the whole game, and on its largest input."""
from harness import TABLE, output, test


@test
def the_whole_game_is_solved_judged_and_checked():
    assert TABLE.stat().st_size == 2_375_650
    assert b"a draw, with best play" in output("foxgeese judge GGGGG/..G../...../...../..F..:geese")

    # The totals were also found by a separate depth-first search.
    assert output("foxgeese check").decode() == (
        "All 9,502,550 verdicts are right.\n"
        "  the fox wins   2,648,203\n"
        "  the geese win  2,436,032\n"
        "  drawn          4,418,315\n"
    )


@test
def a_game_is_played_from_an_address():
    game = output("foxgeese play --from 137211", b"c3-c2\n")
    assert b"Move 1, c3-c2, lost the game. c3-d2 would have drawn." in game
    assert b"Game over: the fox wins." in game


@test
def no_game_is_as_long_as_the_largest_limit():
    # Typing every move, over and over, plays a game to its end.
    points = [column + row for column in "abcde" for row in "12345"]
    typed = "".join(f"{a}-{b}\n" for a in points for b in points).encode() * 99
    for side in ["geese", "fox"]:
        game = output(f"foxgeese play --as {side} --seed 1", typed)
        assert b"Game over: " in game
        assert output(f"foxgeese play --as {side} --seed 1 --limit 99", typed) == game


@test
def one_of_the_largest_searches_ends_a_record_far_larger_than_a_reviews_memory():
    record = b"# c4-c3\n" * 10_000_000 + b"GGGGG/...G./...../....F/.....:fox\n"
    assert b"  The geese win in 22: " in output("foxgeese review -", record)
