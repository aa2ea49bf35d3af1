#!/usr/bin/env python3
"""The advice to solve, as a real shell takes it."""
import os
from pathlib import Path

from harness import TABLE, forged_table, output, refusal, test

CUT_SHORT = b"FOXGEES1UUUU"


def odd_names():
    signs = [bytes([n]) for n in range(1, 128) if not chr(n).isalnum() and n not in b"./"]
    signs += [b"\xff", b"\xc3", "\xe9".encode(), "\x85".encode(), "\u202e".encode(), b"\\n", b"%s"]
    names = [sign + b"1" + sign for sign in signs] + [b"".join(signs)]
    return names + [b"~", b"*", b"$HOME", b"{a,b}", b"-\t", b"--", b"a\n\n", b"\n"]


@test
def the_advice_mends_a_table_whatever_it_is_called():
    TABLE.unlink()
    for name in odd_names():
        table = Path(os.fsdecode(name))
        judge = ["foxgeese", "judge", "5", b"--table=" + name]
        for shell in ["sh", "bash"]:
            table.write_bytes(CUT_SHORT)
            said = refusal(judge)
            assert said.replace("\n", "").isprintable(), said
            advice = said.partition("Run `")[2].rpartition("` to make a new table.")[0]
            output([shell, "-c", advice])
            output(judge)
            table.unlink()
    assert os.listdir() == []


@test
def there_is_no_advice_where_solving_would_not_help():
    Path("cut").write_bytes(CUT_SHORT)
    Path("forged").write_bytes(forged_table())
    Path("long").write_bytes(TABLE.read_bytes() + b"more")
    Path("mine").write_text("c4-c3\n")
    os.mkfifo("pipe")
    os.symlink("/dev/null", "to_null")
    for command in ["judge 5", "play", "review /dev/null", "check"]:
        for table in [
            "<(cat cut)", "<(cat forged)", "<(cat long)", "/dev/stdin < cut", "/dev/fd/3 3< cut",
            "/dev/fd/63", "/proc/self/fd/63", "pipe & cat cut > pipe; wait $!",
            "/dev/null", "to_null", "/dev/zero", ".", "cut/table", "mine",
        ]:
            said = refusal(f"foxgeese {command} --table {table}")
            assert said.startswith("foxgeese: ") and "solve" not in said, (command, table, said)
