#!/usr/bin/env python3
"""Saving the table to real streams, devices and links, which a simulated machine doesn't have."""
import os
from pathlib import Path

from harness import TABLE, output, refusal, run, test

SOLVE = "foxgeese solve --table"
LOG = Path("log")


def descriptor_names():
    """Lists each way to name a descriptor, with its number, and makes the links among them."""
    os.symlink("/dev/fd", "descriptors")
    os.symlink("/dev/stdout", "to_output")
    os.symlink("/dev/fd/3", "to_third")
    names = [(1, "/dev/stdout"), (1, "/dev/./stdout"), (1, "to_output")]
    names += [(2, "/dev/stderr"), (3, "to_third")]
    for folder in ["/dev/fd", "/dev/./fd", "/proc/self/fd", "descriptors"]:
        names += [(number, f"{folder}/{number}") for number in [1, 2, 3, 12]]
    return names


def expect_table_in_log(line):
    """The line has to print nothing, and put the table alone in the log, after what that held."""
    for held in [b"", b"hello\n", b"FOXGEES1"]:
        LOG.write_bytes(held)
        done = run(line)
        assert (done.returncode, done.stdout, done.stderr) == (0, b"", b""), (line, held)
        assert LOG.read_bytes() == held + TABLE.read_bytes(), (line, held)


@test
def a_descriptor_gets_the_table_alone_by_each_of_its_names():
    for number, name in descriptor_names():
        solve = f"{SOLVE} {name}"
        expect_table_in_log(f"{solve} {number}>> log")
        expect_table_in_log(f"{solve} {number}<> log")
        expect_table_in_log(f"exec 8>&1; {solve} 9>&1 >&8 {number}>&9 | cat >> log")
        done = run(f"{solve} {number}> /dev/null")
        assert (done.returncode, done.stdout, done.stderr) == (0, b"", b""), name

        # Here the stream is all that the program can print to.
        merged = f"{solve} 2>&1 3>&1 12>&1"
        assert output(merged) == TABLE.read_bytes(), name
        assert output(f"({merged}) > log && cat log") == TABLE.read_bytes(), name


@test
def a_named_pipe_or_a_command_gets_the_table_alone():
    os.mkfifo("pipe")
    os.symlink("pipe", "to_pipe")
    for name in ["pipe", "to_pipe"]:
        expect_table_in_log(f"timeout 30 cat pipe >> log & {SOLVE} {name} && wait")
    expect_table_in_log(f"{SOLVE} >(cat >> log) && wait $!")


@test
def what_cannot_take_a_table_is_named_and_no_file_is_harmed():
    for name, rest in [
        ("/dev/fd/3", "3< log"),
        ("/dev/stdin", "< log"),
        ("/dev/fd/3", "3< <(echo hello)"),
        ("/dev/stdin", "< <(echo hello)"),
        ("/dev/fd/3", "3>&1 > /dev/null | true"),
        ("/dev/stdout", "| true"),
        ("/dev/stdout", "> /dev/full"),
        ("/dev/full", ""),
    ]:
        LOG.write_text("hello\n")
        assert name in refusal(f"{SOLVE} {name} {rest}"), (name, rest)
        assert LOG.read_text() == "hello\n", (name, rest)


@test
def the_null_device_takes_a_table():
    os.symlink("/dev/null", "to_null")
    assert output(f"{SOLVE} /dev/null").startswith(b"Solved ")
    assert output(f"{SOLVE} to_null") == b""


@test
def another_file_is_not_replaced_by_any_name_even_while_it_is_a_descriptors_too():
    Path("mine").write_text("c4-c3\n")
    os.symlink("mine", "soft")
    os.link("mine", "hard")
    for name in ["mine", "soft", "hard", os.path.abspath("mine"), "/proc/self/cwd/mine"]:
        said = refusal(f"{SOLVE} '{name}' < mine 3>> mine")
        assert f'"{name}": it isn\'t a table. Remove it' in said, said
        assert Path(name).read_text() == "c4-c3\n"
