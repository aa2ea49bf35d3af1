#!/usr/bin/env python3
"""The examples in README.md run as they're shown."""
import re
import textwrap
from pathlib import Path

from harness import output, test

README = (Path(__file__).resolve().parent.parent / "README.md").read_text()

# An example is an indented command after "$ ", and the indented or empty lines that follow it.
EXAMPLE = re.compile(r"^    \$ (.*)\n((?:    .*\n|\n)*)", re.MULTILINE)
PROMPT = re.compile(r"^(Move \d+> )(.*\n)", re.MULTILINE)


@test
def each_example_prints_what_is_shown():
    examples = EXAMPLE.findall(README)
    assert len(examples) == README.count("    $ ") > 0

    for command, shown in examples:
        shown = textwrap.dedent(shown).rstrip("\n") + "\n"
        typed = "".join(line for _, line in PROMPT.findall(shown))
        printed = output(command.replace("./foxgeese", "foxgeese"), typed.encode())

        # It's the terminal that echoes what's typed, and not the program.
        assert printed.decode() == PROMPT.sub(r"\1", shown), (command, printed)
