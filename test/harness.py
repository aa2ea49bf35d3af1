"""What the scripts in this folder share. They run the built program, $PROGRAM, as `foxgeese`."""
import os
import subprocess
import zlib
from pathlib import Path

TOP = Path.cwd()
TABLE = Path("foxgeese.table")

(TOP / "bin").mkdir()
(TOP / "bin/foxgeese").symlink_to(os.environ["PROGRAM"])
os.environ["PATH"] = f"{TOP / 'bin'}:{os.environ['PATH']}"


def test(body):
    """Runs a test at once, in a folder of its own that holds nothing but a solved table."""
    (TOP / body.__name__).mkdir()
    os.chdir(TOP / body.__name__)
    output("foxgeese solve")
    body()


def run(command, typed=b"", **options):
    """Runs a list of arguments, or a line of bash, in which any part of a pipeline can fail it."""
    if isinstance(command, str):
        command = ["bash", "-o", "pipefail", "-c", command]
    return subprocess.run(command, input=typed, capture_output=True, timeout=120, **options)


def output(command, typed=b""):
    """Returns what a command prints. It has to succeed."""
    done = run(command, typed)
    assert done.returncode == 0, (command, done.returncode, done.stderr)
    return done.stdout


def refusal(command):
    """Returns a command's message. It has to exit with 1, and print nothing else."""
    done = run(command)
    assert (done.returncode, done.stdout) == (1, b""), done
    return done.stderr.decode()


def start(command):
    """Starts a program that the test will talk to."""
    pipe = subprocess.PIPE
    return subprocess.Popen(command, stdin=pipe, stdout=pipe, stderr=pipe, bufsize=0)


def forged_table():
    """Returns a table with a wrong verdict at address 0, and a checksum that's made to match."""
    table = bytearray(TABLE.read_bytes()[:-4])
    table[8] ^= 0b11
    return table + zlib.crc32(table).to_bytes(4, "little")
