# What the Python scripts share: the built program, $PROGRAM, sample tags, and running their tests.
import os
import subprocess
import tempfile
from pathlib import Path

from model import header, record, trusted

PROGRAM = os.environ["PROGRAM"]

# The file and the first 14 bytes for a test that needs just one tag.
TAG = Path("a.tag")
HEADER = header(0xE004015012345678)


def run(*arguments, **options):
    return subprocess.run([PROGRAM, *arguments], capture_output=True, text=True, **options)


def new_tags(count):
    names = [f"load{number}.tag" for number in range(count)]
    for number, name in enumerate(names):
        Path(name).write_bytes(header(number) + record(0, 0, 1) + b"\xff" * 9)
    return names


def washes_in(names):
    return [trusted(Path(name).read_bytes())[1] for name in names]


def run_tests(script, parent_folder="."):
    """Runs every test_ function in a script's globals(), each in an empty folder of its own."""
    tests = [value for name, value in script.items() if name.startswith("test_")]
    assert tests, "the script has no tests"
    start = os.getcwd()
    for test in tests:
        with tempfile.TemporaryDirectory(dir=os.path.abspath(parent_folder)) as folder:
            os.chdir(folder)
            test()
            os.chdir(start)
