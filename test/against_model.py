#!/usr/bin/env python3
# Compares the built program's answers, and the bytes that it writes, with those of model.py.
import os
import random
import resource
import signal
from pathlib import Path

from harness import HEADER, TAG, run, run_tests
from model import date, header, load, record, trusted, warnings


def check_decode():
    expected = trusted(TAG.read_bytes())
    outcome = run("decode", TAG)
    shown = [line for line in outcome.stdout.splitlines() if line.startswith(("washes", "date"))]
    lines = [f"washes: {expected[1]}", f"date: {date(expected[2])}"] if expected else []
    assert (outcome.returncode, shown) == (0 if expected else 1, lines), (TAG.read_bytes(), outcome)


def check_update(day):
    image = TAG.read_bytes()
    before = trusted(image)
    outcome = run("update", TAG, "--date", date(day))
    if before and before[1] < 65535:
        assert (outcome.returncode, outcome.stderr) == (0, warnings(image, day)), (image, outcome)
        assert trusted(TAG.read_bytes()) == ((before[0] + 1) % 255, before[1] + 1, day), image
    else:
        assert outcome.returncode == 1 and "warning" not in outcome.stderr, (image, outcome)
        assert TAG.read_bytes() == image


def test_washes_past_the_wrap():
    run("create", TAG, "--item", "E004015012345678", "--date", date(0), check=True)
    slots = [record(0, 0, 0), b"\xff" * 9]
    for wash in range(1, 260):
        assert TAG.read_bytes() == HEADER + b"".join(slots), wash
        assert run("update", TAG, "--date", date(wash * 250), check=True).stderr == ""
        slots[wash % 2] = record(wash % 255, wash, wash * 250)
    check_decode()


def test_damaged_images():
    rng = random.Random(1)
    for _ in range(300):
        image = bytearray(HEADER)
        for _ in "AB":
            image += record(rng.randrange(256), rng.randrange(65536), rng.randrange(65536))
        for _ in range(rng.randrange(3)):
            image[rng.randrange(14, 32)] = rng.randrange(256)
        TAG.write_bytes(image)
        check_decode()
        check_update(32768)


def test_real_writes_cut_at_each_byte():
    # A limit on file size makes the system refuse every write from that offset on.
    def cut_at(offset):
        signal.signal(signal.SIGXFSZ, signal.SIG_IGN)
        resource.setrlimit(resource.RLIMIT_FSIZE, (offset, offset))

    current, spare = record(254, 500, 9000), record(253, 499, 8000)
    written = b"\xff" + record(0, 501, 9867)[1:]
    for start, image in [(14, HEADER + spare + current), (23, HEADER + current + spare)]:
        for size in range(9):
            TAG.write_bytes(image)
            outcome = run("update", TAG, "--date", date(9867), preexec_fn=lambda: cut_at(start + size))
            # If not even the first byte can be written, the wash is known not to have counted.
            assert outcome.returncode == (3 if size else 2), outcome
            assert TAG.read_bytes() == image[:start] + written[:size] + image[start + size :]
            assert trusted(TAG.read_bytes()) == (254, 500, 9000)
            check_decode()

            check_update(9867)
            assert trusted(TAG.read_bytes()) == (0, 501, 9867)


def check_load(names, files, limit, resume, quiet):
    """Compares a load of `files` with the model's, and returns what --quiet mustn't change."""
    for path, image in files.items():
        Path(path).write_bytes(image)
    options = ["--resume"] * resume + ["--quiet"] * quiet + (["--limit", str(limit)] if limit else [])
    outcome = run("wash", *names, "--date", date(1), *options)
    lines, warned = load(names, files, 1, limit, resume, quiet)
    failed = [line.split(": ")[0] for line in lines if line.endswith(": failed")]
    errors = outcome.stderr.splitlines(keepends=True)
    reasons = [line for line in errors if "warning" not in line]
    assert (outcome.returncode, outcome.stdout.splitlines()) == (int(bool(failed)), lines), outcome
    assert "".join(line for line in errors if "warning" in line) == warned, outcome
    assert [line.split(": ")[1] for line in reasons] == failed, outcome
    assert {path: Path(path).read_bytes() for path in files} == files, outcome
    return files, lines[-1], outcome.returncode, reasons


def test_random_loads():
    rng = random.Random(2)
    os.symlink("0.tag", "link.tag")
    os.mkdir("folder")
    os.mkfifo("pipe")
    tags = [f"{number}.tag" for number in range(5)]
    for _ in range(150):
        files = {}
        for name in tags:
            image = bytearray(header(rng.randrange(4)))
            for _ in "AB":
                sequence, washes = rng.choice([0, 0, 1, 254]), rng.choice([39, 40, 65534, 65535])
                image += rng.choice([record(sequence, washes, rng.randrange(3))] * 4 + [b"\xff" * 9])
            if rng.randrange(3) == 0:
                image[rng.randrange(32)] ^= 1
            files[os.path.realpath(name)] = bytes(image)

        names = rng.choices(tags * 3 + ["./1.tag", "link.tag", "folder", "pipe", "missing"], k=6)
        limit = rng.choice([None, 1, 40, 41, 65535])
        for resume in [rng.randrange(2), True]:
            # Both loads start from the same images.
            plain = check_load(names, dict(files), limit, resume, quiet=False)
            assert check_load(names, files, limit, resume, quiet=True) == plain, names


run_tests(globals())
