#!/usr/bin/env python3
# Compares the built program, $PROGRAM, with a second implementation written from FORMAT.md.
import datetime
import os
import random
import resource
import signal
import struct
import subprocess
import zlib
from pathlib import Path

PROGRAM = os.environ["PROGRAM"]
TAG = Path("model.tag")


def with_checksum(fields):
    return fields + struct.pack(">I", zlib.crc32(fields))


def record(sequence, washes, day):
    return with_checksum(struct.pack(">BHH", sequence, washes, day))


def date(day):
    return str(datetime.date(2000, 1, 1) + datetime.timedelta(day))


HEADER = with_checksum(bytes.fromhex("4C01 E004015012345678"))


def trusted(image):
    """Returns the trusted record's sequence number, count and day, or None."""
    a, b = (
        struct.unpack(">BHH", raw[:5]) if raw[0] != 0xFF and raw == with_checksum(raw[:5]) else None
        for raw in (image[14:23], image[23:32])
    )
    if a and b:
        return b if 1 <= (b[0] - a[0]) % 255 <= 127 else a
    return a or b


def run(*arguments, **options):
    return subprocess.run([PROGRAM, *arguments], capture_output=True, text=True, **options)


def check_decode():
    expected = trusted(TAG.read_bytes())
    outcome = run("decode", TAG)
    shown = [line for line in outcome.stdout.splitlines() if line.startswith(("washes", "date"))]
    lines = [f"washes: {expected[1]}", f"date: {date(expected[2])}"] if expected else []
    assert (outcome.returncode, shown) == (0 if expected else 1, lines), (TAG.read_bytes(), outcome)


def test_washes_past_the_wrap():
    run("create", TAG, "--item", "E004015012345678", "--date", date(0), check=True)
    slots = [record(0, 0, 0), b"\xff" * 9]
    for wash in range(1, 260):
        assert TAG.read_bytes() == HEADER + b"".join(slots), wash
        run("update", TAG, "--date", date(wash * 250), check=True)
        slots[wash % 2] = record(wash % 255, wash, wash * 250)
    check_decode()


def test_damaged_images():
    rng = random.Random(1)
    for _ in range(300):
        image = bytearray(HEADER)
        for _ in "AB":
            image += record(rng.randrange(256), rng.randrange(65536), rng.randrange(65536))
        for _ in range(rng.randrange(3)):
            image[rng.randrange(14, 32)] = rng.randrange(256)
        TAG.write_bytes(image)
        check_decode()


def test_real_writes_cut_at_each_byte():
    # A limit on file size makes the system refuse every write from that offset on.
    def cut_at(offset):
        signal.signal(signal.SIGXFSZ, signal.SIG_IGN)
        resource.setrlimit(resource.RLIMIT_FSIZE, (offset, offset))

    current, spare = record(254, 500, 9000), record(253, 499, 8000)
    written = b"\xff" + record(0, 501, 9867)[1:]
    for start, image in [(14, HEADER + spare + current), (23, HEADER + current + spare)]:
        for size in range(9):
            TAG.write_bytes(image)
            outcome = run("update", TAG, "--date", date(9867), preexec_fn=lambda: cut_at(start + size))
            # If not even the first byte can be written, the wash is known not to have counted.
            assert outcome.returncode == (3 if size else 2), outcome
            assert TAG.read_bytes() == image[:start] + written[:size] + image[start + size :]
            assert trusted(TAG.read_bytes()) == (254, 500, 9000)
            check_decode()

            run("update", TAG, "--date", date(9867), check=True)
            assert trusted(TAG.read_bytes()) == (0, 501, 9867)


def test_updates_at_once():
    TAG.write_bytes(HEADER + record(250, 0, 0) + record(249, 0, 0))
    command = [PROGRAM, "update", TAG, "--date", date(1)]
    updates = [subprocess.Popen(command, stdout=subprocess.DEVNULL) for _ in range(12)]
    assert [update.wait() for update in updates] == [0] * 12
    assert trusted(TAG.read_bytes()) == (7, 12, 1)


test_washes_past_the_wrap()
test_damaged_images()
test_real_writes_cut_at_each_byte()
test_updates_at_once()
