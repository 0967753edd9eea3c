#!/usr/bin/env python3
# Compares the built program, $PROGRAM, with a second implementation written from FORMAT.md
# and from README.md's rules for warnings.
import datetime
import fcntl
import os
import random
import resource
import signal
import struct
import subprocess
import termios
import time
import zlib
from pathlib import Path
from subprocess import DEVNULL, PIPE

PROGRAM = os.environ["PROGRAM"]
TAG = Path("model.tag")


def with_checksum(fields):
    return fields + struct.pack(">I", zlib.crc32(fields))


def record(sequence, washes, day):
    return with_checksum(struct.pack(">BHH", sequence, washes, day))


def date(day):
    return str(datetime.date(2000, 1, 1) + datetime.timedelta(day))


HEADER = with_checksum(bytes.fromhex("4C01 E004015012345678"))


def trusted(image):
    """Returns the trusted record's sequence number, count and day, or None."""
    a, b = (
        struct.unpack(">BHH", raw[:5]) if raw[0] != 0xFF and raw == with_checksum(raw[:5]) else None
        for raw in (image[14:23], image[23:32])
    )
    if a and b:
        return b if 1 <= (b[0] - a[0]) % 255 <= 127 else a
    return a or b


def warnings(image, day):
    """Returns what an update of this image prints to standard error, if it isn't refused."""
    sequence, _, last_day = trusted(image)
    lines = []
    for letter, raw in [("A", image[14:23]), ("B", image[23:32])]:
        if raw[0] != 0xFF:
            if raw != with_checksum(raw[:5]):
                lines.append(f"record {letter} is damaged, so the count may be short")
        elif (letter, raw, sequence) != ("B", b"\xff" * 9, 0):
            lines.append(f"record {letter} is blank or unfinished, so the count may be short")
    if day < last_day:
        lines.append(f"{date(day)} is before the tag's last date, {date(last_day)}")
    return "".join(f"linentag: warning: {line}\n" for line in lines)


def run(*arguments, **options):
    return subprocess.run([PROGRAM, *arguments], capture_output=True, text=True, **options)


def check_decode():
    expected = trusted(TAG.read_bytes())
    outcome = run("decode", TAG)
    shown = [line for line in outcome.stdout.splitlines() if line.startswith(("washes", "date"))]
    lines = [f"washes: {expected[1]}", f"date: {date(expected[2])}"] if expected else []
    assert (outcome.returncode, shown) == (0 if expected else 1, lines), (TAG.read_bytes(), outcome)


def check_update(day):
    image = TAG.read_bytes()
    before = trusted(image)
    outcome = run("update", TAG, "--date", date(day))
    if before and before[1] < 65535:
        assert (outcome.returncode, outcome.stderr) == (0, warnings(image, day)), (image, outcome)
        assert trusted(TAG.read_bytes()) == ((before[0] + 1) % 255, before[1] + 1, day), image
    else:
        assert outcome.returncode == 1 and "warning" not in outcome.stderr, (image, outcome)
        assert TAG.read_bytes() == image


def test_washes_past_the_wrap():
    run("create", TAG, "--item", "E004015012345678", "--date", date(0), check=True)
    slots = [record(0, 0, 0), b"\xff" * 9]
    for wash in range(1, 260):
        assert TAG.read_bytes() == HEADER + b"".join(slots), wash
        assert run("update", TAG, "--date", date(wash * 250), check=True).stderr == ""
        slots[wash % 2] = record(wash % 255, wash, wash * 250)
    check_decode()


def test_damaged_images():
    rng = random.Random(1)
    for _ in range(300):
        image = bytearray(HEADER)
        for _ in "AB":
            image += record(rng.randrange(256), rng.randrange(65536), rng.randrange(65536))
        for _ in range(rng.randrange(3)):
            image[rng.randrange(14, 32)] = rng.randrange(256)
        TAG.write_bytes(image)
        check_decode()
        check_update(32768)


def test_real_writes_cut_at_each_byte():
    # A limit on file size makes the system refuse every write from that offset on.
    def cut_at(offset):
        signal.signal(signal.SIGXFSZ, signal.SIG_IGN)
        resource.setrlimit(resource.RLIMIT_FSIZE, (offset, offset))

    current, spare = record(254, 500, 9000), record(253, 499, 8000)
    written = b"\xff" + record(0, 501, 9867)[1:]
    for start, image in [(14, HEADER + spare + current), (23, HEADER + current + spare)]:
        for size in range(9):
            TAG.write_bytes(image)
            outcome = run("update", TAG, "--date", date(9867), preexec_fn=lambda: cut_at(start + size))
            # If not even the first byte can be written, the wash is known not to have counted.
            assert outcome.returncode == (3 if size else 2), outcome
            assert TAG.read_bytes() == image[:start] + written[:size] + image[start + size :]
            assert trusted(TAG.read_bytes()) == (254, 500, 9000)
            check_decode()

            check_update(9867)
            assert trusted(TAG.read_bytes()) == (0, 501, 9867)


def test_updates_at_once():
    TAG.write_bytes(HEADER + record(250, 0, 0) + record(249, 0, 0))
    command = [PROGRAM, "update", TAG, "--date", date(1)]
    updates = [subprocess.Popen(command, stdout=DEVNULL, stderr=PIPE) for _ in range(12)]
    assert [update.communicate()[1].count(b"warning") for update in updates] == [0] * 12
    assert [update.wait() for update in updates] == [0] * 12
    assert trusted(TAG.read_bytes()) == (7, 12, 1)


def test_warnings_that_cannot_be_printed():
    reader, broken_pipe = os.pipe()
    os.close(reader)
    current = record(7, 40, 9000)
    for options in [
        {"stderr": broken_pipe},
        {"stderr": os.open("/dev/full", os.O_WRONLY)},
        {"stderr": os.open("/dev/null", os.O_RDONLY)},
        # If the tag's file were given the free descriptor, the warnings would land in it.
        {"preexec_fn": lambda: os.close(2)},
    ]:
        TAG.write_bytes(HEADER + current + bytes(9))
        outcome = subprocess.run([PROGRAM, "update", TAG, "--date", date(1)], stdout=PIPE, **options)
        assert (outcome.returncode, outcome.stdout.decode()) == (0, run("decode", TAG).stdout), options
        assert TAG.read_bytes() == HEADER + current + record(8, 41, 1), options


def test_file_overwritten_while_a_warning_waits():
    image = HEADER + record(7, 40, 9000) + bytes(9)
    other = HEADER + bytes(9) + record(3, 200, 9000)
    TAG.write_bytes(image)

    # The pipe has room for the first warning, and the second has to wait.
    reader, writer = os.pipe()
    capacity = fcntl.fcntl(writer, fcntl.F_GETPIPE_SZ)
    os.write(writer, bytes(capacity - warnings(image, 1).index("\n") - 1))
    update = subprocess.Popen([PROGRAM, "update", TAG, "--date", date(1)], stderr=writer)
    os.close(writer)
    deadline = time.monotonic() + 30
    while struct.unpack("i", fcntl.ioctl(reader, termios.FIONREAD, bytes(4)))[0] < capacity:
        assert time.monotonic() < deadline, "the first warning never came"
        time.sleep(0.01)

    assert TAG.read_bytes() == image
    TAG.write_bytes(other)
    with open(reader) as pipe:
        printed = pipe.read().lstrip("\0")
    assert printed == warnings(image, 1) + f'linentag: "{TAG}": it has changed since it was read\n'
    assert update.wait() == 2
    assert TAG.read_bytes() == other


test_washes_past_the_wrap()
test_damaged_images()
test_real_writes_cut_at_each_byte()
test_updates_at_once()
test_warnings_that_cannot_be_printed()
test_file_overwritten_while_a_warning_waits()
