#!/usr/bin/env python3
# Compares the built program, $PROGRAM, with a second implementation written from FORMAT.md
# and from README.md's rules for warnings and loads.
import datetime
import fcntl
import os
import random
import resource
import select
import signal
import struct
import subprocess
import tempfile
import termios
import time
import zlib
from pathlib import Path
from subprocess import DEVNULL, PIPE

PROGRAM = os.environ["PROGRAM"]
TAG = Path("model.tag")


def with_checksum(fields):
    return fields + struct.pack(">I", zlib.crc32(fields))


def record(sequence, washes, day):
    return with_checksum(struct.pack(">BHH", sequence, washes, day))


def date(day):
    return str(datetime.date(2000, 1, 1) + datetime.timedelta(day))


def header(item):
    return with_checksum(struct.pack(">HQ", 0x4C01, item))


HEADER = header(0xE004015012345678)


def records(image):
    """Returns the sequence number, count and day of A and of B, with None for one that isn't intact."""
    return [
        struct.unpack(">BHH", raw[:5]) if raw[0] != 0xFF and raw == with_checksum(raw[:5]) else None
        for raw in (image[14:23], image[23:32])
    ]


def trusted(image):
    """Returns the trusted record, or None."""
    a, b = records(image)
    if a and b:
        return b if 1 <= (b[0] - a[0]) % 255 <= 127 else a
    return a or b


def wash_days(image):
    """Returns the days on which --resume finds this tag already washed."""
    a, b = records(image)
    is_creation = a and a[0] == 0 and not (b and trusted(image) == a)
    return [held[2] for held in ([b] if is_creation else [a, b]) if held]


def warnings(image, day, quiet=False):
    """Returns what an update of this image prints to standard error, if it isn't refused."""
    sequence, _, last_day = trusted(image)
    lines = []
    for letter, raw in [("A", image[14:23]), ("B", image[23:32])]:
        if raw[0] != 0xFF:
            if raw != with_checksum(raw[:5]):
                lines.append(f"record {letter} is damaged, so the count may be short")
        elif (letter, raw, sequence) != ("B", b"\xff" * 9, 0):
            lines.append(f"record {letter} is blank or unfinished, so the count may be short")
    if day < last_day and not quiet:
        lines.append(f"{date(day)} is before the tag's last date, {date(last_day)}")
    return "".join(f"linentag: warning: {line}\n" for line in lines)


def run(*arguments, **options):
    return subprocess.run([PROGRAM, *arguments], capture_output=True, text=True, **options)


def check_decode():
    expected = trusted(TAG.read_bytes())
    outcome = run("decode", TAG)
    shown = [line for line in outcome.stdout.splitlines() if line.startswith(("washes", "date"))]
    lines = [f"washes: {expected[1]}", f"date: {date(expected[2])}"] if expected else []
    assert (outcome.returncode, shown) == (0 if expected else 1, lines), (TAG.read_bytes(), outcome)


def check_update(day):
    image = TAG.read_bytes()
    before = trusted(image)
    outcome = run("update", TAG, "--date", date(day))
    if before and before[1] < 65535:
        assert (outcome.returncode, outcome.stderr) == (0, warnings(image, day)), (image, outcome)
        assert trusted(TAG.read_bytes()) == ((before[0] + 1) % 255, before[1] + 1, day), image
    else:
        assert outcome.returncode == 1 and "warning" not in outcome.stderr, (image, outcome)
        assert TAG.read_bytes() == image


def test_washes_past_the_wrap():
    run("create", TAG, "--item", "E004015012345678", "--date", date(0), check=True)
    slots = [record(0, 0, 0), b"\xff" * 9]
    for wash in range(1, 260):
        assert TAG.read_bytes() == HEADER + b"".join(slots), wash
        assert run("update", TAG, "--date", date(wash * 250), check=True).stderr == ""
        slots[wash % 2] = record(wash % 255, wash, wash * 250)
    check_decode()


def test_damaged_images():
    rng = random.Random(1)
    for _ in range(300):
        image = bytearray(HEADER)
        for _ in "AB":
            image += record(rng.randrange(256), rng.randrange(65536), rng.randrange(65536))
        for _ in range(rng.randrange(3)):
            image[rng.randrange(14, 32)] = rng.randrange(256)
        TAG.write_bytes(image)
        check_decode()
        check_update(32768)


def test_real_writes_cut_at_each_byte():
    # A limit on file size makes the system refuse every write from that offset on.
    def cut_at(offset):
        signal.signal(signal.SIGXFSZ, signal.SIG_IGN)
        resource.setrlimit(resource.RLIMIT_FSIZE, (offset, offset))

    current, spare = record(254, 500, 9000), record(253, 499, 8000)
    written = b"\xff" + record(0, 501, 9867)[1:]
    for start, image in [(14, HEADER + spare + current), (23, HEADER + current + spare)]:
        for size in range(9):
            TAG.write_bytes(image)
            outcome = run("update", TAG, "--date", date(9867), preexec_fn=lambda: cut_at(start + size))
            # If not even the first byte can be written, the wash is known not to have counted.
            assert outcome.returncode == (3 if size else 2), outcome
            assert TAG.read_bytes() == image[:start] + written[:size] + image[start + size :]
            assert trusted(TAG.read_bytes()) == (254, 500, 9000)
            check_decode()

            check_update(9867)
            assert trusted(TAG.read_bytes()) == (0, 501, 9867)


def test_updates_at_once():
    TAG.write_bytes(HEADER + record(250, 0, 0) + record(249, 0, 0))
    command = [PROGRAM, "update", TAG, "--date", date(1)]
    updates = [subprocess.Popen(command, stdout=DEVNULL, stderr=PIPE) for _ in range(12)]
    assert [update.communicate()[1].count(b"warning") for update in updates] == [0] * 12
    assert [update.wait() for update in updates] == [0] * 12
    assert trusted(TAG.read_bytes()) == (7, 12, 1)


def test_warnings_that_cannot_be_printed():
    reader, broken_pipe = os.pipe()
    os.close(reader)
    current = record(7, 40, 9000)
    for options in [
        {"stderr": broken_pipe},
        {"stderr": os.open("/dev/full", os.O_WRONLY)},
        {"stderr": os.open("/dev/null", os.O_RDONLY)},
        # If the tag's file were given the free descriptor, the warnings would land in it.
        {"preexec_fn": lambda: os.close(2)},
    ]:
        TAG.write_bytes(HEADER + current + bytes(9))
        outcome = subprocess.run([PROGRAM, "update", TAG, "--date", date(1)], stdout=PIPE, **options)
        assert (outcome.returncode, outcome.stdout.decode()) == (0, run("decode", TAG).stdout), options
        assert TAG.read_bytes() == HEADER + current + record(8, 41, 1), options


def test_file_overwritten_while_a_warning_waits():
    image = HEADER + record(7, 40, 9000) + bytes(9)
    other = HEADER + bytes(9) + record(3, 200, 9000)
    TAG.write_bytes(image)

    # The pipe has room for the first warning, and the second has to wait.
    reader, writer = os.pipe()
    capacity = fcntl.fcntl(writer, fcntl.F_GETPIPE_SZ)
    os.write(writer, bytes(capacity - warnings(image, 1).index("\n") - 1))
    update = subprocess.Popen([PROGRAM, "update", TAG, "--date", date(1)], stderr=writer)
    os.close(writer)
    deadline = time.monotonic() + 30
    while struct.unpack("i", fcntl.ioctl(reader, termios.FIONREAD, bytes(4)))[0] < capacity:
        assert time.monotonic() < deadline, "the first warning never came"
        time.sleep(0.01)

    assert TAG.read_bytes() == image
    TAG.write_bytes(other)
    with open(reader) as pipe:
        printed = pipe.read().lstrip("\0")
    assert printed == warnings(image, 1) + f'linentag: "{TAG}": it has changed since it was read\n'
    assert update.wait() == 2
    assert TAG.read_bytes() == other


def load(names, files, day, limit, resume, quiet):
    """Returns a load's lines and warnings, and washes `files`, which maps real paths to images."""
    lines, warned, firsts, retired = [], "", {}, set()
    counts = dict.fromkeys(["washed", "already washed", "repeated", "failed", "interrupted"], 0)
    for name in names:
        path = os.path.realpath(name)
        image = files.get(path, b"")
        is_good = len(image) == 32 and image[:14] == with_checksum(b"L\1" + image[2:10])
        sequence, washes, last_day = (is_good and trusted(image)) or (None, None, None)
        item = image[2:10].hex().upper()
        if washes is None:
            kind = line = "failed"
        elif item in firsts:
            kind, line = "repeated", f"repeat of {firsts[item]}"
        elif resume and day in wash_days(image):
            kind = "already washed"
            warned += warnings(image, day, quiet=True).replace("warning:", f"warning: {name}:")
        elif washes == 65535:
            kind = line = "failed"
        else:
            kind = "washed"
            warned += warnings(image, day, quiet).replace("warning:", f"warning: {name}:")
            at = 23 if image[14:23] == record(sequence, washes, last_day) else 14
            washes += 1
            files[path] = image[:at] + record((sequence + 1) % 255, washes, day) + image[at + 9 :]

        if kind.endswith("washed"):
            firsts[item] = name
            line = f"{kind}, item {item}, washes {washes}"
        if kind != "failed" and limit and washes >= limit and item not in retired:
            line += f", washes {washes}, retire" if kind == "repeated" else ", retire"
            retired.add(item)
        counts[kind] += 1
        if not quiet or line.endswith(("failed", "retire")):
            lines.append(f"{name}: {line}")

    total = ", ".join(f"{count} {kind}" for kind, count in counts.items())
    return lines + [f"total: {total}" + (f", {len(retired)} to retire" if limit else "")], warned


def check_load(names, files, limit, resume, quiet):
    """Compares a load of `files` with the model's, and returns what --quiet mustn't change."""
    for path, image in files.items():
        Path(path).write_bytes(image)
    options = ["--resume"] * resume + ["--quiet"] * quiet + (["--limit", str(limit)] if limit else [])
    outcome = run("wash", *names, "--date", date(1), *options)
    lines, warned = load(names, files, 1, limit, resume, quiet)
    failed = [line.split(": ")[0] for line in lines if line.endswith(": failed")]
    errors = outcome.stderr.splitlines(keepends=True)
    reasons = [line for line in errors if "warning" not in line]
    assert (outcome.returncode, outcome.stdout.splitlines()) == (int(bool(failed)), lines), outcome
    assert "".join(line for line in errors if "warning" in line) == warned, outcome
    assert [line.split(": ")[1] for line in reasons] == failed, outcome
    assert {path: Path(path).read_bytes() for path in files} == files, outcome
    return files, lines[-1], outcome.returncode, reasons


def test_random_loads():
    rng = random.Random(2)
    os.symlink("0.tag", "link.tag")
    os.mkdir("folder")
    os.mkfifo("pipe")
    tags = [f"{number}.tag" for number in range(5)]
    for _ in range(150):
        files = {}
        for name in tags:
            image = bytearray(header(rng.randrange(4)))
            for _ in "AB":
                sequence, washes = rng.choice([0, 0, 1, 254]), rng.choice([39, 40, 65534, 65535])
                image += rng.choice([record(sequence, washes, rng.randrange(3))] * 4 + [b"\xff" * 9])
            if rng.randrange(3) == 0:
                image[rng.randrange(32)] ^= 1
            files[os.path.realpath(name)] = bytes(image)

        names = rng.choices(tags * 3 + ["./1.tag", "link.tag", "folder", "pipe", "missing"], k=6)
        limit = rng.choice([None, 1, 40, 41, 65535])
        for resume in [rng.randrange(2), True]:
            # Both loads start from the same images.
            plain = check_load(names, dict(files), limit, resume, quiet=False)
            assert check_load(names, files, limit, resume, quiet=True) == plain, names


def new_tags(count):
    names = [f"load{number}.tag" for number in range(count)]
    for number, name in enumerate(names):
        Path(name).write_bytes(header(number) + record(0, 0, 1) + b"\xff" * 9)
    return names


def washes_in(names):
    return [trusted(Path(name).read_bytes())[1] for name in names]


def test_odd_names():
    long_name = b"x" * 2000
    for name, shown in [(b'a "b"\t', b'a "b"\t'), (b"\xff", b"\xff"), (b"a\r\nb", rb"a\x0d\x0ab")]:
        Path(os.fsdecode(name)).write_bytes(HEADER + record(7, 40, 0) + bytes(9))
        outcome = subprocess.run([PROGRAM, "wash", name, name, long_name], capture_output=True)
        assert outcome.stdout.splitlines()[:-1] == [
            shown + b": washed, item E004015012345678, washes 41",
            shown + b": repeat of " + shown,
            long_name + b": failed",
        ], outcome
        _, reason = outcome.stderr.splitlines()
        assert reason == b"linentag: " + long_name + b": the path or the operation is invalid"


def test_each_line_comes_as_its_file_is_done(*options):
    first, second = new_tags(2)
    with open(second) as held:
        fcntl.flock(held, fcntl.LOCK_EX)
        process = subprocess.Popen([PROGRAM, "wash", first, second, *options], stdout=PIPE, text=True)
        assert select.select([process.stdout], [], [], 30)[0], "the first line never came"
        assert process.stdout.readline().startswith(f"{first}: washed")

        # The waiting load no longer holds the first file's lock.
        run("update", first, check=True, timeout=30)
        assert washes_in([first, second]) == [2, 0]
    assert process.communicate()[0].startswith(f"{second}: washed") and process.returncode == 0


def test_long_wait_for_a_lock():
    name = "long\nwait"
    Path(name).write_bytes(HEADER + record(0, 0, 1) + b"\xff" * 9)
    with open(name) as held:
        fcntl.flock(held, fcntl.LOCK_EX)
        start = time.monotonic()
        waiters = [
            subprocess.Popen([PROGRAM, *command, name, "--date", date(1)], stdout=DEVNULL, stderr=PIPE)
            for command in [["update"], ["wash", "--quiet"]]
        ]
        for waiter in waiters:
            assert select.select([waiter.stderr], [], [], 60)[0], "the notice never came"
            assert time.monotonic() - start >= 10

    notice = rb"linentag: long\x0await: waiting for another program to finish with it" + b"\n"
    assert [(waiter.communicate()[1], waiter.returncode) for waiter in waiters] == [(notice, 0)] * 2
    assert washes_in([name]) == [2]


def test_loads_whose_output_is_lost():
    reader, broken_pipe = os.pipe()
    os.close(reader)
    full = os.open("/dev/full", os.O_WRONLY)
    for options in [
        {"stdout": broken_pipe, "stderr": broken_pipe},
        {"stdout": full, "stderr": full},
        {"preexec_fn": lambda: (os.close(1), os.close(2))},
    ]:
        for missing, exit_code in [([], 4), (["missing"], 1)]:
            names = new_tags(3)
            assert subprocess.run([PROGRAM, "wash", *missing, *names], **options).returncode == exit_code
            assert washes_in(names) == [1] * 3, options


def test_loads_at_once():
    for options, washes in [([], 4), (["--resume"], 1)]:
        names = new_tags(50)
        command = [PROGRAM, "wash", "--date", date(1), *options]
        loads = [subprocess.Popen(command + order, stdout=PIPE) for order in [names, names[::-1]] * 2]
        assert sum(each.communicate()[0].count(b": washed") for each in loads) == 50 * washes
        assert [each.returncode for each in loads] == [0] * 4
        assert washes_in(names) == [washes] * 50


def test_largest_load_killed_and_resumed():
    def allow_few_files():
        resource.setrlimit(resource.RLIMIT_NOFILE, (64, 64))

    names = new_tags(10_000)
    arguments = ["wash", *names, "--date", date(1)]
    with subprocess.Popen([PROGRAM, *arguments], stdout=PIPE) as process:
        for _ in range(100):
            process.stdout.readline()
        process.kill()

    done = sum(washes_in(names))
    outcome = run(*arguments, "--resume", check=True, preexec_fn=allow_few_files)
    assert done >= 100 and len(outcome.stdout.splitlines()) == 10_001
    assert f"total: {10_000 - done} washed, {done} already washed, 0 repeated" in outcome.stdout
    assert washes_in(names) == [1] * 10_000


def test_largest_quiet_load_entered_late():
    names = new_tags(10_000)
    run("update", names[5000], "--date", date(1), check=True)
    outcome = run("wash", *names, "--date", date(0), "--limit", "2", "--quiet", check=True)
    assert outcome.stderr == "" and outcome.stdout.splitlines() == [
        "load5000.tag: washed, item 0000000000001388, washes 2, retire",
        "total: 10000 washed, 0 already washed, 0 repeated, 0 failed, 0 interrupted, 1 to retire",
    ], outcome
    assert washes_in(names) == [1] * 5000 + [2] + [1] * 4999


test_washes_past_the_wrap()
test_damaged_images()
test_real_writes_cut_at_each_byte()
test_updates_at_once()
test_warnings_that_cannot_be_printed()
test_file_overwritten_while_a_warning_waits()
test_random_loads()
test_odd_names()
test_each_line_comes_as_its_file_is_done()
test_each_line_comes_as_its_file_is_done("--quiet", "--limit", "1")
test_long_wait_for_a_lock()
test_loads_whose_output_is_lost()
test_loads_at_once()

# The largest load makes 110,000 syncs, which a slow disk would spend minutes on.
with tempfile.TemporaryDirectory(dir="/dev/shm" if os.access("/dev/shm", os.W_OK) else None) as folder:
    os.chdir(folder)
    test_largest_load_killed_and_resumed()
    test_largest_quiet_load_entered_late()
