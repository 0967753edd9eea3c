#!/usr/bin/env python3
# Tries the built program with real locks, pipes, closed streams and odd file names.
import fcntl
import os
import select
import struct
import subprocess
import termios
import time
from pathlib import Path
from subprocess import DEVNULL, PIPE

from harness import HEADER, PROGRAM, TAG, new_tags, run, run_tests, washes_in
from model import date, record, trusted, warnings


def test_updates_at_once():
    TAG.write_bytes(HEADER + record(250, 0, 0) + record(249, 0, 0))
    command = [PROGRAM, "update", TAG, "--date", date(1)]
    updates = [subprocess.Popen(command, stdout=DEVNULL, stderr=PIPE) for _ in range(12)]
    assert [update.communicate()[1].count(b"warning") for update in updates] == [0] * 12
    assert [update.wait() for update in updates] == [0] * 12
    assert trusted(TAG.read_bytes()) == (7, 12, 1)


def test_warnings_that_cannot_be_printed():
    reader, broken_pipe = os.pipe()
    os.close(reader)
    current = record(7, 40, 9000)
    for options in [
        {"stderr": broken_pipe},
        {"stderr": os.open("/dev/full", os.O_WRONLY)},
        {"stderr": os.open("/dev/null", os.O_RDONLY)},
        # If the tag's file were given the free descriptor, the warnings would land in it.
        {"preexec_fn": lambda: os.close(2)},
    ]:
        TAG.write_bytes(HEADER + current + bytes(9))
        outcome = subprocess.run([PROGRAM, "update", TAG, "--date", date(1)], stdout=PIPE, **options)
        assert (outcome.returncode, outcome.stdout.decode()) == (0, run("decode", TAG).stdout), options
        assert TAG.read_bytes() == HEADER + current + record(8, 41, 1), options


def test_file_overwritten_while_a_warning_waits():
    image = HEADER + record(7, 40, 9000) + bytes(9)
    other = HEADER + bytes(9) + record(3, 200, 9000)
    TAG.write_bytes(image)

    # The pipe has room for the first warning, and the second has to wait.
    reader, writer = os.pipe()
    capacity = fcntl.fcntl(writer, fcntl.F_GETPIPE_SZ)
    os.write(writer, bytes(capacity - warnings(image, 1).index("\n") - 1))
    update = subprocess.Popen([PROGRAM, "update", TAG, "--date", date(1)], stderr=writer)
    os.close(writer)
    deadline = time.monotonic() + 30
    while struct.unpack("i", fcntl.ioctl(reader, termios.FIONREAD, bytes(4)))[0] < capacity:
        assert time.monotonic() < deadline, "the first warning never came"
        time.sleep(0.01)

    assert TAG.read_bytes() == image
    TAG.write_bytes(other)
    with open(reader) as pipe:
        printed = pipe.read().lstrip("\0")
    assert printed == warnings(image, 1) + f'linentag: "{TAG}": it has changed since it was read\n'
    assert update.wait() == 2
    assert TAG.read_bytes() == other


def test_odd_names():
    long_name = b"x" * 2000
    for name, shown in [(b'a "b"\t', b'a "b"\t'), (b"\xff", b"\xff"), (b"a\r\nb", rb"a\x0d\x0ab")]:
        Path(os.fsdecode(name)).write_bytes(HEADER + record(7, 40, 0) + bytes(9))
        outcome = subprocess.run([PROGRAM, "wash", name, name, long_name], capture_output=True)
        assert outcome.stdout.splitlines()[:-1] == [
            shown + b": washed, item E004015012345678, washes 41",
            shown + b": repeat of " + shown,
            long_name + b": failed",
        ], outcome
        _, reason = outcome.stderr.splitlines()
        assert reason == b"linentag: " + long_name + b": the path or the operation is invalid"


def check_each_line_comes_as_its_file_is_done(*options):
    first, second = new_tags(2)
    with open(second) as held:
        fcntl.flock(held, fcntl.LOCK_EX)
        process = subprocess.Popen([PROGRAM, "wash", first, second, *options], stdout=PIPE, text=True)
        assert select.select([process.stdout], [], [], 30)[0], "the first line never came"
        assert process.stdout.readline().startswith(f"{first}: washed")

        # The waiting load no longer holds the first file's lock.
        run("update", first, check=True, timeout=30)
        assert washes_in([first, second]) == [2, 0]
    assert process.communicate()[0].startswith(f"{second}: washed") and process.returncode == 0


def test_each_line_comes_as_its_file_is_done():
    check_each_line_comes_as_its_file_is_done()
    check_each_line_comes_as_its_file_is_done("--quiet", "--limit", "1")


def test_long_wait_for_a_lock():
    name = "long\nwait"
    Path(name).write_bytes(HEADER + record(0, 0, 1) + b"\xff" * 9)
    with open(name) as held:
        fcntl.flock(held, fcntl.LOCK_EX)
        start = time.monotonic()
        waiters = [
            subprocess.Popen([PROGRAM, *command, name, "--date", date(1)], stdout=DEVNULL, stderr=PIPE)
            for command in [["update"], ["wash", "--quiet"]]
        ]
        for waiter in waiters:
            assert select.select([waiter.stderr], [], [], 60)[0], "the notice never came"
            assert time.monotonic() - start >= 10

    notice = rb"linentag: long\x0await: waiting for another program to finish with it" + b"\n"
    assert [(waiter.communicate()[1], waiter.returncode) for waiter in waiters] == [(notice, 0)] * 2
    assert washes_in([name]) == [2]


def test_loads_whose_output_is_lost():
    reader, broken_pipe = os.pipe()
    os.close(reader)
    full = os.open("/dev/full", os.O_WRONLY)
    for options in [
        {"stdout": broken_pipe, "stderr": broken_pipe},
        {"stdout": full, "stderr": full},
        {"preexec_fn": lambda: (os.close(1), os.close(2))},
    ]:
        for missing, exit_code in [([], 4), (["missing"], 1)]:
            names = new_tags(3)
            assert subprocess.run([PROGRAM, "wash", *missing, *names], **options).returncode == exit_code
            assert washes_in(names) == [1] * 3, options


def test_loads_at_once():
    for options, washes in [([], 4), (["--resume"], 1)]:
        names = new_tags(50)
        command = [PROGRAM, "wash", "--date", date(1), *options]
        loads = [subprocess.Popen(command + order, stdout=PIPE) for order in [names, names[::-1]] * 2]
        assert sum(each.communicate()[0].count(b": washed") for each in loads) == 50 * washes
        assert [each.returncode for each in loads] == [0] * 4
        assert washes_in(names) == [washes] * 50


run_tests(globals())
