#!/usr/bin/env python3
# Runs loads of 10,000 files through the built program, and kills one partway.
import os
import resource
import subprocess
from subprocess import PIPE

from harness import PROGRAM, new_tags, run, run_tests, washes_in
from model import date


def test_largest_load_killed_and_resumed():
    def allow_few_files():
        resource.setrlimit(resource.RLIMIT_NOFILE, (64, 64))

    names = new_tags(10_000)
    arguments = ["wash", *names, "--date", date(1)]
    with subprocess.Popen([PROGRAM, *arguments], stdout=PIPE) as process:
        for _ in range(100):
            process.stdout.readline()
        process.kill()

    done = sum(washes_in(names))
    outcome = run(*arguments, "--resume", check=True, preexec_fn=allow_few_files)
    assert done >= 100 and len(outcome.stdout.splitlines()) == 10_001
    assert f"total: {10_000 - done} washed, {done} already washed, 0 repeated" in outcome.stdout
    assert washes_in(names) == [1] * 10_000


def test_largest_quiet_load_entered_late():
    names = new_tags(10_000)
    run("update", names[5000], "--date", date(1), check=True)
    outcome = run("wash", *names, "--date", date(0), "--limit", "2", "--quiet", check=True)
    assert outcome.stderr == "" and outcome.stdout.splitlines() == [
        "load5000.tag: washed, item 0000000000001388, washes 2, retire",
        "total: 10000 washed, 0 already washed, 0 repeated, 0 failed, 0 interrupted, 1 to retire",
    ], outcome
    assert washes_in(names) == [1] * 5000 + [2] + [1] * 4999


# The largest load makes 110,000 syncs, which a slow disk would spend minutes on.
run_tests(globals(), parent_folder="/dev/shm" if os.access("/dev/shm", os.W_OK) else ".")
