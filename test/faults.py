#!/usr/bin/env python3
# Has strace fail the built program's syncs and closes, and checks all that it then prints. Stet's
# runtime can add lines of its own to standard error, which a simulated machine doesn't show.
import os
import shutil
import subprocess
import sys
from pathlib import Path

from harness import PROGRAM, TAG, run_tests

# FORMAT.md's example, which was washed on 2027-01-08.
WASHED = bytes.fromhex("4c01e0040150123456789fea5783 000000268b7f962e91 010001268daa57c823")

# A development build reports a failed close even when it's handled. The program that's shipped
# doesn't, and its runtime's lines end in "(said once)", so none of those can match this.
DEVELOPMENT_NOTE = "Disk.close failed: other (said once an hour)\n"


def run(command, image, *faults):
    """Returns the exit code, both streams and the tag's bytes. The faults only strike the tag."""
    TAG.write_bytes(image)
    strace = ["strace", "-o", "trace", "-P", TAG.resolve(), *(f"--inject={fault}" for fault in faults)]
    outcome = subprocess.run([*strace, PROGRAM, *command.split()], capture_output=True, text=True, timeout=30)
    for fault in faults:
        calls = Path("trace").read_text().splitlines()
        assert any(call.startswith(fault.split(":")[0]) and "INJECTED" in call for call in calls), fault
    return outcome.returncode, outcome.stdout, outcome.stderr.replace(DEVELOPMENT_NOTE, ""), TAG.read_bytes()


def test_a_failed_sync_gives_only_its_reason():
    for command, name in [("update", '"a.tag"'), ("wash", "a.tag"), ("wash --quiet", "a.tag")]:
        for sync in range(1, 12):
            advice = "; decode the tag to see whether the wash was recorded" if sync > 1 else ""
            outcome = run(f"{command} a.tag --date 2027-01-09", WASHED, f"fsync:error=EIO:when={sync}")
            assert outcome[2] == f"linentag: {name}: the system reported an error{advice}\n", outcome


def test_a_failed_close_changes_nothing():
    dead, too_long = WASHED[:14] + bytes(18), WASHED + b"\0"
    for image in [WASHED, dead, too_long]:
        for command in [
            "decode a.tag",
            "update a.tag --date 2027-01-09",
            "wash a.tag a.tag --date 2027-01-09",
            "wash a.tag --date 2027-01-08 --resume --quiet",
        ]:
            outcome = run(command, image, "close:error=EIO")
            assert outcome == run(command, image), (command, outcome)


if not shutil.which("strace") or subprocess.run(["strace", "-o", "trace", "true"]).returncode != 0:
    Path(os.environ["SKIP_FILE"]).write_text("strace can't run here")
    sys.exit()

run_tests(globals())
