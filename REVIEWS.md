# Reviews

## 2027-01-06, of 95fac35

### Bugs, worst first
**1. `--resume` washes a tag twice for one load, if it has had a wash with another date since the cut.**

    linentag create a.tag --item 000000000000000A --washes 147 --date 2027-01-01
    linentag create b.tag --item 000000000000000B --date 2027-01-01
    flock b.tag timeout 1 linentag wash a.tag b.tag --date 2027-01-05  # cut off; a.tag has 148
    linentag wash a.tag --date 2027-01-06                              # the next load; 149
    linentag wash a.tag b.tag --date 2027-01-05 --resume --limit 150 --quiet

a.tag should stay at 149. NOTES.md's rule 10 says that a load never gives an item more than one wash,
even if it's cut off and run again with `--resume` and the same date. Its one exception, two files with
one identity, doesn't apply. The program exits with 0, says nothing on standard error, and prints:

    a.tag: washed, item 000000000000000A, washes 150, retire
    total: 2 washed, 0 already washed, 0 repeated, 0 failed, 0 interrupted, 1 to retire

Without `--quiet` the count is the same, and the only sign is the date's warning. If the load in between
is an earlier one that was entered late (`--date 2027-01-04`), the resumed load gives no warning either
way. The program does follow README.md's rule for `already washed`, so that rule and rule 10 disagree
here. None of README.md's three limits covers it.

**2. Minor: a failed sync adds a programmer's message to standard error, even with `--quiet`.** With two
healthy tags:

    strace -o /dev/null -e inject=fsync:error=EIO:when=5 linentag wash 0.tag 1.tag --quiet

Standard error should have one line, which names the file and gives the reason. That's all that
README.md's "A quiet load" and its ticket allow here. The program prints the two below. The tags, the
total and the exit code are right. `update` prints the extra line too.

    A file failed to close as it was dropped, so its last writes may be lost. To handle that, call Disk.close. (said once)
    linentag: 0.tag: the system reported an error; decode the tag to see whether the wash was recorded

### Known gaps that could hurt, for the owner to decide
README.md or NOTES.md names each of these, and most have been accepted. I tried them all.
- **A stale copy can hide a worn-out item.** Of two files with one identity, 40 washes and 150, in that
  order, `--limit 150 --quiet` washes the first. It prints only a total, with `1 repeated` and
  `0 to retire`.
- **One locked file holds up the rest of a load** for as long as it's locked. There's a notice after 10 s.
- **A record B that keeps being wiped to `FF` beside sequence 0 loses every wash unreported.** Three such
  washes of a tag that was created with 40 each printed `washes 41`, with no warning.
- **`--resume` doesn't save a wash whose last sync failed.** It says `already washed` and exits with 0,
  without a write or a sync.
- **A program that ignores the lock can cost its own image a wash.** One with 99 washes, written over
  the file during an update, then read as 98 with a damaged record. The update exited with 3.
- **Output that's sent into the tag spoils it.** `wash a.tag >> a.tag` exits with 0, and leaves a file
  that's too long to be a tag.

### Tried, with nothing wrong
- 1,500 random loads against a model of my own, comparing bytes, lines, warnings and exit codes. They
  had damaged, short, doubled and missing files, repeats, full counts and every mix of options.
- All 65,025 pairs of sequence numbers, and the edges of dates, counts, limits and identities.
- A kill and an I/O error at every write, sync, read and lock of a two-file load, quiet and not, each
  followed by `--resume`. Four kinds of signal in loads of 500, likewise.
- 300 updates at once, and eight loads at once in both orders, with and without `--resume`.
- A load of 10,000 files with only 32 file descriptors, which took 13 s.
- Odd names and time zones, links of each kind, folders, pipes, devices, a file that's replaced while its
  lock is awaited, closed or full output streams, and the program's output as its input.

### What README.md called proved
Each of these slips, made in a scratch copy, left the claims true. None is in the program.
- A load calls a healthy tag a repeat of a different item, and doesn't wash it.
- A load writes an empty text in place of each line, or has the wrong name in its warnings.
- No error message is printed by `decode`, even when neither record is intact.
