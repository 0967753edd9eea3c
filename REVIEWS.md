# Reviews

## 2027-01-06, of 95fac35

### Bugs, worst first
**1. `--resume` washes a tag twice for one load, if it has had a wash with another date since the cut.**

    linentag create a.tag --item 000000000000000A --washes 147 --date 2027-01-01
    linentag create b.tag --item 000000000000000B --date 2027-01-01
    flock b.tag timeout 1 linentag wash a.tag b.tag --date 2027-01-05  # cut off; a.tag has 148
    linentag wash a.tag --date 2027-01-06                              # the next load; 149
    linentag wash a.tag b.tag --date 2027-01-05 --resume --limit 150 --quiet

a.tag should stay at 149. NOTES.md's rule 10 says that a load never gives an item more than one wash,
even if it's cut off and run again with `--resume` and the same date. Its one exception, two files with
one identity, doesn't apply. The program exits with 0, says nothing on standard error, and prints:

    a.tag: washed, item 000000000000000A, washes 150, retire
    total: 2 washed, 0 already washed, 0 repeated, 0 failed, 0 interrupted, 1 to retire

Without `--quiet` the count is the same, and the only sign is the date's warning. If the load in between
is an earlier one that was entered late (`--date 2027-01-04`), the resumed load gives no warning either
way. The program does follow README.md's rule for `already washed`, so that rule and rule 10 disagree
here. None of README.md's three limits covers it.

**2. Minor: a failed sync adds a programmer's message to standard error, even with `--quiet`.** With two
healthy tags:

    strace -o /dev/null -e inject=fsync:error=EIO:when=5 linentag wash 0.tag 1.tag --quiet

Standard error should have one line, which names the file and gives the reason. That's all that
README.md's "A quiet load" and its ticket allow here. The program prints the two below. The tags, the
total and the exit code are right. `update` prints the extra line too.

    A file failed to close as it was dropped, so its last writes may be lost. To handle that, call Disk.close. (said once)
    linentag: 0.tag: the system reported an error; decode the tag to see whether the wash was recorded

### Known gaps that could hurt, for the owner to decide
README.md or NOTES.md names each of these, and most have been accepted. I tried them all.
- **A stale copy can hide a worn-out item.** Of two files with one identity, 40 washes and 150, in that
  order, `--limit 150 --quiet` washes the first. It prints only a total, with `1 repeated` and
  `0 to retire`.
- **One locked file holds up the rest of a load** for as long as it's locked. There's a notice after 10 s.
- **A record B that keeps being wiped to `FF` beside sequence 0 loses every wash unreported.** Three such
  washes of a tag that was created with 40 each printed `washes 41`, with no warning.
- **`--resume` doesn't save a wash whose last sync failed.** It says `already washed` and exits with 0,
  without a write or a sync.
- **A program that ignores the lock can cost its own image a wash.** One with 99 washes, written over
  the file during an update, then read as 98 with a damaged record. The update exited with 3.
- **Output that's sent into the tag spoils it.** `wash a.tag >> a.tag` exits with 0, and leaves a file
  that's too long to be a tag.

### Tried, with nothing wrong
- 1,500 random loads against a model of my own, comparing bytes, lines, warnings and exit codes. They
  had damaged, short, doubled and missing files, repeats, full counts and every mix of options.
- All 65,025 pairs of sequence numbers, and the edges of dates, counts, limits and identities.
- A kill and an I/O error at every write, sync, read and lock of a two-file load, quiet and not, each
  followed by `--resume`. Four kinds of signal in loads of 500, likewise.
- 300 updates at once, and eight loads at once in both orders, with and without `--resume`.
- A load of 10,000 files with only 32 file descriptors, which took 13 s.
- Odd names and time zones, links of each kind, folders, pipes, devices, a file that's replaced while its
  lock is awaited, closed or full output streams, and the program's output as its input.

### What README.md called proved
Each of these slips, made in a scratch copy, left the claims true. None is in the program.
- A load calls a healthy tag a repeat of a different item, and doesn't wash it.
- A load writes an empty text in place of each line, or has the wrong name in its warnings.
- No error message is printed by `decode`, even when neither record is intact.

## 2027-01-06, a second review, of f4c3c9a

### Bugs
I found no new one. The code hasn't changed since the review above, so its two are still open.

Bug 2's extra line has another trigger. If a tag's `close` fails with `EIO` after every sync has worked,
`wash --quiet` says that "its last writes may be lost", names no file, and exits with 0. The wash is
recorded. `update` prints the line too, and so does `decode`, which writes nothing.

### Gaps that could hurt, for the owner to decide
I saw each of these. The first four follow README.md's rules, and the rest aren't written down.
- **`--resume` can count an item's 510th wash twice, with no other wash in between.** That wash puts
  sequence 0 back in record A. If record B is then damaged, the wash is taken for the tag's creation.
  I updated a new tag 509 times, washed it in a load, changed byte 30 and resumed the load. It got 511,
  with only the damaged record's warning. Rule 10 in NOTES.md has no exception for this.
- **`--resume` says nothing of a damaged record on an already washed tag.** A tag with 148 was washed on
  01-05 and 01-06, and its newer record was then damaged. `--date 2027-01-05 --resume --limit 150 --quiet`
  printed only a total, with `0 to retire`, though the item has had 150. `decode` still shows the damage.
- **`--resume --quiet` doesn't name a tag that it skips for an earlier load on the same day.** One with
  149 missed its 150th wash and its `retire` mark. The only sign was the total's `1 already washed`.
- **Two files with one identity both get a wash** if a load is resumed with them in the other order.
- **In a folder like /tmp (mode 1777), a tag can't be washed if it's another user's or has a second hard
  link,** even if its mode allows it. After `ln a.tag link.tag` there, `wash a.tag link.tag` fails both
  with `access is denied`, where a folder of mode 777 or 1775 gives a wash and a repeat. This is Stet's
  guard against planted files. It adds a line that names no file and says "Remove it", and a technician
  who did that to a colleague's tag would lose its history.
- **The notice of a long wait for a lock is written for a programmer.** It says to "end the run that has
  it", which may be a colleague's load, and goes on about WASI and removing a `.saving~` file.
- **A load is slow on a disk with slow syncs,** since FORMAT.md asks for 11 a tag. With 10 ms added to
  each, 500 tags took 58 s, so 10,000 would take about 20 minutes. A quiet load shows no progress.

### Tried, with nothing wrong
- 5,005 runs of the four commands, each with one of six errors at one system call, or a kill at one of
  `create`'s. Apart from calls that set up memory, that covered every call that can fail. No tag was
  spoiled, and each count agreed with its line and exit code.
- `create` with 40 runs at once for one name, names of 255 bytes, dangling links, and odd umasks.
- Read-only and unreadable tags, folders that can't be listed or written, a file that's leased to another
  program, a file size limit, and a system without `openat2`, `statx`, `renameat2` or locks.
- Folders that are renamed, replaced or relinked during a load, and a working folder that's been deleted.
- Loads of 10,000 through links, `..` and separate folders, and of missing files. Time grew in step with
  size. A load of 100,000 on a memory disk took 7 s and under 160 MB.
- Both streams sent to one stalled pipe, socket or terminal, blocking or not. No line or warning was lost.
- Loads that are stopped and continued, or that ignore hangups and Ctrl-C, and 8,000 names of odd bytes.
- 30,000 decodes during 29,000 updates of one tag. None showed damage or a count that went backward.
- Today's date against `date`, in every named zone and 3,000 made-up summer time rules. Of the 1,500
  rules that I sorted, it differed only where the start and end tie or swap places between years. It
  refuses `TZ=localtime` and the `right/` zones that I tried, with exit code 2.
- Other ways to write numbers and dates, which are refused or read rightly, and FORMAT.md's example.
