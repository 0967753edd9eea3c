# linentag

Creates, decodes and updates files that hold a linen tag's 32 bytes: the item's identity and two
alternating wash records. [FORMAT.md](FORMAT.md) specifies the layout. Build it with
`stet build -o tmp/linentag`.

    $ tmp/linentag create tmp/sheet.tag --item E004015012345678 --date 2027-01-06
    item: E004015012345678
    washes: 0
    date: 2027-01-06
    record A: trusted, sequence 0
    record B: blank or unfinished
    $ tmp/linentag update tmp/sheet.tag --date 2027-01-08 > /dev/null
    $ tmp/linentag decode tmp/sheet.tag
    item: E004015012345678
    washes: 1
    date: 2027-01-08
    record A: spare, sequence 0
    record B: trusted, sequence 1

`update` adds one wash. The date is today's, in local time, unless you give `--date`. For an item
that's been washed before, give `create` its count with `--washes N`.

If one record is `damaged`, the other is shown, and it may be a wash behind. The same goes for
`blank or unfinished`, which is how a record reads if damage turns its first byte to `FF`. `update`
warns, and then writes over such a record. If neither is intact, `decode` prints no count or date,
and `update` refuses the tag.

| Exit code | Meaning |
|-:|-|
| 0 | Done |
| 1 | The image is malformed, neither record is intact, or the count can't go higher |
| 2 | A bad argument or time zone, or a file that can't be created, read or written. No wash was recorded |
| 3 | An update was interrupted. Decode the tag before you try again, since the wash may have counted |
| 4 | The work was done, but the output couldn't be printed |

After Ctrl-C or a kill, an update exits with none of these. Treat that like 3. `wash`, which updates
many tags in one run, has [its own codes](#washing-a-load).

If another program has the file's lock, `update` and `wash` wait for as long as it takes. After 10
seconds they say this on standard error, once for that file, even with `--quiet`:

    linentag: a.tag: waiting for another program to finish with it

`create` does the same if it has to wait for another `create` of that file.

## Warnings
`update` warns if the record that it's about to write over isn't intact, and then if the wash's date
is before the trusted record's. Each warning is one line on standard error:

    linentag: warning: record B is damaged, so the count may be short
    linentag: warning: record A is blank or unfinished, so the count may be short
    linentag: warning: 2027-01-09 is before the tag's last date, 2127-01-08

It still records the wash, with the same output and exit code, even if a warning can't be printed.
Warnings come before anything is written, so an interrupted update has given them. An update that's
refused for its arguments or its image gives none.

A new tag's blank record gets no warning. A tag counts as new if record A is trusted with sequence 0
and all nine bytes of record B are `FF`. So a record B that's wiped to `FF` beside a sequence 0 looks
like a new tag's, and a wash that was lost with it goes unreported.

## Washing a load
    linentag wash FILE... [--date YYYY-MM-DD] [--limit N] [--resume] [--quiet]

The whole load has one date, chosen as for `update`. Files are taken in the order given. Unless the
load is [quiet](#a-quiet-load), each gets one line, with its name as typed, as soon as it's done. A
total comes last:

    a.tag: washed, item E004015012345678, washes 150, retire
    b.tag: already washed, item E004015012345679, washes 41
    c.tag: repeat of a.tag
    d.tag: failed
    e.tag: interrupted
    total: 1 washed, 1 already washed, 1 repeated, 1 failed, 1 interrupted, 1 to retire

The first of these that fits a file decides its line:

1. `failed`: it can't be opened for an update or read, is malformed, or has no intact record.
2. `repeat of`: an earlier file with the same identity was washed, already washed or interrupted in
   this run.
3. `already washed`: you gave `--resume`, and either intact record has the load's date. But record A
   with sequence 0 is taken as the tag's creation, and not a wash, unless it's trusted beside an intact
   record B. The line and its `retire` mark use the trusted record's count.
4. Otherwise it's updated as by `update`. It's `washed`, or `interrupted` where `update` would exit
   with 3, or else `failed`, as with a full count.

A repeat or an already washed tag is left unchanged. A repeat gets no warning. An already washed tag
gets the warning that a wash would if its other record is damaged or unfinished, and none of its date.
The others get `update`'s warnings, and a failure or an interruption gives its reason. The load goes on
after either, and also if its output can't be printed. These lines go to standard error, and name the
file:

    linentag: warning: a.tag: record B is damaged, so the count may be short
    linentag: d.tag: no such file or folder

`--limit` takes 1 to 65,535. A washed or already washed item is marked `retire` if its count is at or
above that, and its wash is still recorded. A repeat is marked if its own count is at or above the limit,
unless its item has already been marked in this run. The total counts it as repeated and to retire:

    worn.tag: repeat of old.tag, washes 150, retire

Without `--limit`, the total leaves out its last part.

| Exit code | The first of these that fits |
|-:|-|
| 2 | No file, or a bad argument or time zone. No line was printed, and no tag was changed |
| 3 | A file was interrupted |
| 1 | A file failed |
| 4 | Output was lost |
| 0 | Done |

Without `--resume`, a second load on the same day is a second wash. So after a load is cut off, run it
again with `--resume` and the same date, which takes `--date` if midnight has passed. There are five
limits:
- A tag holds only two records. A load's wash isn't recognized once its record is damaged or written
  over, even in part, as it is by the second wash after it. `--resume` then washes the tag again.
- Every 510th wash since a tag was created puts sequence 0 back in record A. Once record B is newer or
  isn't intact, that wash is taken for the creation, and `--resume` washes the tag again.
- `--resume` can't tell this load's wash from an earlier one on the same day, and skips both.
- Of two files with one identity, the first is washed, whatever their counts. That goes for a resumed
  load too, even if the first file failed before and the second was washed in its place. `--resume`
  doesn't look ahead for copies, so the two may each get one wash, in separate runs.
- `--resume` doesn't write to a tag that it finds already washed. If that wash's last sync failed or
  was killed, it may be only in memory, and a power cut can still undo it.

### A quiet load
With `--quiet`, a file gets its line only if it failed, was interrupted or is marked `retire`. The total
is always printed, and counts every file. The tags and the exit code are the same as without it.

    $ tmp/linentag wash *.tag --limit 150 --quiet
    a.tag: washed, item E004015012345678, washes 150, retire
    linentag: d.tag: no such file or folder
    d.tag: failed
    total: 497 washed, 0 already washed, 2 repeated, 1 failed, 0 interrupted, 1 to retire

There's no warning of a date that's before a tag's last, so a late load that goes well prints only its
total. Standard error still gives the reason for a failure or an interruption, and reports a long wait
for a lock, a bad argument and lost output.

It also still warns of a damaged or unfinished record, whether that's about to be written over or is on
an already washed tag. Nothing else in the load would show that the item's count may be short.

## Limits
- In a folder of mode 1777, such as /tmp, a tag that's another user's or has a second hard link is
  refused. Move it to another folder. The refusal comes with an extra line that suggests removing the
  file, but don't do that, since the item's history would be lost.
- Each wash takes 11 syncs, so a load is slow on a disk with slow syncs. At 10 ms a sync, 500 tags take
  about a minute.

## What's proved
An update's *plan* is the ten one-byte writes that record a wash, in FORMAT.md's order.

Of the format, for any 32 bytes:
- Reading picks the newest intact record, even after the sequence number has wrapped, and A in a
  tie. It picks none exactly when neither is intact.
- An update's plan has no byte of the identity or the trusted record.
- A plan that's cut off before its last byte reads as the old state, without relying on the
  checksum. A finished one reads as one more wash, on the given day.
- An update is planned whenever a record is trusted and its count is below 65,535, and never otherwise.
- A new image reads back with its identity, count and day.
- A tag that's just as `create` or a finished plan left it gets no warning for a wash on the same
  day or a later one.
- `--resume` recognizes a finished wash if it's the last one written to the tag, and never takes a
  plan that was cut off for a wash. Unless it's record A with sequence 0, it still recognizes that wash
  after one more plan on any day, finished or cut off.
- The code that parses images, plans updates, keeps them in files and formats them can't panic.

Of the commands, once their arguments have been read:
- If the named file's size, first two bytes and identity are right, `decode` prints the trusted
  record's count and date, and exits with 0. If neither record is intact it shows each as damaged or
  unfinished, prints no count or date, and exits with 1. It changes no file.
- `update` takes an exclusive lock on the named file before it reads it, and plans one wash for that
  image. The day is `--date`, or else the clock's date in the local time zone.
- `update` and `wash` never give up on a lock just because it's held. They wait 10 seconds at a time,
  and give the notice once for a file, exactly if its first wait runs out. Its file name is only tested.
- Apart from one byte that it first rewrites unchanged, `update` writes just the plan's bytes, in
  order. After each it syncs the file and reads it back. It stops at the first failure, or if the
  file holds anything but what it expects, or no longer has that name.
- Before it writes anything, `update` gives exactly the [warnings](#warnings) that are due for the image
  that it read, in that order and those words. So it never writes over a damaged or unfinished
  record without one, apart from a new tag's. It then checks the file again before it writes.
- `create`, `decode` and an update that's refused before it has a plan give none of these warnings.
- `update` exits with 0 or 4 only when the whole plan has been written, synced and read back. If it
  fails, it exits with 3 exactly when it had begun the plan.
- `create` and `update` print the image that they wrote. If they're refused, they print no image.
- `decode`, `update` and `wash` close each tag's file that they open, however they end.
- A command that would have exited with 0 exits with 4 if its output is lost.
- `create` writes only by the library call that refuses a name that's taken.

Of one run of `wash`, once its arguments have been read:
- Every file gets one turn, in order and with the same day, whatever became of the others. No file's
  turn can panic.
- The [four rules](#washing-a-load) decide what becomes of each file, from the image that was read under
  its lock. One part is only tested: that a file which is skipped as a repeat really is one.
- A wash is written, synced, checked and warned of just as an update's is. With `--quiet`, the date's
  warning is left out, and no other.
- An already washed tag gets the warning that's due for its other record, and no other. So no file is
  washed or already washed with a bad record and no warning, apart from a new tag's blank one. A repeat
  gets no warning.
- A file that counts as washed was read back with exactly one more wash. One that's neither washed nor
  interrupted gets no byte of a new record.
- No wash is begun for an identity that has been washed, found already washed or interrupted.
- With `--resume`, no wash is begun for a tag that has an intact record with the load's date, unless
  that's record A with sequence 0.
- An item is chosen for a `retire` mark exactly once if any of its washed, already washed or repeated
  files is at or above the limit, and otherwise never. The mark goes to one of the files that are.
- The exit code is 3 if a file was interrupted, else 1 if one failed, else 4 if output was lost, else 0.
- All of that holds with or without `--quiet`. With it, a file is chosen for a line exactly when it
  failed, was interrupted or gets that mark. Without it, every file is.

Printing the chosen lines is only tested. So are their words, counts and `retire` marks, the file
names in lines and warnings, and the total.

## Where the proofs stop
They end at the standard library's calls for arguments, files, output, dates and time zones, and
take those on trust. So they don't show that a lock keeps another update out, or that a sync reaches
the disk. They suppose that a byte is written whole or not at all, without disturbing its neighbors.
Nor do they show that a warning reaches you. Don't redirect standard output or standard error into
the tag's own file, which would spoil it.

A program such as `cp` ignores the lock. If it overwrites the file during an update, the update stops
and says so. But one byte may already be on its way, and can spoil a record of the new image. To rule
that out, have the other program take the lock, as in `flock sheet.tag cp backup.tag sheet.tag`.

After an update that was killed or exited with 3, `decode` may show a wash that's only in memory. A
power cut before the next update can then take the tag back to its old state. The same goes for a tag
that a load was killed at or reported as interrupted, even if `--resume` then calls it already washed.

Before its plan, an update rewrites one byte of the spare record unchanged. After a failed sync, the
system may drop the unsaved record just then, so that byte can land on a record that has just become
the trusted one again. Its value is the same, and the update then stops.

## What's only tested
- That kills, power cuts and disk failures leave the old state or the new one, even when one follows
  a failed sync. These run on a simulated disk, and test/against_model.py cuts real writes short.
- That updates at once all count, that a decode during one shows the old state or the new, and that
  `create` never overwrites a file.
- That updates at once never warn of each other's half-written record, and that a warning which
  can't be printed changes neither the tag nor the exit code.
- That a load which is cut off and resumed gives each tag one wash. That runs with the same simulated
  faults, and with a real kill in a load of 10,000 files. Another load in between is tried without them.
- That loads at once all finish and count, even in opposite orders, and that with `--resume` they wash
  each tag once between them.
- A load's lines, reasons, `retire` marks and total, and that each line comes as its file is done.
  test/against_model.py compares random loads with a second implementation.
- That the same load, with and without `--quiet`, gives the same bytes, total, reasons and exit code.
- How arguments are read, including `--item`'s hex digits, and that a command with no `--date`
  isn't refused without cause.
- That error messages are printed, what they say, and which refusals exit with 1 and which with 2.
- That `update` and `wash` print only the reason for a failed sync, and that they and `decode` print
  nothing for a failed close. test/faults.py fails the real calls, where it can run `strace`.
- That `create` gives its notice of a long wait, and goes on waiting.
- That the layout is FORMAT.md's, by comparison with a second implementation in test/model.py.
- That a record with any one byte changed is never trusted. Wider damage can match the checksum by
  chance, about once in four billion times. A forged record is trusted, and so is one that's copied
  whole from another tag.

## What's checked at run time
The limits in package.stet keep the program to the files that are named and the time zone files.
