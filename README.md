# linentag

Creates, decodes and updates files that hold a linen tag's 32 bytes: the item's identity and two
alternating wash records. [FORMAT.md](FORMAT.md) specifies the layout. Build it with
`stet build -o tmp/linentag`.

    $ tmp/linentag create tmp/sheet.tag --item E004015012345678 --date 2027-01-06
    item: E004015012345678
    washes: 0
    date: 2027-01-06
    record A: trusted, sequence 0
    record B: blank or unfinished
    $ tmp/linentag update tmp/sheet.tag --date 2027-01-08 > /dev/null
    $ tmp/linentag decode tmp/sheet.tag
    item: E004015012345678
    washes: 1
    date: 2027-01-08
    record A: spare, sequence 0
    record B: trusted, sequence 1

`update` adds one wash. The date is today's, in local time, unless you give `--date`. For an item
that's been washed before, give `create` its count with `--washes N`.

If one record is `damaged`, the other is shown, and it may be a wash behind. The same goes for
`blank or unfinished`, which is how a record reads if damage turns its first byte to `FF`. `update`
warns, and then writes over such a record. If neither is intact, `decode` prints no count or date,
and `update` refuses the tag.

| Exit code | Meaning |
|-:|-|
| 0 | Done |
| 1 | The image is malformed, neither record is intact, or the count can't go higher |
| 2 | A bad argument or time zone, or a file that can't be created, read or written. No wash was recorded |
| 3 | An update was interrupted. Decode the tag before you try again, since the wash may have counted |
| 4 | The work was done, but the output couldn't be printed |

After Ctrl-C or a kill, an update exits with none of these. Treat that like 3.

## Warnings
`update` warns if the record that it's about to write over isn't intact, and then if the wash's date
is before the trusted record's. Each warning is one line on standard error:

    linentag: warning: record B is damaged, so the count may be short
    linentag: warning: record A is blank or unfinished, so the count may be short
    linentag: warning: 2027-01-09 is before the tag's last date, 2127-01-08

It still records the wash, with the same output and exit code, even if a warning can't be printed.
Warnings come before anything is written, so an interrupted update has given them. An update that's
refused for its arguments or its image gives none.

A new tag's blank record gets no warning. A tag counts as new if record A is trusted with sequence 0
and all nine bytes of record B are `FF`. So a record B that's wiped to `FF` beside a sequence 0 looks
like a new tag's, and a wash that was lost with it goes unreported.

## What's proved
Of the format, for any 32 bytes:
- Reading picks the newest intact record, even after the sequence number has wrapped, and A in a
  tie. It picks none exactly when neither is intact.
- An update's plan has no byte of the identity or the trusted record.
- A plan that's cut off before its last byte reads as the old state, without relying on the
  checksum. A finished one reads as one more wash, on the given day.
- An update is planned whenever a record is trusted and its count is below 65,535, and never otherwise.
- A new image reads back with its identity, count and day.
- A tag that's just as `create` or a finished plan left it gets no warning for a wash on the same
  day or a later one.
- The code that parses images, plans updates, keeps them in files and formats them can't panic.

Of the commands, once their arguments have been read:
- If the named file's size, first two bytes and identity are right, `decode` prints the trusted
  record's count and date, and exits with 0. If neither record is intact it says so, prints no count
  or date, and exits with 1. It changes no file.
- `update` takes an exclusive lock on the named file before it reads it, and plans one wash for that
  image. The day is `--date`, or else the clock's date in the local time zone.
- Apart from one byte that it first rewrites unchanged, `update` writes just the plan's bytes, in
  order. After each it syncs the file and reads it back. It stops at the first failure, or if the
  file holds anything but what it expects, or no longer has that name.
- Before it writes anything, `update` gives exactly the warnings above for the image that it read
  under the lock, in that order and those words. So it never writes over a damaged or unfinished
  record without one, apart from a new tag's. After a warning it checks the file again before it
  writes.
- `create`, `decode` and an update that's refused before it has a plan give none of these warnings.
- `update` exits with 0 or 4 only when the whole plan has been written, synced and read back. If it
  fails, it exits with 3 exactly when it had begun the plan.
- `create` and `update` print the image that they wrote. If they're refused, they print no image.
- A command that would have exited with 0 exits with 4 if its output is lost.
- `create` writes only by the library call that refuses a name that's taken.

## Where the proofs stop
They end at the standard library's calls for arguments, files, output, dates and time zones, and
take those on trust. So they don't show that a lock keeps another update out, or that a sync reaches
the disk. They suppose that a byte is written whole or not at all, without disturbing its neighbors.
Nor do they show that a warning reaches you. Don't redirect standard output or standard error into
the tag's own file, which would spoil it.

A program such as `cp` ignores the lock. If it overwrites the file during an update, the update stops
and says so. But one byte may already be on its way, and can spoil a record of the new image. To rule
that out, have the other program take the lock, as in `flock sheet.tag cp backup.tag sheet.tag`.

After an update that was killed or exited with 3, `decode` may show a wash that's only in memory. A
power cut before the next update can then take the tag back to its old state.

Before its plan, an update rewrites one byte of the spare record unchanged. After a failed sync, the
system may drop the unsaved record just then, so that byte can land on a record that has just become
the trusted one again. Its value is the same, and the update then stops.

## What's only tested
- That kills, power cuts and disk failures leave the old state or the new one, even when one follows
  a failed sync. These run on a simulated disk, and test/model.py cuts real writes short.
- That updates at once all count, that a decode during one shows the old state or the new, and that
  `create` never overwrites a file.
- That updates at once never warn of each other's half-written record, and that a warning which
  can't be printed changes neither the tag nor the exit code.
- How arguments are read, including `--item`'s hex digits, and that a command with no `--date`
  isn't refused without cause.
- The error messages, and which refusals exit with 1 and which with 2.
- That the layout is FORMAT.md's, by comparison with a second implementation in test/model.py.
- That a record with any one byte changed is never trusted. Wider damage can match the checksum by
  chance, about once in four billion times. A forged record is trusted, and so is one that's copied
  whole from another tag.

## What's checked at run time
The limits in package.stet keep the program to the file that's named and the time zone files.
