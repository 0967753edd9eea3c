# linentag

Commercial laundries sew a small memory tag into each sheet and towel, to count its washes and retire
it when it's worn out. `linentag` is a command for the technician who looks after those tags. It works
on files that each hold one tag's 32 bytes. Its main job is to add a wash to every tag in a load.

A tag holds the item's identity and two wash records, A and B. The newest intact record is the
*trusted* one, and a wash is written over the other. So a write that's cut off halfway never loses the
count. [FORMAT.md](FORMAT.md) specifies the layout.

## Getting started
Build the program with `stet build -o tmp/linentag`, and run these commands in the folder `tmp`.

First create a tag for each item. If an item has been washed before, give its count with `--washes`.

    $ ./linentag create sheet.tag --item E004015012345678 --washes 148 --date 2027-01-06
    item: E004015012345678
    washes: 148
    date: 2027-01-06
    record A: trusted, sequence 0
    record B: blank or unfinished
    $ ./linentag create towel.tag --item E004015012345679 --date 2027-01-06 > /dev/null

After a load has been washed, name its tags. Without `--date`, every command that records a date uses
today's, in local time.

    $ ./linentag wash sheet.tag towel.tag --date 2027-01-07
    sheet.tag: washed, item E004015012345678, washes 149
    towel.tag: washed, item E004015012345679, washes 1
    total: 2 washed, 0 already washed, 0 repeated, 0 failed, 0 interrupted

Suppose that the next day's run is cut off after its first tag. Washing just that tag has the same
effect. Run the whole load again with `--resume` and the same date, and each item ends up with one more
wash. Here `--limit` also marks the items that have had 150 washes.

    $ ./linentag wash sheet.tag --date 2027-01-08 > /dev/null
    $ ./linentag wash sheet.tag towel.tag --date 2027-01-08 --resume --limit 150
    sheet.tag: already washed, item E004015012345678, washes 150, retire
    towel.tag: washed, item E004015012345679, washes 2
    total: 1 washed, 1 already washed, 0 repeated, 0 failed, 0 interrupted, 1 to retire

To add a wash to a single tag, use `update`. To read a tag without changing it, use `decode`. Once
`create` or `update` has done its work, it prints the tag as `decode` would.

    $ ./linentag update towel.tag --date 2027-01-09 > /dev/null
    $ ./linentag decode towel.tag
    item: E004015012345679
    washes: 3
    date: 2027-01-09
    record A: spare, sequence 2
    record B: trusted, sequence 3

## Washing a load
    linentag wash FILE... [--date YYYY-MM-DD] [--limit N] [--resume] [--quiet]

The whole load has one date. Files are taken in the order given. Unless the load is
[quiet](#a-quiet-load), each gets one line, with its name as typed, as soon as it's done. A total comes
last. The first of these rules that fits a file decides its line:

1. It has `failed` if it can't be opened for an update or read, is malformed, or has no intact record.
2. It's a `repeat of` an earlier file with the same identity, if that was washed, already washed or
   interrupted in this run.
3. It's `already washed` if you gave `--resume`, and either intact record has the load's date. But
   record A with sequence 0 is taken as the tag's creation, and not a wash, unless it's trusted beside
   an intact record B. The line and its `retire` mark use the trusted record's count.
4. Otherwise it's updated as by `update`. It's `washed`, or `interrupted` where `update` would exit
   with 3. If not, it has `failed`, as it does when its count is full.

A repeat or an already washed tag is left unchanged. A failure or an interruption gives its reason on
standard error, with the file's name. The load goes on after either, and also if its output can't be
printed.

### Retiring worn-out items
`--limit` takes 1 to 65,535. A washed or already washed item is marked `retire` if its count is at or
above that, and its wash is still recorded. A repeat is marked if its own count is at or above the limit,
unless its item has already been marked in this run. Its line then reads like
`worn.tag: repeat of old.tag, washes 150, retire`, and the total counts it as repeated and to retire.
Without `--limit`, the total leaves out its last part.

### Resuming a load
Without `--resume`, a second load on the same day is a second wash. So after a load is cut off, run it
again with `--resume` and the same date, which takes `--date` if midnight has passed. Resuming has five
limits:
- A tag holds only two records. A load's wash isn't recognized once its record is damaged or written
  over, even in part, as it is by the second wash after it. `--resume` then washes the tag again.
- Every 510th wash since a tag was created puts sequence 0 back in record A. Once record B is newer or
  isn't intact, that wash is taken for the creation, and `--resume` washes the tag again.
- `--resume` can't tell this load's wash from an earlier one on the same day, and skips both.
- Of two files with one identity, the first is washed, whatever their counts. That goes for a resumed
  load too, even if the first file failed before and the second was washed in its place. `--resume`
  doesn't look ahead for copies, so the two may each get one wash, in separate runs.
- `--resume` doesn't write to a tag that it finds already washed. If that wash's last sync failed or
  was killed, it may be only in memory, and a power cut can still undo it.

### A quiet load
With `--quiet`, a file gets its line only if it failed, was interrupted or is marked `retire`. The total
is always printed, and counts every file. The tags and the exit code are the same as without it.

    $ ./linentag wash sheet.tag towel.tag lost.tag --date 2027-01-10 --limit 150 --quiet
    sheet.tag: washed, item E004015012345678, washes 151, retire
    linentag: lost.tag: no such file or folder
    lost.tag: failed
    total: 2 washed, 0 already washed, 0 repeated, 1 failed, 0 interrupted, 1 to retire

Standard error leaves out just the warning of an early date, so a load that's entered late and goes well
prints only its total.

## Damaged tags and warnings
If one record is `damaged`, `decode` shows the other, which may be a wash behind. The same goes for
`blank or unfinished`, which is how a record reads if damage turns its first byte to `FF`. If neither is
intact, `decode` prints no count or date, and the tag can't be washed.

A wash warns if the record that it's about to write over isn't intact, and then if its date is before
the trusted record's. Each warning is one line on standard error, and in a load it names the file:

    linentag: warning: record B is damaged, so the count may be short
    linentag: warning: a.tag: record A is blank or unfinished, so the count may be short
    linentag: warning: 2027-01-09 is before the tag's last date, 2127-01-08

The wash is still recorded, with the same output and exit code, even if a warning can't be printed.
Warnings come before anything is written, so an interrupted wash has given them. A wash that's refused
for its arguments or its image gives none, and nor does a repeat. An already washed tag gets the warning
for its other record, and none for its date. A quiet load still warns of a record, since nothing else
would show that the item's count may be short.

A new tag's blank record gets no warning. A tag counts as new if record A is trusted with sequence 0
and all nine bytes of record B are `FF`. So a record B that's wiped to `FF` beside a sequence 0 looks
like a new tag's, and a wash that was lost with it goes unreported.

## Exit codes
| Code | From `create`, `decode` or `update` | From `wash` |
|-:|-|-|
| 0 | The work was done. | The work was done. |
| 1 | The image is malformed, neither record is intact, or the count can't go higher. | A file failed, and none was interrupted. |
| 2 | An argument or the time zone is bad, or the file can't be created, read or written. No wash was recorded. | No file was named, or an argument or the time zone is bad. No line was printed, and no tag was changed. |
| 3 | The update was interrupted. Decode the tag before you try again, since the wash may have counted. | A file was interrupted. |
| 4 | The work was done, but the output couldn't be printed. | Output was lost, and no file failed or was interrupted. |

After Ctrl-C or a kill, a command exits with none of these. Treat that like 3.

## Sharing tags with other programs
If another program has a file's lock, as another update does, `update` and `wash` wait for as long as it
takes. So does `create`, for another `create` of the same file. After 10 seconds they say this on
standard error, once for that file, even with `--quiet`:

    linentag: a.tag: waiting for another program to finish with it

A program such as `cp` ignores the lock. If it overwrites the file during an update, the update stops
and says so. But one byte may already be on its way, and can spoil a record of the new image. To rule
that out, have the other program take the lock, as in `flock sheet.tag cp backup.tag sheet.tag`.

## Limits
- In a folder of mode 1777, such as /tmp, a tag that's another user's or has a second hard link is
  refused a wash. Move it to another folder. The refusal comes with an extra line that suggests removing
  the file, but don't do that, since the item's history would be lost.
- Each wash takes 11 syncs, so a load is slow on a disk with slow syncs. At 10 ms a sync, 500 tags take
  about a minute.
- After a wash that was killed or interrupted, `decode` may show a count that's only in memory. A power
  cut before the next wash can then take the tag back to its old state.
- Don't redirect standard output or standard error into a tag's own file, which would spoil it.
- Damage to more than one byte of a record can match its checksum by chance, about once in four billion
  times. A forged record is trusted, and so is one that's copied whole from another tag.

## What's proved
These hold for any tag, and for any command once its arguments have been read.

- **Reading.** The newest intact record is trusted, even after the sequence number has wrapped. For a
  well-formed file, `decode` prints that record's count and date. If no record is intact, it prints
  neither, and exits with 1.
- **Creating.** A new tag reads back with its identity, count and date. It's saved only by the library
  call that refuses a name that's taken.
- **Adding a wash.** A wash never writes to the identity, or to the record that was trusted when the file
  was last read. If it's cut off before its last byte, the tag reads as before. Once it's finished, the
  tag reads as exactly one more wash, on the given day. `update` only refuses an image that's malformed,
  has no intact record or has a full count.
- **Writing.** A wash reads its file under an exclusive lock, and never gives up just because that's
  held. Each byte is synced and read back before the next. `update` exits with 0 or 4 only if all of them
  were, and with 3 exactly if the wash failed after it had begun the new record.
- **Warnings.** A wash gives exactly the warnings that are due, before it writes. No bad record is
  written over, or passed as already washed, without one, apart from a new tag's blank one. A healthy tag
  that's washed in date order gets none.
- **Loads.** Every file gets one turn, in order, and the [four rules](#washing-a-load) decide its outcome,
  though it's only tested that a file which is skipped as a repeat really is one. No wash is begun for an
  item that this run has washed, found already washed or interrupted. A file that's neither washed nor
  interrupted gets no byte of a new record. The exit code follows the table.
- **Resuming.** `--resume` never washes a tag that has an intact record with the load's date, unless
  that's record A with sequence 0. It never takes a wash that was cut off for a finished one.
- **Marks and lines.** An item is chosen for a `retire` mark exactly once if any of its washed, already
  washed or repeated files has reached the limit, and otherwise never. Every file is chosen for a line,
  or in a quiet load, just those that failed, were interrupted or are marked.

The proofs take the standard library's calls for arguments, files, output, dates and time zones on trust.
So they don't show that a lock keeps another update out, that a sync reaches the disk, or that a warning
reaches you. They suppose that a byte is written whole or not at all, without disturbing its neighbors.
`stet prove --list-claims` prints every claim.

## What's only tested
- Kills, power cuts and disk failures leave a tag's old state or its new one, and a load that's cut off
  and resumed gives each tag one wash. These run on a simulated disk, and with some real faults.
- Updates and loads that run at once all count, and with `--resume` they wash each tag once between
  them. A decode meanwhile shows the old count or the new one, and `create` never overwrites a file.
- A load prints the lines that it chose, with the right counts, marks and total. Lines, warnings and
  notices name the right file. `--quiet` changes no tag, total or exit code.
- Arguments are read correctly, error messages are printed as they should be, and `create` gives its
  notice of a long wait. A warning that can't be printed changes nothing.
- The layout is FORMAT.md's, and a record with any one byte changed is never trusted.

While the program runs, the limits in package.stet keep it to the files that are named and the time zone
files.

## Working on it
Run `stet prove --thorough` and then `stet test --thorough --scripts` to check a change.
[NOTES.md](NOTES.md) has the rules that must always hold, and the smaller ones that this page leaves out.

The tests in src/end_to_end/ run the commands on a simulated machine, with a file for each subject. The
scripts in test/ run the built program. One compares it with a second implementation, test/model.py.
test/faults.py makes real syncs and closes fail, and skips itself where `strace` can't run.
