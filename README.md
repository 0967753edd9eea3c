# linentag

Creates, decodes and updates files that hold a linen tag's 32 bytes: the item's identity and two
alternating wash records. [FORMAT.md](FORMAT.md) specifies the layout. Build it with
`stet build -o tmp/linentag`.

    $ tmp/linentag create tmp/sheet.tag --item E004015012345678 --date 2027-01-06
    item: E004015012345678
    washes: 0
    date: 2027-01-06
    record A: trusted, sequence 0
    record B: blank or unfinished
    $ tmp/linentag update tmp/sheet.tag --date 2027-01-08 > /dev/null
    $ tmp/linentag decode tmp/sheet.tag
    item: E004015012345678
    washes: 1
    date: 2027-01-08
    record A: spare, sequence 0
    record B: trusted, sequence 1

`update` adds one wash. The date is today's, in local time, unless you give `--date`. For an item
that's been washed before, give `create` its count with `--washes N`.

If one record is `damaged`, the other is shown, and it may be a wash behind. If neither is intact,
`decode` prints no count or date, and `update` refuses the tag.

| Exit code | Meaning |
|-:|-|
| 0 | Done |
| 1 | The image is malformed, neither record is intact, or the count can't go higher |
| 2 | A bad argument or time zone, or a file that can't be created, read or written. No wash was recorded |
| 3 | An update was interrupted. Decode the tag before you try again, since the wash may have counted |
| 4 | The work was done, but the output couldn't be printed |

## What's proved
For any 32 bytes:
- Reading picks the newest intact record, even after the sequence number has wrapped. It picks
  none exactly when neither is intact.
- An update writes no byte of the identity or the trusted record.
- An update that's cut off before its last byte reads as the old state, without relying on the
  checksum. A finished one reads as one more wash, on the given day.
- An update is planned whenever a record is trusted and its count is below 65,535, and never otherwise.
- A new image reads back with its identity, count and day.
- The code that parses images and plans updates can't panic.

It's also proved that `update` locks the file before reading it, and that each byte it writes comes
from the plan for the image that it read.

## What's only tested
- That all the planned bytes reach the file, in order, and that kills, power cuts and disk failures
  leave the old state or the new one.
- That two updates at once both count, and that `create` never overwrites a file.
- The arguments, dates, printed form and exit codes.
- That the layout is FORMAT.md's, by comparison with a second implementation in test/model.py.
- That a change to any one byte of a record is noticed. Wider damage can match the checksum by
  chance, about once in four billion times, and so can a forgery.
