# Notes

## Open questions
None.

## Rules that must always hold
In these rules, an update is also each wash in a load, with or without `--quiet`.

1. I'm shown the newest intact record, even after the sequence number has wrapped to zero.
2. An update never touches the record that's trusted, or the item's identity. The one exception, which
   I accept, is the byte that it first rewrites unchanged. After a failed sync, that can land on a
   record that has just become the trusted one again.
3. If a write is cut off at any byte, I read the old state or the new one, and never a mixture.
4. If neither record is intact, I'm told so, and no count is shown or written.
5. A finished update adds exactly one wash. The count never wraps, and two updates at once both count.
   In a load, that's each file that's reported as washed. Any other is unchanged, unless it's reported
   as interrupted.
6. Creating a tag never overwrites a file.
7. An update never writes over a damaged or unfinished record without telling me, apart from a new
   tag's blank one. Nor does a load call a tag with such a record already washed without telling me.
8. A healthy tag, washed in date order, never gets a warning, and a warning never changes what's
   written to a tag.
9. A load never gives an item more than one wash, even if it's cut off anywhere and run again with
   `--resume` and the same date. That never washes a tag with an intact record of any wash on that
   date. I accept three exceptions:
   - Two files with one identity may each get one, in separate runs.
   - A load's wash isn't recognized once its record is damaged or written over, even in part.
   - Nor is a 510th wash that's taken for the tag's creation, though its record is intact.
10. A bad tag never keeps the rest of the load from being washed.
11. `--quiet` never changes what's written to a tag, the total or the exit code, and never hides a file
    that failed, was interrupted or is marked `retire`.
12. An item is marked `retire` exactly once in a run if any of its washed, already washed or repeated
    files is at or above the limit, and otherwise never.

## Other rules
### Arguments
- The identity may be typed in either case, and is printed in capitals.
- If `--date`, `--limit` or `--washes` is given twice, the last one counts.
- A file name that's empty or `-` is a bad argument, so a load that has one washes nothing.

### Tags and their files
- Two updates with the same date are two washes.
- A tag whose identity is damaged is refused, even if a record is intact.
- An update stops if it finds that another program has changed, moved or replaced the file. It exits
  with 3 if it had begun to write the new record, and otherwise with 2.
- If closing a tag's file fails, nothing is said and the exit code is the same, since every write has
  been synced or reported by then. `create` is the exception: it can exit with 2 and give the reason.
- A `create` that exits with 2 because the disk failed may still have made the file. One that's
  killed may leave a hidden temporary file beside it.

### Waiting
- A load locks one file at a time. Decoding never waits for a lock.
- A file that's named twice in a load has two turns, and each can give the notice of a long wait.
- An update or a load waits, holding the file's lock, while a warning's reader is stalled, as a paused
  terminal or a full pipe is.

### Printing
- A load, and any notice of a long wait, prints a line break in a file's name as `\x0a` or `\x0d`, so
  that each file keeps to one line. On standard error they also escape bytes that aren't UTF-8, and
  control characters other than tabs and color codes.
- A load that has lost a line of output still tries to print the rest. It says so once, at the end, on
  standard error, whatever its exit code. A line that `--quiet` leaves out doesn't count as lost.
