# Notes

## Open questions
None.

## Rules that must always hold
1. I'm shown the newest intact record, even after the sequence number has wrapped to zero.
2. An update never touches the record that's trusted, or the item's identity. The one exception, which
   I accept, is the byte that it first rewrites unchanged. After a failed sync, that can land on a
   record that has just become the trusted one again.
3. If a write is cut off at any byte, I read the old state or the new one, and never a mixture.
4. If neither record is intact, I'm told so, and no count is shown or written.
5. A finished update adds exactly one wash. The count never wraps, and two updates at once both count.
6. Creating a tag never overwrites a file.
7. An update never writes over a damaged or unfinished record without telling me, apart from a new
   tag's blank one. Nor does a load call a tag with such a record already washed without telling me.
8. A healthy tag, washed in date order, never gets a warning.
9. A warning never changes what's written to the tag.
10. A load never gives an item more than one wash, even if it's cut off anywhere and run again with
    `--resume` and the same date. I accept three exceptions:
    - Two files with one identity may each get one, in separate runs.
    - A load's wash isn't recognized once its record is damaged or written over, even in part.
    - Nor is a 510th wash that's taken for the tag's creation.
11. A file that a load reports as washed has exactly one more wash. Any other is unchanged, unless it's
    reported as interrupted.
12. A bad tag never keeps the rest of the load from being washed.
13. `--quiet` never changes what's written to a tag, the total or the exit code.
14. `--quiet` never hides a file that failed, was interrupted or is marked `retire`.
15. That 510th aside, `--resume` never washes a tag with an intact record of a wash on the load's date.
16. An item is marked `retire` exactly once in a run if any of its washed, already washed or repeated
    files is at or above the limit, and otherwise never.

Rules 2 to 9 cover each wash in a load, with or without `--quiet`, as they do `update`'s.

## Other rules
- FORMAT.md gives the layout, and the rules for reading and updating it.
- An update or a load waits, holding the file's lock, while a warning's reader is stalled, as a paused
  terminal or a full pipe is.
- A file that's named twice in a load has two turns, and each can give the notice of a long wait.
- A tag whose identity is damaged is refused, even if a record is intact.
- An update waits for any other update of the same file. Decoding doesn't wait.
- An update stops if it finds that another program has changed, moved or replaced the file. It exits
  with 3 if it had begun to write the new record, and otherwise with 2.
- If closing a tag's file fails, nothing is said and the exit code is the same, since every write has
  been synced or reported by then. `create` is the exception: it can exit with 2 and give the reason.
- A `create` that exits with 2 because the disk failed may still have made the file. One that's
  killed may leave a hidden temporary file beside it.
- A load locks one file at a time, and waits for that lock as an update does, however long it takes.
- A load prints a line break in a file's name as `\x0a` or `\x0d`, so that each file keeps to one line.
  On standard error it also escapes bytes that aren't UTF-8, and control characters other than tabs
  and color codes. `update` and `create` name their file the same way in the notice of a long wait.
- In a folder like /tmp (mode 1777), a tag can't be washed if it's another user's or has a second hard
  link. That's a guard of Stet's, which adds a line of its own to standard error.
- A file name that's empty or `-` is a bad argument, so a load that has one washes nothing.
- A load that has lost a line of output still tries to print the rest. It says so once, at the end, on
  standard error, whatever its exit code.
- A line that `--quiet` leaves out isn't lost output, so it can't make a load exit with 4.
- If `--date`, `--limit` or `--washes` is given twice, the last one counts.
- Two updates with the same date are two washes.
- The identity may be typed in either case, and is printed in capitals.
