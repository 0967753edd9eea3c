# Notes

## Open questions
- Should `--resume` look ahead for copies? Say that a.tag fails for a passing reason, and its copy later
  in the load is washed. If a.tag works when the load is resumed, it's the first of the two, so it's
  washed too. Each file then has one more wash, and neither has two. I followed the ticket's order of
  rules, and took rule 10 to allow this. Two loads at once that list copies in opposite orders can do
  the same.
- Should `--resume` save a wash that it finds? If a tag's last sync failed or was killed, its wash may
  be only in memory. It's reported as already washed, and a power cut can still undo it. Saving it
  would take a write, and the ticket says to leave such a tag unchanged, so I left it.

## Rules that must always hold
1. I'm shown the newest intact record, even after the sequence number has wrapped to zero.
2. An update never touches the record that's trusted, or the item's identity. The one exception, which
   I accept, is the byte that it first rewrites unchanged. After a failed sync, that can land on a
   record that has just become the trusted one again.
3. If a write is cut off at any byte, I read the old state or the new one, and never a mixture.
4. If neither record is intact, I'm told so, and no count is shown or written.
5. A finished update adds exactly one wash. The count never wraps, and two updates at once both count.
6. Creating a tag never overwrites a file.
7. An update never writes over a damaged or unfinished record without telling me, apart from a new
   tag's blank one.
8. A healthy tag, washed in date order, never gets a warning.
9. A warning never changes what's written to the tag.
10. A load never gives an item more than one wash, even if it's cut off anywhere and run again with
    `--resume` and the same date.
11. A file that a load reports as washed has exactly one more wash. Any other is unchanged, unless it's
    reported as interrupted.
12. A bad tag never keeps the rest of the load from being washed.

Rules 2 to 9 cover each wash in a load, as they do `update`'s.

## Other rules
- FORMAT.md gives the layout, and the rules for reading and updating it.
- An update waits, holding the file's lock, while a warning's reader is stalled, as a paused terminal
  or a full pipe is.
- An update that has waited 10 seconds for the lock says so on standard error.
- A tag whose identity is damaged is refused, even if a record is intact.
- An update waits for any other update of the same file. Decoding doesn't wait.
- An update stops if it finds that another program has changed, moved or replaced the file. It exits
  with 3 if it had begun to write the new record, and otherwise with 2.
- A `create` that exits with 2 because the disk failed may still have made the file. One that's
  killed may leave a hidden temporary file beside it.
- A load locks one file at a time, and waits for that lock as an update does, however long it takes.
- A load prints a line break in a file's name as `\x0a` or `\x0d`, so that each file keeps to one line.
  On standard error it also escapes bytes that aren't UTF-8, and control characters other than tabs
  and color codes.
- A file name that's empty or `-` is a bad argument, so a load that has one washes nothing.
- A load that has lost a line of output still tries to print the rest. It says so once, at the end, on
  standard error, whatever its exit code.
- If `--date`, `--limit` or `--washes` is given twice, the last one counts.
- Two updates with the same date are two washes.
- The identity may be typed in either case, and is printed in capitals.
