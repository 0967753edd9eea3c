# Notes

## Open questions
None.

## Rules that must always hold
1. I'm shown the newest intact record, even after the sequence number has wrapped to zero.
2. An update never touches the record that's trusted, or the item's identity. The one exception, which
   I accept, is the byte that it first rewrites unchanged. After a failed sync, that can land on a
   record that has just become the trusted one again.
3. If a write is cut off at any byte, I read the old state or the new one, and never a mixture.
4. If neither record is intact, I'm told so, and no count is shown or written.
5. A finished update adds exactly one wash. The count never wraps, and two updates at once both count.
6. Creating a tag never overwrites a file.
7. An update never writes over a damaged or unfinished record without telling me, apart from a new
   tag's blank one.
8. A healthy tag, washed in date order, never gets a warning.
9. A warning never changes what's written to the tag.

## Other rules
- FORMAT.md gives the layout, and the rules for reading and updating it.
- An update waits, holding the file's lock, while a warning's reader is stalled, as a paused terminal
  or a full pipe is.
- An update that has waited 10 seconds for the lock says so on standard error.
- A tag whose identity is damaged is refused, even if a record is intact.
- An update waits for any other update of the same file. Decoding doesn't wait.
- An update stops if it finds that another program has changed, moved or replaced the file. It exits
  with 3 if it had begun to write the new record, and otherwise with 2.
- A `create` that exits with 2 because the disk failed may still have made the file. One that's
  killed may leave a hidden temporary file beside it.
- If `--date` or `--washes` is given twice, the last one counts.
- Two updates with the same date are two washes.
- The identity may be typed in either case, and is printed in capitals.
