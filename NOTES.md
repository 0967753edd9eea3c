# Notes

## Open questions
- Should an update refuse a date before the tag's last one? It doesn't, because one mistyped year
  would then block every later wash.
- Should a count be shown when the identity is damaged but a record is intact? It isn't, because
  nobody could tell whose count it is.
- Should an update warn before it writes over a damaged record? It doesn't. If that record was the
  newer one, the count stays a wash short, and nothing on the tag shows it afterward.
- Do other programs write to a tag's file while it's being updated? If so, they need to take its
  lock. Otherwise one byte of the update can land in what they wrote, and spoil even its only record.

## Rules that must always hold
1. I'm shown the newest intact record, even after the sequence number has wrapped to zero.
2. An update never touches the record that's trusted, or the item's identity.
3. If a write is cut off at any byte, I read the old state or the new one, and never a mixture.
4. If neither record is intact, I'm told so, and no count is shown or written.
5. A finished update adds exactly one wash. The count never wraps, and two updates at once both count.
6. Creating a tag never overwrites a file.

## Other rules
- FORMAT.md gives the layout, and the rules for reading and updating it.
- An update waits for any other update of the same file. Decoding doesn't wait.
- An update stops if it finds that another program has changed, moved or replaced the file. It exits
  with 3 if it had begun to write the new record, and otherwise with 2.
- A `create` that exits with 2 because the disk failed may still have made the file. One that's
  killed may leave a hidden temporary file beside it.
- If `--date` or `--washes` is given twice, the last one counts.
- Two updates with the same date are two washes.
- The identity may be typed in either case, and is printed in capitals.
