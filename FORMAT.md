# Linen tag format, version 1

An image is exactly 32 bytes. Numbers are unsigned, with the most significant byte first. A checksum
is the CRC-32 of gzip and PNG, which gives `CBF43926` for the text `123456789`.

| Offset | Size | Field |
|-:|-:|-|
| 0 | 2 | `4C 01`: the letter L, and the version |
| 2 | 8 | Item identity, any 64-bit number |
| 10 | 4 | Checksum of bytes 0 to 9 |
| 14 | 9 | Record A |
| 23 | 9 | Record B |

Each record has these fields:

| Offset | Size | Field |
|-:|-:|-|
| 0 | 1 | Sequence number, 0 to 254. `FF` marks the record as unfinished |
| 1 | 2 | Wash count, 0 to 65,535 |
| 3 | 2 | Date, in days since 2000-01-01. The last is 2179-06-06 |
| 5 | 4 | Checksum of the record's bytes 0 to 4 |

## Creating
Record A has sequence number 0, the starting count and the date. Record B is nine `FF` bytes.

## Reading
1. Refuse an image whose size, first two bytes or identity checksum is wrong.
2. A record is *unfinished* if its first byte is `FF`. Otherwise it's *intact* if its checksum
   matches, and *damaged* if it doesn't.
3. If neither record is intact, the tag has no count. If just one is, trust it.
4. If both are, trust B if `(B's sequence - A's sequence) mod 255` is from 1 to 127, and otherwise A.

So 0 is newer than 254. Since 255 is odd, one of two different numbers is always the newer. Equal
numbers, which no update produces, go to A. Counts and dates play no part in the choice.

## Updating
Refuse an image that has no trusted record, or whose count is 65,535. The new record has the trusted
record's sequence number plus one, mod 255, its count plus one, and the date of the wash. Write it
over the *other* record, in this order, and finish each byte before starting the next:

1. `FF` to byte 0, which marks the record as unfinished.
2. Bytes 1 to 8 of the new record.
3. The new sequence number to byte 0.

The tag reads as before until the last of these ten bytes is written. This doesn't depend on the
checksum, which a half-written record could match by chance. The checksum is there for other damage.

A file can read as holding bytes that never reached the disk. So before step 1, the command rewrites
byte 0 of the other record with the value that it has. After that byte, and after each of the ten,
it syncs the file and reads it back, and stops unless the image is the one that it expects.

## Example
Item `E004015012345678` was created on 2027-01-06 with no washes, and washed on 2027-01-08.

    4C 01 E0 04 01 50 12 34 56 78 9F EA 57 83
    00 00 00 26 8B 7F 96 2E 91       A: sequence 0, count 0, day 9867
    01 00 01 26 8D AA 57 C8 23       B: sequence 1, count 1, day 9869, trusted
