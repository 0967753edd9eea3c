# A second implementation, written from FORMAT.md and from README.md's rules for warnings and loads.
# It shares nothing with the program, and has no tests of its own: against_model.py compares the two.
import datetime
import os
import struct
import zlib


def with_checksum(fields):
    return fields + struct.pack(">I", zlib.crc32(fields))


def record(sequence, washes, day):
    return with_checksum(struct.pack(">BHH", sequence, washes, day))


def date(day):
    return str(datetime.date(2000, 1, 1) + datetime.timedelta(day))


def header(item):
    return with_checksum(struct.pack(">HQ", 0x4C01, item))


def records(image):
    """Returns the sequence number, count and day of A and of B, with None for one that isn't intact."""
    return [
        struct.unpack(">BHH", raw[:5]) if raw[0] != 0xFF and raw == with_checksum(raw[:5]) else None
        for raw in (image[14:23], image[23:32])
    ]


def trusted(image):
    """Returns the trusted record, or None."""
    a, b = records(image)
    if a and b:
        return b if 1 <= (b[0] - a[0]) % 255 <= 127 else a
    return a or b


def wash_days(image):
    """Returns the days on which --resume finds this tag already washed."""
    a, b = records(image)
    is_creation = a and a[0] == 0 and not (b and trusted(image) == a)
    return [held[2] for held in ([b] if is_creation else [a, b]) if held]


def record_warnings(image):
    """Returns the warning for a damaged or unfinished record, unless that's a new tag's blank one."""
    sequence, _, _ = trusted(image)
    due = []
    for letter, raw in [("A", image[14:23]), ("B", image[23:32])]:
        if raw[0] != 0xFF:
            if raw != with_checksum(raw[:5]):
                due.append(f"record {letter} is damaged, so the count may be short")
        elif (letter, raw, sequence) != ("B", b"\xff" * 9, 0):
            due.append(f"record {letter} is blank or unfinished, so the count may be short")
    return due


def date_warnings(image, day):
    _, _, last_day = trusted(image)
    return [f"{date(day)} is before the tag's last date, {date(last_day)}"] if day < last_day else []


def warnings(image, day):
    """Returns what an update of this image prints to standard error, if it isn't refused."""
    return "".join(f"linentag: warning: {due}\n" for due in record_warnings(image) + date_warnings(image, day))


def load(names, files, day, limit, resume, quiet):
    """Returns a load's lines and warnings, and washes `files`, which maps real paths to images."""
    lines, warned, firsts, retired = [], "", {}, set()
    counts = dict.fromkeys(["washed", "already washed", "repeated", "failed", "interrupted"], 0)
    for name in names:
        path = os.path.realpath(name)
        image = files.get(path, b"")
        is_good = len(image) == 32 and image[:14] == with_checksum(b"L\1" + image[2:10])
        sequence, washes, last_day = (is_good and trusted(image)) or (None, None, None)
        item = image[2:10].hex().upper()
        due = []
        if washes is None:
            kind = line = "failed"
        elif item in firsts:
            kind, line = "repeated", f"repeat of {firsts[item]}"
        elif resume and day in wash_days(image):
            # No date is written, so there's none to warn of, whether or not the load is quiet.
            kind, due = "already washed", record_warnings(image)
        elif washes == 65535:
            kind = line = "failed"
        else:
            kind, due = "washed", record_warnings(image) + ([] if quiet else date_warnings(image, day))
            at = 23 if image[14:23] == record(sequence, washes, last_day) else 14
            washes += 1
            files[path] = image[:at] + record((sequence + 1) % 255, washes, day) + image[at + 9 :]

        warned += "".join(f"linentag: warning: {name}: {warning}\n" for warning in due)
        if kind.endswith("washed"):
            firsts[item] = name
            line = f"{kind}, item {item}, washes {washes}"
        if kind != "failed" and limit and washes >= limit and item not in retired:
            line += f", washes {washes}, retire" if kind == "repeated" else ", retire"
            retired.add(item)
        counts[kind] += 1
        if not quiet or line.endswith(("failed", "retire")):
            lines.append(f"{name}: {line}")

    total = ", ".join(f"{count} {kind}" for kind, count in counts.items())
    return lines + [f"total: {total}" + (f", {len(retired)} to retire" if limit else "")], warned
