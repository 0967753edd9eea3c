// What the tests in end_to_end/ share. They run the real main on a simulated machine.
import sim
import server/scenarios { CommandResult, read_file_bytes, run_command, write_file }
import ./samples {
  Contents, bytes_of, created_hex, damaged, day_of, example_item, intact, new_tag, tag_of,
  unfinished, washed_hex,
}
import ./update

// Running commands

// The machine starts with FORMAT.md's example in the file `tag`. It has had 1 wash, on 2027-01-08.
pub fn with_tool(settings: [Str] = [], scene: fn()) {
  scenarios.run(
    main,
    autostart: false,
    settings: settings,
    files: [("tag", bytes_of(washed_hex))],
    scene,
  )
}

// The machine also has a.tag, b.tag and c.tag, whose items have had 46, 98 and 64 washes.
pub fn with_load(scene: fn()) {
  with_tool(["TZ=UTC"], () => {
    write_file("a.tag", a_tag)
    write_file("b.tag", b_tag)
    write_file("c.tag", c_tag)
    scene()
  })
}

pub const create_new = "create new --item E004015012345678 --date 2027-01-06"

pub fn wash(arguments: Str) -> CommandResult { run_command("wash {arguments} --date 2027-01-06") }

pub fn write_tag(name: Str, item: u64, a: Contents, b: Contents) {
  write_file(name, tag_of(item, a, b))
}

pub fn washes_in(name: Str) -> Int {
  image = tag.parse(read_file_bytes(name) else panic("the file is gone"))
  current = tag.trusted(image) else panic("neither record is intact")
  current.record.washes
}

// Tags

pub const a_item: u64 = 0x4c49_4e45_4e30_303f

pub const a_tag = tag_of(
  a_item,
  intact(sequence: 14, washes: 45, date: "2026-12-09"),
  intact(sequence: 15, washes: 46, date: "2026-12-16"),
)

pub const b_tag = tag_of(
  0x4c49_4e45_4e30_304f,
  intact(sequence: 20, washes: 97, date: "2026-12-20"),
  intact(sequence: 21, washes: 98, date: "2026-12-25"),
)

pub const c_tag = tag_of(
  0x4c49_4e45_4e30_3053,
  intact(sequence: 30, washes: 63, date: "2026-12-16"),
  intact(sequence: 31, washes: 64, date: "2026-12-21"),
)

// This is a.tag with a damaged record B.
pub const damaged_tag = tag_of(
  a_item,
  intact(sequence: 14, washes: 45, date: "2026-12-09"),
  damaged(sequence: 15, washes: 46, date: "2026-12-16"),
)

// This is a.tag with both records damaged.
pub const dead_tag = tag_of(
  a_item,
  damaged(sequence: 14, washes: 45, date: "2026-12-09"),
  damaged(sequence: 15, washes: 46, date: "2026-12-16"),
)

// This has a.tag's identity, and more washes.
pub const copy_tag = tag_of(
  a_item,
  intact(sequence: 30, washes: 63, date: "2026-12-16"),
  intact(sequence: 31, washes: 64, date: "2026-12-21"),
)

// An offset in each part of an image.
pub const in_signature = 1
pub const in_identity = 5
pub const in_record_a = 16
pub const in_record_b = 25

// Returns FORMAT.md's example with one bit flipped at each offset.
pub fn damaged_at(offsets: [Int]) -> List<u8> {
  var bytes = bytes_of(washed_hex)
  for at in offsets { bytes[at] ^= 1 }
  bytes
}

// Returns the contents of files that every command refuses, each with its reason.
pub fn malformed_files() -> List<(List<u8>, Text)> {
  [
    (bytes_of(""), wrong_size),
    (bytes_of(washed_hex + "00"), wrong_size),
    (damaged_at([in_signature]), wrong_signature),
    (damaged_at([in_identity]), damaged_identity),
  ]
}

// Standard output

// The reports of FORMAT.md's example, before and after its wash.
pub const created_text = "item: E004015012345678\nwashes: 0\ndate: 2027-01-06\n"
  + "record A: trusted, sequence 0\nrecord B: blank or unfinished\n"

pub const washed_text = "item: E004015012345678\nwashes: 1\ndate: 2027-01-08\n"
  + "record A: spare, sequence 0\nrecord B: trusted, sequence 1\n"

// A load's lines for the next wash of a.tag and of b.tag.
pub const a_washed = "a.tag: washed, item 4C494E454E30303F, washes 47"
pub const b_washed = "b.tag: washed, item 4C494E454E30304F, washes 99"

pub fn lines_of(lines: [Str]) -> Text { lines.join("\n") + "\n" }

// Returns a report's count and date, on one line.
pub fn state_in(output: Str) -> Text {
  output.lines().filter(line => line.starts_with("washes") or line.starts_with("date")).join(", ")
}

// Standard error

// These are typed out, and not taken from the program, so that a change to its words fails a test.
pub const wrong_size = "not a linen tag image: it isn't 32 bytes long"
pub const wrong_signature = "not a version 1 linen tag image: it doesn't begin with 4C 01"
pub const damaged_identity = "the item's identity is damaged"
pub const no_record = "neither wash record is intact, so the wash count is unknown"
pub const count_is_full = "the wash count is already 65535, the most that a tag can hold"
pub const date_out_of_range = "a tag can only hold a date from 2000-01-01 to 2179-06-06"
pub const no_such_file = "no such file or folder"
pub const file_changed = "it has changed since it was read"
pub const name_is_taken = "it already exists"
pub const load_output_lost = "finished the load, but couldn't print all of it"

pub fn refusal(exit_code: Int, reason: Str) -> CommandResult {
  CommandResult { exit_code, stderr: "linentag: {reason}\n" }
}

pub fn record_warning(state: Str) -> Text {
  "linentag: warning: record {state}, so the count may be short\n"
}

pub const b_is_damaged = record_warning("B is damaged")

pub fn date_warning(date: Str, last_date: Str) -> Text {
  "linentag: warning: {date} is before the tag's last date, {last_date}\n"
}

pub fn wait_notice(name: Str) -> Text {
  "linentag: {name}: waiting for another program to finish with it\n"
}

// Tests

test "a load updates each file in order, and prints a total" with scenarios {
  with_load(() => {
    expect wash("b.tag a.tag") == CommandResult {
      stdout: lines_of([
        b_washed,
        a_washed,
        "total: 2 washed, 0 already washed, 0 repeated, 0 failed, 0 interrupted",
      ]),
    }

    write_file("tag", a_tag)
    expect run_command("update tag --date 2027-01-06").exit_code == 0
    expect read_file_bytes("a.tag") == read_file_bytes("tag")

    // A second load on the same day is a second wash.
    expect wash("a.tag b.tag").exit_code == 0
    expect ["a.tag", "b.tag", "c.tag"].map(washes_in) == [48, 100, 64]
  })
}

test "a load keeps the date that it began on" with scenarios {
  with_load(() => {
    (outcome, moved) = sim.pause_at_file_operation(
      20,
      1m,
      () => run_command("wash a.tag b.tag"),
      _ => scenarios.move_clock(24h),
    )

    expect outcome.exit_code == 0 and moved is not none
    expect state_in(run_command("decode a.tag").stdout) == "washes: 47, date: 2027-03-01"
    expect state_in(run_command("decode b.tag").stdout) == "washes: 99, date: 2027-03-01"
  })
}

test "a bad tag is named and left alone, and the load goes on" with scenarios {
  full = new_tag(1, washes: 65_535, date: "2179-06-06")
  (bytes, reason) = each(malformed_files() + [(dead_tag, no_record), (full, count_is_full)])
  with_load(() => {
    write_file("bad", bytes)
    expect wash("bad missing a.tag") == CommandResult {
      exit_code: 1,
      stdout: lines_of([
        "bad: failed",
        "missing: failed",
        a_washed,
        "total: 1 washed, 0 already washed, 0 repeated, 2 failed, 0 interrupted",
      ]),
      stderr: "linentag: bad: {reason}\nlinentag: missing: {no_such_file}\n",
    }

    expect read_file_bytes("bad") == bytes and read_file_bytes("missing") is none
  })
}

test "a load's warnings name their file" with scenarios {
  with_load(() => {
    write_file("a.tag", damaged_tag)
    outcome = run_command("wash a.tag b.tag --date 2026-12-20")
    expect outcome.exit_code == 0
    expect outcome.stderr == lines_of([
      "linentag: warning: a.tag: record B is damaged, so the count may be short",
      "linentag: warning: b.tag: 2026-12-20 is before the tag's last date, 2026-12-25",
    ])
  })
}

test "a file is interrupted where an update would exit with 3, and otherwise fails" with scenarios {
  good_syncs = each(0..=10)
  with_load(() => {
    scenarios.main_host().set_disk_fault(:error_after(good_syncs))
    outcome = wash("a.tag b.tag")
    (exit_code, first, counts) = if good_syncs == 0 {
      (1, "a.tag: failed", "2 failed, 0 interrupted")
    } else {
      (3, "a.tag: interrupted", "1 failed, 1 interrupted")
    }

    expect outcome.exit_code == exit_code
    expect outcome.stdout == lines_of([
      first,
      "b.tag: failed",
      "total: 0 washed, 0 already washed, 0 repeated, {counts}",
    ])
    [a_reason, b_reason] = outcome.stderr.lines() else panic("expected a reason for each file")
    expect a_reason.starts_with("linentag: a.tag: ") and b_reason.starts_with("linentag: b.tag: ")
    expect read_file_bytes("b.tag") == b_tag
  })
}

test "a load goes on if its output is lost" with scenarios {
  (first, exit_code) = each(("c.tag", 4), ("missing", 1))
  with_load(() => {
    process = scenarios.start_command("wash {first} a.tag b.tag --date 2027-01-06")
    process.close_output()
    expect process.wait_for_exit(1m) == exit_code
    expect process.stderr().count("linentag: {load_output_lost}") == 1
    expect ["a.tag", "b.tag"].map(washes_in) == [47, 99]
  })
}

test "a load with a bad argument prints no line and changes no tag" with scenarios {
  arguments = each("", "--date 2027-01-06", "a.tag --date 1999-12-31", "a.tag --date 2027-02-29")
  with_load(() => {
    outcome = run_command("wash {arguments}")
    expect outcome.exit_code == 2 and outcome.stdout == "" and outcome.stderr != ""
    expect read_file_bytes("a.tag") == a_tag
  })
}

test "two loads at once both count, even in opposite orders" with scenarios {
  with_load(() => {
    simulate(only: [], () => {
      loads = ["a.tag b.tag", "b.tag a.tag"].map(files => scenarios.start_command("wash {files}"))
      for process in loads { expect process.wait_for_exit(1h) == 0 }
    })

    expect ["a.tag", "b.tag"].map(washes_in) == [48, 100]
  })
}

test "only the first of an item's files that doesn't fail is washed" with scenarios {
  with_load(() => {
    write_file("dead.tag", dead_tag)
    write_file("damaged.tag", damaged_tag)
    write_file("copy.tag", copy_tag)
    expect wash("dead.tag missing.tag damaged.tag copy.tag dead.tag b.tag") == CommandResult {
      exit_code: 1,
      stdout: lines_of([
        "dead.tag: failed",
        "missing.tag: failed",
        "damaged.tag: washed, item 4C494E454E30303F, washes 46",
        "copy.tag: repeat of damaged.tag",
        "dead.tag: failed",
        b_washed,
        "total: 2 washed, 0 already washed, 1 repeated, 3 failed, 0 interrupted",
      ]),
      stderr: lines_of([
        "linentag: dead.tag: {no_record}",
        "linentag: missing.tag: {no_such_file}",
        "linentag: warning: damaged.tag: record B is damaged, so the count may be short",
        "linentag: dead.tag: {no_record}",
      ]),
    }

    expect read_file_bytes("copy.tag") == copy_tag
  })
}

test "a repeat names the first file, and gets no warning even if it's damaged or full"
    with scenarios {
  with_load(() => {
    write_file("damaged", damaged_tag)
    write_file("full", new_tag(a_item, washes: 65_535, date: "2179-06-06"))
    expect wash("a.tag damaged ./a.tag full a.tag") == CommandResult {
      stdout: lines_of([
        a_washed,
        "damaged: repeat of a.tag",
        "./a.tag: repeat of a.tag",
        "full: repeat of a.tag",
        "a.tag: repeat of a.tag",
        "total: 1 washed, 0 already washed, 4 repeated, 0 failed, 0 interrupted",
      ]),
    }

    expect washes_in("a.tag") == 47 and read_file_bytes("damaged") == damaged_tag
  })
}

test "an interrupted file makes a repeat, and one whose disk failed sooner doesn't" with scenarios {
  (good_syncs, first, second) = each(
    (0, "failed", "failed"),
    (1, "interrupted", "repeat of a.tag"),
    (10, "interrupted", "repeat of a.tag"),
  )

  with_load(() => {
    scenarios.main_host().set_disk_fault(:error_after(good_syncs))
    expect wash("a.tag a.tag").stdout.starts_with("a.tag: {first}\na.tag: {second}\n")
  })
}

test "a resumed load washes a tag that was created that day, once" with scenarios {
  with_load(() => {
    expect wash("a.tag").exit_code == 0
    expect run_command("create new.tag --item E004015012345678 --washes 65534 --date 2027-01-06")
      == CommandResult { stdout: created_text.replace("washes: 0", "washes: 65534") }

    expect wash("new.tag ./new.tag a.tag --resume") == CommandResult {
      stdout: lines_of([
        "new.tag: washed, item E004015012345678, washes 65535",
        "./new.tag: repeat of new.tag",
        "a.tag: already washed, item 4C494E454E30303F, washes 47",
        "total: 1 washed, 1 already washed, 1 repeated, 0 failed, 0 interrupted",
      ]),
    }

    expect wash("new.tag --resume").stdout
      .starts_with("new.tag: already washed, item E004015012345678, washes 65535\n")
  })
}

test "an already washed tag is warned of its damage, is left alone and makes a repeat"
    with scenarios {
  with_load(() => {
    write_file("tag", damaged_at([in_record_a]))
    write_file("copy", bytes_of(created_hex))
    expect run_command("wash tag copy --date 2027-01-08 --resume") == CommandResult {
      stdout: lines_of([
        "tag: already washed, item E004015012345678, washes 1",
        "copy: repeat of tag",
        "total: 0 washed, 1 already washed, 1 repeated, 0 failed, 0 interrupted",
      ]),
      stderr: "linentag: warning: tag: record A is damaged, so the count may be short\n",
    }

    expect read_file_bytes("tag") == damaged_at([in_record_a])
    expect read_file_bytes("copy") == bytes_of(created_hex)
  })
}

test "a resumed load doesn't count twice after a load with another date" with scenarios {
  other_date = each("2027-01-04", "2027-01-06")
  with_load(() => {
    write_file("a.tag", new_tag(0xa, washes: 147, date: "2027-01-01"))
    expect run_command("wash a.tag --date 2027-01-05").exit_code == 0
    expect run_command("wash a.tag --date {other_date}").exit_code == 0
    washed = read_file_bytes("a.tag")
    expect run_command("wash a.tag b.tag --date 2027-01-05 --resume --limit 150") == CommandResult {
      stdout: lines_of([
        "a.tag: already washed, item 000000000000000A, washes 149",
        b_washed,
        "total: 1 washed, 1 already washed, 0 repeated, 0 failed, 0 interrupted, 0 to retire",
      ]),
    }

    expect read_file_bytes("a.tag") == washed
  })
}

test "a tag whose spare record has the load's date is shown with its trusted count" with scenarios {
  with_tool(() => {
    write_tag(
      "a.tag",
      0x4c49_4e45_4e30_3002,
      intact(sequence: 39, washes: 47, date: "2026-12-15"),
      intact(sequence: 40, washes: 48, date: "2026-12-16"),
    )

    write_tag(
      "b.tag",
      0x4c49_4e45_4e30_301e,
      intact(sequence: 18, washes: 61, date: "2026-12-14"),
      intact(sequence: 17, washes: 60, date: "2026-12-15"),
    )

    write_tag(
      "c.tag",
      0x4c49_4e45_4e30_3023,
      intact(sequence: 83, washes: 31, date: "2026-12-10"),
      intact(sequence: 84, washes: 32, date: "2026-12-13"),
    )

    expect run_command("wash a.tag b.tag c.tag a.tag --date 2026-12-15 --limit 61 --resume")
      == CommandResult {
        stdout: lines_of([
          "a.tag: already washed, item 4C494E454E303002, washes 48",
          "b.tag: already washed, item 4C494E454E30301E, washes 61, retire",
          "c.tag: washed, item 4C494E454E303023, washes 33",
          "a.tag: repeat of a.tag",
          "total: 1 washed, 2 already washed, 1 repeated, 0 failed, 0 interrupted, 1 to retire",
        ]),
      }

    expect run_command("decode a.tag") == CommandResult {
      stdout: "item: 4C494E454E303002\nwashes: 48\ndate: 2026-12-16\n"
        + "record A: spare, sequence 39\nrecord B: trusted, sequence 40\n",
    }

    // Without --resume, both are washed again.
    expect run_command("wash a.tag b.tag --date 2026-12-15") == CommandResult {
      stdout: lines_of([
        "a.tag: washed, item 4C494E454E303002, washes 49",
        "b.tag: washed, item 4C494E454E30301E, washes 62",
        "total: 2 washed, 0 already washed, 0 repeated, 0 failed, 0 interrupted",
      ]),
      stderr: "linentag: warning: a.tag: 2026-12-15 is before the tag's last date, 2026-12-16\n",
    }
  })
}

test "a spare record with sequence 0 is a creation if it's A, and a wash if it's B" with scenarios {
  with_tool(() => {
    write_tag(
      "created.tag",
      a_item,
      intact(sequence: 0, washes: 22, date: "2026-12-15"),
      intact(sequence: 1, washes: 23, date: "2026-12-18"),
    )

    write_tag(
      "wrapped.tag",
      0x4c49_4e45_4e30_304f,
      intact(sequence: 1, washes: 23, date: "2026-12-18"),
      intact(sequence: 0, washes: 22, date: "2026-12-15"),
    )

    write_tag(
      "twice.tag",
      0x4c49_4e45_4e30_3053,
      intact(sequence: 15, washes: 119, date: "2026-12-16"),
      intact(sequence: 16, washes: 120, date: "2026-12-18"),
    )

    expect run_command("wash created.tag wrapped.tag twice.tag --date 2026-12-15 --resume")
      == CommandResult {
        stdout: lines_of([
          "created.tag: washed, item 4C494E454E30303F, washes 24",
          "wrapped.tag: already washed, item 4C494E454E30304F, washes 23",
          "twice.tag: washed, item 4C494E454E303053, washes 121",
          "total: 2 washed, 1 already washed, 0 repeated, 0 failed, 0 interrupted",
        ]),
        stderr: lines_of([
          "linentag: warning: created.tag: 2026-12-15 is before the tag's last date, 2026-12-18",
          "linentag: warning: twice.tag: 2026-12-15 is before the tag's last date, 2026-12-18",
        ]),
      }
  })
}

test "a load's wash isn't recognized once its record is written over, even in part" with scenarios {
  good_syncs = each(1..=10)
  with_load(() => {
    expect wash("a.tag").exit_code == 0
    expect run_command("update a.tag --date 2027-01-07").exit_code == 0

    machine = scenarios.main_host()
    machine.set_disk_fault(:error_after(good_syncs))
    expect run_command("update a.tag --date 2027-01-08").exit_code == 3
    machine.set_disk_fault(:ok)

    expect wash("a.tag --resume").stdout.starts_with("a.tag: washed")
    expect washes_in("a.tag") == if good_syncs < 10 { 49 } else { 50 }
  })
}

test "two resumed loads at once wash each tag once between them" with scenarios {
  with_load(() => {
    printed = simulate(only: [], () => {
      loads = ["a.tag b.tag", "b.tag a.tag"].map(
        files => scenarios.start_command("wash {files} --resume")
      )
      for process in loads { expect process.wait_for_exit(1h) == 0 }
      loads.map(process => process.stdout()).join("")
    })

    expect printed.count(a_washed) == 1 and printed.count(b_washed) == 1
    expect ["a.tag", "b.tag"].map(washes_in) == [47, 99]
  })
}

test "a load that's cut off anywhere and resumed gives each tag one wash" with scenarios {
  // One tag was created on the load's date, and the other's sequence is about to wrap.
  wrapping = tag_of(
    example_item,
    intact(sequence: 253, washes: 39, date: "2024-08-22"),
    intact(sequence: 254, washes: 40, date: "2024-08-23"),
  )

  with_tool(() => {
    write_file("new", new_tag(1, washes: 40, date: "2027-01-06"))
    write_file("old", wrapping)
    reported = simulate(() => wash("new old new").stdout + wash("new old new --resume").stdout)
    scenarios.main_host().power_loss()
    scenarios.main_host().start()
    for name in ["new", "old"] {
      if reported.contains("{name}: washed") { expect washes_in(name) == 41 }
    }

    expect wash("new old new --resume").exit_code == 0
    expect ["new", "old"].map(washes_in) == [41, 41]
  })
}

test "--limit marks the items to retire, and their washes are still recorded" with scenarios {
  with_load(() => {
    expect wash("b.tag a.tag --limit 48") == CommandResult {
      stdout: lines_of([
        b_washed + ", retire",
        a_washed,
        "total: 2 washed, 0 already washed, 0 repeated, 0 failed, 0 interrupted, 1 to retire",
      ]),
    }

    expect wash("b.tag a.tag c.tag b.tag --limit 65 --resume") == CommandResult {
      stdout: lines_of([
        "b.tag: already washed, item 4C494E454E30304F, washes 99, retire",
        "a.tag: already washed, item 4C494E454E30303F, washes 47",
        "c.tag: washed, item 4C494E454E303053, washes 65, retire",
        "b.tag: repeat of b.tag",
        "total: 1 washed, 2 already washed, 1 repeated, 0 failed, 0 interrupted, 2 to retire",
      ]),
    }

    write_file("new.tag", new_tag(1, washes: 65_535, date: "2027-01-06"))
    full = "linentag: new.tag: {count_is_full}"
    expect wash("new.tag a.tag new.tag --limit 48") == CommandResult {
      exit_code: 1,
      stdout: lines_of([
        "new.tag: failed",
        "a.tag: washed, item 4C494E454E30303F, washes 48, retire",
        "new.tag: failed",
        "total: 1 washed, 0 already washed, 0 repeated, 2 failed, 0 interrupted, 1 to retire",
      ]),
      stderr: lines_of([full, full]),
    }
  })
}

test "a worn-out repeat is marked to retire, once, and isn't written to" with scenarios {
  item: u64 = 0x4c49_4e45_4e30_306e
  worn = tag_of(
    item,
    intact(sequence: 123, washes: 103, date: "2026-12-12"),
    intact(sequence: 124, washes: 104, date: "2026-12-14"),
  )
  with_tool(() => {
    write_tag(
      "old.tag",
      item,
      intact(sequence: 75, washes: 41, date: "2026-12-06"),
      intact(sequence: 76, washes: 42, date: "2026-12-08"),
    )
    write_file("worn.tag", worn)
    expect run_command("wash old.tag worn.tag worn.tag --date 2026-12-15 --limit 104 --quiet")
      == CommandResult {
        stdout: lines_of([
          "worn.tag: repeat of old.tag, washes 104, retire",
          "total: 1 washed, 0 already washed, 2 repeated, 0 failed, 0 interrupted, 1 to retire",
        ]),
      }

    resumed = "--date 2026-12-15 --resume"
    expect run_command("wash old.tag old.tag worn.tag worn.tag --limit 104 {resumed}")
      == CommandResult {
        stdout: lines_of([
          "old.tag: already washed, item 4C494E454E30306E, washes 43",
          "old.tag: repeat of old.tag",
          "worn.tag: repeat of old.tag, washes 104, retire",
          "worn.tag: repeat of old.tag",
          "total: 0 washed, 1 already washed, 3 repeated, 0 failed, 0 interrupted, 1 to retire",
        ]),
      }

    expect run_command("wash old.tag worn.tag --limit 105 {resumed}") == CommandResult {
      stdout: lines_of([
        "old.tag: already washed, item 4C494E454E30306E, washes 43",
        "worn.tag: repeat of old.tag",
        "total: 0 washed, 1 already washed, 1 repeated, 0 failed, 0 interrupted, 0 to retire",
      ]),
    }

    expect read_file_bytes("worn.tag") == worn
  })
}

test "a worn-out repeat of an interrupted file is marked to retire" with scenarios {
  with_load(() => {
    scenarios.main_host().set_disk_fault(:error_after(5))
    expect wash("a.tag a.tag a.tag --limit 46 --quiet").stdout == lines_of([
      "a.tag: interrupted",
      "a.tag: repeat of a.tag, washes 46, retire",
      "total: 0 washed, 0 already washed, 2 repeated, 0 failed, 1 interrupted, 1 to retire",
    ])
  })
}

type OneOfThree = u8 where it < 3
type NearLimit = u16 where 148 <= it <= 151
type DrawnTag { item: OneOfThree, washes: NearLimit, is_washed_today: Bool }

test "an item is marked to retire once if any of its files is worn out, and otherwise never" (
  tags: [DrawnTag; 4],
  is_resumed: Bool,
  is_quiet: Bool,
) with scenarios {
  with_tool(() => {
    for number, drawn in tags {
      image = tag.create(drawn.item, drawn.washes - 1, day_of("2026-12-30"))
      day = day_of(if drawn.is_washed_today { "2027-01-06" } else { "2026-12-30" })
      write_file("{number}", update.apply(image, update.plan(image, day)))
    }

    options = (if is_resumed { " --resume" } else { "" }) + if is_quiet { " --quiet" } else { "" }
    outcome = wash("0 1 2 1 3 0 --limit 150{options}")
    expect outcome.exit_code == 0

    // Which items are worn out is judged from the files, and not from the load's lines.
    marks = outcome.stdout.lines().filter(line => line.ends_with(", retire"))
    for item in 0..3 {
      files = [0, 1, 2, 3].filter(number => tags[number].item == item)
      is_worn_out = files.any(number => washes_in("{number}") >= 150)
      expect marks.count(line => files.any(number => line.starts_with("{number}: ")))
        == Int(is_worn_out)
    }

    expect outcome.stdout.ends_with(", {marks.size} to retire\n")
  })
}

test "--limit takes 1 to 65,535" with scenarios {
  with_load(() => {
    write_file("copy.tag", copy_tag)
    for limit in ["0", "-1", "65536", "ten", "1.5"] {
      outcome = wash("copy.tag --limit {limit}")
      expect outcome.exit_code == 2 and outcome.stdout == "" and outcome.stderr.contains("--limit")
    }

    expect run_command("decode copy.tag") == CommandResult {
      stdout: "item: 4C494E454E30303F\nwashes: 64\ndate: 2026-12-21\n"
        + "record A: spare, sequence 30\nrecord B: trusted, sequence 31\n",
    }

    expect wash("copy.tag --limit 1").stdout.ends_with(", 1 to retire\n")
    expect wash("copy.tag --limit 65535").stdout.ends_with(", 0 to retire\n")
  })
}

test "a quiet load lists the items to retire, whether washed or already washed" with scenarios {
  with_load(() => {
    expect wash("c.tag a.tag b.tag c.tag --limit 65 --quiet") == CommandResult {
      stdout: lines_of([
        "c.tag: washed, item 4C494E454E303053, washes 65, retire",
        b_washed + ", retire",
        "total: 3 washed, 0 already washed, 1 repeated, 0 failed, 0 interrupted, 2 to retire",
      ]),
    }

    expect wash("a.tag ./a.tag b.tag --resume --quiet") == CommandResult {
      stdout: "total: 0 washed, 2 already washed, 1 repeated, 0 failed, 0 interrupted\n",
    }

    expect wash("missing.tag c.tag b.tag b.tag --limit 66 --resume --quiet") == CommandResult {
      exit_code: 1,
      stdout: lines_of([
        "missing.tag: failed",
        "b.tag: already washed, item 4C494E454E30304F, washes 99, retire",
        "total: 0 washed, 2 already washed, 1 repeated, 1 failed, 0 interrupted, 1 to retire",
      ]),
      stderr: "linentag: missing.tag: {no_such_file}\n",
    }
  })
}

test "a quiet load lists each file that failed, and gives its reason" with scenarios {
  with_load(() => {
    write_file("dead.tag", dead_tag)
    write_file("short.tag", c_tag[..31])
    expect wash("dead.tag a.tag short.tag b.tag dead.tag --limit 99 --quiet") == CommandResult {
      exit_code: 1,
      stdout: lines_of([
        "dead.tag: failed",
        "short.tag: failed",
        b_washed + ", retire",
        "dead.tag: failed",
        "total: 2 washed, 0 already washed, 0 repeated, 3 failed, 0 interrupted, 1 to retire",
      ]),
      stderr: lines_of([
        "linentag: dead.tag: {no_record}",
        "linentag: short.tag: {wrong_size}",
        "linentag: dead.tag: {no_record}",
      ]),
    }
  })
}

test "a quiet load reports a disk that fails at any byte just as a plain one does" with scenarios {
  good_syncs = each(0..=10)
  with_load(() => {
    machine = scenarios.main_host()
    machine.set_disk_fault(:error_after(good_syncs))
    plain = wash("a.tag b.tag")
    written = read_file_bytes("a.tag")
    expect plain.exit_code == if good_syncs == 0 { 1 } else { 3 }

    machine.set_disk_fault(:ok)
    write_file("a.tag", a_tag)
    machine.set_disk_fault(:error_after(good_syncs))
    expect wash("a.tag b.tag --quiet") == plain
    expect read_file_bytes("a.tag") == written
  })
}

test "a late load that goes well prints just its total if it's quiet" with scenarios {
  with_load(() => {
    expect wash("c.tag a.tag b.tag").exit_code == 0
    expect run_command("wash a.tag c.tag --date 2027-01-04 --quiet") == CommandResult {
      stdout: "total: 2 washed, 0 already washed, 0 repeated, 0 failed, 0 interrupted\n",
    }

    expect run_command("decode a.tag") == CommandResult {
      stdout: "item: 4C494E454E30303F\nwashes: 48\ndate: 2027-01-04\n"
        + "record A: spare, sequence 16\nrecord B: trusted, sequence 17\n",
    }

    // Without --quiet, the date is still remarked on.
    expect wash("a.tag").exit_code == 0
    expect run_command("wash a.tag ./a.tag --date 2027-01-04") == CommandResult {
      stdout: lines_of([
        "a.tag: washed, item 4C494E454E30303F, washes 50",
        "./a.tag: repeat of a.tag",
        "total: 1 washed, 0 already washed, 1 repeated, 0 failed, 0 interrupted",
      ]),
      stderr: "linentag: warning: a.tag: 2027-01-04 is before the tag's last date, 2027-01-06\n",
    }
  })
}

test "a quiet load still warns before it writes over a bad record, but not of the date"
    with scenarios {
  older = intact(sequence: 14, washes: 45, date: "2026-12-09")
  newer = damaged(sequence: 15, washes: 46, date: "2026-12-16")
  (bad, state) = each((newer, "damaged"), (unfinished(newer), "blank or unfinished"))
  with_load(() => {
    write_file("a.tag", tag_of(a_item, older, bad))
    write_file("new.tag", new_tag(1, washes: 0, date: "2027-01-06"))
    expect run_command("wash a.tag new.tag b.tag --date 2026-01-06 --quiet") == CommandResult {
      stdout: "total: 3 washed, 0 already washed, 0 repeated, 0 failed, 0 interrupted\n",
      stderr: "linentag: warning: a.tag: record B is {state}, so the count may be short\n",
    }
  })
}

test "a quiet resumed load warns that an already washed tag's newer record is bad" with scenarios {
  older = intact(sequence: 39, washes: 101, date: "2026-12-15")
  newer = damaged(sequence: 40, washes: 102, date: "2026-12-16")
  (bad, state) = each((newer, "damaged"), (unfinished(newer), "blank or unfinished"))
  bytes = tag_of(0x4c49_4e45_4e30_3072, bad, older)
  with_tool(() => {
    write_file("a.tag", bytes)

    // The second time, the file is a repeat.
    for (files, repeats) in [("a.tag", 0), ("a.tag a.tag", 1)] {
      expect run_command("wash {files} --date 2026-12-15 --limit 102 --resume --quiet")
        == CommandResult {
          stdout: "total: 0 washed, 1 already washed, {repeats} repeated, 0 failed, 0 interrupted, "
            + "0 to retire\n",
          stderr: "linentag: warning: a.tag: record A is {state}, so the count may be short\n",
        }
    }

    expect read_file_bytes("a.tag") == bytes
  })
}

test "a quiet load says so if its total is lost" with scenarios {
  with_load(() => {
    process = scenarios.start_command("wash a.tag --date 2027-01-06 --quiet")
    process.close_output()
    expect process.wait_for_exit(1m) == 4
    expect process.stderr().starts_with("linentag: {load_output_lost}")
    expect washes_in("a.tag") == 47
  })
}

test "only wash takes --quiet, and it still reports a bad argument" with scenarios {
  (command, complaint) = each(
    ("update a.tag --date 2027-01-06", "--quiet"),
    ("decode a.tag", "--quiet"),
    (create_new, "--quiet"),
    ("wash a.tag --limit 0", "--limit"),
    ("wash a.tag --date 1999-12-31", date_out_of_range),
  )

  with_load(() => {
    outcome = run_command("{command} --quiet")
    expect outcome.exit_code == 2 and outcome.stdout == "" and outcome.stderr.contains(complaint)
    expect read_file_bytes("a.tag") == a_tag and read_file_bytes("new") is none
  })
}
