// What the tests in end_to_end/ share. They run the real main on a simulated machine.
import server/scenarios { CommandResult, read_file_bytes, run_command, write_file }
import ./samples {
  Contents, bytes_of, damaged, day_of, intact, new_tag, tag_of, unfinished, washed_hex,
}
import ./update

// Running commands

// The machine starts with FORMAT.md's example in the file `tag`. It has had 1 wash, on 2027-01-08.
pub fn with_tool(settings: [Str] = [], scene: fn()) {
  scenarios.run(
    main,
    autostart: false,
    settings: settings,
    files: [("tag", bytes_of(washed_hex))],
    scene,
  )
}

// The machine also has a.tag, b.tag and c.tag, whose items have had 46, 98 and 64 washes.
pub fn with_load(scene: fn()) {
  with_tool(["TZ=UTC"], () => {
    write_file("a.tag", a_tag)
    write_file("b.tag", b_tag)
    write_file("c.tag", c_tag)
    scene()
  })
}

pub const create_new = "create new --item E004015012345678 --date 2027-01-06"

pub fn wash(arguments: Str) -> CommandResult { run_command("wash {arguments} --date 2027-01-06") }

pub fn write_tag(name: Str, item: u64, a: Contents, b: Contents) {
  write_file(name, tag_of(item, a, b))
}

pub fn washes_in(name: Str) -> Int {
  image = tag.parse(read_file_bytes(name) else panic("the file is gone"))
  current = tag.trusted(image) else panic("neither record is intact")
  current.record.washes
}

// Tags

pub const a_item: u64 = 0x4c49_4e45_4e30_303f

pub const a_tag = tag_of(
  a_item,
  intact(sequence: 14, washes: 45, date: "2026-12-09"),
  intact(sequence: 15, washes: 46, date: "2026-12-16"),
)

pub const b_tag = tag_of(
  0x4c49_4e45_4e30_304f,
  intact(sequence: 20, washes: 97, date: "2026-12-20"),
  intact(sequence: 21, washes: 98, date: "2026-12-25"),
)

pub const c_tag = tag_of(
  0x4c49_4e45_4e30_3053,
  intact(sequence: 30, washes: 63, date: "2026-12-16"),
  intact(sequence: 31, washes: 64, date: "2026-12-21"),
)

// This is a.tag with a damaged record B.
pub const damaged_tag = tag_of(
  a_item,
  intact(sequence: 14, washes: 45, date: "2026-12-09"),
  damaged(sequence: 15, washes: 46, date: "2026-12-16"),
)

// This is a.tag with both records damaged.
pub const dead_tag = tag_of(
  a_item,
  damaged(sequence: 14, washes: 45, date: "2026-12-09"),
  damaged(sequence: 15, washes: 46, date: "2026-12-16"),
)

// This has a.tag's identity, and more washes.
pub const copy_tag = tag_of(
  a_item,
  intact(sequence: 30, washes: 63, date: "2026-12-16"),
  intact(sequence: 31, washes: 64, date: "2026-12-21"),
)

// An offset in each part of an image.
pub const in_signature = 1
pub const in_identity = 5
pub const in_record_a = 16
pub const in_record_b = 25

// Returns FORMAT.md's example with one bit flipped at each offset.
pub fn damaged_at(offsets: [Int]) -> List<u8> {
  var bytes = bytes_of(washed_hex)
  for at in offsets { bytes[at] ^= 1 }
  bytes
}

// Returns the contents of files that every command refuses, each with its reason.
pub fn malformed_files() -> List<(List<u8>, Text)> {
  [
    (bytes_of(""), wrong_size),
    (bytes_of(washed_hex + "00"), wrong_size),
    (damaged_at([in_signature]), wrong_signature),
    (damaged_at([in_identity]), damaged_identity),
  ]
}

// Standard output

// The reports of FORMAT.md's example, before and after its wash.
pub const created_text = "item: E004015012345678\nwashes: 0\ndate: 2027-01-06\n"
  + "record A: trusted, sequence 0\nrecord B: blank or unfinished\n"

pub const washed_text = "item: E004015012345678\nwashes: 1\ndate: 2027-01-08\n"
  + "record A: spare, sequence 0\nrecord B: trusted, sequence 1\n"

// A load's lines for the next wash of a.tag and of b.tag.
pub const a_washed = "a.tag: washed, item 4C494E454E30303F, washes 47"
pub const b_washed = "b.tag: washed, item 4C494E454E30304F, washes 99"

pub fn lines_of(lines: [Str]) -> Text { lines.join("\n") + "\n" }

// Returns a report's count and date, on one line.
pub fn state_in(output: Str) -> Text {
  output.lines().filter(line => line.starts_with("washes") or line.starts_with("date")).join(", ")
}

// Standard error

// These are typed out, and not taken from the program, so that a change to its words fails a test.
pub const wrong_size = "not a linen tag image: it isn't 32 bytes long"
pub const wrong_signature = "not a version 1 linen tag image: it doesn't begin with 4C 01"
pub const damaged_identity = "the item's identity is damaged"
pub const no_record = "neither wash record is intact, so the wash count is unknown"
pub const count_is_full = "the wash count is already 65535, the most that a tag can hold"
pub const date_out_of_range = "a tag can only hold a date from 2000-01-01 to 2179-06-06"
pub const no_such_file = "no such file or folder"
pub const file_changed = "it has changed since it was read"
pub const name_is_taken = "it already exists"
pub const load_output_lost = "finished the load, but couldn't print all of it"

pub fn refusal(exit_code: Int, reason: Str) -> CommandResult {
  CommandResult { exit_code, stderr: "linentag: {reason}\n" }
}

pub fn record_warning(state: Str) -> Text {
  "linentag: warning: record {state}, so the count may be short\n"
}

pub const b_is_damaged = record_warning("B is damaged")

pub fn date_warning(date: Str, last_date: Str) -> Text {
  "linentag: warning: {date} is before the tag's last date, {last_date}\n"
}

pub fn wait_notice(name: Str) -> Text {
  "linentag: {name}: waiting for another program to finish with it\n"
}

// Tests

test "--limit marks the items to retire, and their washes are still recorded" with scenarios {
  with_load(() => {
    expect wash("b.tag a.tag --limit 48") == CommandResult {
      stdout: lines_of([
        b_washed + ", retire",
        a_washed,
        "total: 2 washed, 0 already washed, 0 repeated, 0 failed, 0 interrupted, 1 to retire",
      ]),
    }

    expect wash("b.tag a.tag c.tag b.tag --limit 65 --resume") == CommandResult {
      stdout: lines_of([
        "b.tag: already washed, item 4C494E454E30304F, washes 99, retire",
        "a.tag: already washed, item 4C494E454E30303F, washes 47",
        "c.tag: washed, item 4C494E454E303053, washes 65, retire",
        "b.tag: repeat of b.tag",
        "total: 1 washed, 2 already washed, 1 repeated, 0 failed, 0 interrupted, 2 to retire",
      ]),
    }

    write_file("new.tag", new_tag(1, washes: 65_535, date: "2027-01-06"))
    full = "linentag: new.tag: {count_is_full}"
    expect wash("new.tag a.tag new.tag --limit 48") == CommandResult {
      exit_code: 1,
      stdout: lines_of([
        "new.tag: failed",
        "a.tag: washed, item 4C494E454E30303F, washes 48, retire",
        "new.tag: failed",
        "total: 1 washed, 0 already washed, 0 repeated, 2 failed, 0 interrupted, 1 to retire",
      ]),
      stderr: lines_of([full, full]),
    }
  })
}

test "a worn-out repeat is marked to retire, once, and isn't written to" with scenarios {
  item: u64 = 0x4c49_4e45_4e30_306e
  worn = tag_of(
    item,
    intact(sequence: 123, washes: 103, date: "2026-12-12"),
    intact(sequence: 124, washes: 104, date: "2026-12-14"),
  )
  with_tool(() => {
    write_tag(
      "old.tag",
      item,
      intact(sequence: 75, washes: 41, date: "2026-12-06"),
      intact(sequence: 76, washes: 42, date: "2026-12-08"),
    )
    write_file("worn.tag", worn)
    expect run_command("wash old.tag worn.tag worn.tag --date 2026-12-15 --limit 104 --quiet")
      == CommandResult {
        stdout: lines_of([
          "worn.tag: repeat of old.tag, washes 104, retire",
          "total: 1 washed, 0 already washed, 2 repeated, 0 failed, 0 interrupted, 1 to retire",
        ]),
      }

    resumed = "--date 2026-12-15 --resume"
    expect run_command("wash old.tag old.tag worn.tag worn.tag --limit 104 {resumed}")
      == CommandResult {
        stdout: lines_of([
          "old.tag: already washed, item 4C494E454E30306E, washes 43",
          "old.tag: repeat of old.tag",
          "worn.tag: repeat of old.tag, washes 104, retire",
          "worn.tag: repeat of old.tag",
          "total: 0 washed, 1 already washed, 3 repeated, 0 failed, 0 interrupted, 1 to retire",
        ]),
      }

    expect run_command("wash old.tag worn.tag --limit 105 {resumed}") == CommandResult {
      stdout: lines_of([
        "old.tag: already washed, item 4C494E454E30306E, washes 43",
        "worn.tag: repeat of old.tag",
        "total: 0 washed, 1 already washed, 1 repeated, 0 failed, 0 interrupted, 0 to retire",
      ]),
    }

    expect read_file_bytes("worn.tag") == worn
  })
}

test "a worn-out repeat of an interrupted file is marked to retire" with scenarios {
  with_load(() => {
    scenarios.main_host().set_disk_fault(:error_after(5))
    expect wash("a.tag a.tag a.tag --limit 46 --quiet").stdout == lines_of([
      "a.tag: interrupted",
      "a.tag: repeat of a.tag, washes 46, retire",
      "total: 0 washed, 0 already washed, 2 repeated, 0 failed, 1 interrupted, 1 to retire",
    ])
  })
}

type OneOfThree = u8 where it < 3
type NearLimit = u16 where 148 <= it <= 151
type DrawnTag { item: OneOfThree, washes: NearLimit, is_washed_today: Bool }

test "an item is marked to retire once if any of its files is worn out, and otherwise never" (
  tags: [DrawnTag; 4],
  is_resumed: Bool,
  is_quiet: Bool,
) with scenarios {
  with_tool(() => {
    for number, drawn in tags {
      image = tag.create(drawn.item, drawn.washes - 1, day_of("2026-12-30"))
      day = day_of(if drawn.is_washed_today { "2027-01-06" } else { "2026-12-30" })
      write_file("{number}", update.apply(image, update.plan(image, day)))
    }

    options = (if is_resumed { " --resume" } else { "" }) + if is_quiet { " --quiet" } else { "" }
    outcome = wash("0 1 2 1 3 0 --limit 150{options}")
    expect outcome.exit_code == 0

    // Which items are worn out is judged from the files, and not from the load's lines.
    marks = outcome.stdout.lines().filter(line => line.ends_with(", retire"))
    for item in 0..3 {
      files = [0, 1, 2, 3].filter(number => tags[number].item == item)
      is_worn_out = files.any(number => washes_in("{number}") >= 150)
      expect marks.count(line => files.any(number => line.starts_with("{number}: ")))
        == Int(is_worn_out)
    }

    expect outcome.stdout.ends_with(", {marks.size} to retire\n")
  })
}

test "--limit takes 1 to 65,535" with scenarios {
  with_load(() => {
    write_file("copy.tag", copy_tag)
    for limit in ["0", "-1", "65536", "ten", "1.5"] {
      outcome = wash("copy.tag --limit {limit}")
      expect outcome.exit_code == 2 and outcome.stdout == "" and outcome.stderr.contains("--limit")
    }

    expect run_command("decode copy.tag") == CommandResult {
      stdout: "item: 4C494E454E30303F\nwashes: 64\ndate: 2026-12-21\n"
        + "record A: spare, sequence 30\nrecord B: trusted, sequence 31\n",
    }

    expect wash("copy.tag --limit 1").stdout.ends_with(", 1 to retire\n")
    expect wash("copy.tag --limit 65535").stdout.ends_with(", 0 to retire\n")
  })
}

test "a quiet load lists the items to retire, whether washed or already washed" with scenarios {
  with_load(() => {
    expect wash("c.tag a.tag b.tag c.tag --limit 65 --quiet") == CommandResult {
      stdout: lines_of([
        "c.tag: washed, item 4C494E454E303053, washes 65, retire",
        b_washed + ", retire",
        "total: 3 washed, 0 already washed, 1 repeated, 0 failed, 0 interrupted, 2 to retire",
      ]),
    }

    expect wash("a.tag ./a.tag b.tag --resume --quiet") == CommandResult {
      stdout: "total: 0 washed, 2 already washed, 1 repeated, 0 failed, 0 interrupted\n",
    }

    expect wash("missing.tag c.tag b.tag b.tag --limit 66 --resume --quiet") == CommandResult {
      exit_code: 1,
      stdout: lines_of([
        "missing.tag: failed",
        "b.tag: already washed, item 4C494E454E30304F, washes 99, retire",
        "total: 0 washed, 2 already washed, 1 repeated, 1 failed, 0 interrupted, 1 to retire",
      ]),
      stderr: "linentag: missing.tag: {no_such_file}\n",
    }
  })
}

test "a quiet load lists each file that failed, and gives its reason" with scenarios {
  with_load(() => {
    write_file("dead.tag", dead_tag)
    write_file("short.tag", c_tag[..31])
    expect wash("dead.tag a.tag short.tag b.tag dead.tag --limit 99 --quiet") == CommandResult {
      exit_code: 1,
      stdout: lines_of([
        "dead.tag: failed",
        "short.tag: failed",
        b_washed + ", retire",
        "dead.tag: failed",
        "total: 2 washed, 0 already washed, 0 repeated, 3 failed, 0 interrupted, 1 to retire",
      ]),
      stderr: lines_of([
        "linentag: dead.tag: {no_record}",
        "linentag: short.tag: {wrong_size}",
        "linentag: dead.tag: {no_record}",
      ]),
    }
  })
}

test "a quiet load reports a disk that fails at any byte just as a plain one does" with scenarios {
  good_syncs = each(0..=10)
  with_load(() => {
    machine = scenarios.main_host()
    machine.set_disk_fault(:error_after(good_syncs))
    plain = wash("a.tag b.tag")
    written = read_file_bytes("a.tag")
    expect plain.exit_code == if good_syncs == 0 { 1 } else { 3 }

    machine.set_disk_fault(:ok)
    write_file("a.tag", a_tag)
    machine.set_disk_fault(:error_after(good_syncs))
    expect wash("a.tag b.tag --quiet") == plain
    expect read_file_bytes("a.tag") == written
  })
}

test "a late load that goes well prints just its total if it's quiet" with scenarios {
  with_load(() => {
    expect wash("c.tag a.tag b.tag").exit_code == 0
    expect run_command("wash a.tag c.tag --date 2027-01-04 --quiet") == CommandResult {
      stdout: "total: 2 washed, 0 already washed, 0 repeated, 0 failed, 0 interrupted\n",
    }

    expect run_command("decode a.tag") == CommandResult {
      stdout: "item: 4C494E454E30303F\nwashes: 48\ndate: 2027-01-04\n"
        + "record A: spare, sequence 16\nrecord B: trusted, sequence 17\n",
    }

    // Without --quiet, the date is still remarked on.
    expect wash("a.tag").exit_code == 0
    expect run_command("wash a.tag ./a.tag --date 2027-01-04") == CommandResult {
      stdout: lines_of([
        "a.tag: washed, item 4C494E454E30303F, washes 50",
        "./a.tag: repeat of a.tag",
        "total: 1 washed, 0 already washed, 1 repeated, 0 failed, 0 interrupted",
      ]),
      stderr: "linentag: warning: a.tag: 2027-01-04 is before the tag's last date, 2027-01-06\n",
    }
  })
}

test "a quiet load still warns before it writes over a bad record, but not of the date"
    with scenarios {
  older = intact(sequence: 14, washes: 45, date: "2026-12-09")
  newer = damaged(sequence: 15, washes: 46, date: "2026-12-16")
  (bad, state) = each((newer, "damaged"), (unfinished(newer), "blank or unfinished"))
  with_load(() => {
    write_file("a.tag", tag_of(a_item, older, bad))
    write_file("new.tag", new_tag(1, washes: 0, date: "2027-01-06"))
    expect run_command("wash a.tag new.tag b.tag --date 2026-01-06 --quiet") == CommandResult {
      stdout: "total: 3 washed, 0 already washed, 0 repeated, 0 failed, 0 interrupted\n",
      stderr: "linentag: warning: a.tag: record B is {state}, so the count may be short\n",
    }
  })
}

test "a quiet resumed load warns that an already washed tag's newer record is bad" with scenarios {
  older = intact(sequence: 39, washes: 101, date: "2026-12-15")
  newer = damaged(sequence: 40, washes: 102, date: "2026-12-16")
  (bad, state) = each((newer, "damaged"), (unfinished(newer), "blank or unfinished"))
  bytes = tag_of(0x4c49_4e45_4e30_3072, bad, older)
  with_tool(() => {
    write_file("a.tag", bytes)

    // The second time, the file is a repeat.
    for (files, repeats) in [("a.tag", 0), ("a.tag a.tag", 1)] {
      expect run_command("wash {files} --date 2026-12-15 --limit 102 --resume --quiet")
        == CommandResult {
          stdout: "total: 0 washed, 1 already washed, {repeats} repeated, 0 failed, 0 interrupted, "
            + "0 to retire\n",
          stderr: "linentag: warning: a.tag: record A is {state}, so the count may be short\n",
        }
    }

    expect read_file_bytes("a.tag") == bytes
  })
}

test "a quiet load says so if its total is lost" with scenarios {
  with_load(() => {
    process = scenarios.start_command("wash a.tag --date 2027-01-06 --quiet")
    process.close_output()
    expect process.wait_for_exit(1m) == 4
    expect process.stderr().starts_with("linentag: {load_output_lost}")
    expect washes_in("a.tag") == 47
  })
}

test "only wash takes --quiet, and it still reports a bad argument" with scenarios {
  (command, complaint) = each(
    ("update a.tag --date 2027-01-06", "--quiet"),
    ("decode a.tag", "--quiet"),
    (create_new, "--quiet"),
    ("wash a.tag --limit 0", "--limit"),
    ("wash a.tag --date 1999-12-31", date_out_of_range),
  )

  with_load(() => {
    outcome = run_command("{command} --quiet")
    expect outcome.exit_code == 2 and outcome.stdout == "" and outcome.stderr.contains(complaint)
    expect read_file_bytes("a.tag") == a_tag and read_file_bytes("new") is none
  })
}
