// What the tests in end_to_end/ share. They run the real main on a simulated machine.
import server/scenarios { CommandResult, read_file_bytes, run_command, write_file }
import ./samples { Contents, bytes_of, damaged, intact, tag_of, washed_hex }

// Running commands

// The machine starts with FORMAT.md's example in the file `tag`. It has had 1 wash, on 2027-01-08.
pub fn with_tool(settings: [Str] = [], scene: fn()) {
  scenarios.run(
    main,
    autostart: false,
    settings: settings,
    files: [("tag", bytes_of(washed_hex))],
    scene,
  )
}

// The machine also has a.tag, b.tag and c.tag, whose items have had 46, 98 and 64 washes.
pub fn with_load(scene: fn()) {
  with_tool(["TZ=UTC"], () => {
    write_file("a.tag", a_tag)
    write_file("b.tag", b_tag)
    write_file("c.tag", c_tag)
    scene()
  })
}

pub const create_new = "create new --item E004015012345678 --date 2027-01-06"

pub fn wash(arguments: Str) -> CommandResult { run_command("wash {arguments} --date 2027-01-06") }

pub fn write_tag(name: Str, item: u64, a: Contents, b: Contents) {
  write_file(name, tag_of(item, a, b))
}

pub fn washes_in(name: Str) -> Int {
  image = tag.parse(read_file_bytes(name) else panic("the file is gone"))
  current = tag.trusted(image) else panic("neither record is intact")
  current.record.washes
}

// Tags

pub const a_item: u64 = 0x4c49_4e45_4e30_303f

pub const a_tag = tag_of(
  a_item,
  intact(sequence: 14, washes: 45, date: "2026-12-09"),
  intact(sequence: 15, washes: 46, date: "2026-12-16"),
)

pub const b_tag = tag_of(
  0x4c49_4e45_4e30_304f,
  intact(sequence: 20, washes: 97, date: "2026-12-20"),
  intact(sequence: 21, washes: 98, date: "2026-12-25"),
)

pub const c_tag = tag_of(
  0x4c49_4e45_4e30_3053,
  intact(sequence: 30, washes: 63, date: "2026-12-16"),
  intact(sequence: 31, washes: 64, date: "2026-12-21"),
)

// This is a.tag with a damaged record B.
pub const damaged_tag = tag_of(
  a_item,
  intact(sequence: 14, washes: 45, date: "2026-12-09"),
  damaged(sequence: 15, washes: 46, date: "2026-12-16"),
)

// This is a.tag with both records damaged.
pub const dead_tag = tag_of(
  a_item,
  damaged(sequence: 14, washes: 45, date: "2026-12-09"),
  damaged(sequence: 15, washes: 46, date: "2026-12-16"),
)

// This has a.tag's identity, and more washes.
pub const copy_tag = tag_of(
  a_item,
  intact(sequence: 30, washes: 63, date: "2026-12-16"),
  intact(sequence: 31, washes: 64, date: "2026-12-21"),
)

// An offset in each part of an image.
pub const in_signature = 1
pub const in_identity = 5
pub const in_record_a = 16
pub const in_record_b = 25

// Returns FORMAT.md's example with one bit flipped at each offset.
pub fn damaged_at(offsets: [Int]) -> List<u8> {
  var bytes = bytes_of(washed_hex)
  for at in offsets { bytes[at] ^= 1 }
  bytes
}

// Returns the contents of files that every command refuses, each with its reason.
pub fn malformed_files() -> List<(List<u8>, Text)> {
  [
    (bytes_of(""), wrong_size),
    (bytes_of(washed_hex + "00"), wrong_size),
    (damaged_at([in_signature]), wrong_signature),
    (damaged_at([in_identity]), damaged_identity),
  ]
}

// Standard output

// The reports of FORMAT.md's example, before and after its wash.
pub const created_text = "item: E004015012345678\nwashes: 0\ndate: 2027-01-06\n"
  + "record A: trusted, sequence 0\nrecord B: blank or unfinished\n"

pub const washed_text = "item: E004015012345678\nwashes: 1\ndate: 2027-01-08\n"
  + "record A: spare, sequence 0\nrecord B: trusted, sequence 1\n"

// A load's lines for the next wash of a.tag and of b.tag.
pub const a_washed = "a.tag: washed, item 4C494E454E30303F, washes 47"
pub const b_washed = "b.tag: washed, item 4C494E454E30304F, washes 99"

pub fn lines_of(lines: [Str]) -> Text { lines.join("\n") + "\n" }

// Returns a report's count and date, on one line.
pub fn state_in(output: Str) -> Text {
  output.lines().filter(line => line.starts_with("washes") or line.starts_with("date")).join(", ")
}

// Standard error

// These are typed out, and not taken from the program, so that a change to its words fails a test.
pub const wrong_size = "not a linen tag image: it isn't 32 bytes long"
pub const wrong_signature = "not a version 1 linen tag image: it doesn't begin with 4C 01"
pub const damaged_identity = "the item's identity is damaged"
pub const no_record = "neither wash record is intact, so the wash count is unknown"
pub const count_is_full = "the wash count is already 65535, the most that a tag can hold"
pub const date_out_of_range = "a tag can only hold a date from 2000-01-01 to 2179-06-06"
pub const no_such_file = "no such file or folder"
pub const file_changed = "it has changed since it was read"
pub const name_is_taken = "it already exists"
pub const load_output_lost = "finished the load, but couldn't print all of it"

pub fn refusal(exit_code: Int, reason: Str) -> CommandResult {
  CommandResult { exit_code, stderr: "linentag: {reason}\n" }
}

pub fn record_warning(state: Str) -> Text {
  "linentag: warning: record {state}, so the count may be short\n"
}

pub const b_is_damaged = record_warning("B is damaged")

pub fn date_warning(date: Str, last_date: Str) -> Text {
  "linentag: warning: {date} is before the tag's last date, {last_date}\n"
}

pub fn wait_notice(name: Str) -> Text {
  "linentag: {name}: waiting for another program to finish with it\n"
}
