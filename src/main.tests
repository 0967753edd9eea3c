// These tests run the real main on a simulated machine.
import server/scenarios {
  CommandResult, check_all_or_nothing, check_concurrent, read_file_bytes, run_command, write_file,
}
import ./samples { bytes_of, created_hex, washed_hex }

const create_new = "create new --item E004015012345678 --date 2027-01-06"

const created_text = "item: E004015012345678\nwashes: 0\ndate: 2027-01-06\n"
  + "record A: trusted, sequence 0\nrecord B: blank or unfinished\n"

const washed_text = "item: E004015012345678\nwashes: 1\ndate: 2027-01-08\n"
  + "record A: spare, sequence 0\nrecord B: trusted, sequence 1\n"

const no_record = "neither wash record is intact, so the wash count is unknown"

// The machine starts with FORMAT.md's example, in the file `tag`.
fn with_tool(scene: fn()) {
  scenarios.run(main, autostart: false, files: [("tag", bytes_of(washed_hex))], scene)
}

fn refusal(exit_code: Int, message: Str) -> CommandResult {
  CommandResult { exit_code, stderr: "linentag: {message}\n" }
}

// Returns FORMAT.md's example with one bit flipped at each offset.
fn damaged_at(offsets: [Int]) -> List<u8> {
  var bytes = bytes_of(washed_hex)
  for at in offsets { bytes[at] ^= 1 }
  bytes
}

test "create writes the image and shows it" with scenarios {
  with_tool(() => {
    expect run_command(create_new) == CommandResult { stdout: created_text }
    expect read_file_bytes("new") == bytes_of(created_hex)
    expect run_command("decode new") == CommandResult { stdout: created_text }
  })
}

test "create never overwrites a file" with scenarios {
  with_tool(() => {
    expect run_command("create tag --item 0000000000000001")
      == refusal(2, "\"tag\": it already exists")
    expect read_file_bytes("tag") == bytes_of(washed_hex)
  })
}

test "create refuses values that a tag can't hold" with scenarios {
  with_tool(() => {
    for item in ["1234", "E00401501234567", "E00401501234567G", "E00401501234567800"] {
      expect run_command("create new --item {item}") == refusal(2, "--item has to be 16 hex digits")
    }

    for date in ["1999-12-31", "2179-06-07"] {
      expect run_command("create new --item E004015012345678 --date {date}")
        == refusal(2, "a tag can only hold a date from 2000-01-01 to 2179-06-06")
    }

    for option in ["--washes 65536", "--washes -1", "--date 2027-02-29"] {
      expect run_command("create new --item E004015012345678 {option}").exit_code == 2
    }

    expect read_file_bytes("new") is none
  })
}

test "an interrupted create leaves a whole image or no file" with scenarios {
  with_tool(() => check_all_or_nothing(create_new, reads: ["decode new"]))
}

test "of two creates at once, only one gets the name" with scenarios {
  with_tool(() => check_concurrent(create_new, "create new --item 0000000000000001"))
}

test "decode shows the newest record, or the other if that's damaged" with scenarios {
  with_tool(() => {
    expect run_command("decode tag") == CommandResult { stdout: washed_text }

    write_file("tag", damaged_at([25]))
    expect run_command("decode tag")
      == CommandResult { stdout: created_text.replace("blank or unfinished", "damaged") }
  })
}

test "decode says so if neither record is intact" with scenarios {
  with_tool(() => {
    write_file("tag", damaged_at([16, 25]))
    expect run_command("decode tag") == CommandResult {
      ..refusal(1, no_record),
      stdout: "item: E004015012345678\nrecord A: damaged\nrecord B: damaged\n",
    }
  })
}

test "a file that isn't a tag's image is refused" with scenarios {
  with_tool(() => {
    for (bytes, message) in [
      (bytes_of(""), "not a linen tag image: it isn't 32 bytes long"),
      (bytes_of(washed_hex + "00"), "not a linen tag image: it isn't 32 bytes long"),
      (damaged_at([1]), "not a version 1 linen tag image: it doesn't begin with 4C 01"),
      (damaged_at([5]), "the item's identity is damaged"),
    ] {
      write_file("tag", bytes)
      expect run_command("decode tag") == refusal(1, message)
    }

    expect run_command("decode new") == refusal(2, "\"new\": no such file or folder")
  })
}
