// Decoding a tag.
import server/scenarios { CommandResult, read_file_bytes, run_command, write_file }
import /src/main {
  created_text, damaged_at, in_record_a, in_record_b, malformed_files, name_is_taken, no_record,
  no_such_file, refusal, washed_text, with_tool, write_tag,
}
import /src/samples { damaged, intact }

test "decode shows the newest record, or the other if that's damaged" with scenarios {
  with_tool(() => {
    expect run_command("decode tag") == CommandResult { stdout: washed_text }

    write_file("tag", damaged_at([in_record_b]))
    expect run_command("decode tag")
      == CommandResult { stdout: created_text.replace("blank or unfinished", "damaged") }
  })
}

test "decode trusts record A in a tie, even if B has more washes and a later date" with scenarios {
  with_tool(() => {
    write_tag(
      "tie.tag",
      0x4c49_4e45_4e30_301e,
      intact(sequence: 33, washes: 21, date: "2026-11-23"),
      intact(sequence: 33, washes: 70, date: "2026-12-17"),
    )

    expect run_command("create tie.tag --item E004015012345678 --date 2027-01-06")
      == refusal(2, "\"tie.tag\": {name_is_taken}")
    expect run_command("decode tie.tag") == CommandResult {
      stdout: "item: 4C494E454E30301E\nwashes: 21\ndate: 2026-11-23\n"
        + "record A: trusted, sequence 33\nrecord B: spare, sequence 33\n",
    }
  })
}

test "decode says so if neither record is intact" with scenarios {
  with_tool(() => {
    write_file("tag", damaged_at([in_record_a, in_record_b]))
    expect run_command("decode tag") == CommandResult {
      ..refusal(1, no_record),
      stdout: "item: E004015012345678\nrecord A: damaged\nrecord B: damaged\n",
    }

    write_tag(
      "dead.tag",
      0x4c49_4e45_4e30_301e,
      damaged(sequence: 14, washes: 45, date: "2026-12-09"),
      damaged(sequence: 15, washes: 46, date: "2026-12-16"),
    )

    expect run_command("decode dead.tag") == CommandResult {
      ..refusal(1, no_record),
      stdout: "item: 4C494E454E30301E\nrecord A: damaged\nrecord B: damaged\n",
    }
  })
}

test "decode says that neither record is intact even if its output is lost" with scenarios {
  with_tool(() => {
    write_file("tag", damaged_at([in_record_a, in_record_b]))
    process = scenarios.start_command("decode tag")
    process.close_output()
    exit_code = process.wait_for_exit(1m)
    expect process.stderr().trim() == "linentag: {no_record}"
    expect exit_code == 1
  })
}

test "a file that isn't a tag's image is refused" with scenarios {
  with_tool(() => {
    for (bytes, message) in malformed_files() {
      write_file("tag", bytes)
      expect run_command("decode tag") == refusal(1, message)
      expect run_command("update tag") == refusal(1, message)
      expect read_file_bytes("tag") == bytes
    }

    for command in ["update new", "decode new"] {
      expect run_command(command) == refusal(2, "\"new\": {no_such_file}")
    }
  })
}
