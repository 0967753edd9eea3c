// Decoding a tag.
import server/scenarios { CommandResult, read_file_bytes, run_command, write_file }
import /src/main {
  created_text, damaged_at, in_record_a, in_record_b, malformed_files, no_record, no_such_file,
  refusal, washed_text, with_tool,
}

test "decode shows the newest record, or the other if that's damaged" with scenarios {
  with_tool(() => {
    expect run_command("decode tag") == CommandResult { stdout: washed_text }

    write_file("tag", damaged_at([in_record_b]))
    expect run_command("decode tag")
      == CommandResult { stdout: created_text.replace("blank or unfinished", "damaged") }
  })
}

test "decode says so if neither record is intact" with scenarios {
  with_tool(() => {
    write_file("tag", damaged_at([in_record_a, in_record_b]))
    expect run_command("decode tag") == CommandResult {
      ..refusal(1, no_record),
      stdout: "item: E004015012345678\nrecord A: damaged\nrecord B: damaged\n",
    }
  })
}

test "decode says that neither record is intact even if its output is lost" with scenarios {
  with_tool(() => {
    write_file("tag", damaged_at([in_record_a, in_record_b]))
    process = scenarios.start_command("decode tag")
    process.close_output()
    exit_code = process.wait_for_exit(1m)
    expect process.stderr().trim() == "linentag: {no_record}"
    expect exit_code == 1
  })
}

test "a file that isn't a tag's image is refused" with scenarios {
  with_tool(() => {
    for (bytes, message) in malformed_files() {
      write_file("tag", bytes)
      expect run_command("decode tag") == refusal(1, message)
      expect run_command("update tag") == refusal(1, message)
      expect read_file_bytes("tag") == bytes
    }

    for command in ["update new", "decode new"] {
      expect run_command(command) == refusal(2, "\"new\": {no_such_file}")
    }
  })
}
