// Creating a tag.
import server/scenarios {
  CommandResult, check_all_or_nothing, check_concurrent, read_file_bytes, run_command,
}
import /src/main { create_new, created_text, date_out_of_range, name_is_taken, refusal, with_tool }
import /src/samples { bytes_of, created_hex, washed_hex }

test "create writes the image and shows it" with scenarios {
  with_tool(() => {
    expect run_command(create_new) == CommandResult { stdout: created_text }
    expect read_file_bytes("new") == bytes_of(created_hex)
    expect run_command("decode new") == CommandResult { stdout: created_text }
  })
}

test "create never overwrites a file" with scenarios {
  with_tool(() => {
    expect run_command("create tag --item 0000000000000001")
      == refusal(2, "\"tag\": {name_is_taken}")
    expect read_file_bytes("tag") == bytes_of(washed_hex)
  })
}

test "create refuses values that a tag can't hold" with scenarios {
  with_tool(() => {
    for item in ["1234", "E00401501234567", "E00401501234567G", "E00401501234567800"] {
      expect run_command("create new --item {item}") == refusal(2, "--item has to be 16 hex digits")
    }

    for date in ["1999-12-31", "2179-06-07"] {
      expect run_command("create new --item E004015012345678 --date {date}")
        == refusal(2, date_out_of_range)
    }

    for option in ["--washes 65536", "--washes -1", "--date 2027-02-29"] {
      expect run_command("create new --item E004015012345678 {option}").exit_code == 2
    }

    expect read_file_bytes("new") is none
  })
}

test "an interrupted create leaves a whole image or no file" with scenarios {
  with_tool(() => check_all_or_nothing(create_new, reads: ["decode new"]))
}

test "of two creates at once, only one gets the name" with scenarios {
  with_tool(() => check_concurrent(create_new, "create new --item 0000000000000001"))
}
