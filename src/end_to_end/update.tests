// Adding one wash, and refusing to.
import server/scenarios { CommandResult, read_file_bytes, run_command, write_file }
import /src/main {
  a_item, count_is_full, created_text, damaged_at, damaged_identity, date_out_of_range, in_record_a,
  in_record_b, no_record, refusal, washed_text, with_tool,
}
import /src/samples { bytes_of, created_hex, damaged, intact, new_tag, tag_of, washed_hex }

test "update records a wash and shows it" with scenarios {
  with_tool(() => {
    write_file("tag", bytes_of(created_hex))
    expect run_command("update tag --date 2027-01-08") == CommandResult { stdout: washed_text }
    expect read_file_bytes("tag") == bytes_of(washed_hex)
  })
}

test "without --date, the date is today's in local time" with scenarios {
  // The machine's clock starts just after 09:00 UTC on 2027-03-01.
  (time_zone, later, today) = each(
    ("UTC", 0h, "2027-03-01"),
    ("BBB+12", 0h, "2027-02-28"),
    ("AAA-14", 55m, "2027-03-01"),  // Just before midnight.
    ("AAA-14", 1h, "2027-03-02"),
    ("CET-1CEST,M3.5.0,M10.5.0/3", 24h * 30 + 13h, "2027-04-01"),  // In winter it'd be 23:00.
  )

  with_tool(["TZ={time_zone}"], () => {
    scenarios.move_clock(later)
    for command in ["update tag", "decode tag"] {
      expect run_command(command) == CommandResult {
        stdout: "item: E004015012345678\nwashes: 2\ndate: {today}\n"
          + "record A: trusted, sequence 2\nrecord B: spare, sequence 1\n",
      }
    }

    expect run_command("create new --item E004015012345678")
      == CommandResult { stdout: created_text.replace("2027-01-06", today) }
  })
}

test "an update records nothing if it can't tell today's date, until it's given one"
    with scenarios {
  (time_zone, later, message) = each(
    ("No/Where", 0h, "TZ is No/Where"),
    ("UTC", 24h * -365 * 30, date_out_of_range),  // The clock has been reset.
  )

  with_tool(["TZ={time_zone}"], () => {
    scenarios.move_clock(later)
    write_file("tag", bytes_of(created_hex))
    outcome = run_command("update tag")
    expect outcome.exit_code == 2 and outcome.stdout == ""
    expect outcome.stderr.starts_with("linentag: {message}")
    expect read_file_bytes("tag") == bytes_of(created_hex)

    expect run_command("update tag --date 2027-01-08") == CommandResult { stdout: washed_text }
  })
}

test "a refused update changes nothing and gives no warning" with scenarios {
  dead = tag_of(
    a_item,
    damaged(sequence: 8, washes: 61, date: "2026-12-06"),
    damaged(sequence: 7, washes: 60, date: "2026-12-01"),
  )

  var wrong_identity = tag_of(
    a_item,
    intact(sequence: 8, washes: 61, date: "2026-12-06"),
    intact(sequence: 7, washes: 60, date: "2026-12-01"),
  )
  wrong_identity[9] ^= 0x40
  var full_and_damaged = new_tag(1, washes: 65_535, date: "2027-01-06")
  full_and_damaged[23] = 0

  with_tool(() => {
    for (bytes, reason) in [
      (dead, no_record),
      (damaged_at([in_record_a, in_record_b]), no_record),
      (wrong_identity, damaged_identity),
      (new_tag(1, washes: 65_535, date: "2000-01-01"), count_is_full),
      (full_and_damaged, count_is_full),
    ] {
      write_file("tag", bytes)

      // The first date is early enough for a warning, and the last command takes today's.
      for option in [" --date 2026-01-06", " --date 2027-01-06", ""] {
        expect run_command("update tag{option}") == refusal(1, reason)
        expect read_file_bytes("tag") == bytes
      }
    }

    for bytes in [bytes_of(washed_hex), damaged_at([in_record_b])] {
      write_file("tag", bytes)
      expect run_command("update tag --date 1999-12-31") == refusal(2, date_out_of_range)
      expect read_file_bytes("tag") == bytes
    }
  })
}

test "an update whose output is lost says that it finished" with scenarios {
  with_tool(() => {
    process = scenarios.start_command("update tag --date 2027-01-09")
    process.close_output()
    expect process.wait_for_exit(1m) == 4
    expect process.stderr().starts_with("linentag: finished, but couldn't print the tag")
    expect run_command("decode tag").stdout.contains("washes: 2\n")
  })
}
