// An update's warnings of a bad record and of an early date.
import server/scenarios { CommandResult, read_file_bytes, run_command, write_file }
import /src/main {
  a_item, b_is_damaged, created_text, damaged_at, date_warning, in_record_b, record_warning,
  state_in, washed_text, with_tool, write_tag,
}
import /src/samples { bytes_of, damaged, intact, new_tag, washed_hex }

test "update warns of a damaged record, and writes over it" with scenarios {
  with_tool(() => {
    write_file("tag", damaged_at([in_record_b]))
    expect run_command("update tag --date 2027-01-08")
      == CommandResult { stdout: washed_text, stderr: b_is_damaged }
    expect read_file_bytes("tag") == bytes_of(washed_hex)
  })
}

test "a damaged record is only warned of until it has been replaced" with scenarios {
  with_tool(() => {
    write_tag(
      "tag",
      a_item,
      intact(sequence: 40, washes: 42, date: "2026-12-01"),
      damaged(sequence: 41, washes: 43, date: "2026-12-04"),
    )
    expect run_command("update tag --date 2027-01-06") == CommandResult {
      stdout: "item: 4C494E454E30303F\nwashes: 43\ndate: 2027-01-06\n"
        + "record A: spare, sequence 40\nrecord B: trusted, sequence 41\n",
      stderr: b_is_damaged,
    }

    expect run_command("update tag --date 2027-01-06") == CommandResult {
      stdout: "item: 4C494E454E30303F\nwashes: 44\ndate: 2027-01-06\n"
        + "record A: trusted, sequence 42\nrecord B: spare, sequence 41\n",
    }
  })
}

test "a failing tag that loses every wash gets a warning each time" with scenarios {
  with_tool(() => {
    write_file("tag", new_tag(1, washes: 40, date: "2027-01-06"))
    for wash in 0..30 {
      outcome = run_command("update tag --date 2027-01-06")
      expect outcome.exit_code == 0 and state_in(outcome.stdout) == "washes: 41, date: 2027-01-06"
      expect outcome.stderr == if wash == 0 { "" } else { b_is_damaged }

      var bytes = read_file_bytes("tag") else panic("the file is gone")
      bytes[in_record_b] ^= 1
      write_file("tag", bytes)
    }
  })
}

test "the update after an interrupted one warns of its unfinished record" with scenarios {
  with_tool(() => {
    machine = scenarios.main_host()
    machine.set_disk_fault(:error_after(5))
    expect run_command("update tag --date 2027-01-09").exit_code == 3
    machine.set_disk_fault(:ok)

    retry = run_command("update tag --date 2027-01-09")
    expect retry.exit_code == 0 and retry.stderr == record_warning("A is blank or unfinished")
  })
}

test "a mistyped year is warned of at the next wash, and only then" with scenarios {
  with_tool(() => {
    expect run_command("create new --item E004015012345678 --washes 40 --date 2027-01-06")
      == CommandResult { stdout: created_text.replace("washes: 0", "washes: 40") }

    expect run_command("update new --date 2127-01-08") == CommandResult {
      stdout: "item: E004015012345678\nwashes: 41\ndate: 2127-01-08\n"
        + "record A: spare, sequence 0\nrecord B: trusted, sequence 1\n",
    }

    expect run_command("update new --date 2027-01-09") == CommandResult {
      stdout: "item: E004015012345678\nwashes: 42\ndate: 2027-01-09\n"
        + "record A: trusted, sequence 2\nrecord B: spare, sequence 1\n",
      stderr: "linentag: warning: 2027-01-09 is before the tag's last date, 2127-01-08\n",
    }

    expect run_command("update new --date 2027-01-09").stderr == ""
  })
}

test "today's date is warned of too, if it's before the tag's last" with scenarios {
  with_tool(["TZ=UTC"], () => {
    expect run_command("update tag --date 2027-03-02").stderr == ""
    outcome = run_command("update tag")
    expect outcome.exit_code == 0 and outcome.stderr == date_warning("2027-03-01", "2027-03-02")
  })
}

test "the record's warning comes before the date's" with scenarios {
  with_tool(() => {
    write_tag(
      "tag",
      a_item,
      damaged(sequence: 8, washes: 61, date: "2026-12-06"),
      intact(sequence: 7, washes: 60, date: "2026-12-01"),
    )
    expect run_command("update tag --date 2026-01-06") == CommandResult {
      stdout: "item: 4C494E454E30303F\nwashes: 61\ndate: 2026-01-06\n"
        + "record A: trusted, sequence 8\nrecord B: spare, sequence 7\n",
      stderr: record_warning("A is damaged") + date_warning("2026-01-06", "2026-12-01"),
    }
  })
}

test "an interrupted update has given its warnings, ahead of its error" with scenarios {
  good_syncs = each(0..=10)
  with_tool(() => {
    write_file("tag", damaged_at([in_record_b]))
    scenarios.main_host().set_disk_fault(:error_after(good_syncs))
    outcome = run_command("update tag --date 2027-01-05")
    expect outcome.exit_code == if good_syncs == 0 { 2 } else { 3 }
    expect outcome.stderr.starts_with(
      b_is_damaged + date_warning("2027-01-05", "2027-01-06") + "linentag: \"tag\": "
    )
  })
}
