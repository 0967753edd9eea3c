// A load with --resume.
import server/scenarios { CommandResult, read_file_bytes, run_command, write_file }
import /src/main {
  a_item, a_washed, b_washed, created_text, damaged_at, in_record_a, lines_of, wash, washes_in,
  with_load, with_tool, write_tag,
}
import /src/samples { bytes_of, created_hex, example_item, intact, new_tag, tag_of }

test "a resumed load washes a tag that was created that day, once" with scenarios {
  with_load(() => {
    expect wash("a.tag").exit_code == 0
    expect run_command("create new.tag --item E004015012345678 --washes 65534 --date 2027-01-06")
      == CommandResult { stdout: created_text.replace("washes: 0", "washes: 65534") }

    expect wash("new.tag ./new.tag a.tag --resume") == CommandResult {
      stdout: lines_of([
        "new.tag: washed, item E004015012345678, washes 65535",
        "./new.tag: repeat of new.tag",
        "a.tag: already washed, item 4C494E454E30303F, washes 47",
        "total: 1 washed, 1 already washed, 1 repeated, 0 failed, 0 interrupted",
      ]),
    }

    expect wash("new.tag --resume").stdout
      .starts_with("new.tag: already washed, item E004015012345678, washes 65535\n")
  })
}

test "an already washed tag is warned of its damage, is left alone and makes a repeat"
    with scenarios {
  with_load(() => {
    write_file("tag", damaged_at([in_record_a]))
    write_file("copy", bytes_of(created_hex))
    expect run_command("wash tag copy --date 2027-01-08 --resume") == CommandResult {
      stdout: lines_of([
        "tag: already washed, item E004015012345678, washes 1",
        "copy: repeat of tag",
        "total: 0 washed, 1 already washed, 1 repeated, 0 failed, 0 interrupted",
      ]),
      stderr: "linentag: warning: tag: record A is damaged, so the count may be short\n",
    }

    expect read_file_bytes("tag") == damaged_at([in_record_a])
    expect read_file_bytes("copy") == bytes_of(created_hex)
  })
}

test "a resumed load doesn't count twice after a load with another date" with scenarios {
  other_date = each("2027-01-04", "2027-01-06")
  with_load(() => {
    write_file("a.tag", new_tag(0xa, washes: 147, date: "2027-01-01"))
    expect run_command("wash a.tag --date 2027-01-05").exit_code == 0
    expect run_command("wash a.tag --date {other_date}").exit_code == 0
    washed = read_file_bytes("a.tag")
    expect run_command("wash a.tag b.tag --date 2027-01-05 --resume --limit 150") == CommandResult {
      stdout: lines_of([
        "a.tag: already washed, item 000000000000000A, washes 149",
        b_washed,
        "total: 1 washed, 1 already washed, 0 repeated, 0 failed, 0 interrupted, 0 to retire",
      ]),
    }

    expect read_file_bytes("a.tag") == washed
  })
}

test "a tag whose spare record has the load's date is shown with its trusted count" with scenarios {
  with_tool(() => {
    write_tag(
      "a.tag",
      0x4c49_4e45_4e30_3002,
      intact(sequence: 39, washes: 47, date: "2026-12-15"),
      intact(sequence: 40, washes: 48, date: "2026-12-16"),
    )

    write_tag(
      "b.tag",
      0x4c49_4e45_4e30_301e,
      intact(sequence: 18, washes: 61, date: "2026-12-14"),
      intact(sequence: 17, washes: 60, date: "2026-12-15"),
    )

    write_tag(
      "c.tag",
      0x4c49_4e45_4e30_3023,
      intact(sequence: 83, washes: 31, date: "2026-12-10"),
      intact(sequence: 84, washes: 32, date: "2026-12-13"),
    )

    expect run_command("wash a.tag b.tag c.tag a.tag --date 2026-12-15 --limit 61 --resume")
      == CommandResult {
        stdout: lines_of([
          "a.tag: already washed, item 4C494E454E303002, washes 48",
          "b.tag: already washed, item 4C494E454E30301E, washes 61, retire",
          "c.tag: washed, item 4C494E454E303023, washes 33",
          "a.tag: repeat of a.tag",
          "total: 1 washed, 2 already washed, 1 repeated, 0 failed, 0 interrupted, 1 to retire",
        ]),
      }

    expect run_command("decode a.tag") == CommandResult {
      stdout: "item: 4C494E454E303002\nwashes: 48\ndate: 2026-12-16\n"
        + "record A: spare, sequence 39\nrecord B: trusted, sequence 40\n",
    }

    // Without --resume, both are washed again.
    expect run_command("wash a.tag b.tag --date 2026-12-15") == CommandResult {
      stdout: lines_of([
        "a.tag: washed, item 4C494E454E303002, washes 49",
        "b.tag: washed, item 4C494E454E30301E, washes 62",
        "total: 2 washed, 0 already washed, 0 repeated, 0 failed, 0 interrupted",
      ]),
      stderr: "linentag: warning: a.tag: 2026-12-15 is before the tag's last date, 2026-12-16\n",
    }
  })
}

test "a spare record with sequence 0 is a creation if it's A, and a wash if it's B" with scenarios {
  with_tool(() => {
    write_tag(
      "created.tag",
      a_item,
      intact(sequence: 0, washes: 22, date: "2026-12-15"),
      intact(sequence: 1, washes: 23, date: "2026-12-18"),
    )

    write_tag(
      "wrapped.tag",
      0x4c49_4e45_4e30_304f,
      intact(sequence: 1, washes: 23, date: "2026-12-18"),
      intact(sequence: 0, washes: 22, date: "2026-12-15"),
    )

    write_tag(
      "twice.tag",
      0x4c49_4e45_4e30_3053,
      intact(sequence: 15, washes: 119, date: "2026-12-16"),
      intact(sequence: 16, washes: 120, date: "2026-12-18"),
    )

    expect run_command("wash created.tag wrapped.tag twice.tag --date 2026-12-15 --resume")
      == CommandResult {
        stdout: lines_of([
          "created.tag: washed, item 4C494E454E30303F, washes 24",
          "wrapped.tag: already washed, item 4C494E454E30304F, washes 23",
          "twice.tag: washed, item 4C494E454E303053, washes 121",
          "total: 2 washed, 1 already washed, 0 repeated, 0 failed, 0 interrupted",
        ]),
        stderr: lines_of([
          "linentag: warning: created.tag: 2026-12-15 is before the tag's last date, 2026-12-18",
          "linentag: warning: twice.tag: 2026-12-15 is before the tag's last date, 2026-12-18",
        ]),
      }
  })
}

test "a load's wash isn't recognized once its record is written over, even in part" with scenarios {
  good_syncs = each(1..=10)
  with_load(() => {
    expect wash("a.tag").exit_code == 0
    expect run_command("update a.tag --date 2027-01-07").exit_code == 0

    machine = scenarios.main_host()
    machine.set_disk_fault(:error_after(good_syncs))
    expect run_command("update a.tag --date 2027-01-08").exit_code == 3
    machine.set_disk_fault(:ok)

    expect wash("a.tag --resume").stdout.starts_with("a.tag: washed")
    expect washes_in("a.tag") == if good_syncs < 10 { 49 } else { 50 }
  })
}

test "two resumed loads at once wash each tag once between them" with scenarios {
  with_load(() => {
    printed = simulate(only: [], () => {
      loads = ["a.tag b.tag", "b.tag a.tag"].map(
        files => scenarios.start_command("wash {files} --resume")
      )
      for process in loads { expect process.wait_for_exit(1h) == 0 }
      loads.map(process => process.stdout()).join("")
    })

    expect printed.count(a_washed) == 1 and printed.count(b_washed) == 1
    expect ["a.tag", "b.tag"].map(washes_in) == [47, 99]
  })
}

test "a load that's cut off anywhere and resumed gives each tag one wash" with scenarios {
  // One tag was created on the load's date, and the other's sequence is about to wrap.
  wrapping = tag_of(
    example_item,
    intact(sequence: 253, washes: 39, date: "2024-08-22"),
    intact(sequence: 254, washes: 40, date: "2024-08-23"),
  )

  with_tool(() => {
    write_file("new", new_tag(1, washes: 40, date: "2027-01-06"))
    write_file("old", wrapping)
    reported = simulate(() => wash("new old new").stdout + wash("new old new --resume").stdout)
    scenarios.main_host().power_loss()
    scenarios.main_host().start()
    for name in ["new", "old"] {
      if reported.contains("{name}: washed") { expect washes_in(name) == 41 }
    }

    expect wash("new old new --resume").exit_code == 0
    expect ["new", "old"].map(washes_in) == [41, 41]
  })
}
