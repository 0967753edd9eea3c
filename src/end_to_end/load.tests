// Washing a load: its lines, failures, repeats and exit codes.
import sim
import server/scenarios { CommandResult, read_file_bytes, run_command, write_file }
import /src/main {
  a_item, a_tag, a_washed, b_tag, b_washed, copy_tag, count_is_full, damaged_tag, dead_tag,
  lines_of, load_output_lost, malformed_files, no_record, no_such_file, state_in, wash, washes_in,
  with_load,
}
import /src/samples { new_tag }

test "a load updates each file in order, and prints a total" with scenarios {
  with_load(() => {
    expect wash("b.tag a.tag") == CommandResult {
      stdout: lines_of([
        b_washed,
        a_washed,
        "total: 2 washed, 0 already washed, 0 repeated, 0 failed, 0 interrupted",
      ]),
    }

    write_file("tag", a_tag)
    expect run_command("update tag --date 2027-01-06").exit_code == 0
    expect read_file_bytes("a.tag") == read_file_bytes("tag")

    // A second load on the same day is a second wash.
    expect wash("a.tag b.tag").exit_code == 0
    expect ["a.tag", "b.tag", "c.tag"].map(washes_in) == [48, 100, 64]
  })
}

test "a load keeps the date that it began on" with scenarios {
  with_load(() => {
    (outcome, moved) = sim.pause_at_file_operation(
      20,
      1m,
      () => run_command("wash a.tag b.tag"),
      _ => scenarios.move_clock(24h),
    )

    expect outcome.exit_code == 0 and moved is not none
    expect state_in(run_command("decode a.tag").stdout) == "washes: 47, date: 2027-03-01"
    expect state_in(run_command("decode b.tag").stdout) == "washes: 99, date: 2027-03-01"
  })
}

test "a bad tag is named and left alone, and the load goes on" with scenarios {
  full = new_tag(1, washes: 65_535, date: "2179-06-06")
  (bytes, reason) = each(malformed_files() + [(dead_tag, no_record), (full, count_is_full)])
  with_load(() => {
    write_file("bad", bytes)
    expect wash("bad missing a.tag") == CommandResult {
      exit_code: 1,
      stdout: lines_of([
        "bad: failed",
        "missing: failed",
        a_washed,
        "total: 1 washed, 0 already washed, 0 repeated, 2 failed, 0 interrupted",
      ]),
      stderr: "linentag: bad: {reason}\nlinentag: missing: {no_such_file}\n",
    }

    expect read_file_bytes("bad") == bytes and read_file_bytes("missing") is none
  })
}

test "a load's warnings name their file" with scenarios {
  with_load(() => {
    write_file("a.tag", damaged_tag)
    outcome = run_command("wash a.tag b.tag --date 2026-12-20")
    expect outcome.exit_code == 0
    expect outcome.stderr == lines_of([
      "linentag: warning: a.tag: record B is damaged, so the count may be short",
      "linentag: warning: b.tag: 2026-12-20 is before the tag's last date, 2026-12-25",
    ])
  })
}

test "a file is interrupted where an update would exit with 3, and otherwise fails" with scenarios {
  good_syncs = each(0..=10)
  with_load(() => {
    scenarios.main_host().set_disk_fault(:error_after(good_syncs))
    outcome = wash("a.tag b.tag")
    (exit_code, first, counts) = if good_syncs == 0 {
      (1, "a.tag: failed", "2 failed, 0 interrupted")
    } else {
      (3, "a.tag: interrupted", "1 failed, 1 interrupted")
    }

    expect outcome.exit_code == exit_code
    expect outcome.stdout == lines_of([
      first,
      "b.tag: failed",
      "total: 0 washed, 0 already washed, 0 repeated, {counts}",
    ])
    [a_reason, b_reason] = outcome.stderr.lines() else panic("expected a reason for each file")
    expect a_reason.starts_with("linentag: a.tag: ") and b_reason.starts_with("linentag: b.tag: ")
    expect read_file_bytes("b.tag") == b_tag
  })
}

test "a load goes on if its output is lost" with scenarios {
  (first, exit_code) = each(("c.tag", 4), ("missing", 1))
  with_load(() => {
    process = scenarios.start_command("wash {first} a.tag b.tag --date 2027-01-06")
    process.close_output()
    expect process.wait_for_exit(1m) == exit_code
    expect process.stderr().count("linentag: {load_output_lost}") == 1
    expect ["a.tag", "b.tag"].map(washes_in) == [47, 99]
  })
}

test "a load with a bad argument prints no line and changes no tag" with scenarios {
  arguments = each("", "--date 2027-01-06", "a.tag --date 1999-12-31", "a.tag --date 2027-02-29")
  with_load(() => {
    outcome = run_command("wash {arguments}")
    expect outcome.exit_code == 2 and outcome.stdout == "" and outcome.stderr != ""
    expect read_file_bytes("a.tag") == a_tag
  })
}

test "two loads at once both count, even in opposite orders" with scenarios {
  with_load(() => {
    simulate(only: [], () => {
      loads = ["a.tag b.tag", "b.tag a.tag"].map(files => scenarios.start_command("wash {files}"))
      for process in loads { expect process.wait_for_exit(1h) == 0 }
    })

    expect ["a.tag", "b.tag"].map(washes_in) == [48, 100]
  })
}

test "only the first of an item's files that doesn't fail is washed" with scenarios {
  with_load(() => {
    write_file("dead.tag", dead_tag)
    write_file("damaged.tag", damaged_tag)
    write_file("copy.tag", copy_tag)
    expect wash("dead.tag missing.tag damaged.tag copy.tag dead.tag b.tag") == CommandResult {
      exit_code: 1,
      stdout: lines_of([
        "dead.tag: failed",
        "missing.tag: failed",
        "damaged.tag: washed, item 4C494E454E30303F, washes 46",
        "copy.tag: repeat of damaged.tag",
        "dead.tag: failed",
        b_washed,
        "total: 2 washed, 0 already washed, 1 repeated, 3 failed, 0 interrupted",
      ]),
      stderr: lines_of([
        "linentag: dead.tag: {no_record}",
        "linentag: missing.tag: {no_such_file}",
        "linentag: warning: damaged.tag: record B is damaged, so the count may be short",
        "linentag: dead.tag: {no_record}",
      ]),
    }

    expect read_file_bytes("copy.tag") == copy_tag
  })
}

test "a repeat names the first file, and gets no warning even if it's damaged or full"
    with scenarios {
  with_load(() => {
    write_file("damaged", damaged_tag)
    write_file("full", new_tag(a_item, washes: 65_535, date: "2179-06-06"))
    expect wash("a.tag damaged ./a.tag full a.tag") == CommandResult {
      stdout: lines_of([
        a_washed,
        "damaged: repeat of a.tag",
        "./a.tag: repeat of a.tag",
        "full: repeat of a.tag",
        "a.tag: repeat of a.tag",
        "total: 1 washed, 0 already washed, 4 repeated, 0 failed, 0 interrupted",
      ]),
    }

    expect washes_in("a.tag") == 47 and read_file_bytes("damaged") == damaged_tag
  })
}

test "an interrupted file makes a repeat, and one whose disk failed sooner doesn't" with scenarios {
  (good_syncs, first, second) = each(
    (0, "failed", "failed"),
    (1, "interrupted", "repeat of a.tag"),
    (10, "interrupted", "repeat of a.tag"),
  )

  with_load(() => {
    scenarios.main_host().set_disk_fault(:error_after(good_syncs))
    expect wash("a.tag a.tag").stdout.starts_with("a.tag: {first}\na.tag: {second}\n")
  })
}
