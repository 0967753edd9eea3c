// A load with --quiet.
import server/scenarios { CommandResult, read_file_bytes, run_command, write_file }
import /src/main {
  a_item, a_tag, b_washed, c_tag, create_new, date_out_of_range, dead_tag, lines_of,
  load_output_lost, no_record, no_such_file, wash, washes_in, with_load, with_tool, wrong_size,
}
import /src/samples { damaged, intact, new_tag, tag_of, unfinished }

test "a quiet load lists the items to retire, whether washed or already washed" with scenarios {
  with_load(() => {
    expect wash("c.tag a.tag b.tag c.tag --limit 65 --quiet") == CommandResult {
      stdout: lines_of([
        "c.tag: washed, item 4C494E454E303053, washes 65, retire",
        b_washed + ", retire",
        "total: 3 washed, 0 already washed, 1 repeated, 0 failed, 0 interrupted, 2 to retire",
      ]),
    }

    expect wash("a.tag ./a.tag b.tag --resume --quiet") == CommandResult {
      stdout: "total: 0 washed, 2 already washed, 1 repeated, 0 failed, 0 interrupted\n",
    }

    expect wash("missing.tag c.tag b.tag b.tag --limit 66 --resume --quiet") == CommandResult {
      exit_code: 1,
      stdout: lines_of([
        "missing.tag: failed",
        "b.tag: already washed, item 4C494E454E30304F, washes 99, retire",
        "total: 0 washed, 2 already washed, 1 repeated, 1 failed, 0 interrupted, 1 to retire",
      ]),
      stderr: "linentag: missing.tag: {no_such_file}\n",
    }
  })
}

test "a quiet load lists each file that failed, and gives its reason" with scenarios {
  with_load(() => {
    write_file("dead.tag", dead_tag)
    write_file("short.tag", c_tag[..31])
    expect wash("dead.tag a.tag short.tag b.tag dead.tag --limit 99 --quiet") == CommandResult {
      exit_code: 1,
      stdout: lines_of([
        "dead.tag: failed",
        "short.tag: failed",
        b_washed + ", retire",
        "dead.tag: failed",
        "total: 2 washed, 0 already washed, 0 repeated, 3 failed, 0 interrupted, 1 to retire",
      ]),
      stderr: lines_of([
        "linentag: dead.tag: {no_record}",
        "linentag: short.tag: {wrong_size}",
        "linentag: dead.tag: {no_record}",
      ]),
    }
  })
}

test "a quiet load reports a disk that fails at any byte just as a plain one does" with scenarios {
  good_syncs = each(0..=10)
  with_load(() => {
    machine = scenarios.main_host()
    machine.set_disk_fault(:error_after(good_syncs))
    plain = wash("a.tag b.tag")
    written = read_file_bytes("a.tag")
    expect plain.exit_code == if good_syncs == 0 { 1 } else { 3 }

    machine.set_disk_fault(:ok)
    write_file("a.tag", a_tag)
    machine.set_disk_fault(:error_after(good_syncs))
    expect wash("a.tag b.tag --quiet") == plain
    expect read_file_bytes("a.tag") == written
  })
}

test "a late load that goes well prints just its total if it's quiet" with scenarios {
  with_load(() => {
    expect wash("c.tag a.tag b.tag").exit_code == 0
    expect run_command("wash a.tag c.tag --date 2027-01-04 --quiet") == CommandResult {
      stdout: "total: 2 washed, 0 already washed, 0 repeated, 0 failed, 0 interrupted\n",
    }

    expect run_command("decode a.tag") == CommandResult {
      stdout: "item: 4C494E454E30303F\nwashes: 48\ndate: 2027-01-04\n"
        + "record A: spare, sequence 16\nrecord B: trusted, sequence 17\n",
    }

    // Without --quiet, the date is still remarked on.
    expect wash("a.tag").exit_code == 0
    expect run_command("wash a.tag ./a.tag --date 2027-01-04") == CommandResult {
      stdout: lines_of([
        "a.tag: washed, item 4C494E454E30303F, washes 50",
        "./a.tag: repeat of a.tag",
        "total: 1 washed, 0 already washed, 1 repeated, 0 failed, 0 interrupted",
      ]),
      stderr: "linentag: warning: a.tag: 2027-01-04 is before the tag's last date, 2027-01-06\n",
    }
  })
}

test "a quiet load still warns before it writes over a bad record, but not of the date"
    with scenarios {
  older = intact(sequence: 14, washes: 45, date: "2026-12-09")
  newer = damaged(sequence: 15, washes: 46, date: "2026-12-16")
  (bad, state) = each((newer, "damaged"), (unfinished(newer), "blank or unfinished"))
  with_load(() => {
    write_file("a.tag", tag_of(a_item, older, bad))
    write_file("new.tag", new_tag(1, washes: 0, date: "2027-01-06"))
    expect run_command("wash a.tag new.tag b.tag --date 2026-01-06 --quiet") == CommandResult {
      stdout: "total: 3 washed, 0 already washed, 0 repeated, 0 failed, 0 interrupted\n",
      stderr: "linentag: warning: a.tag: record B is {state}, so the count may be short\n",
    }
  })
}

test "a quiet resumed load warns that an already washed tag's newer record is bad" with scenarios {
  older = intact(sequence: 39, washes: 101, date: "2026-12-15")
  newer = damaged(sequence: 40, washes: 102, date: "2026-12-16")
  (bad, state) = each((newer, "damaged"), (unfinished(newer), "blank or unfinished"))
  bytes = tag_of(0x4c49_4e45_4e30_3072, bad, older)
  with_tool(() => {
    write_file("a.tag", bytes)

    // The second time, the file is a repeat.
    for (files, repeats) in [("a.tag", 0), ("a.tag a.tag", 1)] {
      expect run_command("wash {files} --date 2026-12-15 --limit 102 --resume --quiet")
        == CommandResult {
          stdout: "total: 0 washed, 1 already washed, {repeats} repeated, 0 failed, 0 interrupted, "
            + "0 to retire\n",
          stderr: "linentag: warning: a.tag: record A is {state}, so the count may be short\n",
        }
    }

    expect read_file_bytes("a.tag") == bytes
  })
}

test "a quiet load says so if its total is lost" with scenarios {
  with_load(() => {
    process = scenarios.start_command("wash a.tag --date 2027-01-06 --quiet")
    process.close_output()
    expect process.wait_for_exit(1m) == 4
    expect process.stderr().starts_with("linentag: {load_output_lost}")
    expect washes_in("a.tag") == 47
  })
}

test "only wash takes --quiet, and it still reports a bad argument" with scenarios {
  (command, complaint) = each(
    ("update a.tag --date 2027-01-06", "--quiet"),
    ("decode a.tag", "--quiet"),
    (create_new, "--quiet"),
    ("wash a.tag --limit 0", "--limit"),
    ("wash a.tag --date 1999-12-31", date_out_of_range),
  )

  with_load(() => {
    outcome = run_command("{command} --quiet")
    expect outcome.exit_code == 2 and outcome.stdout == "" and outcome.stderr.contains(complaint)
    expect read_file_bytes("a.tag") == a_tag and read_file_bytes("new") is none
  })
}
