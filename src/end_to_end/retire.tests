// A load with --limit, which marks worn-out items to retire.
import server/scenarios { CommandResult, read_file_bytes, run_command, write_file }
import /src/main {
  a_washed, b_washed, copy_tag, count_is_full, date_out_of_range, lines_of, no_such_file, refusal,
  wash, washes_in, with_load, with_tool, write_tag,
}
import /src/samples { day_of, intact, new_tag, tag_of }
import /src/tag
import /src/update

test "--limit marks the items to retire, and their washes are still recorded" with scenarios {
  with_load(() => {
    expect wash("b.tag a.tag --limit 48") == CommandResult {
      stdout: lines_of([
        b_washed + ", retire",
        a_washed,
        "total: 2 washed, 0 already washed, 0 repeated, 0 failed, 0 interrupted, 1 to retire",
      ]),
    }

    expect wash("b.tag a.tag c.tag b.tag --limit 65 --resume") == CommandResult {
      stdout: lines_of([
        "b.tag: already washed, item 4C494E454E30304F, washes 99, retire",
        "a.tag: already washed, item 4C494E454E30303F, washes 47",
        "c.tag: washed, item 4C494E454E303053, washes 65, retire",
        "b.tag: repeat of b.tag",
        "total: 1 washed, 2 already washed, 1 repeated, 0 failed, 0 interrupted, 2 to retire",
      ]),
    }

    write_file("new.tag", new_tag(1, washes: 65_535, date: "2027-01-06"))
    full = "linentag: new.tag: {count_is_full}"
    expect wash("new.tag a.tag new.tag --limit 48") == CommandResult {
      exit_code: 1,
      stdout: lines_of([
        "new.tag: failed",
        "a.tag: washed, item 4C494E454E30303F, washes 48, retire",
        "new.tag: failed",
        "total: 1 washed, 0 already washed, 0 repeated, 2 failed, 0 interrupted, 1 to retire",
      ]),
      stderr: lines_of([full, full]),
    }
  })
}

test "--limit takes 1 to 65,535" with scenarios {
  with_load(() => {
    write_file("copy.tag", copy_tag)
    for limit in ["0", "-1", "65536", "ten", "1.5"] {
      outcome = wash("copy.tag --limit {limit}")
      expect outcome.exit_code == 2 and outcome.stdout == "" and outcome.stderr.contains("--limit")
    }

    expect run_command("decode copy.tag") == CommandResult {
      stdout: "item: 4C494E454E30303F\nwashes: 64\ndate: 2026-12-21\n"
        + "record A: spare, sequence 30\nrecord B: trusted, sequence 31\n",
    }

    expect wash("copy.tag --limit 1").stdout.ends_with(", 1 to retire\n")
    expect wash("copy.tag --limit 65535").stdout.ends_with(", 0 to retire\n")
  })
}

test "a worn-out repeat is marked to retire, once, and isn't written to" with scenarios {
  item: u64 = 0x4c49_4e45_4e30_306e
  worn = tag_of(
    item,
    intact(sequence: 123, washes: 103, date: "2026-12-12"),
    intact(sequence: 124, washes: 104, date: "2026-12-14"),
  )
  with_tool(() => {
    write_tag(
      "old.tag",
      item,
      intact(sequence: 75, washes: 41, date: "2026-12-06"),
      intact(sequence: 76, washes: 42, date: "2026-12-08"),
    )
    write_file("worn.tag", worn)
    expect run_command("wash old.tag worn.tag worn.tag --date 2026-12-15 --limit 104 --quiet")
      == CommandResult {
        stdout: lines_of([
          "worn.tag: repeat of old.tag, washes 104, retire",
          "total: 1 washed, 0 already washed, 2 repeated, 0 failed, 0 interrupted, 1 to retire",
        ]),
      }

    resumed = "--date 2026-12-15 --resume"
    expect run_command("wash old.tag old.tag worn.tag worn.tag --limit 104 {resumed}")
      == CommandResult {
        stdout: lines_of([
          "old.tag: already washed, item 4C494E454E30306E, washes 43",
          "old.tag: repeat of old.tag",
          "worn.tag: repeat of old.tag, washes 104, retire",
          "worn.tag: repeat of old.tag",
          "total: 0 washed, 1 already washed, 3 repeated, 0 failed, 0 interrupted, 1 to retire",
        ]),
      }

    expect run_command("wash old.tag worn.tag --limit 105 {resumed}") == CommandResult {
      stdout: lines_of([
        "old.tag: already washed, item 4C494E454E30306E, washes 43",
        "worn.tag: repeat of old.tag",
        "total: 0 washed, 1 already washed, 1 repeated, 0 failed, 0 interrupted, 0 to retire",
      ]),
    }

    expect read_file_bytes("worn.tag") == worn
  })
}

test "a worn-out repeat of an interrupted file is marked to retire" with scenarios {
  with_load(() => {
    scenarios.main_host().set_disk_fault(:error_after(5))
    expect wash("a.tag a.tag a.tag --limit 46 --quiet").stdout == lines_of([
      "a.tag: interrupted",
      "a.tag: repeat of a.tag, washes 46, retire",
      "total: 0 washed, 0 already washed, 2 repeated, 0 failed, 1 interrupted, 1 to retire",
    ])
  })
}

test "a full tag fails unmarked, and is marked once it's a repeat" with scenarios {
  with_tool(() => {
    write_tag(
      "a.tag",
      0x4c49_4e45_4e30_3002,
      intact(sequence: 14, washes: 45, date: "2026-12-09"),
      intact(sequence: 15, washes: 46, date: "2026-12-16"),
    )

    expect run_command("create full.tag --item 4c494e454e303002 --washes 65535 --date 2179-06-06")
      == CommandResult {
        stdout: "item: 4C494E454E303002\nwashes: 65535\ndate: 2179-06-06\n"
          + "record A: trusted, sequence 0\nrecord B: blank or unfinished\n",
      }

    expect run_command("update full.tag --date 2027-01-06") == refusal(1, count_is_full)
    expect wash("full.tag a.tag full.tag --limit 150") == CommandResult {
      ..refusal(1, "full.tag: {count_is_full}"),
      stdout: lines_of([
        "full.tag: failed",
        "a.tag: washed, item 4C494E454E303002, washes 47",
        "full.tag: repeat of a.tag, washes 65535, retire",
        "total: 1 washed, 0 already washed, 1 repeated, 1 failed, 0 interrupted, 1 to retire",
      ]),
    }
  })
}

test "the last --limit counts, and a name with a line break keeps to one line" with scenarios {
  with_tool(() => {
    write_tag(
      "a.tag",
      0x4c49_4e45_4e30_3002,
      intact(sequence: 16, washes: 47, date: "2027-01-06"),
      intact(sequence: 15, washes: 46, date: "2026-12-16"),
    )

    expect run_command("wash a.tag --date 2179-06-07") == refusal(2, date_out_of_range)
    expect run_command("wash 'two\nlines.tag' a.tag --date 2027-01-07 --limit 150 --limit 48")
      == CommandResult {
        ..refusal(1, "two\\x0alines.tag: {no_such_file}"),
        stdout: lines_of([
          "two\\x0alines.tag: failed",
          "a.tag: washed, item 4C494E454E303002, washes 48, retire",
          "total: 1 washed, 0 already washed, 0 repeated, 1 failed, 0 interrupted, 1 to retire",
        ]),
      }
  })
}

type OneOfThree = u8 where it < 3
type NearLimit = u16 where 148 <= it <= 151
type DrawnTag { item: OneOfThree, washes: NearLimit, is_washed_today: Bool }

test "an item is marked to retire once if any of its files is worn out, and otherwise never" (
  tags: [DrawnTag; 4],
  is_resumed: Bool,
  is_quiet: Bool,
) with scenarios {
  with_tool(() => {
    for number, drawn in tags {
      image = tag.create(drawn.item, drawn.washes - 1, day_of("2026-12-30"))
      day = day_of(if drawn.is_washed_today { "2027-01-06" } else { "2026-12-30" })
      write_file("{number}", update.apply(image, update.plan(image, day)))
    }

    options = (if is_resumed { " --resume" } else { "" }) + if is_quiet { " --quiet" } else { "" }
    outcome = wash("0 1 2 1 3 0 --limit 150{options}")
    expect outcome.exit_code == 0

    // Which items are worn out is judged from the files, and not from the load's lines.
    marks = outcome.stdout.lines().filter(line => line.ends_with(", retire"))
    for item in 0..3 {
      files = [0, 1, 2, 3].filter(number => tags[number].item == item)
      is_worn_out = files.any(number => washes_in("{number}") >= 150)
      expect marks.count(line => files.any(number => line.starts_with("{number}: ")))
        == Int(is_worn_out)
    }

    expect outcome.stdout.ends_with(", {marks.size} to retire\n")
  })
}
