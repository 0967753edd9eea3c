// An update that meets a kill, a power cut or a failing disk.
import server/scenarios { read_file_bytes, run_command }
import /src/main { file_changed, refusal, state_in, with_tool }
import /src/samples { day_of }
import /src/tag

test "kills, power cuts and disk failures never lose a wash or invent one" with scenarios {
  with_tool(() => {
    // The tag starts with one wash. Each update that exits with 0 has to count, and any other may.
    var finished = 0
    simulate(() => {
      for _ in 0..3 {
        if run_command("update tag --date 2027-01-09").exit_code == 0 { finished += 1 }
      }
    })

    scenarios.main_host().power_loss()
    scenarios.main_host().start()
    image = tag.parse(read_file_bytes("tag") else panic("the file is gone"))
    current = tag.trusted(image) else panic("neither record is intact")
    expect 1 + finished <= current.record.washes <= 4
    date = if current.record.washes == 1 { "2027-01-08" } else { "2027-01-09" }
    expect current.record.day == day_of(date)
  })
}

test "a disk that fails at any byte leaves the old state or the new one" with scenarios {
  // One sync comes before the plan's ten writes, and one after each.
  good_syncs = each(0..=10)
  with_tool(() => {
    machine = scenarios.main_host()
    machine.set_disk_fault(:error_after(good_syncs))
    outcome = run_command("update tag --date 2027-01-09")
    expect outcome.exit_code == if good_syncs == 0 { 2 } else { 3 }
    expect outcome.stdout == ""
    expect outcome.stderr.contains("whether the wash was recorded") == (good_syncs > 0)

    machine.set_disk_fault(:ok)
    state = if good_syncs < 10 {
      "washes: 1\ndate: 2027-01-08"
    } else {
      "washes: 2\ndate: 2027-01-09"
    }

    expect run_command("decode tag").stdout.contains(state)
  })
}

test "a failed sync and then a second fault never cost the tag its count" with scenarios {
  // After the last sync fails, the new record is trusted although it isn't on the disk, and the
  // next update writes over the only one that is.
  good_syncs = each(1, 5, 10)
  with_tool(() => {
    machine = scenarios.main_host()
    machine.set_disk_fault(:error_after(good_syncs))
    expect run_command("update tag --date 2027-01-09").exit_code == 3
    machine.set_disk_fault(:ok)

    retry = simulate(() => run_command("update tag --date 2027-01-10"))
    machine.power_loss()
    machine.start()

    state = state_in(run_command("decode tag").stdout)
    var possible: List<Text> = ["washes: 1, date: 2027-01-08", "washes: 2, date: 2027-01-10"]
    if good_syncs == 10 {
      // All of the interrupted wash was written, so it may have counted too.
      possible += ["washes: 2, date: 2027-01-09", "washes: 3, date: 2027-01-10"]
    }

    expect possible.has(state)
    if retry.exit_code == 0 {
      expect state == state_in(retry.stdout) and state.ends_with("2027-01-10")
    }
  })
}

test "an update stops if the record that it trusted turns out not to have been saved"
    with scenarios {
  with_tool(() => {
    machine = scenarios.main_host()
    machine.set_disk_fault(:error_after(10))
    expect run_command("update tag --date 2027-01-09").exit_code == 3
    machine.set_disk_fault(:ok)

    // The system drops the unsaved record after both of the reads that come before the first write.
    retry = simulate(
      replay: "cache_dropped(lost_bytes, 4)",
      () => run_command("update tag --date 2027-01-10"),
    )
    expect retry == refusal(2, "\"tag\": {file_changed}")
    expect state_in(run_command("decode tag").stdout) == "washes: 1, date: 2027-01-08"
  })
}
