// The notice of a long wait for another program.
import io
import sim
import tasks
import server/scenarios { CommandResult, run_command }
import /src/main { name_is_taken, state_in, wait_notice, wash, washes_in, with_load, with_tool }

test "a create that waits long for another says so once, and goes on waiting" with scenarios {
  with_tool(() => {
    var notices = 0
    for operation in 1..=12 {
      command = "create {operation} --item E004015012345678"
      (first, waited) = sim.pause_at_file_operation(
        operation,
        25s,  // That's two whole waits. A save that's stalled for 30 seconds fails by itself.
        () => run_command(command),
        _ => run_command(command),
      )

      second = waited else continue
      notice = wait_notice("{operation}")
      if second.stderr.starts_with(notice) { notices += 1 }
      expect first.stderr + second.stderr.trim_prefix(notice)
        == "linentag: \"{operation}\": {name_is_taken}\n"
    }

    expect notices > 0
  })
}

test "an update says once that it's waiting, after 10 seconds, and goes on waiting" with scenarios {
  held_for = each(9.5s, 10.5s, 2m)
  with_tool(() => {
    (_, waited) = sim.pause_at_file_operation(
      20,
      held_for,
      () => run_command("update tag --date 2027-01-09"),
      _ => run_command("update ./tag --date 2027-01-09"),
    )

    outcome = waited else panic("the update ended too soon")
    expect outcome.exit_code == 0 and state_in(outcome.stdout) == "washes: 3, date: 2027-01-09"
    expect outcome.stderr == if held_for < 10s { "" } else { wait_notice("./tag") }
  })
}

test "a quiet load says that it has waited long for a lock" with scenarios {
  with_load(() => {
    (_, waited) = sim.pause_at_file_operation(
      20,
      1m,
      () => run_command("update a.tag --date 2027-01-06"),
      _ => wash("a.tag --quiet"),
    )

    outcome = waited else panic("the update ended too soon")
    expect outcome.exit_code == 0 and outcome.stderr == wait_notice("a.tag")
    expect washes_in("a.tag") == 48
  })
}

test "a load gives one notice for each file that it has to wait long for" with scenarios {
  with_load(() => {
    (outcome, _) = tasks.all(
      () => {
        _ = tasks.sleep(1s)
        wash("a.tag b.tag c.tag --quiet")
      },
      () => scenarios.main_host().run_function(() => {
        (a_lock, _c_lock) = (io.lock("a.tag"), io.lock("c.tag"))
        _ = tasks.sleep(35s)
        _ = take a_lock
        _ = tasks.sleep(35s)
      }),
    )

    expect outcome == CommandResult {
      stdout: "total: 3 washed, 0 already washed, 0 repeated, 0 failed, 0 interrupted\n",
      stderr: wait_notice("a.tag") + wait_notice("c.tag"),
    }
  })
}
