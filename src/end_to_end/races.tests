// An update while another command, or another program, uses the same file.
import io
import sim
import server/scenarios {
  CommandResult, check_concurrent, read_file_bytes, run_command, write_file,
}
import /src/main { file_changed, state_in, with_tool }
import /src/samples { bytes_of, day_of }
import /src/tag
import /src/update

const past_last_operation = 110

// Runs an update, and lets another program act just before one of its file operations. The second
// result is false if the update had ended by then.
fn update_disturbed_at(operation: Int, disturb: concurrent fn()) -> (CommandResult, Bool) {
  (outcome, disturbed) = sim.pause_at_file_operation(
    operation,
    1m,
    () => run_command("update tag --date 2027-01-09"),
    _ => disturb(),
  )

  if operation == past_last_operation { expect disturbed is none }
  (outcome, disturbed is not none)
}

test "commands at once act as if one ran after the other" with scenarios {
  set_time_limit(120s)
  commands = ["update tag --date 2027-01-09", "update tag --date 2027-01-10"]
  with_tool(() => check_concurrent(commands[0], commands[1]))
}

test "three updates at once are each shown their own count" with scenarios {
  with_tool(() => {
    states = simulate(only: [], () => {
      updaters = [9, 10, 11].map(
        day => scenarios.start_command("update tag --date 2027-01-{day.zero_pad(2)}")
      )
      for updater in updaters { expect updater.wait_for_exit(1h) == 0 }
      updaters.map(updater => state_in(updater.stdout())).sorted()
    })

    expect states.map(state => state.cut(',').0) == ["washes: 2", "washes: 3", "washes: 4"]
    expect state_in(run_command("decode tag").stdout) == states[2]
  })
}

test "an update never warns of a record that another is still writing" with scenarios {
  operation = each(1..=past_last_operation)
  with_tool(() => {
    (first, second) = sim.pause_at_file_operation(
      operation,
      500ms,  // After a long wait, the second would say that it's waiting for the lock.
      () => run_command("update tag --date 2027-01-09"),
      _ => run_command("update tag --date 2027-01-09"),
    )

    expect first.exit_code == 0 and first.stderr == ""
    if second is some(other) { expect other.exit_code == 0 and other.stderr == "" }
  })
}

test "a decode during an update shows the old state or the new one" with scenarios {
  with_tool(() => {
    // The spare record is shown as unfinished meanwhile, so only the count and date are compared.
    simulate(only: [], () => {
      updater = scenarios.start_command("update tag --date 2027-01-09")
      for _ in 0..3 {
        outcome = run_command("decode tag")
        expect outcome.exit_code == 0
        expect state_in(outcome.stdout) is "washes: 1, date: 2027-01-08"
          | "washes: 2, date: 2027-01-09"
      }

      expect updater.wait_for_exit(1h) == 0
    })
  })
}

test "an update stops if another tag's image is copied over its file" with scenarios {
  other = tag.create(0xbb, 7, day_of("2024-08-22"))
  other_washed = update.apply(other, update.plan(other, day_of("2027-01-09")))
  operation = each(1..=past_last_operation)
  with_tool(() => {
    (outcome, was_copied) = update_disturbed_at(operation, () => write_file("tag", other))
    if not was_copied { return }

    bytes = read_file_bytes("tag") else panic("the file is gone")
    if outcome.exit_code == 0 {
      // The copy came before the update's first read, or after its last.
      expect bytes == if outcome.stdout.contains("00BB") { other_washed[..] } else { other[..] }
    } else {
      // Nothing can hold back a byte that was just about to be written.
      expect outcome.exit_code is 2 | 3 and outcome.stdout == ""
      expect outcome.stderr.contains(file_changed)
      expect bytes.size == 32
      expect List.filled_by(32, at => Int(bytes[at] != other[at])).sum() <= 1
    }
  })
}

test "an update stops if its file is cut short" with scenarios {
  operation = each(1..=past_last_operation)
  with_tool(() => {
    (outcome, was_cut) = update_disturbed_at(operation, () => write_file("tag", ""))
    if not was_cut { return }

    if outcome.exit_code is 0 | 1 {
      // The cut came after the update's last read, or before its first.
      expect read_file_bytes("tag") == bytes_of("")
    } else {
      expect outcome.exit_code is 2 | 3 and outcome.stdout == ""
      expect outcome.stderr.contains(file_changed)
    }
  })
}

test "a finished update is in the named file, even if a copy takes that name" with scenarios {
  operation = each(1..=past_last_operation)
  with_tool(() => {
    // An editor or `cp --backup` moves the file aside, and makes a new one.
    (outcome, _) = update_disturbed_at(operation, () => scenarios.main_host().run_function(() => {
      io.rename("tag", "backup")
      io.copy_file("backup", "tag")
    }))

    state = state_in(run_command("decode tag").stdout)
    match outcome.exit_code {
      0 => expect state == "washes: 2, date: 2027-01-09"
      2 => expect state == "washes: 1, date: 2027-01-08"
      else => {
        expect outcome.exit_code == 3
        expect state is "washes: 1, date: 2027-01-08" | "washes: 2, date: 2027-01-09"
      }
    }

    if outcome.exit_code != 0 { expect outcome.stderr.contains(file_changed) }
  })
}
