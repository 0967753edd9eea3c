// Washes a load of tags, one file at a time.
import cli
import io
import system
import ./tag { Problem }
import ./tag_file
import ./tally { Limit, Outcome, Tally }

// Prints a line for each file and then the total, and returns the exit code.
pub fn wash(files: [cli.File], day: u16, is_resumed: Bool, limit: Limit?) -> u8 {
  var counts = Tally { limit }
  var first_names = Map<u64, Text>()
  var lost: io.Error? = none
  for file in files {
    name = on_one_line(file.text())
    outcome = wash_file(file.path(), name, day, is_resumed, first_names)
    if outcome is :washed(item, _) | :already_washed(item, _) | :interrupted(item) {
      first_names[item] = name
    }

    counts.add(outcome)
    print_line(tally.line(name, outcome, limit)) catch e { lost = e }
  }

  print_line(counts.total()) catch e { lost = e }
  if lost is some(cause) {
    io.print_error("linentag: finished the load, but couldn't print all of it: {cause}")
  }

  counts.exit_code(lost is not none)
}

// `first_names` has the items that have had their turn, each with its file's name. The file's lock
// is given back before this returns, so two loads can't wait for each other.
fn wash_file(
  path: Path,
  name: Str,
  day: u16,
  is_resumed: Bool,
  first_names: Map<u64, Text>,
) -> Outcome {
  locked = tag_file.lock(path) catch failure {
    return match failure {
      Problem(problem) => give_up(name, problem.message)
      io.Error(e) => give_up(name, "{e.reason}")
    }
  }

  // This is all decided under the lock, so two resumed loads can't both wash the tag.
  found = tag.trusted(locked.image) else return give_up(name, Problem.no_intact_record.message)
  item = tag.item(locked.image)
  if first_names.get(item) is some(earlier_name) { return :repeat(earlier_name) }
  if is_resumed and tag.is_washed_on(locked.image, day) {
    return :already_washed(item, found.record.washes)
  }

  image = tag_file.add_wash(locked, day, name) catch failure {
    return match failure {
      Problem(problem) => give_up(name, problem.message)
      io.Error(e) => give_up(name, "{e.reason}")
      tag_file.Interrupted(e) => {
        print_reason(name, "{e.cause.reason}; decode the tag to see whether the wash was recorded")
        :interrupted(item)
      }
    }
  }

  current = tag.trusted(image) else panic("a tag that's just been washed has a trusted record")
  :washed(item, current.record.washes)
}

fn give_up(name: Str, reason: Str) -> Outcome {
  print_reason(name, reason)
  :failed
}

// `io.report` would cut a long name short.
fn print_reason(name: Str, reason: Str) { io.print_error("linentag: {name}: {reason}") }

// A name is printed with the bytes that were typed, even if they aren't UTF-8.
fn print_line(line: Str) { io.write_stdout(system.raw_name_bytes("{line}\n")) }

fn on_one_line(name: Str) -> Text { name.replace("\n", "\\x0a").replace("\r", "\\x0d") }
