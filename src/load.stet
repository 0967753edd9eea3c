// Washes a load of tags, one file at a time.
must only panic explicitly

import cli
import io
import system
import ./message
import ./tag { Image, Problem }
import ./tag_file
import ./tally { Limit, Outcome, Tally }
import ./update
import ./warning { Occasion }

pub data Options {
  day: u16,
  limit: Limit?,

  // A resumed load skips the tags that have been washed on its day.
  is_resumed: Bool,

  // A quiet load leaves out the lines of files that need no action, and the warnings of its date.
  is_quiet: Bool,
}

// Prints a line for each file and then the total, and returns the exit code.
pub fn wash(files: [cli.File], options: Options) -> u8 {
  // Every file gets its turn, in order, whatever became of the others.
  claim succeeds and wash_file.calls.size == files.size
  claim before wash_file(path, _, its_options, _) {
    files.get(wash_file.calls.size) is some(file) and path == file.path() and its_options == options
  }

  claim never uses files except [wash_file]

  // No wash is begun for an item that has had one, or may have.
  claim before tag_file.add_wash(locked, _, _) {
    (every tag_file.add_wash(earlier, _, _) returned _ {
      tag.item(earlier.image) != tag.item(locked.image)
    })
      and every tag_file.add_wash(earlier, _, _) failed failure {
        if failure is tag_file.Interrupted(_) { tag.item(earlier.image) != tag.item(locked.image) }
      }
  }

  // Nor for one that was found to be washed already.
  claim before tag_file.add_wash(locked, _, _) {
    every wash_file returned outcome {
      if outcome is :already_washed(item, _) { item != tag.item(locked.image) }
    }
  }

  // A resumed load never washes a tag that has an intact record of a wash on its day. Only record A
  // with sequence 0 could be anything but a wash.
  claim before tag_file.add_wash(locked, _, _) {
    every slot: tag.Slot {
      if options.is_resumed
          and tag.reading(locked.image, slot) is :intact(held)
          and held.day == options.day {
        slot == :a and held.sequence == 0
      }
    }
  }

  // A file that has to be acted on is never hidden, nor is any file of a load that isn't quiet.
  claim after wash_file(_, name) returned outcome {
    if not options.is_quiet or is_urgent(outcome, options.limit) { has_line(name, outcome) }
  }

  // Each line is of the file that has just had its turn.
  claim before tally.line(_, outcome, _) { last wash_file returned latest and latest == outcome }

  // A quiet load has a line for no other, unless that line marks its item to retire.
  claim before tally.line(_, outcome, is_marked) {
    not options.is_quiet or is_marked or outcome is :failed | :interrupted(_)
  }

  // An item is marked if any of its files is at or above the limit.
  claim every item: u64 {
    not (any wash_file returned outcome { worn_out_item(outcome, options.limit) == item })
      or has_mark(item, options.limit)
  }

  // It's only marked on the line of such a file, and only once.
  claim before tally.line(_, outcome, is_marked) {
    if is_marked {
      worn_out_item(outcome, options.limit) is some(item)
        and every tally.line(_, earlier, was_marked) returned _ {
          if was_marked { worn_out_item(earlier, options.limit) != item }
        }
    }
  }

  claim result
    == if wash_file returned :interrupted(_) {
      3
    } else if wash_file returned :failed {
      1
    } else if io.write_stdout failed _ {
      4
    } else {
      0
    }

  var counts = Tally { limit: options.limit }
  var first_names = Map<u64, Text>()
  var lost: io.Error? = none
  for done, file in files {
    invariant wash_file.calls.size == done
    invariant every tag_file.add_wash(earlier, _, _) returned _ {
      first_names.has(tag.item(earlier.image))
    }

    invariant every tag_file.add_wash(earlier, _, _) failed failure {
      if failure is tag_file.Interrupted(_) { first_names.has(tag.item(earlier.image)) }
    }

    invariant every wash_file returned past {
      if past is :already_washed(item, _) { first_names.has(item) }
    }

    invariant after wash_file(_, past_name) returned past {
      if not options.is_quiet or is_urgent(past, options.limit) { has_line(past_name, past) }
    }

    invariant counts.limit == options.limit
    invariant every item in counts.to_retire {
      first_names.has(item) and has_mark(item, options.limit)
    }

    invariant every tally.line(_, past, was_marked) returned _ {
      if was_marked and worn_out_item(past, options.limit) is some(item) {
        counts.to_retire.has(item)
      }
    }

    invariant every wash_file returned past {
      if worn_out_item(past, options.limit) is some(item) { counts.to_retire.has(item) }
    }

    invariant counts.interrupted >= 0 and counts.failed >= 0
    invariant (counts.interrupted > 0) == (wash_file returned :interrupted(_))
    invariant (counts.failed > 0) == (wash_file returned :failed)
    invariant (lost is not none) == (io.write_stdout failed _)

    name = message.on_one_line(file.text())
    outcome = wash_file(file.path(), name, options, first_names)
    if outcome is :washed(item, _) | :already_washed(item, _) | :interrupted(item) {
      first_names[item] = name
    }

    counts.add(outcome)
    is_marked = counts.mark(outcome)
    if not options.is_quiet or tally.needs_action(outcome, is_marked) {
      print_line(tally.line(name, outcome, is_marked)) catch e { lost = e }
    }
  }

  print_line(counts.total()) catch e { lost = e }
  if lost is some(cause) {
    message.print("finished the load, but couldn't print all of it: {cause}")
  }

  counts.exit_code(lost is not none)
}

// The file failed or was interrupted, or its item is to retire whatever the other files hold.
spec fn is_urgent(outcome: Outcome, limit: Limit?) -> Bool {
  match outcome {
    :failed | :interrupted(_) => true
    :washed(_, washes) | :already_washed(_, washes) => limit is some(most) and most <= washes
    :repeat(_, _, _) => false
  }
}

// This file's line has been sent to standard output, though it may have been lost there.
spec fn has_line(name: Str, outcome: Outcome) -> Bool {
  any tally.line(named, shown, _) returned line {
    named == name and shown == outcome and print_line(line) called
  }
}

// The file's item, if the file is washed, already washed or a repeat, and has reached the limit.
spec fn worn_out_item(outcome: Outcome, limit: Limit?) -> u64? {
  match outcome {
    :washed(item, washes) | :already_washed(item, washes) | :repeat(item, washes, _) => if limit
          is some(most)
        and most <= washes {
      item
    } else {
      none
    }
    :failed | :interrupted(_) => none
  }
}

// A line that marks this item to retire has been sent to standard output.
spec fn has_mark(item: u64, limit: Limit?) -> Bool {
  any tally.line(_, shown, is_marked) returned line {
    is_marked and worn_out_item(shown, limit) == item and print_line(line) called
  }
}

// `first_names` has the items that have had their turn, each with its file's name. The file's lock
// is given back before this returns, so two loads can't wait for each other.
fn wash_file(path: Path, name: Str, options: Options, first_names: Map<u64, Text>) -> Outcome {
  claim never panics
  claim never uses files except [tag_file.lock, tag_file.add_wash, tag_file.Locked.close]
  claim tag_file.lock(path) called and tag_file.lock.calls.size == 1

  // The named file is washed at most once, and never if it's a repeat or is already washed.
  claim before tag_file.add_wash(locked, its_day, occasion) {
    (any tag_file.lock returned found { found.image == locked.image })
      and locked.path == path
      and its_day == options.day
      and occasion == :load(name, options.is_quiet)
      and not first_names.has(tag.item(locked.image))
      and not (options.is_resumed and tag.is_washed_on(locked.image, options.day))
      and tag_file.add_wash never called
  }

  // The first rule that fits decides the outcome.
  claim if tag_file.lock failed _ { result == :failed }
  claim after tag_file.lock returned locked {
    follows_rules(result, locked.image, options, first_names)
  }

  // A count that may be short is never given for an item in silence.
  claim after tag_file.lock returned locked {
    if result is :washed(_, _) | :already_washed(_, _) {
      warning.is_sound_or_warned_of(locked.image)
    }
  }

  // Apart from a wash's, the only warning is for an already washed tag's other record.
  claim warning.print_for_spare.calls.size == Int(result is :already_washed(_, _))
  claim before warning.print_for_spare(warned, occasion) {
    occasion == :load(name, options.is_quiet)
      and any tag_file.lock returned found { found.image == warned }
  }

  // The outcome has the item of any wash that may have counted.
  claim every tag_file.add_wash(locked, _, _) returned _ {
    result is :washed(item, _) and item == tag.item(locked.image)
  }

  claim every tag_file.add_wash(locked, _, _) failed failure {
    if failure is tag_file.Interrupted(_) { result == :interrupted(tag.item(locked.image)) }
  }

  // A file that's reported as neither washed nor interrupted gets no byte of a new record.
  claim if result is not (:washed(_, _) | :interrupted(_)) { io.File.write_at.calls.size <= 1 }

  take_turn(path, name, options, first_names) catch failure {
    match failure {
      Problem(problem) => message.print_about(name, problem.message)
      io.Error(e) => message.print_about(name, "{e.reason}")
    }

    :failed
  }
}

// Does the work of `wash_file`, and fails with the reason if the file does.
fn take_turn(path: Path, name: Str, options: Options, first_names: Map<u64, Text>) -> Outcome {
  occasion = Occasion.load(name, options.is_quiet)
  locked = tag_file.lock(path, name)

  // This is decided under the lock, so two resumed loads can't both wash the tag.
  if outcome_without_wash(locked.image, options, first_names) is some(outcome) {
    if outcome is :already_washed(_, _) { warning.print_for_spare(locked.image, occasion) }
    locked.close()
    if outcome is :failed { fail Problem.no_intact_record }
    return outcome
  }

  item = tag.item(locked.image)
  image = tag_file.add_wash(locked, options.day, occasion) catch tag_file.Interrupted(e) {
    message.print_about(name, message.interrupted("{e.cause.reason}"))
    return :interrupted(item)
  }

  current = tag.trusted(image) else panic("a tag that's just been washed has a trusted record")
  :washed(item, current.record.washes)
}

// Returns none if the tag is to be washed.
fn outcome_without_wash(image: Image, options: Options, first_names: Map<u64, Text>) -> Outcome? {
  found = tag.trusted(image) else return :failed
  (item, washes) = (tag.item(image), found.record.washes)
  if first_names.get(item) is some(earlier_name) {
    :repeat(item, washes, earlier_name)
  } else if options.is_resumed and tag.is_washed_on(image, options.day) {
    :already_washed(item, washes)
  } else {
    none
  }
}

// The outcome is README.md's for a file that held this image, given how any wash of it went.
spec fn follows_rules(
  outcome: Outcome,
  image: Image,
  options: Options,
  first_names: Map<u64, Text>,
) -> Bool {
  item = tag.item(image)
  match tag.trusted(image) {
    none => outcome == :failed
    some(found) => if first_names.get(item) is some(earlier) {
      outcome is :repeat(repeated, washes, named)
        and repeated == item
        and washes == found.record.washes
        and named == earlier
    } else if options.is_resumed and tag.is_washed_on(image, options.day) {
      outcome == :already_washed(item, found.record.washes)
    } else if last tag_file.add_wash returned later {
      outcome is :washed(washed, washes)
        and washed == item
        and washes == found.record.washes + 1
        and update.adds_one_wash(image, later, options.day)
    } else if tag_file.add_wash failed tag_file.Interrupted(_) {
      outcome == :interrupted(item)
    } else {
      outcome == :failed and tag_file.add_wash failed _
    }
  }
}

// A name is printed with the bytes that were typed, even if they aren't UTF-8.
fn print_line(line: Str) {
  claim io.write_stdout called and fails == (io.write_stdout failed _)

  io.write_stdout(system.raw_name_bytes("{line}\n"))
}
