// Washes a load of tags, one file at a time. load_rules.stet spells out the rules in its claims.
must only panic explicitly

import cli
import io
import system
import ./message
import ./tag { Image, Problem }
import ./tag_file
import ./tally { Limit, Outcome, Tally }
import ./update
import ./warning { Occasion }

part load_rules

pub data Options {
  day: u16,
  limit: Limit?,

  // A resumed load skips the tags that have been washed on its day.
  is_resumed: Bool,

  // A quiet load leaves out the lines of files that need no action, and the warnings of its date.
  is_quiet: Bool,
}

// Prints a line for each file and then the total, and returns the exit code.
pub fn wash(files: [cli.File], options: Options) -> u8 {
  // Every file gets its turn, in order, whatever became of the others.
  claim succeeds and wash_file.calls.size == files.size
  claim before wash_file(path, _, its_options, _) {
    files.get(wash_file.calls.size) is some(file) and path == file.path() and its_options == options
  }

  claim never uses files except [wash_file]

  // No wash is begun for a repeat, or for a tag that `--resume` can tell has had one.
  claim before tag_file.add_wash(locked, _, _) { has_had_no_wash(tag.item(locked.image)) }
  claim before tag_file.add_wash(locked, _, _) { respects_resume(locked.image, options) }

  // The lines that are due are printed, and no others.
  claim has_every_due_line(options.is_quiet)
  claim before tally.line(_, outcome, is_marked) {
    is_due_line(outcome, is_marked, options.is_quiet)
  }

  // Each worn-out item is marked to retire, once, and no other item is.
  claim has_every_due_mark(options.limit)
  claim before tally.line(_, outcome, is_marked) {
    if is_marked { is_due_mark(outcome, options.limit) }
  }

  claim result == due_exit_code()

  var counts = Tally { limit: options.limit }
  var first_names = Map<u64, Text>()
  var lost: io.Error? = none
  for done, file in files {
    invariant wash_file.calls.size == done and counts.limit == options.limit
    invariant tracks_washes(first_names)
    invariant has_every_due_line(options.is_quiet)
    invariant has_every_due_mark(options.limit) and tracks_marks(counts, first_names)
    invariant tracks_failures(counts, lost is not none)

    name = message.on_one_line(file.text())
    outcome = wash_file(file.path(), name, options, first_names)
    if outcome is :washed(item, _) | :already_washed(item, _) | :interrupted(item) {
      first_names[item] = name
    }

    counts.add(outcome)
    is_marked = counts.mark(outcome)
    if not options.is_quiet or tally.needs_action(outcome, is_marked) {
      print_line(tally.line(name, outcome, is_marked)) catch e { lost = e }
    }
  }

  print_line(counts.total()) catch e { lost = e }
  if lost is some(cause) {
    message.print("finished the load, but couldn't print all of it: {cause}")
  }

  counts.exit_code(lost is not none)
}

// `first_names` has the items that have had their turn, each with its file's name. The file's lock
// is given back before this returns, so two loads can't wait for each other.
fn wash_file(path: Path, name: Str, options: Options, first_names: Map<u64, Text>) -> Outcome {
  claim never panics
  claim never uses files except [tag_file.lock, tag_file.add_wash, tag_file.Locked.close]
  claim tag_file.lock(path) called and tag_file.lock.calls.size == 1

  // The named file is washed at most once, and never if it's a repeat or is already washed.
  claim before tag_file.add_wash(locked, its_day, occasion) {
    (any tag_file.lock returned found { found.image == locked.image })
      and locked.path == path
      and its_day == options.day
      and occasion == :load(name, options.is_quiet)
      and not first_names.has(tag.item(locked.image))
      and not (options.is_resumed and tag.is_washed_on(locked.image, options.day))
      and tag_file.add_wash never called
  }

  // The first rule that fits decides the outcome.
  claim if tag_file.lock failed _ { result == :failed }
  claim after tag_file.lock returned locked {
    follows_rules(result, locked.image, options, first_names)
  }

  // A count that may be short is never given for an item in silence.
  claim after tag_file.lock returned locked {
    if result is :washed(_, _) | :already_washed(_, _) {
      warning.is_sound_or_warned_of(locked.image)
    }
  }

  // Apart from a wash's, the only warning is for an already washed tag's other record.
  claim warning.print_for_spare.calls.size == Int(result is :already_washed(_, _))
  claim before warning.print_for_spare(warned, occasion) {
    occasion == :load(name, options.is_quiet)
      and any tag_file.lock returned found { found.image == warned }
  }

  // The outcome has the item of any wash that may have counted.
  claim every tag_file.add_wash(locked, _, _) returned _ {
    result is :washed(item, _) and item == tag.item(locked.image)
  }

  claim every tag_file.add_wash(locked, _, _) failed failure {
    if failure is tag_file.Interrupted(_) { result == :interrupted(tag.item(locked.image)) }
  }

  // A file that's reported as neither washed nor interrupted gets no byte of a new record.
  claim if result is not (:washed(_, _) | :interrupted(_)) { io.File.write_at.calls.size <= 1 }

  take_turn(path, name, options, first_names) catch failure {
    match failure {
      Problem(problem) => message.print_about(name, problem.message)
      io.Error(e) => message.print_about(name, "{e.reason}")
    }

    :failed
  }
}

// Does the work of `wash_file`, and fails with the reason if the file does.
fn take_turn(path: Path, name: Str, options: Options, first_names: Map<u64, Text>) -> Outcome {
  occasion = Occasion.load(name, options.is_quiet)
  locked = tag_file.lock(path, name)

  // This is decided under the lock, so two resumed loads can't both wash the tag.
  if outcome_without_wash(locked.image, options, first_names) is some(outcome) {
    if outcome is :already_washed(_, _) { warning.print_for_spare(locked.image, occasion) }
    locked.close()
    if outcome is :failed { fail Problem.no_intact_record }
    return outcome
  }

  item = tag.item(locked.image)
  image = tag_file.add_wash(locked, options.day, occasion) catch tag_file.Interrupted(e) {
    message.print_about(name, message.interrupted("{e.cause.reason}"))
    return :interrupted(item)
  }

  current = tag.trusted(image) else panic("a tag that's just been washed has a trusted record")
  :washed(item, current.record.washes)
}

// Returns none if the tag is to be washed.
fn outcome_without_wash(image: Image, options: Options, first_names: Map<u64, Text>) -> Outcome? {
  found = tag.trusted(image) else return :failed
  (item, washes) = (tag.item(image), found.record.washes)
  if first_names.get(item) is some(earlier_name) {
    :repeat(item, washes, earlier_name)
  } else if options.is_resumed and tag.is_washed_on(image, options.day) {
    :already_washed(item, washes)
  } else {
    none
  }
}

// A name is printed with the bytes that were typed, even if they aren't UTF-8.
fn print_line(line: Str) {
  claim io.write_stdout called and fails == (io.write_stdout failed _)

  io.write_stdout(system.raw_name_bytes("{line}\n"))
}
