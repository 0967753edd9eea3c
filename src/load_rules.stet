// The rules that a load's claims and invariants name. None of this runs. It's written from
// README.md, and is kept apart from the code that it checks.
part of load

// One file's turn

// The outcome is README.md's for a file that held this image, given how any wash of it went.
spec fn follows_rules(
  outcome: Outcome,
  image: Image,
  options: Options,
  first_names: Map<u64, Text>,
) -> Bool {
  item = tag.item(image)
  match tag.trusted(image) {
    none => outcome == :failed
    some(found) => if first_names.get(item) is some(earlier) {
      outcome is :repeat(repeated, washes, named)
        and repeated == item
        and washes == found.record.washes
        and named == earlier
    } else if options.is_resumed and tag.is_washed_on(image, options.day) {
      outcome == :already_washed(item, found.record.washes)
    } else if last tag_file.add_wash returned later {
      outcome is :washed(washed, washes)
        and washed == item
        and washes == found.record.washes + 1
        and update.adds_one_wash(image, later, options.day)
    } else if tag_file.add_wash failed tag_file.Interrupted(_) {
      outcome == :interrupted(item)
    } else {
      outcome == :failed and tag_file.add_wash failed _
    }
  }
}

// Repeats and --resume

// So far in this load, the item hasn't been washed, interrupted or found to be washed already.
spec fn has_had_no_wash(item: u64) -> Bool {
  (every tag_file.add_wash(earlier, _, _) returned _ { tag.item(earlier.image) != item })
    and (every tag_file.add_wash(earlier, _, _) failed failure {
      if failure is tag_file.Interrupted(_) { tag.item(earlier.image) != item }
    })
    and every wash_file returned outcome {
      if outcome is :already_washed(earlier, _) { earlier != item }
    }
}

// A resumed load never washes a tag that has an intact record of a wash on its day. Only record A
// with sequence 0 could be anything but a wash.
spec fn respects_resume(image: Image, options: Options) -> Bool {
  every slot: tag.Slot {
    if options.is_resumed
        and tag.reading(image, slot) is :intact(held)
        and held.day == options.day {
      slot == :a and held.sequence == 0
    }
  }
}

// The loop remembers every item that has had a wash, or may have.
spec fn tracks_washes(first_names: Map<u64, Text>) -> Bool {
  (every tag_file.add_wash(earlier, _, _) returned _ { first_names.has(tag.item(earlier.image)) })
    and (every tag_file.add_wash(earlier, _, _) failed failure {
      if failure is tag_file.Interrupted(_) { first_names.has(tag.item(earlier.image)) }
    })
    and every wash_file returned outcome {
      if outcome is :already_washed(item, _) { first_names.has(item) }
    }
}

// Lines

// No failure or interruption is hidden, nor is any file of a load that isn't quiet.
spec fn has_every_due_line(is_quiet: Bool) -> Bool {
  after wash_file(_, name) returned outcome {
    if not is_quiet or outcome is :failed | :interrupted(_) {
      has_line(name, outcome, needs_mark: false)
    }
  }
}

// The line is of the file that has just had its turn. A quiet load only has one for a failure, an
// interruption or a mark.
spec fn is_due_line(outcome: Outcome, is_marked: Bool, is_quiet: Bool) -> Bool {
  last wash_file returned latest
    and latest == outcome
    and (not is_quiet or is_marked or outcome is :failed | :interrupted(_))
}

// This file's line has been sent to standard output, though it may have been lost there.
spec fn has_line(name: Str, outcome: Outcome, needs_mark: Bool) -> Bool {
  any tally.line(named, shown, is_marked) returned line {
    named == name and shown == outcome and (is_marked or not needs_mark) and print_line(line) called
  }
}

// Marks

// The file's item, if the file is washed, already washed or a repeat, and has reached the limit.
spec fn worn_out_item(outcome: Outcome, limit: Limit?) -> u64? {
  if outcome is :washed(item, washes) | :already_washed(item, washes) | :repeat(item, washes, _)
      and limit is some(most)
      and most <= washes {
    item
  } else {
    none
  }
}

// A worn-out file is marked on its own line. If it's a repeat, any line of its item will do.
spec fn has_every_due_mark(limit: Limit?) -> Bool {
  (after wash_file(_, name) returned outcome {
    if outcome is not :repeat(_, _, _) and worn_out_item(outcome, limit) is not none {
      has_line(name, outcome, needs_mark: true)
    }
  })
    and every item: u64 {
      not has_worn_out_repeat(item, limit) or has_mark(item, limit)
    }
}

spec fn has_worn_out_repeat(item: u64, limit: Limit?) -> Bool {
  any wash_file returned outcome {
    outcome is :repeat(_, _, _) and worn_out_item(outcome, limit) == item
  }
}

// The file is worn out, and its item hasn't been marked yet.
spec fn is_due_mark(outcome: Outcome, limit: Limit?) -> Bool {
  worn_out_item(outcome, limit) is some(item)
    and every tally.line(_, earlier, was_marked) returned _ {
      if was_marked { worn_out_item(earlier, limit) != item }
    }
}

// A line that marks this item to retire has been sent to standard output.
spec fn has_mark(item: u64, limit: Limit?) -> Bool {
  any tally.line(_, shown, is_marked) returned line {
    is_marked and worn_out_item(shown, limit) == item and print_line(line) called
  }
}

// The tally has just the items that have been marked, and any later file of theirs is a repeat.
spec fn tracks_marks(counts: Tally, first_names: Map<u64, Text>) -> Bool {
  (every item in counts.to_retire { first_names.has(item) and has_mark(item, counts.limit) })
    and every tally.line(_, shown, is_marked) returned _ {
      if is_marked and worn_out_item(shown, counts.limit) is some(item) {
        counts.to_retire.has(item)
      }
    }
}

// Exit codes

spec fn due_exit_code() -> u8 {
  if wash_file returned :interrupted(_) {
    3
  } else if wash_file returned :failed {
    1
  } else if io.write_stdout failed _ {
    4
  } else {
    0
  }
}

// The loop knows of each kind of trouble that there has been, and of no other.
spec fn tracks_failures(counts: Tally, is_output_lost: Bool) -> Bool {
  counts.interrupted >= 0
    and counts.failed >= 0
    and (counts.interrupted > 0) == (wash_file returned :interrupted(_))
    and (counts.failed > 0) == (wash_file returned :failed)
    and is_output_lost == (io.write_stdout failed _)
}
