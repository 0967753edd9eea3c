// The linentag command: its arguments and exit codes.
import cli
import codec
import io
import system
import time { Date }
import zone
import ./days
import ./load
import ./message { report_error }
import ./report
import ./tag { Image, Problem }
import ./tag_file
import ./tally
import ./warning

// A file can only be changed in these ways, so their claims cover the whole program.
claim never uses files except [
  files.read,
  tag_file.create,
  tag_file.lock,
  tag_file.add_wash,
  tag_file.Locked.close,
]

// Each wait for another program is for 10 seconds. One with no end would print Stet's own notice,
// which isn't for a technician.
claim before io.File.lock(_, wait, _) { wait == 10s }
claim before io.save_new(_, _, wait) { wait == 10s }

// Warnings are only given for a wash, or for a tag that a load finds already washed.
claim never uses warning.print except [tag_file.add_wash, warning.print_for_spare]

// Creates, decodes and updates files that hold a linen tag's 32 bytes.
type Command =
  | create(file: cli.File, Create)  // make the image for a new tag
  | decode(file: cli.File)          // show the item and its newest intact record
  | update(file: cli.File, Update)  // record one more wash
  | wash(Wash)                      // record one more wash for each tag in a load

data Create {
  item: Text,       // the item's identity, as 16 hex digits
  washes: u16 = 0,  // how many washes the item has had already
  date: Date?,      // the date to record, instead of today
}

data Update {
  date: Date?,  // the date of the wash, instead of today
}

data Wash {
  files: Files,
  date: Date?,          // the date of the load, instead of today
  limit: tally.Limit?,  // mark items with at least N washes to retire
  resume: Bool,         // skip tags that have been washed on that date
  quiet: Bool,          // list only the files that failed, were interrupted or are to retire
}

type Files = List<cli.File> where it.size > 0

Command is cli.Cli

Create is cli.Cli {
  item as "--item HEX", washes as "--washes N", date as "--date YYYY-MM-DD"
}

Wash is cli.Cli {
  files as "FILE", date as "--date YYYY-MM-DD", limit as "--limit N"
}

table BadArgument | message: Str {
  item            | "--item has to be 16 hex digits"
  date            | "a tag can only hold a date from 2000-01-01 to 2179-06-06"
}

type OutputLost { cause: io.Error }

fn parse_item(text: Str) -> u64 {
  bytes = codec.from_hex(text) else fail BadArgument.item
  if bytes.size != 8 { fail BadArgument.item }
  bytes.load_be64(0)
}

fn day_to_record(given: Date?) -> u16 {
  claim if succeeds and given is some(asked) { days.to_date(result) == asked }
  claim if given is some(asked) { succeeds == (days.from_date(asked) is not none) }
  claim if succeeds and given is none {
    last system.time_zone returned setting
      and last Clock.now returned now
      and zone.local(setting) returns here
      and days.to_date(result) == here.to_local(now).date
  }

  date = given else zone.local(system.time_zone()).to_local(Clock.now()).date
  days.from_date(date) else fail BadArgument.date
}

fn show(image: Image) {
  // Saying this here makes the proof of main's claims much quicker.
  claim fails == (io.write_stdout failed _)
  claim if succeeds {
    io.printed() is some(text) and report.is_report_of(text, image)
  }

  io.write_stdout(report.format_tag(image)) catch cause { fail OutputLost { cause } }
}

// Returns the exit code.
fn run(command: Command) -> u8 {
  // Create saves a new tag with the values that were given, unless one of them is refused.
  claim if command is :create(_, _) {
    tag_file.create called or parse_item failed _ or day_to_record failed _
  }

  claim before tag_file.create(path, image, _) {
    command is :create(file, options)
      and path == file.path()
      and last day_to_record(options.date) returned day
      and parse_item(options.item) returns identity
      and image == tag.create(identity, options.washes, day)
  }

  // Decode reads the file that was named, once.
  claim if command is :decode(file) {
    tag_file.read(file.path()) called and tag_file.read.calls.size == 1
  }

  // Update adds one wash to the file that was named, unless it has no day or no image.
  claim if command is :update(_, _) {
    tag_file.add_wash called or day_to_record failed _ or tag_file.lock failed _
  }

  claim before tag_file.add_wash(locked, day, occasion) {
    command is :wash(_)
      or (command is :update(file, options)
        and locked.path == file.path()
        and (any tag_file.lock returned found { found.image == locked.image })
        and last day_to_record(options.date) returned chosen
        and day == chosen
        and occasion is :update
        and tag_file.add_wash never called)
  }

  // Wash gives one load the files and options that were typed, unless it has no day to record.
  claim if command is :wash(_) {
    last load.wash returned exit_code and succeeds and result == exit_code or day_to_record failed _
  }

  claim before load.wash(files, given) {
    command is :wash(options)
      and identical(files, options.files[..])
      and last day_to_record(options.date) returned chosen
      and given.day == chosen
      and given.limit == options.limit
      and given.is_resumed == options.resume
      and given.is_quiet == options.quiet
      and load.wash never called
  }

  match command {
    :create(file, options) => {
      image = tag.create(parse_item(options.item), options.washes, day_to_record(options.date))
      tag_file.create(file.path(), image, message.on_one_line(file.text()))
      show(image)
    }
    :decode(file) => {
      image = tag_file.read(file.path())
      if tag.trusted(image) is none {
        show(image) catch OutputLost(_) {}  // That there's no count is the worse news.
        fail Problem.no_intact_record
      }

      show(image)
    }
    :update(file, options) => {
      day = day_to_record(options.date)
      locked = tag_file.lock(file.path(), message.on_one_line(file.text()))
      show(tag_file.add_wash(locked, day, :update))
    }
    :wash(options) => return load.wash(options.files, load.Options {
      day: day_to_record(options.date),
      limit: options.limit,
      is_resumed: options.resume,
      is_quiet: options.quiet,
    })
  }

  0
}

// The image's report is all that was printed, and the exit code is the usual one. Or else the
// output was lost, which only changes the code of a command that did its work.
spec fn shows(image: Image, exit_code: u8, usual_code: u8) -> Bool {
  if io.write_stdout failed _ {
    exit_code == if usual_code == 0 { 4 } else { usual_code }
  } else {
    exit_code == usual_code and io.printed() is some(text) and report.is_report_of(text, image)
  }
}

// README.md's exit code for a command that ended without an image to show.
spec fn refusal_code() -> u8? {
  if tag_file.add_wash failed tag_file.Interrupted(_) {
    3
  } else if tag_file.read failed Problem(_)
      or tag_file.lock failed Problem(_)
      or tag_file.add_wash failed Problem(_) {
    1
  } else if tag_file.read failed _
      or tag_file.lock failed _
      or tag_file.add_wash failed _
      or tag_file.create failed _
      or parse_item failed _
      or day_to_record failed _ {
    2
  } else {
    none
  }
}

fn main() -> u8 {
  // The command that was typed is run, once.
  claim before run(chosen) {
    last cli.read<Command> returned typed and identical(typed, chosen) and run never called
  }

  claim run called or cli.read<Command> failed _

  // Decode shows what it read, and its exit code says whether that has a count.
  claim if last tag_file.read returned image {
    shows(image, result, if tag.trusted(image) is none { 1 } else { 0 })
  }

  claim after tag_file.read returned image {
    if tag.trusted(image) is none { report_error(1, Problem.no_intact_record.message) called }
  }

  // A create or an update that finished shows the new image.
  claim if last tag_file.create(_, image) returned _ { shows(image, result, 0) }
  claim if load.wash never called and last tag_file.add_wash returned image {
    shows(image, result, 0)
  }

  claim if last load.wash returned exit_code { result == exit_code }

  // Nothing is printed for a command that's refused, or for an update that's interrupted.
  claim if load.wash never called and refusal_code() is some(code) {
    result == code and io.printed() == []
  }

  command = cli.read<Command>(message.program_name) catch e { return cli.report(e) }
  run(command) catch failure {
    match failure {
      Problem(problem) => report_error(1, problem.message)
      BadArgument(argument) => report_error(2, argument.message)
      zone.UnknownZone(e) => report_error(2, "{e}")
      io.Error(e) => report_error(2, "{e}")
      tag_file.Interrupted(e) => report_error(3, message.interrupted("{e.cause}"))
      OutputLost(lost) => report_error(4, "finished, but couldn't print the tag: {lost.cause}")
    }
  }
}
