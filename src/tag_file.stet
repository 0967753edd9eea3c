// Keeps a tag's image in a file.
must not panic

import io
import ./message
import ./tag { Image, Problem, image_size }
import ./update
import ./warning { Occasion }

// How long to wait for another program before saying so. A longer wait is made of several of these,
// since Stet has a notice of its own for one with no end.
const patience = 10s

// The plan was begun, and there's no telling whether the file has the wash.
pub data Interrupted { cause: io.Error }

// A tag's file and the image that was read from it. Other updates wait until it's closed.
pub unique type Locked {
  file: io.File,
  pub readonly path: Path,
  pub readonly image: Image,
} must finish

// Fails if the path is taken, so that no tag's history is overwritten. It waits for any other run
// that's creating the same file, and `name` is for the notice of a long wait.
pub fn create(path: Path, image: Image, name: Str) {
  claim never uses files except [io.save_new]
  claim before io.save_new(saved, contents, _) { saved == path and contents == image[..] }
  claim succeeds == (io.save_new returned _)

  keep_trying(name, () => try_create(path, image))
}

// Returns false if another run was creating the file for the whole wait. A disk can also say that
// it's busy, at once, and that's a failure like any other.
fn try_create(path: Path, image: Image) -> Bool {
  start = Clock.monotonic()
  io.save_new(path, image, wait: patience) catch e {
    if e.reason == :busy and Clock.monotonic() - start >= patience { return false }
    fail e
  }

  true
}

pub fn read(path: Path) -> Image {
  claim never uses files except [files.read]
  claim io.File.close.calls.size == Int(io.open returned _)
  claim every contents: List<u8> {
    if succeeds and io.holds(path.display(), contents) { result[..] == contents }
  }

  // No tag is refused if its file can be read.
  claim every contents: List<u8> {
    if fails and io.holds(path.display(), contents) and tag.has_good_header(contents) {
      io.open failed _ or io.File.read_all failed _
    }
  }

  file = io.open(path)
  image = read_image(file) catch failure {
    close(file)
    fail failure
  }

  close(file)
  image
}

// Opens the file for an update, waits for its lock and reads it. `name` is for the notice of a long
// wait.
pub fn lock(path: Path, name: Str) -> Locked {
  // One file is opened, and it's read under a lock that's never given back early.
  claim never uses files except [
    io.open_to_write,
    wait_for_lock,
    io.stat,
    io.File.stat,
    read_image,
    close,
  ]

  claim io.open_to_write.calls.size <= 1 and wait_for_lock.calls.size <= 1
  claim before io.open_to_write(opened, creates) { opened == path and not creates }
  claim before read_image(_) { io.File.lock returned _ }
  claim if succeeds {
    result.path == path and last read_image returned found and found == result.image
  }

  // A file that isn't handed on is closed.
  claim io.File.close.calls.size == Int(fails and io.open_to_write returned _)

  // It only gives up for a reason.
  claim fails
    == (io.open_to_write failed _
      or wait_for_lock failed _
      or confirm_named failed _
      or read_image failed _)

  file = io.open_to_write(path, create: false)
  image = {
    wait_for_lock(file, name)
    confirm_named(file, path)
    read_image(file)
  } catch failure {
    close(file)
    fail failure
  }

  Locked { file, path, image }
}

// Waits however long it takes.
fn wait_for_lock(file: io.File, name: Str) {
  claim never uses files except [io.File.lock]
  claim before io.File.lock(_, _, is_shared) { not is_shared and io.File.lock never returned _ }

  // It never gives up just because another program has the lock.
  claim succeeds == (io.File.lock returned _)
  claim if fails {
    any io.File.lock failed failure { failure.reason != :busy }
  }

  // There's one notice if the first wait ran out, and otherwise none.
  claim io.print_error.calls.size == Int(io.File.lock.calls.size > 1)
  claim before io.print_error(line) {
    line == "linentag: {name}: waiting for another program to finish with it"
      and io.File.lock.calls.size == 1
      and any io.File.lock failed failure { failure.reason == :busy }
  }

  keep_trying(name, () => try_lock(file))
}

// Returns false if another program had the lock for the whole wait.
fn try_lock(file: io.File) -> Bool {
  file.lock(wait: patience) catch io.Error { reason: :busy, .. } { return false }
  true
}

// Repeats an attempt, which waits for `patience`, until it works. If the first one doesn't, this
// says that the named file is being waited for.
fn keep_trying(name: Str, attempt: fn() -> Bool fails io.Error) {
  if attempt() { return }
  message.print_wait_notice(name)
  while not attempt() {}
}

// Gives the file back as it is.
pub fn Locked.close(take self) {
  claim never uses files except [close]
  claim io.File.close called

  Locked { file, .. } = take self
  close(file)
}

// Prints any warnings, adds one wash in place, as on a real tag, and returns the new image.
pub fn add_wash(take locked: Locked, day: u16, occasion: Occasion) -> Image {
  // No other file is opened, and this one is closed at the end, however the wash went.
  claim never uses files except [write_plan, close]
  claim io.File.close called

  // There's one plan, for the image that was read and the day that was given.
  claim before update.plan(planned, planned_day) {
    planned == locked.image and planned_day == day and update.plan never called
  }

  claim before write_plan(_, path, image, writes) {
    path == locked.path
      and image == locked.image
      and last update.plan returned planned
      and planned == writes
      and write_plan never called
  }

  // The wash's warnings are given once, before the file is checked and written.
  claim never uses Stderr except [warning.print_for_wash]
  claim before write_plan { warning.print_for_wash returned _ }
  claim before warning.print_for_wash(image, its_day, its_occasion) {
    image == locked.image
      and its_day == day
      and its_occasion == occasion
      and update.plan returned _
      and warning.print_for_wash never called
  }

  // Whatever the plan and the warnings' rules say, no write lands on the identity or the trusted
  // record, and no byte of a bad record is written over in silence.
  claim before io.File.write_at(_, at, _) { is_in_spare_record(at) }
  claim before io.File.write_at(_, _, _) { warning.is_sound_or_warned_of(locked.image) }

  // It only gives up for a reason, and otherwise the tag has one more wash.
  claim fails == (update.plan failed _ or write_plan failed _)
  claim (fails Interrupted(_)) == (write_plan failed Interrupted(_))
  claim if succeeds {
    last write_plan returned written
      and result == written
      and update.adds_one_wash(locked.image, result, day)
      and warning.is_sound_or_warned_of(locked.image)
  }

  Locked { file, path, image } = take locked
  washed = {
    writes = update.plan(image, day)

    // Under the lock, an unfinished record can't be the work of an update that's still running.
    warning.print_for_wash(image, day, occasion)
    write_plan(file, path, image, writes)
  } catch failure {
    close(file)
    fail failure
  }

  close(file)
  washed
}

// Writes a plan that was made for `image`, a byte at a time, and returns the new image.
fn write_plan(file: io.File, path: Path, image: Image, writes: update.Plan) -> Image {
  // No other file is opened, and the lock isn't given back.
  claim never uses files except [io.stat, io.File.stat, read_image, io.File.write_at, io.File.sync]

  // The first write changes nothing. The rest are the plan's, in its order, so a run that stops has
  // written the start of the plan.
  claim before io.File.write_at(_, at, bytes) {
    step = io.File.write_at.calls.size - 1
    if step < 0 {
      0 <= at < 32 and bytes == [image[at]]
    } else {
      step < writes.size and at == writes[step].at and bytes == [writes[step].byte]
    }
  }

  // No write can overtake another on its way to the disk, or follow one that failed.
  claim before io.File.write_at(_, _, _) { io.File.write_at never called or is_synced() }

  // Other programs may ignore the lock. So a byte is only written if the file has just been seen at
  // its path, holding the image that was planned for with no changes but the plan's so far.
  claim before io.File.write_at(_, _, _) {
    done = max(io.File.write_at.calls.size - 1, 0)
    is_seen_at(path) and is_seen_to_hold(update.apply(image, writes[..done]))
  }

  // On success the whole plan is on the disk, and the result is what the named file now holds.
  claim if succeeds {
    io.File.write_at.calls.size == 1 + writes.size
      and is_synced()
      and result == update.apply(image, writes)
      and is_seen_at(path)
      and is_seen_to_hold(result)
  }

  // It only gives up for a reason, and it's interrupted exactly when the plan was begun.
  claim fails == has_failed_step()
  claim if fails { (fails Interrupted(_)) == (io.File.write_at.calls.size > 1) }

  // The file may have been changed since it was read, above all if a warning waited for its reader.
  confirm_named(file, path)
  confirm_holds(file, image)

  // Saying this here makes the loop's proof quicker.
  prove not has_failed_step()

  // An earlier run may have left the trusted record unsaved, and it has to reach the disk before
  // the other one is given up. If that run's sync failed, another sync won't save it unless its
  // block is written again, so this rewrites a byte of the spare record as it is. The system may
  // have dropped the unsaved record just before that, which reading it again shows.
  spare_at = writes[0].at
  write_byte(file, path, update.Write { at: spare_at, byte: image[spare_at] }, expected: image)

  var written = image
  for step, write in writes {
    invariant io.File.write_at.calls.size == 1 + step
    invariant written == update.apply(image, writes[..step])
    invariant is_seen_at(path) and is_seen_to_hold(written)
    invariant not has_failed_step()

    written = update.apply(image, writes[..step + 1])
    write_byte(file, path, write, expected: written) catch cause { fail Interrupted { cause } }
  }

  written
}

// A failure here is no news, since each write has been synced or has been reported as failed. But
// if the file were just dropped, Stet would tell the user of it, in words meant for a programmer.
fn close(take file: io.File) {
  claim never uses files except [io.File.close]
  claim never uses Stderr

  file.close() catch _ {}
}

// Syncing each byte keeps the disk from reordering them.
fn write_byte(file: io.File, path: Path, write: update.Write, expected: Image) {
  file.write_at(write.at, [write.byte])
  file.sync()
  confirm_named(file, path)
  confirm_holds(file, expected)
}

// An open file keeps taking writes after it's been moved aside, where nobody would look for them.
fn confirm_named(file: io.File, path: Path) {
  claim succeeds
    == (last io.stat(path) returned some(named)
      and last io.File.stat returned opened
      and named.is_same_file(opened))
  claim io.stat(path) called

  named = io.stat(path) else fail file.error(:changed)
  if not named.is_same_file(file.stat()) { fail file.error(:changed) }
}

// The plan is only right for the image that it was made for, and `cp` doesn't wait for the lock.
fn confirm_holds(file: io.File, expected: Image) {
  claim succeeds == (last read_image returned found and found == expected)
  claim read_image called
  claim if succeeds { read_image never failed }

  found = read_image(file) catch Problem(_) { fail file.error(:changed) }
  if found != expected { fail file.error(:changed) }
}

// In the image that was last read, this offset is in the record that isn't trusted.
spec fn is_in_spare_record(at: Int) -> Bool {
  last read_image returned found
    and tag.trusted(found) is some(current)
    and if current.slot == :a { 23 <= at < 32 } else { 14 <= at < 23 }
}

// One of the steps of writing a plan has failed.
spec fn has_failed_step() -> Bool {
  read_image failed _
    or confirm_named failed _
    or confirm_holds failed _
    or io.File.write_at failed _
    or io.File.sync failed _
}

// The file has been synced since its last write, and no write or sync has failed.
spec fn is_synced() -> Bool {
  io.File.sync returned _
    and io.File.sync never failed
    and io.File.write_at never failed
    and after io.File.write_at(_, _, _) returned _ { io.File.sync returned _ }
}

// The file has been read since its last sync, and this is what it held.
spec fn is_seen_to_hold(image: Image) -> Bool {
  last read_image returned found
    and found == image
    and after io.File.sync returned _ { read_image returned _ }
}

// The path has been looked up since the last sync, and it led to the open file.
spec fn is_seen_at(path: Path) -> Bool {
  last io.stat(path) returned some(named)
    and last io.File.stat returned opened
    and named.is_same_file(opened)
    and after io.File.sync returned _ { io.stat(path) returned _ }
}

fn read_image(file: io.File) -> Image {
  claim never uses files except [io.File.read_all]
  claim before io.File.read_all(source, max_bytes) {
    source.name == file.name and max_bytes >= 32 and io.File.read_all never called
  }

  claim io.File.read_all called
  claim succeeds == any io.File.read_all(_, _) returned contents { tag.has_good_header(contents) }
  claim if succeeds {
    any io.File.read_all(_, _) returned contents { result[..] == contents }
  }

  bytes = file.read_all(max_bytes: image_size) catch io.Error { reason: :too_large, .. } {
    fail Problem.wrong_size
  }

  tag.parse(bytes)
}
