// Keeps a tag's image in a file.
import io
import ./tag { Image, Problem, image_size }
import ./update

// The file now reads as the old state or the new one, and there's no telling which.
pub data Interrupted { cause: io.Error }

// Fails if the name is taken, so that no tag's history is overwritten.
pub fn create(path: Path, image: Image) { io.save_new(path, image) }

pub fn read(path: Path) -> Image { read_image(io.open(path)) }

// Adds one wash in place, as on a real tag, and returns the new image.
pub fn add_wash(path: Path, day: u16) -> Image {
  // Only planned bytes are written, and the plan is for the image that was read under the lock.
  claim before read_image(_) { io.File.lock returned _ }
  claim before update.plan(planned, _) { last read_image returned found and found == planned }
  claim before io.File.write_at(_, at, bytes) {
    last update.plan returned planned
      and any step in planned { at == step.at and bytes.size == 1 and bytes[0] == step.byte }
  }

  file = io.open_to_write(path, create: false)
  file.lock()
  image = read_image(file)
  writes = update.plan(image, day)

  // A run that was killed may have left the trusted record unsaved. It has to reach the disk before
  // the other one is given up.
  file.sync()
  for write in writes {
    write_byte(file, write) catch cause { fail Interrupted { cause } }
  }

  update.apply(image, writes)
}

// Syncing each byte keeps the disk from reordering them.
fn write_byte(file: io.File, write: update.Write) {
  file.write_at(write.at, [write.byte])
  file.sync()
}

fn read_image(file: io.File) -> Image {
  claim if succeeds {
    any io.File.read_all(_, _) returned contents { result[..] == contents }
  }

  bytes = file.read_all(max_bytes: image_size) catch io.Error { reason: :too_large, .. } {
    fail Problem.wrong_size
  }

  tag.parse(bytes)
}
