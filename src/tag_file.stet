// Keeps a tag's image in a file.
import io
import ./tag { Image, Problem, image_size }

// Fails if the name is taken, so that no tag's history is overwritten.
pub fn create(path: Path, image: Image) { io.save_new(path, image) }

pub fn read(path: Path) -> Image { read_image(io.open(path)) }

fn read_image(file: io.File) -> Image {
  bytes = file.read_all(max_bytes: image_size) catch io.Error { reason: :too_large, .. } {
    fail Problem.wrong_size
  }

  tag.parse(bytes)
}
