// Names the frames' files, and saves them.
import io

// The names all have the same length, so that they sort in order.
fn name_of(number: Int, frames: Int) -> Text {
  "frame-{number.zero_pad(max(4, "{frames}".size))}.ppm"
}

fn is_frame_name(name: Str) -> Bool {
  name.strip_prefix("frame-")?.strip_suffix(".ppm") is some(digits)
    and digits.size >= 4
    and digits.bytes.all(byte => byte.is_digit())
}

// Makes the folder, and removes the frames of an earlier run, which a video would otherwise end
// with.
pub fn prepare(folder: Path) {
  io.make_folders(folder)
  for name in io.list_names(folder) {
    if is_frame_name(name) { io.remove("{folder}/{name}", durable: false) }
  }
}

pub fn save(folder: Path, number: Int, frames: Int, ppm: [u8]) {
  io.save("{folder}/{name_of(number, frames)}", ppm, durable: false)
}

expect [name_of(7, 250), name_of(7, 10000)] == ["frame-0007.ppm", "frame-00007.ppm"]
