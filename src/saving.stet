// The checks that keep a save from replacing a file that the user would miss.
must only panic explicitly

import io
import ./diagnostics { Refusal }
import ./event_log
import ./memory { Memory }

// Saving to one of these adds to the stream and replaces nothing, even if it leads to a file.
const standard_streams: List<Str> = ["/dev/stdout", "/dev/stderr", "/dev/fd/1", "/dev/fd/2"]

// Saves the memory as `image`. `source` and `log` are the files that the command is using.
pub fn save_memory(contents: Memory, image: Path, source: Path, log: Path) {
  refuse_overwriting(image, source)
  refuse_overwriting(image, log)
  refuse_unless_image(image)
  io.save(image, contents.image())
}

pub fn refuse_overwriting(output: Path, precious: Path) {
  if io.is_same_file(output, precious) {
    fail Refusal { message: "saving {output} would overwrite {precious}" }
  }
}

pub fn refuse_unless_log(path: Path) {
  size = size_of_replaced_file(path) else return
  if size > 0 and io.open(path).read_exact(0, event_log.signature.size) != event_log.signature {
    fail Refusal { message: "{path}: this isn't a log, so it won't be replaced" }
  }
}

pub fn refuse_unless_image(path: Path) {
  size = size_of_replaced_file(path) else return
  if size > 0 and size != memory.image_size {
    fail Refusal { message: "{path}: this isn't a memory file, so it won't be replaced" }
  }
}

// Returns none if saving there wouldn't replace a file. A device or a pipe is left for the save to
// judge.
fn size_of_replaced_file(path: Path) -> Int? {
  if standard_streams.has(path.display()) { return none }
  stat = try io.stat(path)
  if stat.kind == :file { stat.size } else { none }
}
