// Writes a run's result and its warnings.
import io
import unix { Stderr }
import ./bitmap { Bitmap }
import ./losses { Loss }
import ./pbm

pub data WriteFailed { cause: io.Error }
pub data WarningsLost {}

// With no path, this writes to standard output. A file is replaced whole or not at all.
pub fn save(path: Path?, parts: [[u8]]) {
  io.save_or_print(path, add => {
    for bytes in parts { add(bytes) }
  }) catch cause {
    fail WriteFailed { cause }
  }
}

pub fn save_image(path: Path?, image: Bitmap) {
  header = pbm.raw_header(image.width, image.height)
  save(path, [header.bytes, image.rows])
}

pub fn warn_of(losses: [Loss]) {
  // No warning is dropped, unless its reader has had enough, as `head` does.
  claim if succeeds {
    every Stderr.write(_) returned outcome { outcome is :done | :failed(:closed) }
  }

  for some_losses in losses.chunks(256) {
    text = some_losses.map(loss => "centerline: warning: {loss.message()}\n").join("")
    if Stderr.write(text) is :failed(reason) and reason != :closed { fail WarningsLost {} }
  }
}
