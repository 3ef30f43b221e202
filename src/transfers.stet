// A claim can't name the calls of a closure. So the scan is only read, and the result is only
// written, by way of these two functions, whose calls it can name.
import ./bitmap { Bitmap }

pub inline fn fetch<E>(read: fn(Size, edit [u8]) fails E, at: Size, edit into: [u8]) {
  read(at, edit into)
}

pub inline fn send<E>(write: fn(Size, [u8]) fails E, at: Size, bytes: [u8]) { write(at, bytes) }

// Whether every read so far gave what this scan has there.
pub spec fn reads_agree_with(scan: Bitmap) -> Bool {
  every fetch(_, at, bytes) returned _ { appears_at(scan.rows, bytes, at) }
}

// Whether every write so far was a part of this file, and they include all of it from an offset on.
pub spec fn writes_make(file: [u8], from: Int) -> Bool {
  (every send(_, at, bytes) returned _ { appears_at(file, bytes, at) })
    and every i in from..file.size {
      any send(_, at, bytes) returned _ { at <= i < at + bytes.size }
    }
}
