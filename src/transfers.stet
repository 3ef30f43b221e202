// A claim can't name the calls of a closure. So the scan is only read by way of this function,
// whose calls it can name.
import ./bitmap { Bitmap }

pub inline fn fetch<E>(read: fn(Size, edit [u8]) fails E, at: Size, edit into: [u8]) {
  read(at, edit into)
}

// Whether every read so far gave what this scan has there.
pub spec fn reads_agree_with(scan: Bitmap) -> Bool {
  every fetch(_, at, bytes) returned _ { appears_at(scan.rows, bytes, at) }
}
