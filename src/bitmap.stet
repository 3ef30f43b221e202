// A black-and-white image, packed as in a raw PBM file. Each row starts a new byte, a byte's
// highest bit is its leftmost pixel, and a set bit is ink. The bits that pad a row are blank.

pub type Bitmap { pub readonly width: Size, pub readonly height: Size, pub readonly rows: List<u8> }

Bitmap is Equal

pub fn row_bytes(width: Size) -> Size { width.ceil_div(8) }

pub fn Bitmap.blank(width: Size, height: Size) -> Bitmap {
  Bitmap { width, height, rows: List.filled(height * row_bytes(width), u8(0)) }
}

// The bits that are left over in each row's last byte are ignored.
pub fn Bitmap.of_rows(width: Size, height: Size, take rows: List<u8>) -> Bitmap {
  require width > 0, rows.size == height * row_bytes(width)

  for y in 1..=height {
    rows[y * row_bytes(width) - 1] &= u8(0xff) <<% (-width).floor_mod(8)
  }

  Bitmap { width, height, rows }
}

fn Bitmap.byte_index(self, x: Size, y: Size) -> Size { y * row_bytes(@width) + x / 8 }

fn pixel_bit(x: Size) -> u8 { u8(1) << (7 - x % 8) }

// Whether a bit is set, counting from the highest bit of the first byte.
pub spec fn bit_at(bytes: [u8], bit: Int) -> Bool {
  opaque

  bit >= 0 and bytes.get(bit / 8) is some(byte) and ((byte >> (7 - bit % 8)) & 1) == 1
}

pub proof fn skips_bytes(bytes: [u8], count: Int, bit: Int) {
  require 0 <= count <= bytes.size, bit >= 0
  claim bit_at(bytes[count..], bit) == bit_at(bytes, 8 * count + bit)
}

// Rows that are laid end to end don't overlap.
pub proof fn rows_are_in_order(row_bytes: Int, y: Int, other: Int) {
  require row_bytes >= 0
  claim if y < other { y * row_bytes + row_bytes <= other * row_bytes }
  claim if y >= other { y * row_bytes >= other * row_bytes }
}

// What claims mean by ink. Unlike `has_ink`, it has an answer for any list of bytes.
pub spec fn Bitmap.is_inked(self, x: Int, y: Int) -> Bool {
  if not (0 <= x < @width and 0 <= y < @height) { return false }
  @rows.get(y * @width.ceil_div(8) + x / 8) is some(byte) and ((byte >> (7 - x % 8)) & 1) == 1
}

// Everything outside the image counts as blank paper.
pub fn Bitmap.has_ink(self, x: Int, y: Int) -> Bool {
  claim result == @is_inked(x, y)

  0 <= x < @width and 0 <= y < @height and (@rows[@byte_index(x, y)] & pixel_bit(x)) != 0
}

pub fn Bitmap.paint(edit self, x: Size, y: Size) {
  require x < @width, y < @height
  claim @width == old @width and @height == old @height
  claim every u in 0..@width, v in 0..@height {
    @is_inked(u, v) == ((old self).is_inked(u, v) or (u == x and v == y))
  }

  @rows[@byte_index(x, y)] |= pixel_bit(x)
}

pub fn Bitmap.erase(edit self, x: Size, y: Size) {
  require x < @width, y < @height
  claim @width == old @width and @height == old @height
  claim every u in 0..@width, v in 0..@height {
    @is_inked(u, v) == ((old self).is_inked(u, v) and not (u == x and v == y))
  }

  @rows[@byte_index(x, y)] &= ~pixel_bit(x)
}

proof fn skipped_bit_is_blank(byte: u8, from: Int, bit: Int) {
  require 0 <= from <= bit < 8
  claim if bit - from < (byte <<% from).leading_zeros() { ((byte >> (7 - bit)) & 1) == 0 } by bits
}

// Returns the first column in `from..to` that has ink in this row. It passes over a byte at a time.
pub fn Bitmap.find_ink(self, from: Size, to: Size, y: Size) -> Size? {
  require to <= @width, y < @height
  claim every u in from..(result else to) { not @is_inked(u, y) }

  var x = from
  while x < to {
    invariant every u in from..x { not @is_inked(u, y) }

    ahead = @rows[@byte_index(x, y)] <<% (x % 8)
    prove every u in x..min(x + ahead.leading_zeros(), x + 8 - x % 8) { not @is_inked(u, y) } by {
      skipped_bit_is_blank(@rows[@byte_index(x, y)], x % 8, u % 8)
    }

    if ahead != 0 {
      found = x + ahead.leading_zeros()
      return if found < to { found } else { none }
    }

    x += 8 - x % 8
  }

  none
}

// Whether the other image is the same size, and has ink wherever this one does.
pub simd fn Bitmap.is_within(self, other: Bitmap) -> Bool {
  claim if result {
    every x in 0..@width, y in 0..@height {
      if @is_inked(x, y) { other.is_inked(x, y) }
    }
  }

  if (@width, @height, @rows.size) != (other.width, other.height, other.rows.size) { return false }
  var extra: u8 = 0
  for i, byte in @rows {
    invariant every j in 0..i { (@rows[j] & ~other.rows[j] & ~extra) == 0 }

    extra |= byte & ~other.rows[i]
  }

  extra == 0
}

// This image, with paper wherever the other has ink.
pub fn Bitmap.without(self, other: Bitmap) -> Bitmap {
  require @width == other.width, @height == other.height
  claim result.width == @width and result.height == @height
  claim every x in 0..@width, y in 0..@height {
    result.is_inked(x, y) == (@is_inked(x, y) and not other.is_inked(x, y))
  }

  rows = List.filled_by(@rows.size, i => @rows[i] & ~other.rows[i])
  Bitmap { width: @width, height: @height, rows }
}

pub fn Bitmap.ink_count(self) -> Int { @rows.sum(byte => byte.count_ones()) }

// Fills a buffer from this offset in the rows.
pub fn Bitmap.read(self, at: Size, edit into: [u8]) { into.copy_from(@rows[at..][..into.size]) }
