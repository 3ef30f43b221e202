// A black-and-white image whose rows are packed into 64-bit words. A set bit is ink, and a word's
// highest bit is its leftmost pixel.
//
// The image is padded to whole tiles, and then by one word on each side and one row above and
// below. All of that padding is blank, so vector code can read past an edge without testing for it.

pub const tile_words = 4  // A tile is as wide as a 256-bit vector.
pub const tile_rows = 16

pub type Bitmap {
  pub readonly width: Size,
  pub readonly height: Size,
  pub readonly stride: Size,  // the number of words from one row to the next
  pub readonly words: List<u64>,
}

Bitmap is Equal

pub fn Bitmap.blank(width: Size, height: Size) -> Bitmap {
  stride = width.ceil_div(64).round_up(tile_words) + 2
  rows = height.round_up(tile_rows) + 2
  Bitmap { width, height, stride, words: List.filled(rows * stride, u64(0)) }
}

// Whether every bit that's set in `part` is set in `whole`.
pub spec fn is_subset(part: [u64], whole: [u64]) -> Bool {
  part.size == whole.size and every i in 0..part.size { (part[i] & ~whole[i]) == 0 }
}

// Returns an image of the same size, with some of this one's ink. So its padding is blank too.
pub fn Bitmap.reduced_to(self, take words: List<u64>) -> Bitmap {
  proved require is_subset(words, @words)

  Bitmap { width: @width, height: @height, stride: @stride, words }
}

// Returns the position in `words` of the word that has this pixel.
pub fn Bitmap.word_index(self, x: Size, y: Size) -> Size { (y + 1) * @stride + 1 + x / 64 }

pub fn Bitmap.tiles_across(self) -> Size { @width.ceil_div(64 * tile_words) }
pub fn Bitmap.tiles_down(self) -> Size { @height.ceil_div(tile_rows) }

// Returns the position in `words` of a tile's top left word.
pub fn Bitmap.tile_index(self, column: Size, row: Size) -> Size {
  @word_index(column * tile_words * 64, row * tile_rows)
}

fn pixel_bit(x: Size) -> u64 { u64(1) << (63 - x % 64) }

// What claims mean by ink. Unlike `has_ink`, it has an answer for any list of words.
pub spec fn Bitmap.is_inked(self, x: Int, y: Int) -> Bool {
  if not (0 <= x < @width and 0 <= y < @height) { return false }
  @words.get((y + 1) * @stride + 1 + x / 64) is some(word) and ((word >> (63 - x % 64)) & 1) == 1
}

// Everything outside the image counts as blank paper.
pub fn Bitmap.has_ink(self, x: Int, y: Int) -> Bool {
  claim result == @is_inked(x, y)

  0 <= x < @width and 0 <= y < @height and (@words[@word_index(x, y)] & pixel_bit(x)) != 0
}

pub fn Bitmap.paint(edit self, x: Size, y: Size) {
  require x < @width, y < @height

  @words[@word_index(x, y)] |= pixel_bit(x)
}

pub fn Bitmap.erase(edit self, x: Size, y: Size) {
  require x < @width, y < @height

  @words[@word_index(x, y)] &= ~pixel_bit(x)
}

// Returns the first column in `from..to` that has ink in this row. It passes over a word at a time.
pub fn Bitmap.find_ink(self, from: Size, to: Size, y: Size) -> Size? {
  require to <= @width, y < @height

  var x = from
  while x < to {
    ahead = @words[@word_index(x, y)] <<% (x % 64)
    if ahead != 0 {
      found = x + ahead.leading_zeros()
      return if found < to { found } else { none }
    }

    x += 64 - x % 64
  }

  none
}

pub fn Bitmap.ink_count(self) -> Int { @words.sum(word => word.count_ones()) }

// The number of bytes in a row that has eight pixels to a byte, leftmost in the highest bit.
pub fn Bitmap.row_bytes(self) -> Size { @width.ceil_div(8) }

// Replaces a row. The bits that are left over in the last byte are ignored.
pub fn Bitmap.set_row(edit self, y: Size, bytes: [u8]) {
  require y < @height, bytes.size == @row_bytes()

  for x in 0..@width by 64 {
    word = bytes[x / 8..].load_le64_padded().swap_bytes()
    @words[@word_index(x, y)] = word & leftmost_bits(min(@width - x, 64))
  }
}

// Appends a row to `bytes`, in the form that `set_row` takes.
pub fn Bitmap.append_row(self, y: Size, edit bytes: List<u8>) {
  require y < @height

  end = bytes.size + @row_bytes()
  for x in 0..@width by 64 { bytes.put_be64(@words[@word_index(x, y)]) }
  bytes.truncate(end)
}

// All of the rows, in that form.
pub fn Bitmap.packed(self) -> List<u8> {
  var bytes = List<u8>()
  for y in 0..@height { @append_row(y, edit bytes) }
  bytes
}

fn leftmost_bits(count: Int) -> u64 {
  require 1 <= count <= 64

  u64.max_value() <<% (64 - count)
}
