// Netpbm's black-and-white format, PBM. It's read in its raw (P4) and plain (P1) forms, and written
// raw. In both, a 1 is black, which is ink.
import ./bitmap { Bitmap }

pub table Problem | message: LogLine {
  not_pbm         | "this isn't a black-and-white PBM image, which begins with P1 or P4"
  bad_size        | "the header needs a width and a height, as whole numbers from 1 up"
  bad_pixel       | "a pixel is neither 0 nor 1"
  cut_short       | "the file ends before the image does"
  extra_data      | "there's more data after the image, such as a second page"
}

const whitespace = ascii_set_where(c => c is ' ' | '\t'..='\r')
const digits = ascii_set_where(c => c is '0'..='9')
const line_end = ascii_set("\r\n")

type Reader { rest: [u8] }

// A comment runs from # to the end of its line. This stops at the line break.
fn Reader.skip_comment(edit self) {
  if @rest.first() == '#' { @rest = @rest[(@rest.find_in(line_end) else @rest.size)..] }
}

fn Reader.skip_blanks(edit self) {
  loop {
    @rest = @rest[@rest.skip(0, whitespace)..]
    if @rest.first() != '#' { return }
    @skip_comment()
  }
}

// Reads a width or a height, and just one whitespace byte after it, since raw pixels may look like
// more.
fn Reader.dimension(edit self) -> Size {
  @skip_blanks()
  end = @rest.skip(0, digits)
  number = @rest[..end].parse_digits(10) else fail Problem.bad_size
  size = Size.of(number) else fail Problem.bad_size
  @rest = @rest[end..]
  @skip_comment()
  separator = @rest.first() else fail Problem.cut_short
  if size == 0 or not whitespace.has(separator) { fail Problem.bad_size }
  @rest = @rest[1..]
  size
}

// `size` is the header's own, in bytes.
pub data Header { is_raw: Bool, width: Size, height: Size, size: Size }

// Reads the header at the start of a file.
pub fn header(start: [u8]) -> Header {
  is_raw = start.starts_with("P4")
  if not is_raw and not start.starts_with("P1") { fail Problem.not_pbm }

  var reader = Reader { rest: start[2..] }
  width = reader.dimension()
  height = reader.dimension()
  Header { is_raw, width, height, size: start.size - reader.rest.size }
}

// The fewest bytes that a raw file with this header can have.
pub spec fn Header.full_size(self) -> Int { @size + @height * @width.ceil_div(8) }

pub spec fn is_blank(bytes: [u8]) -> Bool {
  every byte in bytes { byte is ' ' | '\t'..='\r' }
}

// Where a raw image's pixels end. Asking this first keeps a header from claiming memory that the
// file doesn't fill.
pub fn Header.raw_end(self, file_size: Size) -> Size {
  require @width > 0, @size <= file_size
  claim if file_size < @full_size() { fails } else { succeeds and result == @full_size() }

  row_bytes = bitmap.row_bytes(@width)
  if @height > (file_size - @size) / row_bytes { fail Problem.cut_short }
  @size + @height * row_bytes
}

// Checks what follows the pixels. After raw ones, a # is more likely to be pixels that the header
// left out than a comment.
pub fn check_ending(rest: [u8]) {
  claim succeeds == is_blank(rest)

  if rest.skip(0, whitespace) < rest.size { fail Problem.extra_data }
}

fn Reader.plain_pixels(edit self, width: Size, height: Size) -> Bitmap {
  if height > @rest.size / width { fail Problem.cut_short }

  var image = Bitmap.blank(width, height)
  for y in 0..height {
    for x in 0..width {
      @skip_blanks()
      match @rest.first() {
        some('1') => image.paint(x, y)
        some('0') => {}
        some(_) => fail Problem.bad_pixel
        none => fail Problem.cut_short
      }

      @rest = @rest[1..]
    }
  }

  image
}

pub fn decode(file: [u8]) -> Bitmap {
  // A raw file is refused unless it has all of its pixels, and only whitespace after them.
  claim if succeeds {
    any header(start) returned head {
      start == file
        and (not head.is_raw
          or (head.full_size() <= file.size and is_blank(file[head.full_size()..])))
    }
  }

  head = header(file)
  if head.is_raw {
    end = head.raw_end(file.size)
    check_ending(file[end..])
    return Bitmap.of_rows(head.width, head.height, copy file[head.size..end])
  }

  var reader = Reader { rest: file[head.size..] }
  image = reader.plain_pixels(head.width, head.height)
  reader.skip_blanks()
  check_ending(reader.rest)
  image
}

// What comes before the rows in a raw file.
pub fn raw_header(width: Size, height: Size) -> Text { "P4\n{width} {height}\n" }

pub fn encode(image: Bitmap) -> List<u8> {
  concat([raw_header(image.width, image.height), image.rows])
}
