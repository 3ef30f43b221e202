// Netpbm's black-and-white format, PBM. It's read in its raw (P4) and plain (P1) forms, and written
// raw. In both, a 1 is black, which is ink.
import ./bitmap { Bitmap }

pub table Problem | message: LogLine {
  not_pbm         | "this isn't a black-and-white PBM image, which begins with P1 or P4"
  bad_size        | "the header needs a width and a height, as whole numbers from 1 up"
  bad_pixel       | "a pixel is neither 0 nor 1"
  cut_short       | "the file ends before the image does"
  extra_data      | "there's more data after the image, such as a second page"
}

const whitespace = ascii_set_where(c => c is ' ' | '\t'..='\r')
const digits = ascii_set_where(c => c is '0'..='9')
const line_end = ascii_set("\r\n")

type Reader { rest: [u8] }

// A comment runs from # to the end of its line. This stops at the line break.
fn Reader.skip_comment(edit self) {
  if @rest.first() == '#' { @rest = @rest[(@rest.find_in(line_end) else @rest.size)..] }
}

fn Reader.skip_blanks(edit self) {
  loop {
    @rest = @rest[@rest.skip(0, whitespace)..]
    if @rest.first() != '#' { return }
    @skip_comment()
  }
}

// Reads a width or a height, and just one whitespace byte after it, since raw pixels may look like
// more.
fn Reader.dimension(edit self) -> Size {
  @skip_blanks()
  end = @rest.skip(0, digits)
  number = @rest[..end].parse_digits(10) else fail Problem.bad_size
  size = Size.of(number) else fail Problem.bad_size
  @rest = @rest[end..]
  @skip_comment()
  separator = @rest.first() else fail Problem.cut_short
  if size == 0 or not whitespace.has(separator) { fail Problem.bad_size }
  @rest = @rest[1..]
  size
}

fn Reader.raw_pixels(edit self, width: Size, height: Size) -> Bitmap {
  // This comes first, so that a header can't ask for memory that the file doesn't fill.
  if height > @rest.size / width.ceil_div(8) { fail Problem.cut_short }

  var image = Bitmap.blank(width, height)
  for y in 0..height {
    image.set_row(y, @rest[..image.row_bytes()])
    @rest = @rest[image.row_bytes()..]
  }

  image
}

fn Reader.plain_pixels(edit self, width: Size, height: Size) -> Bitmap {
  if height > @rest.size / width { fail Problem.cut_short }

  var image = Bitmap.blank(width, height)
  for y in 0..height {
    for x in 0..width {
      @skip_blanks()
      match @rest.first() {
        some('1') => image.paint(x, y)
        some('0') => {}
        some(_) => fail Problem.bad_pixel
        none => fail Problem.cut_short
      }

      @rest = @rest[1..]
    }
  }

  image
}

pub fn decode(file: [u8]) -> Bitmap {
  is_raw = file.starts_with("P4")
  if not is_raw and not file.starts_with("P1") { fail Problem.not_pbm }

  var reader = Reader { rest: file[2..] }
  width = reader.dimension()
  height = reader.dimension()
  image = if is_raw { reader.raw_pixels(width, height) } else { reader.plain_pixels(width, height) }

  // After raw pixels, a # is more likely to be pixels that the header left out than a comment.
  if not is_raw { reader.skip_blanks() }
  if reader.rest.skip(0, whitespace) < reader.rest.size { fail Problem.extra_data }
  image
}

pub fn encode(image: Bitmap) -> List<u8> {
  var file = "P4\n{image.width} {image.height}\n".into_bytes()
  for y in 0..image.height { image.append_row(y, edit file) }
  file
}
