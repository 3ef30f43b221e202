// Draws the trial's sheet of brush lettering. It's the same on every run.
import random
import ./bitmap { Bitmap }
import ./brush { Point }

const sheet_size = 4096
const slant = 0.16
const line_spacing = 640.0

pub data Hand {
  unit: F64,       // pixels to one unit of the alphabet below
  thickness: F64,  // the brush's width in pixels, at its heaviest
}

const trial_hand = Hand { unit: 22.0, thickness: 50.0 }

const wording: List<Text> = [
  "the quick brown",
  "fox jumps over",
  "the lazy dog.",
  "sphinx of black",
  "quartz, judge",
  "my vow!",
]

// A letter's width, and its strokes with | between them. A stroke is a curve through its points,
// and a single point is a dot. From the baseline, small letters rise 10 units and tall ones 18.
table glyph(letter: u8) -> (F64, Str) {
  'a'  => (10.0, "7,9 4,10 1,8 0,4 2,0 5,1 8,5 | 8,10 8,5 8,1 10,0")
  'b'  => (8.0, "0,18 0,9 0,0 | 0,6 3,9 6,10 8,6 7,2 4,0 0,1")
  'c'  => (7.0, "7,9 4,10 1,8 0,4 1,1 4,0 7,1")
  'd'  => (10.0, "7,9 4,10 1,8 0,4 2,0 5,1 8,5 | 8,18 8,9 8,2 10,0")
  'e'  => (8.0, "0,4 4,5 7,7 6,10 2,9 0,5 1,1 4,0 8,1")
  'f'  => (7.0, "8,17 6,18 3,16 3,8 3,0 2,-5 | 0,10 3,10 7,10")
  'g'  => (8.0, "7,9 4,10 1,8 0,4 2,0 5,1 8,5 | 8,10 8,3 8,-3 6,-7 3,-7 0,-5")
  'h'  => (9.0, "0,18 0,9 0,0 | 0,5 3,9 6,10 7,7 7,2 9,0")
  'i'  => (2.0, "0,10 0,6 0,2 2,0 | 0,15")
  'j'  => (2.0, "2,10 2,3 2,-3 0,-7 -3,-6 | 2,15")
  'k'  => (8.0, "0,18 0,9 0,0 | 7,11 4,7 0,4 | 3,6 5,2 8,0")
  'l'  => (3.0, "0,18 0,9 0,2 3,0")
  'm'  => (14.0, "0,10 0,5 0,0 | 0,5 2,9 5,10 6,7 6,0 | 6,5 8,9 11,10 12,7 12,2 14,0")
  'n'  => (9.0, "0,10 0,5 0,0 | 0,5 3,9 6,10 7,7 7,2 9,0")
  'o'  => (8.0, "5,10 1,8 0,4 1,1 4,0 7,2 8,6 7,9 4,10")
  'p'  => (8.0, "0,10 0,1 0,-7 | 0,6 3,9 6,10 8,6 7,2 4,0 0,1")
  'q'  => (9.0, "7,9 4,10 1,8 0,4 2,0 5,1 8,5 | 8,10 8,1 8,-7")
  'r'  => (6.0, "0,10 0,5 0,0 | 0,5 2,9 5,10 7,9")
  's'  => (7.0, "7,9 4,10 1,9 1,6 5,4 6,1 3,0 0,1")
  't'  => (7.0, "2,15 2,8 2,2 4,0 7,1 | -1,10 2,10 6,10")
  'u'  => (10.0, "0,10 0,4 1,0 4,1 8,5 | 8,10 8,5 8,1 10,0")
  'v'  => (8.0, "0,10 2,5 3,0 | 3,0 6,4 8,10")
  'w'  => (13.0, "0,10 1,5 2,0 | 2,0 5,4 6,9 | 6,9 7,4 9,0 | 9,0 12,4 13,10")
  'x'  => (8.0, "0,10 4,5 8,0 | 8,10 4,5 0,0")
  'y'  => (8.0, "0,10 0,4 1,0 4,1 8,5 | 8,10 8,3 8,-3 6,-7 3,-7 0,-5")
  'z'  => (8.0, "0,10 4,10 8,10 | 8,10 4,5 0,0 | 0,0 4,0 8,0")
  '.'  => (1.0, "1,0")
  ','  => (1.0, "1,1 1,-1 0,-3")
  '!'  => (1.0, "1,18 1,11 1,5 | 1,0")
  ' '  => (3.0, "")
  else => panic("the wording only has letters of this alphabet")
}

const letter_gap = 3.4

fn line_width(line: Str) -> F64 {
  var width = -letter_gap
  for letter in line.bytes { width += glyph(letter).0 + letter_gap }
  width * trial_hand.unit
}

// Puts a point such as "7,9" on the sheet, with a slant and a little of a hand's unsteadiness.
fn place(point: Str, origin: Point, unit: F64, edit rng: random.Rng) -> Point {
  (across, some(up)) = point.cut(',') else panic("a point has a comma")
  (some(x), some(y)) = (across.to_float(), up.to_float()) else panic("a point is two numbers")
  Point {
    x: origin.x + unit * (x + slant * y + 0.4 * (rng.float() - 0.5)),
    y: origin.y - unit * (y + 0.4 * (rng.float() - 0.5)),
  }
}

// Draws a letter whose baseline starts at `origin`, and returns its width in units.
pub fn Hand.draw(self, edit sheet: Bitmap, letter: u8, origin: Point, edit rng: random.Rng) -> F64 {
  (width, strokes) = glyph(letter)
  for stroke in strokes.split('|') {
    points = stroke.words().map(point => place(point, origin, @unit, edit rng))
    match points {
      [] => {}
      [dot] => brush.dab(edit sheet, dot, 0.55 * @thickness)
      else => brush.stroke(edit sheet, points, @thickness)
    }
  }

  width
}

pub fn sheet() -> Bitmap {
  var image = Bitmap.blank(sheet_size, sheet_size), rng = random.new(1984)
  unit = trial_hand.unit
  for index, line in wording {
    var x = (F64(sheet_size) - line_width(line)) / 2.0
    for letter in line.bytes {
      baseline = (F64(index) + 0.9) * line_spacing + 0.8 * unit * (rng.float() - 0.5)
      width = trial_hand.draw(edit image, letter, Point { x, y: baseline }, edit rng)
      x += (width + letter_gap) * unit
    }
  }

  image
}
