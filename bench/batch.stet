// Draws a day's batch of 100 scans for bench/time.py, in the folder that it's given.
import io
import random
import /src/bitmap { Bitmap }
import /src/brush { Point }
import /src/lettering { Hand }
import /src/pbm

// From letters that stand apart, to a tangle in which even the lines of text touch.
table Spacing | letter_gap: F64 | line_height: F64 {
  loose       | 4.0             | 28.0
  joined      | 1.5             | 29.0
  tangled     | 2.5             | 21.0
}

fn lettered(
  width: Size,
  height: Size,
  hand: Hand,
  spacing: Spacing,
  edit rng: random.Rng,
) -> Bitmap {
  var sheet = Bitmap.blank(width, height), y = 21.0 * hand.unit
  while y + 8.0 * hand.unit < F64(height) {
    var x = 5.0 * hand.unit
    while x + 15.0 * hand.unit < F64(width) {
      letter = if rng.chance(0.12) { ' ' } else { u8(rng.between('a', 'z')) }
      origin = Point { x, y: y + hand.unit * rng.float() }
      x += (hand.draw(edit sheet, letter, origin, edit rng) + spacing.letter_gap) * hand.unit
    }

    y += spacing.line_height * hand.unit
  }

  sheet
}

fn blot(edit sheet: Bitmap, left: Int, top: Int, is_ink: Bool, edit rng: random.Rng) {
  (width, height) = (rng.between(1, 4), rng.between(1, 4))
  for y in top..min(top + height, sheet.height) {
    for x in left..min(left + width, sheet.width) {
      if is_ink { sheet.paint(x, y) } else { sheet.erase(x, y) }
    }
  }
}

// Adds what a scanner does: ragged edges, pinholes and dust.
fn scanned(clean: Bitmap, edit rng: random.Rng) -> Bitmap {
  var sheet = copy clean
  for y in 0..clean.height {
    for x in 0..clean.width {
      is_ink = clean.has_ink(x, y)
      sides = [(x - 1, y), (x + 1, y), (x, y - 1), (x, y + 1)]
      if sides.any(((u, v)) => clean.has_ink(u, v) != is_ink) and rng.chance(0.2) {
        if is_ink { sheet.erase(x, y) } else { sheet.paint(x, y) }
      } else if is_ink and rng.chance(0.0003) {
        blot(edit sheet, x, y, false, edit rng)
      }
    }
  }

  for _ in 0..1000 {
    blot(edit sheet, rng.below(sheet.width), rng.below(sheet.height), true, edit rng)
  }

  sheet
}

fn main() {
  [folder] = Env.args() else panic("usage: batch FOLDER")
  io.make_folders("{folder}")
  for number in 0..100 {
    var rng = random.new(number)
    (is_large, is_scanned, spacing) = (number >= 90, number % 2 == 1, Spacing.all[number / 2 % 3])
    (width, height) = if is_large { (9_900, 13_900) } else { (3_900, 3_900) }
    thickness = if is_large { 100.0 + 50.0 * rng.float() } else { 42.0 + 18.0 * rng.float() }
    hand = Hand { unit: thickness * (0.48 + 0.08 * rng.float()), thickness }
    clean = lettered(width + rng.below(200), height + rng.below(200), hand, spacing, edit rng)
    sheet = if is_scanned { scanned(clean, edit rng) } else { clean }

    size = if is_large { "large" } else { "small" }
    name = "{size}-{if is_scanned { "scanned" } else { "clean" }}-{spacing.name}-{number}.pbm"
    io.save("{folder}/{name}", pbm.encode(sheet))
    Console.print("{name}: {100 * sheet.ink_count() / (sheet.width * sheet.height)}% ink")
  }
}
