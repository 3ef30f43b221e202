import random

// A small sheet gives many ties, and a narrow one gives hulls that are just a line.
test "finds the pixel that trying them all does" (seed: u32) {
  var rng = random.new(seed)
  (width, height) = each((1, 40), (40, 1), (6, 6), (50, 50))
  path = List.filled_by(300, _ => Pixel { x: rng.below(width), y: rng.below(height) })
  hulls = Hulls.of(path)
  for _ in 0..30 {
    (from, to) = (rng.below(150), rng.below(301))
    piece = Piece { from: path[rng.below(300)], to: path[rng.below(300)] }
    expect hulls.farthest(from, to, piece).map(at => path[at])
      == path[from..max(from, to)].min_by(at => (-piece.scaled_distance(at), at.y, at.x))
  }
}
