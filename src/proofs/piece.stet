// The walk along a piece misses no pixel that the piece passes through, and a distance is always
// that of a point on the piece.
part of piece

// How far a coordinate is from `from`, in the direction of `to`.
spec fn progress(from: Int, to: Int, at: Int) -> Int {
  if to >= from { at - from } else { from - at }
}

// Whether a piece from 0,0 to `across`,`down` can pass through a pixel.
spec fn is_in_band(across: Int, down: Int, x: Int, y: Int) -> Bool {
  0 <= x <= across
    and 0 <= y <= down
    and (across + down == 0 or -(across + down) < 2 * (y * across - x * down) < across + down)
}

proof fn point_is_in_band(across: Int, down: Int, x: Int, y: Int, taken: Int, steps: Int) {
  require across >= 0, down >= 0, 0 <= taken <= steps
  require -steps < 2 * (across * taken - x * steps) < steps
  require -steps < 2 * (down * taken - y * steps) < steps
  claim is_in_band(across, down, x, y)
}

spec fn Piece.has_in_band(self, x: Int, y: Int) -> Bool {
  opaque

  is_in_band(
    (@to.x - @from.x).abs(),
    (@to.y - @from.y).abs(),
    progress(@from.x, @to.x, x),
    progress(@from.y, @to.y, y),
  )
}

proof fn stays_in_band(piece: Piece, x: Int, y: Int) {
  claim if piece.passes_through(x, y) { piece.has_in_band(x, y) }

  (from, to) = (piece.from, piece.to)
  prove every point: PointOnPiece {
    if point.is_between_ends()
        and 2 * point.offset(from.x, to.x, x).abs() < point.steps
        and 2 * point.offset(from.y, to.y, y).abs() < point.steps {
      piece.has_in_band(x, y)
    }
  } by {
    point_is_in_band(
      (to.x - from.x).abs(),
      (to.y - from.y).abs(),
      progress(from.x, to.x, x),
      progress(from.y, to.y, y),
      point.taken,
      point.steps,
    )
  }
}

spec fn lead_at(across: Int, down: Int, x: Int, y: Int) -> Int {
  across - down + 2 * (y * across - x * down)
}

// A step from x,y brings no other pixel of the band behind the walk than the one that it leads to.
proof fn step_skips_nothing(across: Int, down: Int, x: Int, y: Int, u: Int, v: Int) {
  require is_in_band(across, down, x, y), is_in_band(across, down, u, v), u > x or v > y
  claim u >= x + Int(lead_at(across, down, x, y) >= 0)
  claim v >= y + Int(lead_at(across, down, x, y) <= 0)
}

spec fn Piece.is_beyond(self, u: Int, v: Int, x: Int, y: Int) -> Bool {
  progress(@from.x, @to.x, u) > progress(@from.x, @to.x, x)
    or progress(@from.y, @to.y, v) > progress(@from.y, @to.y, y)
}

spec fn Piece.lead(self, x: Int, y: Int) -> Int {
  opaque

  lead_at(
    (@to.x - @from.x).abs(),
    (@to.y - @from.y).abs(),
    progress(@from.x, @to.x, x),
    progress(@from.y, @to.y, y),
  )
}

spec fn Piece.is_walked_to(self, scan: Bitmap, x: Int, y: Int, lead: Int) -> Bool {
  opaque

  @has_in_band(x, y) and lead == @lead(x, y) and every u: Int, v: Int {
    if @has_in_band(u, v) {
      scan.is_inked(u, v) or (u == x and v == y) or @is_beyond(u, v, x, y)
    }
  }
}

proof fn walks_on(piece: Piece, scan: Bitmap, x: Int, y: Int, lead: Int) {
  require piece.is_walked_to(scan, x, y, lead), scan.is_inked(x, y)

  spec (from, to) = (piece.from, piece.to)
  spec (across, down) = ((to.x - from.x).abs(), (to.y - from.y).abs())
  spec next_x = if lead >= 0 { x + (to.x - from.x).sign() } else { x }
  spec next_y = if lead <= 0 { y + (to.y - from.y).sign() } else { y }
  spec next_lead =
    lead - (if lead >= 0 { 2 * down } else { 0 }) + (if lead <= 0 { 2 * across } else { 0 })
  claim if x == to.x and y == to.y {
    piece.cuts_only_ink(scan)
  } else {
    piece.is_walked_to(scan, next_x, next_y, next_lead)
  }

  (i, j) = (progress(from.x, to.x, x), progress(from.y, to.y, y))
  if x == to.x and y == to.y {
    prove every u: Int, v: Int {
      if piece.passes_through(u, v) { scan.is_inked(u, v) }
    } by {
      stays_in_band(piece, u, v)
    }
  } else {
    prove lead == lead_at(across, down, i, j) and is_in_band(across, down, i, j)
    step_skips_nothing(across, down, i, j, across, down)
    prove next_lead == piece.lead(next_x, next_y)
    prove every u: Int, v: Int {
      if piece.has_in_band(u, v) and piece.is_beyond(u, v, x, y) {
        (u == next_x and v == next_y) or piece.is_beyond(u, v, next_x, next_y)
      }
    } by {
      step_skips_nothing(across, down, i, j, progress(from.x, to.x, u), progress(from.y, to.y, v))
    }
  }
}

// The foot of the perpendicular from x,y is `along` of `scale` steps along the piece.
proof fn foot_is_within(across: Int, down: Int, x: Int, y: Int, distance: Int) {
  spec (scale, along, aside) =
    (across * across + down * down, x * across + y * down, x * down - y * across)
  spec (u, v) = (across * along - x * scale, down * along - y * scale)
  claim if aside * aside <= distance * distance * scale {
    u * u + v * v <= distance * distance * scale * scale
  }
}

proof fn has_nearest_point(piece: Piece, at: Pixel, distance: Int) {
  spec (across, down) = (piece.to.x - piece.from.x, piece.to.y - piece.from.y)
  spec (x, y) = (at.x - piece.from.x, at.y - piece.from.y)
  spec (u, v) = (at.x - piece.to.x, at.y - piece.to.y)
  spec (scale, along, aside) =
    (max(across * across + down * down, 1), x * across + y * down, x * down - y * across)
  spec (limit, is_near) = (distance * distance * scale, piece.comes_within(distance, at.x, at.y))
  claim if (x * x + y * y) * scale <= limit { is_near } by {
    prove piece.is_within_at(PointOnPiece { taken: 0, steps: 1 }, distance, at.x, at.y)
  }

  claim if (u * u + v * v) * scale <= limit { is_near } by {
    prove piece.is_within_at(PointOnPiece { taken: 1, steps: 1 }, distance, at.x, at.y)
  }

  claim if 0 < along < scale and aside * aside <= limit { is_near } by {
    prove scale == across * across + down * down
    foot_is_within(across, down, x, y, distance)
    prove piece.is_within_at(
      PointOnPiece { taken: along, steps: across * across + down * down },
      distance,
      at.x,
      at.y,
    )
  }
}
