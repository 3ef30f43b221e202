// Each round over the tiles that are due is a round over the whole sheet. A tile is only left
// asleep if the last round changed nothing in it, and then this one wouldn't change its core.
part of patch

pub spec fn Patch.has_due(self, count: Int) -> Bool {
  0 <= count <= @due.size
    and @due.size == @links.size
    and @links.size < 32 * @wakeups.words.size
    and is_rising(@due[..count])
}

// Whether tile i has the sheet as it is after some passes, in its core and in its margin.
spec fn Shape.has_pixels(
  self,
  scan: Bitmap,
  ink: Tile,
  i: Int,
  in_core: Int,
  in_margin: Int,
) -> Bool {
  every x in 0..side, y in 0..side {
    ink.has(x, y) == @pixel(scan, if tile.is_core(x, y) { in_core } else { in_margin }, i, x, y)
  }
}

spec fn Shape.has_core(self, scan: Bitmap, ink: Tile, i: Int, passes: Int) -> Bool {
  every x in 2..30, y in 2..30 { ink.has(x, y) == @pixel(scan, passes, i, x, y) }
}

// Whether the round after these passes leaves tile i's place alone, apart from a border.
spec fn Shape.is_still(self, scan: Bitmap, passes: Int, i: Int, inset: Int) -> Bool {
  opaque

  every x in inset..side - inset, y in inset..side - inset {
    @pixel(scan, passes + 2, i, x, y) == @pixel(scan, passes, i, x, y)
  }
}

spec fn Shape.may_sleep(self, scan: Bitmap, passes: Int, ink: Tile, i: Int) -> Bool {
  passes >= 2 and @is_still(scan, passes - 2, i, 0) and @has_pixels(scan, ink, i, passes, passes)
}

spec fn Shape.is_ready(self, scan: Bitmap, passes: Int, tiles: [Tile], due: [u32]) -> Bool {
  opaque

  @has_blank_ends(tiles) and every i in 1..tiles.size - 1 {
    @has_core(scan, tiles[i], i, passes)
      and (is_listed(due, i) or @may_sleep(scan, passes, tiles[i], i))
  }
}

// What holds before each round.
pub spec fn Patch.is_ready(self, start: Start, passes: Int, tiles: [Tile], count: Int) -> Bool {
  passes >= 0
    and passes % 2 == 0
    and @shape() == start.shape
    and @has_due(count)
    and every scan: Bitmap {
      if start.is_of(scan) { start.shape.is_ready(scan, passes, tiles, @due[..count]) }
    }
}

// Whether this round's changes to tile i's core have woken every tile that has them.
spec fn Shape.has_told(self, scan: Bitmap, passes: Int, i: Int, wakeups: Wakeups) -> Bool {
  opaque

  @has(i) and every x in 2..30, y in 2..30 {
    if @pixel(scan, passes + 2, i, x, y) != @pixel(scan, passes, i, x, y) {
      wakeups.knows_of(i, @links[i], x, y)
    }
  }
}

spec fn Shape.is_done(
  self,
  scan: Bitmap,
  passes: Int,
  ink: Tile,
  i: Int,
  wakeups: Wakeups,
) -> Bool {
  @has_pixels(scan, ink, i, passes + 2, passes) and @has_told(scan, passes, i, wakeups)
}

spec fn Shape.is_midway(
  self,
  scan: Bitmap,
  passes: Int,
  tiles: [Tile],
  waiting: [u32],
  wakeups: Wakeups,
) -> Bool {
  opaque

  @has_blank_ends(tiles) and (every i in waiting { @has(i) }) and every i in 1..tiles.size - 1 {
    if is_listed(waiting, i) {
      @has_pixels(scan, tiles[i], i, passes, passes)
    } else {
      @is_done(scan, passes, tiles[i], i, wakeups)
    }
  }
}

// What holds once `at` of the tiles that are due have been updated.
pub spec fn Patch.is_midway(
  self,
  start: Start,
  passes: Int,
  tiles: [Tile],
  at: Int,
  count: Int,
) -> Bool {
  passes >= 0
    and passes % 2 == 0
    and @shape() == start.shape
    and @has_due(count)
    and 0 <= at <= count
    and every scan: Bitmap {
      if start.is_of(scan) {
        start.shape.is_midway(scan, passes, tiles, @due[at..count], @wakeups)
      }
    }
}

pub proof fn begins_ready(start: Start, patch: Patch, count: Int) {
  require patch.shape() == start.shape, patch.has_due(count)
  require every i in 1..patch.links.size - 1 { is_listed(patch.due[..count], i) }
  claim patch.is_ready(start, 0, start.tiles, count)
}

proof fn stays_still_inside(shape: Shape, scan: Bitmap, passes: Int, i: Int, inset: Int) {
  require passes >= 0, shape.has(i), shape.is_still(scan, passes, i, inset)
  claim shape.is_still(scan, passes + 1, i, inset + 1)

  place = shape.places[i]
  prove every x in inset + 1..31 - inset, y in inset + 1..31 - inset {
    shape.pixel(scan, passes + 3, i, x, y) == shape.pixel(scan, passes + 1, i, x, y)
  } by {
    prove every u in place.x(x) - 1..place.x(x) + 2, v in place.y(y) - 1..place.y(y) + 2 {
      model.is_still(scan, passes, u, v)
    } by {
      (p, q) = (u - place.x(0), v - place.y(0))
      prove shape.pixel(scan, passes + 2, i, p, q) == shape.pixel(scan, passes, i, p, q)
    }
  }
}

// This is why a tile can be left asleep.
proof fn sleeper_is_done(
  shape: Shape,
  scan: Bitmap,
  passes: Int,
  ink: Tile,
  i: Int,
  wakeups: Wakeups,
) {
  require shape.has(i), shape.may_sleep(scan, passes, ink, i)
  claim shape.is_done(scan, passes, ink, i, wakeups)

  stays_still_inside(shape, scan, passes - 1, i, 1)
}

proof fn refreshed_pixel(
  start: Start,
  scan: Bitmap,
  passes: Int,
  tiles: [Tile],
  due: [u32],
  i: Int,
  x: Int,
  y: Int,
) {
  require start.is_of(scan), passes >= 0, start.shape.is_ready(scan, passes, tiles, due)
  require start.shape.has(i), 0 <= x < side, 0 <= y < side, every j in due { start.shape.has(j) }

  spec source = row_source(start.shape.links, due, i, y)
  claim with_sides_has(tiles, due, source.0, x, source.1)
    == start.shape.pixel(scan, passes, i, x, y)

  (shape, (j, v)) = (start.shape, source)
  is_same_upright(start, scan, passes, i, x, y)
  if is_listed(due, j) { is_same_sideways(start, scan, passes, j, x, v) }
}

// After the refresh, each tile that's due has the sheet's own pixels in its margin.
pub proof fn refresh_begins_the_round(
  start: Start,
  passes: Int,
  patch: Patch,
  count: Int,
  stale: [Tile],
  tiles: [Tile],
) {
  require patch.is_ready(start, passes, stale, count)
  require is_refreshed(patch.links, stale, tiles, patch.due[..count])
  claim patch.is_midway(start, passes, tiles, 0, count)

  (shape, due) = (start.shape, patch.due[..count])
  prove every scan: Bitmap {
    if start.is_of(scan) { shape.is_midway(scan, passes, tiles, due, patch.wakeups) }
  } by {
    prove every i in 1..tiles.size - 1, x in 0..side, y in 0..side {
      tiles[i].has(x, y) == shape.pixel(scan, passes, i, x, y)
    } by {
      refreshed_pixel(start, scan, passes, stale, due, i, x, y)
    }

    prove every i in 1..tiles.size - 1 {
      if not is_listed(due, i) { shape.is_done(scan, passes, tiles[i], i, patch.wakeups) }
    } by {
      sleeper_is_done(shape, scan, passes, tiles[i], i, patch.wakeups)
    }
  }
}

proof fn has_still_told(
  shape: Shape,
  scan: Bitmap,
  passes: Int,
  i: Int,
  earlier: Wakeups,
  wakeups: Wakeups,
) {
  require wakeups.includes(earlier)
  claim if shape.has_told(scan, passes, i, earlier) { shape.has_told(scan, passes, i, wakeups) }
}

proof fn updated_tile_is_done(
  shape: Shape,
  scan: Bitmap,
  passes: Int,
  i: Int,
  before: Tile,
  after: Tile,
  kept: Tile,
  wakeups: Wakeups,
) {
  require shape.has(i),
    shape.has_pixels(scan, before, i, passes, passes),
    has_core_of(before, after, kept)
  require if before.shows(scan, passes, shape.places[i], 0) {
    after.shows(scan, passes + 2, shape.places[i], 2)
  }

  require wakeups.knows_of_changes(i, shape.links[i], before, after)
  claim shape.is_done(scan, passes, kept, i, wakeups)
}

pub proof fn update_goes_on(
  start: Start,
  passes: Int,
  earlier: Patch,
  patch: Patch,
  before: [Tile],
  tiles: [Tile],
  at: Int,
  count: Int,
  ink: Tile,
) {
  require earlier.is_midway(start, passes, before, at, count), at < count

  spec i = earlier.due[at]

  require patch.has_noted(earlier, before, tiles, i, ink)
  require every scan: Bitmap, place: Place {
    if before[i].shows(scan, passes, place, 0) { ink.shows(scan, passes + 2, place, 2) }
  }

  claim patch.is_midway(start, passes, tiles, at + 1, count)

  (shape, waiting, rest) = (start.shape, patch.due[at..count], patch.due[at + 1..count])

  prove every j in 1..tiles.size - 1 { is_listed(waiting, j) == (j == i or is_listed(rest, j)) }
  prove every scan: Bitmap {
    if start.is_of(scan) { shape.is_midway(scan, passes, tiles, rest, patch.wakeups) }
  } by {
    updated_tile_is_done(shape, scan, passes, i, before[i], ink, tiles[i], patch.wakeups)
    prove every j in 1..tiles.size - 1 {
      if not is_listed(waiting, j) { shape.has_told(scan, passes, j, patch.wakeups) }
    } by {
      has_still_told(shape, scan, passes, j, earlier.wakeups, patch.wakeups)
    }
  }
}

// A change to any of a tile's pixels was made in some core, which woke it.
proof fn change_wakes(
  start: Start,
  scan: Bitmap,
  passes: Int,
  wakeups: Wakeups,
  i: Int,
  x: Int,
  y: Int,
) {
  spec shape = start.shape

  require start.is_of(scan), passes >= 0, shape.has(i), 0 <= x < side, 0 <= y < side
  require every j in 1..shape.places.size - 1 { shape.has_told(scan, passes, j, wakeups) }

  claim wakeups.wakes(i)
    or shape.pixel(scan, passes + 2, i, x, y) == shape.pixel(scan, passes, i, x, y)

  (j, u) = sideways(i, x)
  is_same_sideways(start, scan, passes, i, x, y)
  is_same_sideways(start, scan, passes + 2, i, x, y)
  if not shape.has(j) { return }
  (k, v) = shape.upright(j, y)
  is_same_upright(start, scan, passes, j, u, y)
  is_same_upright(start, scan, passes + 2, j, u, y)
  if not shape.has(k) { return }
  unfold shape.has_told(scan, passes, k, wakeups)
}

pub proof fn only_woken_tiles_matter(
  start: Start,
  passes: Int,
  earlier: Patch,
  patch: Patch,
  tiles: [Tile],
  were_due: Int,
  count: Int,
) {
  require earlier.is_midway(start, passes, tiles, were_due, were_due)
  require patch.shape() == start.shape, patch.has_due(count), patch.has_woken(earlier, count)
  claim patch.is_ready(start, passes + 2, tiles, count)

  (shape, due, wakeups) = (start.shape, patch.due[..count], earlier.wakeups)
  prove every scan: Bitmap {
    if start.is_of(scan) { shape.is_ready(scan, passes + 2, tiles, due) }
  } by {
    prove every i in 1..tiles.size - 1 {
      if not wakeups.wakes(i) { shape.may_sleep(scan, passes + 2, tiles[i], i) }
    } by {
      prove every x in 0..side, y in 0..side {
        shape.pixel(scan, passes + 2, i, x, y) == shape.pixel(scan, passes, i, x, y)
      } by {
        change_wakes(start, scan, passes, wakeups, i, x, y)
      }
    }
  }
}

// Once a round changes nothing in a cluster, no later one does.
proof fn stays_still(start: Start, scan: Bitmap, passes: Int, later: Int, i: Int) {
  spec shape = start.shape

  require start.is_of(scan), 0 <= passes <= later, shape.has(i)
  require every j in 1..shape.places.size - 1 { shape.is_still(scan, passes, j, 0) }
  decreases later - passes

  claim shape.is_still(scan, later, i, 0)

  if later == passes { return }
  prove every x in 0..side, y in 0..side {
    shape.pixel(scan, later + 2, i, x, y) == shape.pixel(scan, later, i, x, y)
  } by {
    (j, u) = sideways(i, x)
    is_same_sideways(start, scan, later, i, x, y)
    is_same_sideways(start, scan, later + 2, i, x, y)
    if shape.has(j) {
      k = shape.upright(j, y).0
      is_same_upright(start, scan, later, j, u, y)
      is_same_upright(start, scan, later + 2, j, u, y)
      if shape.has(k) {
        stays_still(start, scan, passes, later - 1, k)
        stays_still_inside(shape, scan, later - 1, k, 0)
      }
    }
  }
}

pub spec fn Shape.has_lines(self, scan: Bitmap, tiles: [Tile]) -> Bool {
  tiles.size == @places.size
    and every i in 1..tiles.size - 1 { tiles[i].shows_lines(scan, @places[i]) }
}

pub proof fn ends_with_the_lines(start: Start, passes: Int, patch: Patch, tiles: [Tile]) {
  require patch.is_ready(start, passes, tiles, 0)
  claim every scan: Bitmap {
    if start.is_of(scan) { start.shape.has_lines(scan, tiles) }
  } by {
    shape = start.shape
    prove every i in 1..tiles.size - 1 { tiles[i].shows_lines(scan, shape.places[i]) } by {
      place = shape.places[i]
      prove every x in 0..side, y in 0..side {
        tiles[i].has(x, y) == model.survives(scan, place.x(x), place.y(y))
      } by {
        prove every later: model.Passes {
          if later.count >= passes { model.is_still(scan, later.count, place.x(x), place.y(y)) }
        } by {
          stays_still(start, scan, passes - 2, later.count, i)
        }

        model.is_final(scan, passes, place.x(x), place.y(y))
      }
    }
  }
}
