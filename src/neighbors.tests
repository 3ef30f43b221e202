import ./plain

// Gives the pixel in one bit these neighbors, and gives the other 31 pixels the opposite ones.
fn neighbors_at(bit: u32, ring: plain.Ring) -> Neighbors {
  words = ring.map(is_ink => if is_ink { bit } else { ~bit })
  Neighbors {
    north: words[0],
    north_east: words[1],
    east: words[2],
    south_east: words[3],
    south: words[4],
    south_west: words[5],
    west: words[6],
    north_west: words[7],
  }
}

test "the bit logic agrees with the plain rule on all 256 neighborhoods" {
  is_first_pass = each(true, false)
  bit = u32(1) << each(0, 15, 31)
  for pattern in 0..256 {
    var ring = [false; 8]
    for i in 0..8 { ring[i] = ((pattern >> i) & 1) == 1 }
    removed = neighbors_at(bit, ring).removable(is_first_pass) & bit
    expect (removed != 0) == plain.is_removed(ring, is_first_pass)
  }
}
