import ./pictures { noise }

type Side = Int where 1 <= it <= 40

test "finds what a plain search does, until it's empty" (width: Side, height: Side, seed: u32) {
  var tree = Quadtree(width, height), members = List<Pixel>(), target = Pixel { x: 0, y: 0 }
  pixel.for_each(noise(width, height, each(0.01, 0.2), seed), member => {
    tree.add(member)
    members.push(member)
  })

  while members.find_min_by(at => (target.squared_distance(at), at.y, at.x)) is some(i) {
    expect tree.nearest(target) == members[i]
    target = members.remove(i)
    tree.remove(target)
  }

  expect tree.nearest(target) is none
}
