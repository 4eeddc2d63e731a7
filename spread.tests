import random
import ./samples { marked, mask_of, plain_grown, points, scattered }

test "a pixel grows into a disc, which has the pixels at exactly its radius" {
  picture = """
    oooooo..
    ooooo...
    ooooo...
    ooooo...
    oooo....
    o.......
    ........
    """

  corner = mask_of(8, 7, (x, y) => x == 0 and y == 0)
  expect points(grown(corner, 5)) == points(marked(picture, "o"))
}

test "scattered pixels grow as measuring to each of them says" (seed: u32) {
  members = scattered(seed)
  radius = seed % 7
  expect points(grown(members, radius)) == points(plain_grown(members, radius))
}

test "so do a few pixels that are far apart, or none" (seed: u32, is_tall: Bool) {
  var rng = random.new(seed)
  (long, short) = (1 + rng.below(150), 1 + rng.below(30))
  var members = if is_tall { Mask.new(short, long) } else { Mask.new(long, short) }
  for _ in 0..rng.below(5) {
    members.add(members.cell(rng.below(members.width), rng.below(members.height)))
  }

  for radius in [u32(rng.below(20)), u32(rng.below(200)), u32.max_value()] {
    expect points(grown(members, radius)) == points(plain_grown(members, radius))
  }
}
