import random
import ./samples { mask_of }

type PixelStep = u32 where 1 <= it <= 5

test "a plane is read as it would be a pixel at a time" (
  seed: u32,
  pixel_step: PixelStep,
  tolerance: u8,
) {
  var rng = random.new(seed)
  (width, height) = (1 + rng.below(200), 1 + rng.below(4))
  row_size = (width - 1) * pixel_step + 1
  row_step = u32(row_size + rng.below(9))
  bytes = rng.bytes((height - 1) * row_step + row_size)
  plane = Plane { bytes, pixel_step, row_step }
  expect plane.covers(width, height)

  dark = mask_of(width, height, (x, y) => bytes[y * row_step + x * pixel_step] > tolerance)
  pale = mask_of(width, height, (x, y) => bytes[y * row_step + x * pixel_step] <= tolerance)
  expect plane.above(tolerance, width, height).words == dark.words
  expect dark.inverted().words == pale.words
}
