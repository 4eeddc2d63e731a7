// Views of the layers that the paint program owns, and the one function that writes to them.
import ./bits { bit_at }
import ./mask { Mask, Rect, Side }

// One byte for each pixel, at `bytes[y * row_step + x * pixel_step]`. For the alpha of an RGBA
// layer, start `bytes` at the first pixel's alpha, and make `pixel_step` 4.
pub data Plane { bytes: [u8], pixel_step: u32, row_step: u32 }

pub fn Plane.at(self, x: Int, y: Int) -> u8 { @bytes[y * @row_step + x * @pixel_step] }

// This is `at` for claims, where a pixel can be anywhere.
pub spec fn Plane.byte_at(self, x: Int, y: Int) -> u8 {
  @bytes.get(y * @row_step + x * @pixel_step) else 0
}

// Whether each row's last pixel is in `bytes`, and comes before the next row's first.
pub spec fn Plane.has_bytes_for(self, width: Int, height: Int) -> Bool {
  @pixel_step > 0 and fits_rows(@bytes.size, @row_step, (width - 1) * @pixel_step + 1, height)
}

pub spec fn fits_rows(size: Int, row_step: Int, row_size: Int, height: Int) -> Bool {
  row_size <= row_step and every y in 0..height { y * row_step + row_size <= size }
}

// Whether each pixel of a canvas has a byte of its own.
pub fn Plane.covers(self, width: Side, height: Side) -> Bool {
  claim never panics
  claim result == @has_bytes_for(width, height)

  row_size = (width - 1) * @pixel_step + 1
  @pixel_step > 0 and has_rows(@bytes.size, @row_step, row_size, height)
}

// Whether a buffer of `size` items holds that many rows, with no overlap between them.
pub fn has_rows(size: Size, row_step: u32, row_size: Int, height: Side) -> Bool {
  claim never panics
  claim result == fits_rows(size, row_step, row_size, height)

  row_size <= row_step and (height - 1) * row_step + row_size <= size
}

// The pixels that are more opaque than `tolerance`.
pub fn Plane.above(self, tolerance: u8, width: Side, height: Side) -> Mask {
  claim result.width == width and result.height == height
  claim every x in 0..width {
    every y in 0..height { result.has_pixel(x, y) == (@byte_at(x, y) > tolerance) }
  }

  var mask = Mask.new(width, height)

  // A byte for each cell of one row. The first is the frame's.
  var flags = List.filled(mask.stride(), u8(0)), words = List.filled(mask.row_words, u64(0))
  for y in 0..height {
    row = @bytes[y * @row_step..y * @row_step + (width - 1) * @pixel_step + 1]
    flag_above(row, @pixel_step, tolerance, edit flags[1..width + 1])
    pack(flags, edit words)
    mask.set_row(y, words)
  }

  mask
}

// The two usual layouts have loops of their own, so that those are vectorized.
simd fn flag_above(row: [u8], pixel_step: u32, tolerance: u8, edit flags: [u8]) {
  require flags.size > 0, row.size == (flags.size - 1) * pixel_step + 1
  claim every x in 0..flags.size { flags[x] == u8(row[x * pixel_step] > tolerance) }

  match pixel_step {
    1 => for x in 0..flags.size { flags[x] = u8(row[x] > tolerance) }
    4 => for x in 0..flags.size { flags[x] = u8(row[x * 4] > tolerance) }
    else => for x in 0..flags.size { flags[x] = u8(row[x * pixel_step] > tolerance) }
  }
}

// Turns bytes that are each 0 or 1 into bits.
fn pack(flags: [u8], edit words: [u64]) {
  require flags.size == words.size * 64
  proved require every flag in flags { flag <= 1 }
  claim every at in 0..flags.size { bit_at(words, at) == (flags[at] == 1) }

  for at in 0..words.size { words[at] = packed(flags[at * 64..at * 64 + 64]) }
}

fn packed(flags: [u8]) -> u64 {
  require flags.size == 64
  proved require every flag in flags { flag <= 1 }
  claim every k in 0..64 { has_bit(result, k) == (flags[k] == 1) }

  var word: u64 = 0
  for part in 0..8 {
    invariant every k in 0..64 { has_bit(word, k) == (k < part * 8 and flags[k] == 1) }

    eight = gathered(flags[part * 8..part * 8 + 8])
    word |= eight <<% (part * 8)
  }

  word
}

// The product gathers eight flags in its top byte.
inline fn gathered(flags: [u8]) -> u64 {
  require flags.size == 8
  proved require every flag in flags { flag <= 1 }
  claim every k in 0..64 { has_bit(result, k) == (k < 8 and flags[k] == 1) }

  (flags.load_le64(0) *% 0x0102_0408_1020_4080) >> 56
}

pub data Paint {
  // This is stored just as it is, so it's in the color layer's own pixel format.
  color: u32,
  // A pixel is selected if its byte isn't 0. With no selection, the whole canvas may be painted.
  selection: Plane?,
}

// Whether a color layer of `size` items, and any selection, have each pixel of a canvas.
pub spec fn Paint.fits(self, size: Int, row_step: Int, width: Int, height: Int) -> Bool {
  fits_rows(size, row_step, width, height)
    and (@selection is not some(selection) or selection.has_bytes_for(width, height))
}

fn Paint.is_allowed_at(self, x: Int, y: Int) -> Bool {
  if @selection is some(selection) { selection.at(x, y) != 0 } else { true }
}

// Whether the item at `at` in a color layer is a pixel that the artist has selected.
pub spec fn Paint.selects(self, at: Int, row_step: Int) -> Bool {
  selection = @selection else return true
  byte = (at / row_step) * selection.row_step + (at % row_step) * selection.pixel_step
  selection.bytes.get(byte) is some(value) and value != 0
}

// Whether the item at `at` in a color layer is to be painted, if it now holds `color`. It has to be
// a selected pixel of `area`. If there's an `uncolored`, then any other color is kept.
pub spec fn Paint.lands_on(
  self,
  area: Mask,
  at: Int,
  row_step: Int,
  color: u32,
  uncolored: u32?,
) -> Bool {
  area.has_pixel(at % row_step, at / row_step)
    and @selects(at, row_step)
    and (uncolored is not some(blank) or color == blank)
}

// What painting `area` does, for every call that paints. Each item that the paint lands on has its
// color, and the rest of `colors` is as it was `before`.
pub spec fn Paint.has_painted(
  self,
  area: Mask,
  colors: [u32],
  before: [u32],
  row_step: u32,
  uncolored: u32?,
) -> Bool {
  row_step > 0 and colors.size == before.size and every at in 0..colors.size {
    is_painted = @lands_on(area, at, row_step, before[at], uncolored)
    colors[at] == if is_painted { @color } else { before[at] }
  }
}

// Paints `area`, which is all within `bounds`, and returns how many pixels changed.
pub fn Paint.apply(
  self,
  area: Mask,
  bounds: Rect,
  edit colors: [u32],
  row_step: u32,
  uncolored: u32?,
) -> Int {
  require 0 <= bounds.left <= bounds.right <= area.width <= row_step,
    0 <= bounds.top <= bounds.bottom <= area.height

  proved require every x in 0..area.width {
    every y in 0..area.height {
      if area.has_pixel(x, y) { bounds.has(x, y) }
    }
  }

  claim @has_painted(area, colors, old colors, row_step, uncolored)
  claim (result == 0) == (colors == old colors)

  var changed = 0
  for y in bounds.top..bounds.bottom {
    for x in bounds.left..bounds.right {
      invariant every at in 0..colors.size {
        is_done = at / row_step < y or (at / row_step == y and at % row_step < x)
        is_painted = @lands_on(area, at, row_step, (old colors)[at], uncolored)
        colors[at] == if is_done and is_painted { @color } else { (old colors)[at] }
      }

      invariant changed >= 0 and (changed == 0) == (colors == old colors)

      pixel = y * row_step + x
      if area.has(area.cell(x, y)) and @is_allowed_at(x, y) and colors[pixel] != @color {
        if uncolored is some(blank) and colors[pixel] != blank { continue }
        colors[pixel] = @color
        changed += 1
      }
    }
  }

  changed
}
