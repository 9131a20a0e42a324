// Breaks an ordered run of pictures into rows of equal width and nearly equal height.

pub module

// The longest side that a PNG can have.
pub const max_pixels = 0x7fff_ffff

pub type Pixels = Int where 1 <= it <= max_pixels
pub type Gap = Int where 0 <= it <= max_pixels

// Only the ratio of the sides matters, so 3 by 2 is as good as 6000 by 4000.
pub data Picture { width: Pixels, height: Pixels }

pub fn Picture.aspect_ratio(self) -> F64 { F64(@width) / F64(@height) }

pub data Options {
  // The container's width.
  width: Pixels,
  // The height that rows aim at.
  row_height: Pixels,
  // The space between pictures, and between rows. There's none around the edges.
  gap: Gap = 0,
}
