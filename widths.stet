// How wide a picture may be drawn at a given height.

part proofs/widths

must not panic

import ./justified { Picture, max_pixels }
import ./rules/placement { keeps_proportions }

// Stands for every width that no container could hold, so that a row's widths can be added up.
const too_wide = max_pixels + 1

pub type Width = Int where 1 <= it <= too_wide
pub type Height = Int where it >= 1

// The ways to turn a picture's exact width into whole pixels, from narrowest to widest. The first
// and last are as far as it can go and still be within a pixel of its proportions.
pub type Rounding = narrowest | nearest | widest

pub fn width_at(picture: Picture, height: Height, rounding: Rounding) -> Width {
  // These are in units of 1 / picture.height of a pixel.
  exact = i128(picture.width) * height
  tolerance = max(picture.width, picture.height)
  biased = match rounding {
    :narrowest => exact - tolerance + picture.height - 1
    :nearest => exact + picture.height / 2
    :widest => exact + tolerance
  }

  Int((biased / picture.height).clamp(1, too_wide))
}

// A row's exact width is added up in parts of a pixel, so fine that it loses under half a pixel.
pub const parts_per_pixel: i128 = 1 << 32

pub type Parts = i128 where parts_per_pixel <= it <= too_wide * parts_per_pixel

// A picture's width before it's rounded to pixels, with the same limits as a Width.
pub fn parts_at(picture: Picture, height: Height) -> Parts {
  exact = i128(picture.width) * height * parts_per_pixel / picture.height
  exact.clamp(parts_per_pixel, too_wide * parts_per_pixel)
}
