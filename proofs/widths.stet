// Why the roundings give just the widths that keep a picture's proportions.

part of widths

pub proof fn roundings_are_in_order(picture: Picture, height: Height) {
  claim width_at(picture, height, :narrowest) <= width_at(picture, height, :nearest)
  claim width_at(picture, height, :nearest) <= width_at(picture, height, :widest)
}

pub proof fn exact_width_is_allowed(picture: Picture, height: Height) {
  claim width_at(picture, height, :narrowest) * parts_per_pixel <= parts_at(picture, height)
  claim parts_at(picture, height) <= width_at(picture, height, :widest) * parts_per_pixel
}

pub proof fn allowed_widths_keep_proportions(picture: Picture, width: Int, height: Height) {
  require width_at(picture, height, :narrowest) <= width <= width_at(picture, height, :widest)
  require width <= max_pixels
  claim keeps_proportions(picture, width, height)
}

// So a height that's ruled out for a row really couldn't fill it.
pub proof fn no_other_width_keeps_proportions(picture: Picture, width: Width, height: Height) {
  require keeps_proportions(picture, width, height)
  claim width_at(picture, height, :narrowest) <= width <= width_at(picture, height, :widest)
}

// With the next lemma, this is why a row can be any width that gives each picture a pixel.
pub proof fn no_width_is_skipped(picture: Picture, height: Height) {
  require height < Int.max_value()
  claim width_at(picture, height + 1, :narrowest) <= width_at(picture, height, :widest)
}

pub proof fn one_pixel_is_allowed(picture: Picture) { claim width_at(picture, 1, :narrowest) == 1 }
