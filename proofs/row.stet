// Why a row's exact width is one that its pictures can be rounded to.

part of row

proof fn parts_add_up(pictures: [Picture], height: Height) {
  spec parts = pictures.sum(picture => i128(parts_at(picture, height)))

  claim width_sum(pictures, height, :narrowest) * parts_per_pixel <= parts
  claim parts <= width_sum(pictures, height, :widest) * parts_per_pixel

  decreases pictures.size

  if pictures.last() is some(last) {
    parts_add_up(pictures[..pictures.size - 1], height)
    exact_width_is_allowed(last, height)
  }
}
