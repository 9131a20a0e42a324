fn roundings(width: Int, height: Int, row_height: Height) -> List<Width> {
  Rounding.all.map(rounding => width_at(Picture { width, height }, row_height, rounding))
}

test "a portrait may be a pixel wider or narrower than its exact width" {
  expect roundings(2, 3, 300) == [199, 200, 201]
  expect roundings(2, 3, 200) == [133, 133, 134]
}

test "a panorama may have the width of a row that's a pixel taller or lower" {
  expect roundings(10, 1, 100) == [990, 1000, 1010]
}

test "a sliver is never narrower than a pixel" { expect roundings(1, max_pixels, 100) == [1, 1, 1] }

test "the widest picture in the tallest row doesn't overflow" {
  expect roundings(max_pixels, 1, Int.max_value()).all(width => width > max_pixels)
}
