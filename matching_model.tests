import ./justified { Options, Picture, Rectangle }
import ./row { last_row }

// The model. Given the rectangles with the option off, it returns those with it on. It goes by
// README.md's "Matching the last row", and leaves measuring and rounding a row to `last_row`, which
// has its own tests.
pub fn with_last_row_matched(
  pictures: [Picture],
  options: Options,
  plain: [Rectangle],
) -> List<Rectangle> {
  rows = plain.chunks_by(place => place.y).list()
  if rows.size < 2 { return copy plain }
  above = rows[rows.size - 2]
  last = rows[rows.size - 1]

  room = options.width - (last.size - 1) * options.gap
  if last.sum(place => place.width) == room { return copy plain }
  if pictures.last_items(above.size + last.size).any(picture => picture.is_featured) {
    return copy plain
  }

  height = above[0].height
  if not (0.8 <= F64(height) / F64(options.row_height) <= 1.25) { return copy plain }
  widths = last_row(pictures.last_items(last.size), room, height).widths
  if widths.sum() == room { return copy plain }

  var matched = copy plain[..plain.size - last.size]
  shapes = pictures.last_items(above.size + last.size).map(lowest_terms)
  if last.size < above.size and shapes[..last.size] == shapes[above.size..] {
    return matched + above[..last.size].map(place => Rectangle { ..place, y: last[0].y })
  }

  var x = 0
  for width in widths {
    matched.push(Rectangle { x, y: last[0].y, width, height })
    x += width + options.gap
  }

  matched
}

fn lowest_terms(picture: Picture) -> (Int, Int) {
  divisor = picture.width.gcd(picture.height)
  (picture.width / divisor, picture.height / divisor)
}
