// The rules for a layout's last row: when it's short, how tall it is, and where its columns are.

import ../justified { Layout, Options, Picture, Rectangle }
import ./rows { has_featured, last_row_start, room_left, target }

// Whether the layout tells the truth about its height and about its last row being short, and that
// row has the right width, height and columns, when this many of its pictures have settled.
pub spec fn ends_rightly(
  pictures: [Picture],
  options: Options,
  layout: Layout,
  settled: Int,
) -> Bool {
  last = layout.rectangles.last() else return layout.height == 0 and not layout.is_last_row_short
  layout.height == last.y + last.height
    and layout.is_last_row_short == stops_short(last, options)
    and last_row_is_right(pictures, options, layout.rectangles, settled)
}

// Whether the last row is full just if its pictures are wide enough, and is either matched to the
// row above or else not blown up.
pub spec fn last_row_is_right(
  pictures: [Picture],
  options: Options,
  rectangles: [Rectangle],
  settled: Int,
) -> Bool {
  last = rectangles.last() else return true
  last_start = last_row_start(rectangles) else return false
  if last_start >= pictures.size { return false }

  aim = last_target(pictures, options, last_start)
  if not is_full_if_wide_enough(pictures[last_start..], options, aim, last) { return false }

  if start_to_match(pictures, options, rectangles[..last_start], settled) is some(above_start) {
    last.height == rectangles[last_start - 1].height
      and columns_line_up(pictures, rectangles, above_start, last_start)
  } else {
    is_not_blown_up(options, aim, last)
  }
}

// Whether the row that ends with this rectangle stops before the container's right edge.
spec fn stops_short(last: Rectangle, options: Options) -> Bool {
  last.x + last.width < options.width
}

// The height that the last row aims at.
pub spec fn last_target(pictures: [Picture], options: Options, last_start: Int) -> Int {
  target(options, has_featured(pictures, last_start, pictures.size))
}

// Whether the row ends at the edge if its pictures fill it at its aim, and is short if they don't.
spec fn is_full_if_wide_enough(
  row: [Picture],
  options: Options,
  aim: Int,
  last: Rectangle,
) -> Bool {
  if fill_a_row(row, aim, options) {
    last.x + last.width == options.width
  } else {
    stops_short(last, options)
  }
}

// Whether a short row is exactly at the height that it aims at, and a full one is no taller.
spec fn is_not_blown_up(options: Options, aim: Int, last: Rectangle) -> Bool {
  if stops_short(last, options) { last.height == aim } else { last.height <= aim }
}

// Where the row above begins, if the last row should match it. `earlier` has the rectangles before
// the last row.
pub spec fn start_to_match(
  pictures: [Picture],
  options: Options,
  earlier: [Rectangle],
  settled: Int,
) -> Int? {
  above_start = try last_row_start(earlier)
  if earlier.size > pictures.size { return none }

  row = pictures[earlier.size..]
  height = earlier[earlier.size - 1].height
  should_match = options.match_last_row
    and above_start >= settled
    and not has_featured(pictures, above_start, pictures.size)
    and 5 * height >= 4 * options.row_height
    and 4 * height <= 5 * options.row_height
    and not fill_a_row(row, options.row_height, options)
    and not fill_a_row(row, height, options)

  if should_match { above_start } else { none }
}

// Whether the last row stands exactly under the row above, if it repeats the start of that row.
spec fn columns_line_up(
  pictures: [Picture],
  rectangles: [Rectangle],
  above_start: Int,
  last_start: Int,
) -> Bool {
  not repeats(pictures, above_start, last_start) or every i in 0..rectangles.size - last_start {
    rectangles[last_start + i].x == rectangles[above_start + i].x
      and rectangles[last_start + i].width == rectangles[above_start + i].width
  }
}

// Whether pictures of these widths, set side by side, would stand exactly under this row's first.
pub spec fn has_columns_of(row_above: [Rectangle], gap: Int, widths: [Int]) -> Bool {
  widths.size <= row_above.size and every i, width in widths {
    row_above[i].width == width and row_above[i].x == widths[..i].sum() + i * gap
  }
}

// Whether the last row has fewer pictures than the row above, and is like the start of it.
pub spec fn repeats(pictures: [Picture], above_start: Int, last_start: Int) -> Bool {
  0 <= above_start <= last_start <= pictures.size
    and pictures.size - last_start < last_start - above_start
    and are_alike(pictures[above_start..last_start], pictures[last_start..])
}

// Whether each picture in the row has exactly the proportions of the one at its place above.
pub spec fn are_alike(row_above: [Picture], row: [Picture]) -> Bool {
  row.size <= row_above.size and every i, picture in row {
    picture.width * row_above[i].height == picture.height * row_above[i].width
  }
}

// Whether these pictures and their gaps fill the container at this height.
spec fn fill_a_row(pictures: [Picture], height: Int, options: Options) -> Bool {
  fill_the_room(pictures, height, room_left(pictures.size, options))
}

// Whether the pictures come within half a pixel of filling the room at this height, before their
// widths are rounded. None counts for less than a pixel.
pub spec fn fill_the_room(pictures: [Picture], height: Int, room: Int) -> Bool {
  pictures.sum(picture => max(exact_width(picture, height), pixel)) + pixel / 2 >= room * pixel
}

// Exact widths are in parts of a pixel, so fine that the longest row loses under half a pixel.
const pixel = 1 << 32

spec fn exact_width(picture: Picture, height: Int) -> Int {
  picture.width * height * pixel / picture.height
}
