// The rules for a layout's last row: when it's short, how tall it is, and where its columns are.

import ../justified { Layout, Options, Picture, Rectangle }
import ./rows { has_featured, last_row_start, room_left, target }

// Whether the layout tells the truth about its height and its last row, when this many of its
// pictures have settled.
pub spec fn ends_rightly(
  pictures: [Picture],
  options: Options,
  layout: Layout,
  settled: Int,
) -> Bool {
  last = layout.rectangles.last() else return layout.height == 0 and not layout.is_last_row_short
  layout.height == last.y + last.height
    and layout.is_last_row_short == (last.x + last.width < options.width)
    and is_not_blown_up(pictures, options, layout.rectangles, settled)
    and columns_line_up(pictures, options, layout.rectangles, settled)
}

// Whether the last row is full just if its pictures are wide enough at its target height. If so it
// may have been shrunk, and otherwise it's at the target, or as tall as a row above that it
// matches.
pub spec fn is_not_blown_up(
  pictures: [Picture],
  options: Options,
  rectangles: [Rectangle],
  settled: Int,
) -> Bool {
  last = rectangles.last() else return true
  start = last_row_start(rectangles) else return false
  if start >= pictures.size { return false }

  row = pictures[start..]
  height = target(options, row.any(picture => picture.is_featured))
  if fill_the_room(row, height, room_left(row.size, options)) {
    last.height <= height and last.x + last.width == options.width
  } else {
    last.height == (height_to_match(pictures, options, rectangles[..start], settled) else height)
      and last.x + last.width < options.width
  }
}

// The height of the last of these rows, if a short row of the remaining pictures should match it.
pub spec fn height_to_match(
  pictures: [Picture],
  options: Options,
  above: [Rectangle],
  settled: Int,
) -> Int? {
  start = try last_row_start(above)
  if not options.match_last_row or start < settled or above.size > pictures.size { return none }
  if has_featured(pictures, start, pictures.size) { return none }

  height = above[above.size - 1].height
  if 5 * height < 4 * options.row_height or 4 * height > 5 * options.row_height { return none }

  row = pictures[above.size..]
  if fill_the_room(row, height, room_left(row.size, options)) { return none }
  height
}

// Whether the last row stands exactly under the row above, if it's matched to that row, has fewer
// pictures, and repeats the proportions that it begins with.
pub spec fn columns_line_up(
  pictures: [Picture],
  options: Options,
  rectangles: [Rectangle],
  settled: Int,
) -> Bool {
  last = rectangles.last() else return true
  start = last_row_start(rectangles) else return false
  above = last_row_start(rectangles[..start]) else return true
  count = rectangles.size - start
  if last.x + last.width == options.width or count >= start - above { return true }
  if height_to_match(pictures, options, rectangles[..start], settled) is none { return true }

  not are_alike(pictures[above..start], pictures[start..]) or every i in 0..count {
    rectangles[start + i].x == rectangles[above + i].x
      and rectangles[start + i].width == rectangles[above + i].width
  }
}

// Whether each picture in the row has exactly the proportions of the one at its place above.
pub spec fn are_alike(above: [Picture], row: [Picture]) -> Bool {
  row.size <= above.size and every i, picture in row {
    picture.width * above[i].height == picture.height * above[i].width
  }
}

// Whether the pictures come within half a pixel of filling the room at this height, before their
// widths are rounded. None counts for less than a pixel.
pub spec fn fill_the_room(pictures: [Picture], height: Int, room: Int) -> Bool {
  pictures.sum(picture => max(exact_width(picture, height), pixel)) + pixel / 2 >= room * pixel
}

// Exact widths are in parts of a pixel, so fine that the longest row loses under half a pixel.
const pixel = 1 << 32

spec fn exact_width(picture: Picture, height: Int) -> Int {
  picture.width * height * pixel / picture.height
}
