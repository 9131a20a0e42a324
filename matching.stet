// Decides whether a short last row takes the height of the row above it, and its columns.

part proofs/matching

must not panic

import ./justified { Options, Picture, Pixels, Rectangle }
import ./row { Row, is_short, last_row }
import ./rules/ending { are_alike, fill_the_room, last_target, start_to_match }
import ./rules/placement { form_justified_rows, is_beside, keep_their_shapes, keeps_proportions }
import ./rules/rows { room_left }
import ./widths { Height }

// Scales the last row, given the rectangles of all the pictures before it.
pub fn scale_last_row(
  pictures: [Picture],
  options: Options,
  placed: [Rectangle],
  room: Pixels,
) -> Row {
  proved require 1 <= pictures.size - placed.size <= room
  proved require room == room_left(pictures.size - placed.size, options)
  proved require keep_their_shapes(pictures, placed) and form_justified_rows(placed, options)
  proved require every place in placed { place.x + place.width <= options.width }

  spec row = pictures[placed.size..]
  spec aim = last_target(pictures, options, placed.size)
  spec matched = start_to_match(pictures, options, placed, settled: 0)
  claim result.shows(row)
  claim if fill_the_room(row, aim, room) {
    result == last_row(row, room, aim) and result.widths.sum() == room and result.height <= aim
  } else {
    result.widths.sum() < room
      and result.height == if matched is none { aim } else { placed[placed.size - 1].height }
  }

  // A row that repeats the start of the one that it matches has that row's columns.
  claim if matched is some(start)
      and row.size < placed.size - start
      and are_alike(pictures[start..placed.size], row) {
    every i in 0..row.size {
      placed[start + i].width == result.widths[i]
        and placed[start + i].x == result.widths[..i].sum() + i * options.gap
    }
  }

  last = pictures[placed.size..]
  own_height = options.target(last.any(picture => picture.is_featured))
  above = row_to_match(pictures, options, placed, room) else return last_row(last, room, own_height)
  height = placed[placed.size - 1].height
  if not repeats_start_of(pictures[above..placed.size], last) {
    return last_row(last, room, height)
  }

  // The row above has shared out its rounding, so like pictures only line up by taking its widths.
  widths = placed[above..above + last.size].map(place => place.width)
  proof widths_add_up(placed[above..], options.gap, widths, widths.size)
  proof a_row_is_level(placed[above..], options.gap)
  prove widths.sum() < room
  prove every i in 0..last.size { keeps_proportions(last[i], widths[i], height) } by {
    units_dont_matter(pictures[above + i], last[i], widths[i], height)
  }

  Row { height, widths }
}

// Returns where the row above begins, if the last row is matched to it.
fn row_to_match(pictures: [Picture], options: Options, placed: [Rectangle], room: Pixels) -> Size? {
  proved require 1 <= pictures.size - placed.size <= room

  if not options.match_last_row { return none }

  start = try placed.find_last_where(place => place.x == 0)
  height = placed[placed.size - 1].height
  can_match = not pictures[start..].any(picture => picture.is_featured)
    and (options.row_height * 4).ceil_div(5) <= height <= options.row_height * 5 / 4
    and is_short(pictures[placed.size..], room, options.row_height)
    and is_short(pictures[placed.size..], room, height)

  if can_match { start } else { none }
}

// Whether the row has fewer pictures than the one above, each with the proportions of the one at
// its place there.
fn repeats_start_of(above: [Picture], row: [Picture]) -> Bool {
  claim result == (row.size < above.size and are_alike(above, row))

  if row.size >= above.size { return false }
  for at, picture in row {
    if picture.width * above[at].height != picture.height * above[at].width { return false }
  }

  true
}
