// Decides whether a short last row takes the height of the row above it, and its columns.

part proofs/matching

must not panic

import ./justified { Options, Picture, Pixels, Rectangle }
import ./row { Row, is_short, last_row }
import ./rules/ending { are_alike, fill_the_room, has_columns_of, repeats }
import ./rules/placement { are_placed_well, is_beside, keeps_proportions }
import ./rules/rows { last_row_start, room_left }
import ./widths { Height }

// The row that a last row is matched to: the position of its first picture, and how tall it's
// drawn.
pub data RowAbove { start: Size, height: Height }

// Returns the row above, if the last row is matched to it. `placed` has the rectangles of all the
// pictures before the last row.
pub fn row_to_match(
  pictures: [Picture],
  options: Options,
  placed: [Rectangle],
  room: Pixels,
) -> RowAbove? {
  proved require 1 <= pictures.size - placed.size <= room

  if not options.match_last_row { return none }

  start = try placed.find_last_where(place => place.x == 0)
  height = placed[placed.size - 1].height
  can_match = not pictures[start..].any(picture => picture.is_featured)
    and (options.row_height * 4).ceil_div(5) <= height <= options.row_height * 5 / 4
    and is_short(pictures[placed.size..], room, options.row_height)
    and is_short(pictures[placed.size..], room, height)

  if can_match { RowAbove { start, height } } else { none }
}

// Scales the last row to the height of the row above, and gives like pictures its columns.
pub fn matched_row(
  pictures: [Picture],
  options: Options,
  placed: [Rectangle],
  above: RowAbove,
  room: Pixels,
) -> Row {
  proved require 1 <= pictures.size - placed.size <= room
  proved require room == room_left(pictures.size - placed.size, options)
  proved require are_placed_well(pictures, options, placed)
  proved require last_row_start(placed) == above.start
  proved require above.height == placed[placed.size - 1].height
  proved require not fill_the_room(pictures[placed.size..], above.height, room)
  claim result.shows(pictures[placed.size..])
  claim result.height == above.height and result.widths.sum() < room
  claim if repeats(pictures, above.start, placed.size) {
    has_columns_of(placed[above.start..], options.gap, result.widths)
  }

  last = pictures[placed.size..]
  if not repeats_start_of(pictures[above.start..placed.size], last) {
    return last_row(last, room, above.height)
  }

  // The row above has shared out its rounding, so like pictures only line up by taking its widths.
  widths = placed[above.start..above.start + last.size].map(place => place.width)
  proof columns_suit_the_last_row(pictures, options, placed, above.start, widths)
  Row { height: above.height, widths }
}

// Whether the row has fewer pictures than the one above, each with the proportions of the one at
// its place there.
fn repeats_start_of(row_above: [Picture], row: [Picture]) -> Bool {
  claim result == (row.size < row_above.size and are_alike(row_above, row))

  if row.size >= row_above.size { return false }
  for at, picture in row {
    if picture.width * row_above[at].height != picture.height * row_above[at].width { return false }
  }

  true
}
