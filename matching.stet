// Decides whether a short last row takes the height of the row above it.

must not panic

import ./justified { Options, Picture, Pixels, Rectangle }
import ./row { is_short }
import ./widths { Height }

// The height to lay the last row out at, given the rectangles of all the pictures before it.
pub fn last_row_height(
  pictures: [Picture],
  options: Options,
  placed: [Rectangle],
  room: Pixels,
) -> Height {
  proved require 1 <= pictures.size - placed.size <= room

  last_row = pictures[placed.size..]
  target = options.target(last_row.any(picture => picture.is_featured))
  if not options.match_last_row { return target }

  above_start = placed.find_last_where(place => place.x == 0) else return target
  above = placed[placed.size - 1].height
  can_match = not pictures[above_start..].any(picture => picture.is_featured)
    and (options.row_height * 4).ceil_div(5) <= above <= options.row_height * 5 / 4
    and is_short(last_row, room, target)
    and is_short(last_row, room, above)

  if can_match { above } else { target }
}
