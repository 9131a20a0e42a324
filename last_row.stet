// Scales a gallery's last row, either at its own target or to match the row above.

must not panic

import ./justified { Options, Picture, Pixels, Rectangle }
import ./matching { matched_row, row_to_match }
import ./row { Row, last_row }
import ./rules/ending { fill_the_room, has_columns_of, last_target, repeats, start_to_match }
import ./rules/placement { are_placed_well }
import ./rules/rows { room_left }

// Scales the last row, given the rectangles of all the pictures before it.
pub fn scale_last_row(
  pictures: [Picture],
  options: Options,
  placed: [Rectangle],
  room: Pixels,
) -> Row {
  proved require 1 <= pictures.size - placed.size <= room
  proved require room == room_left(pictures.size - placed.size, options)
  proved require are_placed_well(pictures, options, placed)

  spec row = pictures[placed.size..]
  spec aim = last_target(pictures, options, placed.size)
  spec matched = start_to_match(pictures, options, placed, settled: 0)
  claim result.shows(row)
  claim if fill_the_room(row, aim, room) {
    result == last_row(row, room, aim) and result.widths.sum() == room and result.height <= aim
  } else {
    result.widths.sum() < room
      and result.height == if matched is none { aim } else { placed[placed.size - 1].height }
  }

  claim if matched is some(above_start) and repeats(pictures, above_start, placed.size) {
    has_columns_of(placed[above_start..], options.gap, result.widths)
  }

  if row_to_match(pictures, options, placed, room) is some(above) {
    return matched_row(pictures, options, placed, above, room)
  }

  last = pictures[placed.size..]
  last_row(last, room, options.target(last.any(picture => picture.is_featured)))
}
