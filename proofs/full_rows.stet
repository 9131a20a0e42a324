// Why `match_last_row` changes nothing but a short last row.

import ../justified { Layout, Options, Picture, Rectangle, layout }
import ../row { full_row, last_row }
import ../rules/rows { fits, has_featured, last_row_start, room_left, row_ends, target }

// The two layouts have the same breaks, and can only differ in a last row that's short.
pub proof fn matching_only_changes_a_short_last_row(
  pictures: List<Picture>,
  options: Options,
  off: Layout,
  on: Layout,
) {
  require layout(pictures, Options { ..options, match_last_row: false }) returns plain
    and plain == off
  require layout(pictures, Options { ..options, match_last_row: true }) returns matched
    and matched == on

  spec ends = row_ends(off.rectangles)
  claim row_ends(on.rectangles) == ends
  claim on.is_last_row_short == off.is_last_row_short
  claim if not off.is_last_row_short { on == off }
  claim if last_row_start(off.rectangles) is some(last_start) {
    on.rectangles[..last_start] == off.rectangles[..last_start]
  }

  if last_row_start(off.rectangles) is some(last_start) {
    prove last_row_start(on.rectangles) == last_start
    full_rows_are_the_same(
      pictures,
      options,
      off.rectangles[..last_start],
      on.rectangles[..last_start],
    )
  }
}

// Whether each full row is what its own pictures make it, one gap below the row before. This never
// looks at `match_last_row`.
pub spec fn full_rows_are_plain(
  pictures: [Picture],
  options: Options,
  rectangles: [Rectangle],
) -> Bool {
  decreases rectangles.size

  start = last_row_start(rectangles) else return rectangles.size == 0
  full_rows_are_plain(pictures, options, rectangles[..start])
    and is_plain_if_full(pictures, options, rectangles[..start], rectangles[start..])
}

spec fn is_plain_if_full(
  pictures: [Picture],
  options: Options,
  above: [Rectangle],
  row: [Rectangle],
) -> Bool {
  end = above.size + row.size
  if row.size == 0 or end > pictures.size or not fits(row.size, options) { return false }

  room = room_left(row.size, options)
  scaled = if end < pictures.size {
    full_row(pictures[above.size..end], room)
  } else {
    last_row(
      pictures[above.size..end],
      room,
      target(options, has_featured(pictures, above.size, end)),
    )
  }

  top = if above.last() is some(last) { last.y + last.height + options.gap } else { 0 }
  scaled.widths.sum() < room or (row[0].y == top and row == scaled.place(row[0].y, options.gap))
}

proof fn full_rows_are_the_same(
  pictures: [Picture],
  options: Options,
  off: [Rectangle],
  on: [Rectangle],
) {
  require off.size < pictures.size and row_ends(off) == row_ends(on)
  require full_rows_are_plain(pictures, Options { ..options, match_last_row: false }, off)
  require full_rows_are_plain(pictures, Options { ..options, match_last_row: true }, on)
  claim off == on
  decreases off.size

  if last_row_start(off) is some(start) {
    if last_row_start(on) is some(other) {
      full_rows_are_the_same(pictures, options, off[..start], on[..other])
    }
  }
}
