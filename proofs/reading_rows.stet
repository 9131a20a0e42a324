// What adding a row, or moving them all down, does to the rows that are read off a layout.

import ../justified { Rectangle }
import ../rules/placement { are_moved_down }
import ../rules/rows { last_row_start, row_ends }

pub proof fn one_more_row(above: [Rectangle], row: [Rectangle]) {
  require row.size > 0 and row[0].x == 0 and every i in 1..row.size { row[i].x > 0 }
  claim row_ends(above + row) == row_ends(above) + [above.size + row.size]
}

pub proof fn moving_keeps_the_rows(rectangles: [Rectangle], distance: Int, moved: [Rectangle]) {
  require are_moved_down(rectangles, distance, moved)
  claim row_ends(moved) == row_ends(rectangles)
  decreases rectangles.size

  if last_row_start(rectangles) is some(start) {
    moving_keeps_the_rows(rectangles[..start], distance, moved[..start])
  }
}
