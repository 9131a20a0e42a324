// Why a matched row can take the columns of the row above.

part of matching

// The widths that the row above begins with keep the last row's proportions, put its pictures in
// the same columns, and leave it short.
proof fn columns_suit_the_last_row(
  pictures: [Picture],
  options: Options,
  placed: [Rectangle],
  above_start: Int,
  widths: [Int],
) {
  require are_placed_well(pictures, options, placed) and last_row_start(placed) == above_start
  require repeats(pictures, above_start, placed.size)
  require 1 <= widths.size == pictures.size - placed.size
  require every i, width in widths { placed[above_start + i].width == width }

  spec height = placed[placed.size - 1].height
  claim has_columns_of(placed[above_start..], options.gap, widths)
  claim widths.sum() < room_left(widths.size, options)
  claim every i, width in widths {
    keeps_proportions(pictures[placed.size + i], width, height)
  } by {
    units_dont_matter(pictures[above_start + i], pictures[placed.size + i], width, height)
  }

  widths_add_up(placed[above_start..], options.gap, widths, widths.size)
  a_row_is_level(placed[above_start..], options.gap)
}

// The widths that a row begins with say where its pictures are.
proof fn widths_add_up(row: [Rectangle], gap: Int, widths: [Int], count: Int) {
  require 0 <= count <= widths.size < row.size and row[0].x == 0
  require every i in 1..row.size { is_beside(row[i - 1], row[i], gap) }
  require every i, width in widths { row[i].width == width }
  claim every i in 0..=count { row[i].x == widths[..i].sum() + i * gap }
  decreases count

  if count > 0 { widths_add_up(row, gap, widths, count - 1) }
}

proof fn units_dont_matter(picture: Picture, like: Picture, width: Int, height: Int) {
  require like.width * picture.height == like.height * picture.width
  require keeps_proportions(picture, width, height)
  claim keeps_proportions(like, width, height)
}

proof fn a_row_is_level(row: [Rectangle], gap: Int) {
  require every i in 1..row.size { is_beside(row[i - 1], row[i], gap) }
  claim every place in row { place.height == row[0].height }
  decreases row.size

  if row.size > 1 { a_row_is_level(row[..row.size - 1], gap) }
}
