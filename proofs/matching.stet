// Why a matched row can take the columns of the row above.

part of matching

// The widths that a row begins with say where its pictures are.
proof fn widths_add_up(row: [Rectangle], gap: Int, widths: [Int], count: Int) {
  require 0 <= count <= widths.size < row.size and row[0].x == 0
  require every i in 1..row.size { is_beside(row[i - 1], row[i], gap) }
  require every i, width in widths { row[i].width == width }
  claim every i in 0..=count { row[i].x == widths[..i].sum() + i * gap }
  decreases count

  if count > 0 { widths_add_up(row, gap, widths, count - 1) }
}

proof fn units_dont_matter(picture: Picture, like: Picture, width: Int, height: Int) {
  require like.width * picture.height == like.height * picture.width
  require keeps_proportions(picture, width, height)
  claim keeps_proportions(like, width, height)
}

proof fn a_row_is_level(row: [Rectangle], gap: Int) {
  require every i in 1..row.size { is_beside(row[i - 1], row[i], gap) }
  claim every place in row { place.height == row[0].height }
  decreases row.size

  if row.size > 1 { a_row_is_level(row[..row.size - 1], gap) }
}
