// What a row is, what it aims at, and how to read the rows off a layout.

import ../justified { Options, Picture, Rectangle }

// Whether a row may begin or end at this position, without parting pictures that belong together.
pub spec fn can_break(pictures: [Picture], at: Int) -> Bool {
  at <= 0 or at >= pictures.size or not pictures[at - 1].keep_with_next
}

// The container's width, less the gaps between this many pictures.
pub spec fn room_left(count: Int, options: Options) -> Int {
  options.width - (count - 1) * options.gap
}

// Whether a row has space for this many pictures, at a pixel each.
pub spec fn fits(count: Int, options: Options) -> Bool { count <= room_left(count, options) }

// Whether these pictures may be a row, given that one may begin at the start.
pub spec fn is_row(pictures: [Picture], options: Options, start: Int, end: Int) -> Bool {
  0 <= start < end <= pictures.size and can_break(pictures, end) and fits(end - start, options)
}

// Whether the gallery's first rows may end at these positions.
pub spec fn are_rows(pictures: [Picture], options: Options, ends: [Int]) -> Bool {
  every i, end in ends { is_row(pictures, options, reach(ends[..i]), end) }
}

// How many pictures there are in the rows that end at these positions.
pub spec fn reach(ends: [Int]) -> Int { ends.last() else 0 }

// Whether a group begins here that has too many pictures for any row.
pub spec fn is_unfit_group(pictures: [Picture], options: Options, first: Int) -> Bool {
  0 <= first < pictures.size
    and can_break(pictures, first)
    and every end in first + 1..pictures.size + 1 {
      if can_break(pictures, end) { not fits(end - first, options) }
    }
}

// Whether every group that begins here or later can have a row.
pub spec fn groups_fit_from(pictures: [Picture], options: Options, from: Int) -> Bool {
  every first in from..pictures.size { not is_unfit_group(pictures, options, first) }
}

pub spec fn has_featured(pictures: [Picture], start: Int, end: Int) -> Bool {
  any i, picture in pictures { start <= i < end and picture.is_featured }
}

// The height that a row aims at.
pub spec fn target(options: Options, is_featured: Bool) -> Int {
  claim options.row_height <= result <= 1 << 32

  if not is_featured { return options.row_height }
  if options.featured_height is some(given) { return given }
  options.row_height + (options.row_height + 1) / 2
}

// Where the last of these rows begins. A row begins wherever x is 0.
pub spec fn last_row_start(rectangles: [Rectangle]) -> Int? {
  rectangles.find_last_where(each => each.x == 0)
}

// Reads the rows' ends off a layout.
pub spec fn row_ends(rectangles: [Rectangle]) -> [Int] {
  decreases rectangles.size

  start = last_row_start(rectangles) else return []
  row_ends(rectangles[..start]) + [rectangles.size]
}

pub spec fn row_count(rectangles: [Rectangle]) -> Int { rectangles.count(each => each.x == 0) }
