// The terms that the package's claims are written in. They call none of the code that they judge.

import ../justified { Layout, Options, Picture, Rectangle }
import ./straying { has_featured, target }

// Whether moving one side by at most a pixel would make the proportions exact.
pub spec fn keeps_proportions(picture: Picture, width: Int, height: Int) -> Bool {
  error = width * picture.height - height * picture.width
  -picture.height <= error <= picture.height or -picture.width <= error <= picture.width
}

// Whether a row may begin or end at this position, without parting pictures that belong together.
pub spec fn can_break(pictures: [Picture], at: Int) -> Bool {
  at <= 0 or at >= pictures.size or not pictures[at - 1].keep_with_next
}

// Whether a row has space for this many pictures, at a pixel each.
pub spec fn fits(count: Int, options: Options) -> Bool {
  count + (count - 1) * options.gap <= options.width
}

// Whether these pictures may be a row, given that one may begin at the start.
pub spec fn is_row(pictures: [Picture], options: Options, start: Int, end: Int) -> Bool {
  0 <= start < end <= pictures.size and can_break(pictures, end) and fits(end - start, options)
}

// Whether the gallery's first rows may end at these positions.
pub spec fn are_rows(pictures: [Picture], options: Options, ends: [Int]) -> Bool {
  every i, end in ends { is_row(pictures, options, reach(ends[..i]), end) }
}

// How many pictures there are in the rows that end at these positions.
pub spec fn reach(ends: [Int]) -> Int { ends.last() else 0 }

// Whether each rectangle is visible, and has the proportions of the picture at the same position.
pub spec fn keep_their_shapes(pictures: [Picture], rectangles: [Rectangle]) -> Bool {
  rectangles.size <= pictures.size and every i, each in rectangles {
    each.width >= 1 and each.height >= 1 and keeps_proportions(pictures[i], each.width, each.height)
  }
}

// Whether the rectangles run from the top left corner in reading order, and only begin a new row
// once the one above is exactly the container's width.
pub spec fn form_justified_rows(rectangles: [Rectangle], options: Options) -> Bool {
  (rectangles.size == 0 or (rectangles[0].x == 0 and rectangles[0].y == 0))
    and every i in 1..rectangles.size {
      is_beside(rectangles[i - 1], rectangles[i], options.gap)
        or begins_next_row(rectangles[i - 1], rectangles[i], options)
    }
}

pub spec fn is_beside(before: Rectangle, next: Rectangle, gap: Int) -> Bool {
  next.x == before.x + before.width + gap and next.y == before.y and next.height == before.height
}

spec fn begins_next_row(before: Rectangle, next: Rectangle, options: Options) -> Bool {
  before.x + before.width == options.width
    and next.x == 0
    and next.y == before.y + before.height + options.gap
}

pub spec fn keep_groups(pictures: [Picture], rectangles: [Rectangle]) -> Bool {
  rectangles.size <= pictures.size and every i in 1..rectangles.size {
    if pictures[i - 1].keep_with_next { rectangles[i].y == rectangles[i - 1].y }
  }
}

pub spec fn are_inside(rectangles: [Rectangle], width: Int, height: Int) -> Bool {
  every each in rectangles {
    0 <= each.x and each.x + each.width <= width and 0 <= each.y and each.y + each.height <= height
  }
}

// Whether the layout tells the truth about its height and its last row, when this many of its
// pictures have settled.
pub spec fn ends_rightly(
  pictures: [Picture],
  options: Options,
  layout: Layout,
  settled: Int,
) -> Bool {
  last = layout.rectangles.last() else return layout.height == 0 and not layout.is_last_row_short
  layout.height == last.y + last.height
    and layout.is_last_row_short == (last.x + last.width < options.width)
    and is_not_blown_up(pictures, options, layout.rectangles, settled)
    and columns_line_up(pictures, options, layout.rectangles, settled)
}

// Whether the last row is full just if its pictures are wide enough at its target height. If so it
// may have been shrunk, and otherwise it's at the target, or as tall as a row above that it
// matches.
pub spec fn is_not_blown_up(
  pictures: [Picture],
  options: Options,
  rectangles: [Rectangle],
  settled: Int,
) -> Bool {
  last = rectangles.last() else return true
  start = rectangles.find_last_where(each => each.x == 0) else return false
  if start >= pictures.size { return false }

  row = pictures[start..]
  height = target(options, row.any(picture => picture.is_featured))
  if fill_the_room(row, height, options.width - (row.size - 1) * options.gap) {
    last.height <= height and last.x + last.width == options.width
  } else {
    last.height == (height_to_match(pictures, options, rectangles[..start], settled) else height)
      and last.x + last.width < options.width
  }
}

// The height of the last of these rows, if a short row of the remaining pictures should match it.
pub spec fn height_to_match(
  pictures: [Picture],
  options: Options,
  above: [Rectangle],
  settled: Int,
) -> Int? {
  start = try above.find_last_where(each => each.x == 0)
  if not options.match_last_row or start < settled or above.size > pictures.size { return none }
  if has_featured(pictures, start, pictures.size) { return none }

  height = above[above.size - 1].height
  if 5 * height < 4 * options.row_height or 4 * height > 5 * options.row_height { return none }

  row = pictures[above.size..]
  if fill_the_room(row, height, options.width - (row.size - 1) * options.gap) { return none }
  height
}

// Whether the last row stands exactly under the row above, if it's matched to that row, has fewer
// pictures, and repeats the proportions that it begins with.
pub spec fn columns_line_up(
  pictures: [Picture],
  options: Options,
  rectangles: [Rectangle],
  settled: Int,
) -> Bool {
  last = rectangles.last() else return true
  start = rectangles.find_last_where(each => each.x == 0) else return false
  above = rectangles[..start].find_last_where(each => each.x == 0) else return true
  count = rectangles.size - start
  if last.x + last.width == options.width or count >= start - above { return true }
  if height_to_match(pictures, options, rectangles[..start], settled) is none { return true }

  not are_alike(pictures[above..start], pictures[start..]) or every i in 0..count {
    rectangles[start + i].x == rectangles[above + i].x
      and rectangles[start + i].width == rectangles[above + i].width
  }
}

// Whether each picture in the row has exactly the proportions of the one at its place above.
pub spec fn are_alike(above: [Picture], row: [Picture]) -> Bool {
  row.size <= above.size and every i, picture in row {
    picture.width * above[i].height == picture.height * above[i].width
  }
}

// Whether the pictures come within half a pixel of filling the room at this height, before their
// widths are rounded. None counts for less than a pixel.
pub spec fn fill_the_room(pictures: [Picture], height: Int, room: Int) -> Bool {
  pictures.sum(picture => max(exact_width(picture, height), pixel)) + pixel / 2 >= room * pixel
}

// Exact widths are in parts of a pixel, so fine that the longest row loses under half a pixel.
const pixel = 1 << 32

spec fn exact_width(picture: Picture, height: Int) -> Int {
  picture.width * height * pixel / picture.height
}

// Whether each rectangle is wholly to the right of, or below, every one that comes before it.
pub spec fn never_overlap(rectangles: [Rectangle]) -> Bool {
  every j, later in rectangles {
    every i in 0..j {
      rectangles[i].x + rectangles[i].width <= later.x
        or rectangles[i].y + rectangles[i].height <= later.y
    }
  }
}

// Whether a group begins here that has too many pictures for any row.
pub spec fn is_unfit_group(pictures: [Picture], options: Options, first: Int) -> Bool {
  0 <= first < pictures.size
    and can_break(pictures, first)
    and every end in first + 1..pictures.size + 1 {
      if can_break(pictures, end) { not fits(end - first, options) }
    }
}

// Whether every group that begins here or later can have a row.
pub spec fn groups_fit_from(pictures: [Picture], options: Options, from: Int) -> Bool {
  every first in from..pictures.size { not is_unfit_group(pictures, options, first) }
}

// The most that full rows could add up to: a row for each picture, with each as tall as it would be
// if its given width were 1.
pub spec fn height_bound(pictures: [Picture], options: Options) -> Int {
  pictures.sum(picture => options.width * picture.height + options.gap)
}

// Whether the second rectangles are the first ones, but this much further down.
pub spec fn are_moved_down(rectangles: [Rectangle], distance: Int, moved: [Rectangle]) -> Bool {
  moved.size == rectangles.size and every i, each in rectangles {
    moved[i].x == each.x
      and moved[i].y == each.y + distance
      and moved[i].width == each.width
      and moved[i].height == each.height
  }
}

pub spec fn row_count(rectangles: [Rectangle]) -> Int { rectangles.count(each => each.x == 0) }
