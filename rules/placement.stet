// The rules for the rectangles: their shapes, their order, and where they may be.

import ../justified { Options, Picture, Rectangle }

// Whether moving one side by at most a pixel would make the proportions exact.
pub spec fn keeps_proportions(picture: Picture, width: Int, height: Int) -> Bool {
  error = width * picture.height - height * picture.width
  -picture.height <= error <= picture.height or -picture.width <= error <= picture.width
}

// Whether each rectangle is visible, and has the proportions of the picture at the same position.
pub spec fn keep_their_shapes(pictures: [Picture], rectangles: [Rectangle]) -> Bool {
  rectangles.size <= pictures.size and every i, each in rectangles {
    each.width >= 1 and each.height >= 1 and keeps_proportions(pictures[i], each.width, each.height)
  }
}

// Whether the rectangles run from the top left corner in reading order, and only begin a new row
// once the one above is exactly the container's width.
pub spec fn form_justified_rows(rectangles: [Rectangle], options: Options) -> Bool {
  (rectangles.size == 0 or (rectangles[0].x == 0 and rectangles[0].y == 0))
    and every i in 1..rectangles.size {
      is_beside(rectangles[i - 1], rectangles[i], options.gap)
        or begins_next_row(rectangles[i - 1], rectangles[i], options)
    }
}

pub spec fn is_beside(before: Rectangle, next: Rectangle, gap: Int) -> Bool {
  next.x == before.x + before.width + gap and next.y == before.y and next.height == before.height
}

spec fn begins_next_row(before: Rectangle, next: Rectangle, options: Options) -> Bool {
  before.x + before.width == options.width
    and next.x == 0
    and next.y == before.y + before.height + options.gap
}

// Whether the first pictures are in justified rows, in their own shapes, and within the width.
pub spec fn are_placed_well(pictures: [Picture], options: Options, placed: [Rectangle]) -> Bool {
  keep_their_shapes(pictures, placed)
    and form_justified_rows(placed, options)
    and every place in placed { place.x + place.width <= options.width }
}

pub spec fn keep_groups(pictures: [Picture], rectangles: [Rectangle]) -> Bool {
  rectangles.size <= pictures.size and every i in 1..rectangles.size {
    if pictures[i - 1].keep_with_next { rectangles[i].y == rectangles[i - 1].y }
  }
}

pub spec fn are_inside(rectangles: [Rectangle], width: Int, height: Int) -> Bool {
  every each in rectangles {
    0 <= each.x and each.x + each.width <= width and 0 <= each.y and each.y + each.height <= height
  }
}

// Whether each rectangle is wholly to the right of, or below, every one that comes before it.
pub spec fn never_overlap(rectangles: [Rectangle]) -> Bool {
  every j, later in rectangles {
    every i in 0..j {
      rectangles[i].x + rectangles[i].width <= later.x
        or rectangles[i].y + rectangles[i].height <= later.y
    }
  }
}

// The most that full rows could add up to: a row for each picture, with each as tall as it would be
// if its given width were 1.
pub spec fn height_bound(pictures: [Picture], options: Options) -> Int {
  pictures.sum(picture => options.width * picture.height + options.gap)
}

// Whether the second rectangles are the first ones, but this much further down.
pub spec fn are_moved_down(rectangles: [Rectangle], distance: Int, moved: [Rectangle]) -> Bool {
  moved.size == rectangles.size and every i, each in rectangles {
    moved[i].x == each.x
      and moved[i].y == each.y + distance
      and moved[i].width == each.width
      and moved[i].height == each.height
  }
}
