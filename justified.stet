// Breaks an ordered run of pictures into rows of equal width and nearly equal height.

pub module

must not panic

import ./breaks
import ./growing
import ./last_row
import ./proofs/full_rows { full_rows_are_plain }
import ./proofs/near_targets  // Nothing here uses this law, but importing it makes it ship.
import ./proofs/reading_rows { one_more_row }
import ./row
import ./rules/ending { ends_rightly, last_row_is_right }
import ./rules/placement {
  are_inside, form_justified_rows, height_bound, keep_groups, keep_their_shapes, never_overlap,
}
import ./rules/rows { are_rows, can_break, groups_fit_from, is_unfit_group, reach, row_ends }
import ./rules/straying { stray_least }

// The longest side that a PNG can have.
pub const max_pixels = 0x7fff_ffff

pub type Pixels = Int where 1 <= it <= max_pixels
pub type Gap = Int where 0 <= it <= max_pixels

pub data Picture {
  // Only the ratio of the sides matters, so 3 by 2 is as good as 6000 by 4000.
  width: Pixels,
  height: Pixels,
  // Makes this picture's row aim at the featured height.
  is_featured: Bool = false,
  // Puts this picture in the same row as the next one. Several marks in a run make a larger group.
  keep_with_next: Bool = false,
}

internal fn Picture.aspect_ratio(self) -> F64 { F64(@width) / F64(@height) }

pub data Options {
  // The container's width.
  width: Pixels,
  // The height that rows aim at.
  row_height: Pixels,
  // The space between pictures, and between rows. There's none around the edges.
  gap: Gap = 0,
  // The height that a row with a featured picture aims at. The default is half as tall again.
  featured_height: Pixels? = none,
  // Gives a short last row the height of the row above it. README.md lists the exceptions.
  match_last_row: Bool = false,
} where (featured_height else row_height) >= row_height, "featured_height is below row_height"

// The height that a row aims at.
internal fn Options.target(self, is_featured: Bool) -> Int {
  if is_featured { @featured_height else (@row_height * 3).ceil_div(2) } else { @row_height }
}

// Where to draw a picture, in pixels from the container's top left corner.
pub data Rectangle { x: Int, y: Int, width: Int, height: Int }

pub data Layout {
  // There's one for each picture, in the same order. A row begins wherever x is 0.
  rectangles: List<Rectangle>,
  // From the top of the first row to the bottom of the last.
  height: Int,
  // Whether the last row stops before the container's right edge.
  is_last_row_short: Bool,
}

// A group of pictures that belong together is too wide for the container, even at a pixel each.
// This has the position of the group's first picture, counting from 0.
pub data GroupTooWide { first: Size }

GroupTooWide is Shown {
  fn text(self) -> Text {
    "the group that begins at picture {@first} can't fit in one row, even at a pixel each"
  }
}

// The gallery's height doesn't fit in an Int.
pub data TooTall {}

TooTall is Shown {
  fn text(self) -> Text { "the gallery would be 2^63 pixels tall or more" }
}

// For a gallery that takes its pictures in batches.
pub type GrowingGallery = growing.GrowingGallery
pub type OpenRows = growing.OpenRows
pub type Growth = growing.Growth
pub type Bookmark = growing.Bookmark
pub type BadBookmark = growing.BadBookmark

// Breaks the pictures into the rows that stray least from the target height, and places them.
pub fn layout(pictures: [Picture], options: Options) -> Layout fails GroupTooWide | TooTall {
  claim terminates
  claim if succeeds { result.rectangles.size == pictures.size }
  claim if succeeds { keep_their_shapes(pictures, result.rectangles) }
  claim if succeeds { form_justified_rows(result.rectangles, options) }
  claim if succeeds { keep_groups(pictures, result.rectangles) }
  claim if succeeds { are_inside(result.rectangles, options.width, result.height) }
  claim if succeeds { never_overlap(result.rectangles) }
  claim if succeeds { ends_rightly(pictures, options, result, settled: 0) }
  claim if succeeds { are_rows(pictures, options, row_ends(result.rectangles)) }
  claim if succeeds { stray_least(pictures, options, row_ends(result.rectangles)) }

  // These two show that `match_last_row` changes no break, and no full row.
  claim if succeeds {
    breaks.choose_row_ends(pictures, options) returns chosen
      and chosen == row_ends(result.rectangles)
  }

  claim if succeeds { full_rows_are_plain(pictures, options, result.rectangles) }

  claim (fails GroupTooWide { .. }) == not groups_fit_from(pictures, options, 0)
  claim if fails GroupTooWide { first } {
    is_unfit_group(pictures, options, first) and groups_fit_from(pictures, options, first + 1)
  }

  claim if fails TooTall { .. } { height_bound(pictures, options) > 1 << 62 }

  ends = breaks.choose_row_ends(pictures, options)
  var rectangles = List<Rectangle>(), bottom = 0
  for at, end in ends {
    invariant rectangles.size == reach(ends[..at])
    invariant row_ends(rectangles) == ends[..at]
    invariant full_rows_are_plain(pictures, options, rectangles)
    invariant rectangles.size <= pictures.size and can_break(pictures, rectangles.size)

    // The rows so far are a good layout by themselves.
    invariant keep_their_shapes(pictures, rectangles)
    invariant form_justified_rows(rectangles, options)  // Only the last may be short.

    // Rows only end where a break is allowed.
    invariant keep_groups(pictures, rectangles)
    invariant never_overlap(rectangles)  // Each new row goes below the bottom.
    invariant if rectangles.size < pictures.size {
      bottom <= height_bound(pictures[..rectangles.size], options)
    }

    invariant are_inside(rectangles, options.width, bottom)
    invariant if rectangles.last() is some(last) {
      last.y + last.height == bottom
        and (last.x + last.width == options.width or rectangles.size == pictures.size)
    } else {
      bottom == 0
    }

    invariant if rectangles.size == pictures.size {
      last_row_is_right(pictures, options, rectangles, settled: 0)
    }

    start = rectangles.size
    room = options.width - (end - start - 1) * options.gap
    scaled = if end < pictures.size {
      row.full_row(pictures[start..end], room)
    } else {
      last_row.scale_last_row(pictures, options, rectangles, room)
    }

    top = if start == 0 { 0 } else { bottom.checked_add(options.gap) else fail TooTall {} }
    bottom = top.checked_add(scaled.height) else fail TooTall {}
    placed = scaled.place(top, options.gap)
    proof one_more_row(rectangles, placed)
    rectangles.append(placed)
  }

  is_last_row_short = rectangles.last() is some(last) and last.x + last.width < options.width
  Layout { rectangles, height: bottom, is_last_row_short }
}
