// Breaks an ordered run of pictures into rows of equal width and nearly equal height.

pub module

import ./breaks
import ./row

// The longest side that a PNG can have.
pub const max_pixels = 0x7fff_ffff

pub type Pixels = Int where 1 <= it <= max_pixels
pub type Gap = Int where 0 <= it <= max_pixels

pub data Picture {
  // Only the ratio of the sides matters, so 3 by 2 is as good as 6000 by 4000.
  width: Pixels,
  height: Pixels,
  // Makes this picture's row aim at the featured height.
  is_featured: Bool = false,
  // Puts this picture in the same row as the next one. Several marks in a run make a larger group.
  keep_with_next: Bool = false,
}

internal fn Picture.aspect_ratio(self) -> F64 { F64(@width) / F64(@height) }

pub data Options {
  // The container's width.
  width: Pixels,
  // The height that rows aim at.
  row_height: Pixels,
  // The space between pictures, and between rows. There's none around the edges.
  gap: Gap = 0,
  // The height that a row with a featured picture aims at. The default is half as tall again.
  featured_height: Pixels? = none,
} where (featured_height else row_height) >= row_height, "featured_height is below row_height"

// The height that a row aims at.
internal fn Options.target(self, is_featured: Bool) -> Int {
  if is_featured { @featured_height else (@row_height * 3).ceil_div(2) } else { @row_height }
}

// Where to draw a picture, in pixels from the container's top left corner.
pub data Rectangle { x: Int, y: Int, width: Int, height: Int }

pub data Layout {
  // There's one for each picture, in the same order. A row begins wherever x is 0.
  rectangles: List<Rectangle>,
  // From the top of the first row to the bottom of the last.
  height: Int,
  // Whether the last row stops before the container's right edge.
  is_last_row_short: Bool,
}

// A group of pictures that belong together is too wide for the container, even at a pixel each.
// This has the position of the group's first picture, counting from 0.
pub data GroupTooWide { first: Size }

GroupTooWide is Shown {
  fn text(self) -> Text {
    "the group that begins at picture {@first} can't fit in one row, even at a pixel each"
  }
}

// The gallery's height doesn't fit in an Int.
pub data TooTall {}

TooTall is Shown {
  fn text(self) -> Text { "the gallery would be 2^63 pixels tall or more" }
}

// Breaks the pictures into the rows that stray least from the target height, and places them.
pub fn layout(pictures: [Picture], options: Options) -> Layout fails GroupTooWide | TooTall {
  plans = breaks.plan_rows(pictures, options)
  var rectangles = List<Rectangle>(), bottom = 0, is_last_row_short = false
  while rectangles.size < pictures.size {
    start = rectangles.size
    end = plans[start].row_end
    room = options.width - (end - start - 1) * options.gap
    scaled = if end < pictures.size {
      row.full_row(pictures[start..end], room)
    } else {
      is_featured = pictures[start..end].any(picture => picture.is_featured)
      row.last_row(pictures[start..end], room, options.target(is_featured))
    }

    top = if start == 0 { 0 } else { bottom.checked_add(options.gap) else fail TooTall {} }
    bottom = top.checked_add(scaled.height) else fail TooTall {}
    is_last_row_short = scaled.widths.sum() < room
    place_row(edit rectangles, scaled, top, options.gap)
  }

  Layout { rectangles, height: bottom, is_last_row_short }
}

fn place_row(edit rectangles: List<Rectangle>, scaled: row.Row, top: Int, gap: Gap) {
  var x = 0
  for width in scaled.widths {
    rectangles.push(Rectangle { x, y: top, width, height: scaled.height })
    x += width + gap
  }
}
