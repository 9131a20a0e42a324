// A gallery that takes its pictures in batches, and only ever moves its last few rows.

must not panic

import ./justified { GroupTooWide, Options, Picture, Rectangle, TooTall, layout }

// How many rows at the bottom of a growing gallery may still move.
pub type OpenRows = Int where it >= 1

// How far a growing gallery has settled. It can hold any numbers, since `resume` checks them.
pub data Bookmark {
  // How many pictures are settled, which is also the position of the first one that isn't.
  settled_count: Int,
  // The bottom of the last settled row, or 0 if there's none.
  bottom: Int,
}

// This leaves a gallery that's resumed plenty of room to count in.
const max_bookmarked = 1_000_000_000_000_000

pub data BadBookmark {}

BadBookmark is Shown {
  fn text(self) -> Text {
    "a bookmark's numbers must be both 0 or both positive, with at most 10^15 pictures settled"
  }
}

// What a batch did. Positions and coordinates are those of the whole gallery.
pub data Growth {
  // The position of the first rectangle here, counting from 0.
  first: Size,
  // The rectangles that have just settled. They'll never move, or be given again.
  settled: List<Rectangle>,
  // The rectangles after those, which replace the open ones that were given before. They're final
  // if nothing more comes.
  open: List<Rectangle>,
  // From the top of the gallery's first row to the bottom of its last.
  height: Int,
  // Whether the last row stops before the container's right edge.
  is_last_row_short: Bool,
}

pub type GrowingGallery {
  options: Options,
  open_rows: OpenRows,
  settled_count: Size = 0,
  bottom: Int = 0,
  open_pictures: List<Picture> = [],
}

pub fn GrowingGallery.new(options: Options, open_rows: OpenRows = 2) -> GrowingGallery {
  GrowingGallery { options, open_rows }
}

// Begins below a bookmark's settled rows. Give it the same options and open rows as the gallery
// that made the bookmark, and add the pictures from position `settled_count` on.
pub fn GrowingGallery.resume(
  bookmark: Bookmark,
  options: Options,
  open_rows: OpenRows = 2,
) -> GrowingGallery fails BadBookmark {
  Bookmark { settled_count, bottom } = bookmark
  if settled_count < 0 or settled_count > max_bookmarked or bottom < 0 { fail BadBookmark {} }
  if (settled_count == 0) != (bottom == 0) { fail BadBookmark {} }
  GrowingGallery { options, open_rows, settled_count, bottom }
}

pub fn GrowingGallery.bookmark(self) -> Bookmark {
  Bookmark { settled_count: @settled_count, bottom: @bottom }
}

// Lays out the open rows' pictures and the batch below the settled rows, and then settles all but
// the bottom rows. A batch that's refused changes nothing.
pub fn GrowingGallery.add(edit self, batch: [Picture]) -> Growth fails GroupTooWide | TooTall {
  first = @settled_count
  pictures = @open_pictures + batch
  if pictures.is_empty() {
    return Growth { first, settled: [], open: [], height: @bottom, is_last_row_short: false }
  }

  // Positions have to fit in a Size, though it would take centuries to add that many pictures.
  if Size.of(first + pictures.size) is none { fail TooTall {} }

  alone = layout(pictures, @options) catch GroupTooWide { first: at } {
    fail GroupTooWide { first: first + at }
  }

  top = if first == 0 { 0 } else { @bottom.checked_add(@options.gap) else fail TooTall {} }
  height = top.checked_add(alone.height) else fail TooTall {}
  var settled = moved_down(alone.rectangles, top)
  open = settled.split_off(start_of_last_rows(settled, @open_rows))

  @settled_count += settled.size
  if settled.last() is some(last) { @bottom = last.y + last.height }
  @open_pictures = copy pictures[settled.size..]
  Growth { first, settled, open, height, is_last_row_short: alone.is_last_row_short }
}

fn moved_down(rectangles: [Rectangle], distance: Int) -> List<Rectangle> {
  rectangles.map(each => Rectangle { ..each, y: each.y + distance })
}

// Returns the position at which the last few rows begin, or 0 if there are no more than those.
fn start_of_last_rows(rectangles: [Rectangle], count: OpenRows) -> Size {
  var rows = 0
  for at, rectangle in reverse rectangles {
    if rectangle.x == 0 { rows += 1 }
    if rows == count { return at }
  }

  0
}
