// A gallery that takes its pictures in batches, and only ever moves its last few rows.

part proofs/growing

must not panic

import ./justified { GroupTooWide, Layout, Options, Picture, Rectangle, TooTall, layout }
import ./proofs/reading_rows { moving_keeps_the_rows }
import ./rules/ending { ends_rightly, last_row_is_right }
import ./rules/placement {
  are_inside, are_moved_down, form_justified_rows, keep_groups, keep_their_shapes, never_overlap,
}
import ./rules/rows { groups_fit_from, is_unfit_group, last_row_start, row_count, row_ends }
import ./rules/straying { stray_least }

// How many rows at the bottom of a growing gallery may still move.
pub type OpenRows = Int where it >= 1

// How far a growing gallery has settled. It can hold any numbers, since `resume` checks them.
pub data Bookmark {
  // How many pictures are settled, which is also the position of the first one that isn't.
  settled_count: Int,
  // The bottom of the last settled row, or 0 if there's none.
  bottom: Int,
}

// This leaves a gallery that's resumed plenty of room to count in.
const max_bookmarked = 1_000_000_000_000_000

pub data BadBookmark {}

BadBookmark is Shown {
  fn text(self) -> Text {
    "a bookmark's numbers must be both 0 or both positive, with at most 10^15 pictures settled"
  }
}

// What a batch did. Positions and coordinates are those of the whole gallery.
pub data Growth {
  // The position of the first rectangle here, counting from 0.
  first: Size,
  // The rectangles that have just settled. They'll never move, or be given again.
  settled: List<Rectangle>,
  // The rectangles after those, which replace the open ones that were given before. They're final
  // if nothing more comes.
  open: List<Rectangle>,
  // From the top of the gallery's first row to the bottom of its last.
  height: Int,
  // Whether the last row stops before the container's right edge.
  is_last_row_short: Bool,
}

pub type GrowingGallery {
  options: Options,
  open_rows: OpenRows,
  settled_count: Size = 0,
  bottom: Int = 0,
  open_pictures: List<Picture> = [],
}
  claim @bottom >= 0 and (@settled_count == 0) == (@bottom == 0)

pub fn GrowingGallery.new(options: Options, open_rows: OpenRows = 2) -> GrowingGallery {
  GrowingGallery { options, open_rows }
}

// Begins below a bookmark's settled rows. Give it the same options and open rows as the gallery
// that made the bookmark, and add the pictures from position `settled_count` on.
pub fn GrowingGallery.resume(
  bookmark: Bookmark,
  options: Options,
  open_rows: OpenRows = 2,
) -> GrowingGallery fails BadBookmark {
  claim succeeds
    == ((bookmark.settled_count == 0 and bookmark.bottom == 0)
      or (1 <= bookmark.settled_count <= 1_000_000_000_000_000 and bookmark.bottom >= 1))

  claim if succeeds {
    result.bookmark() == bookmark and result.open_pictures.is_empty()
  }

  claim if succeeds { result.options == options and result.open_rows == open_rows }

  Bookmark { settled_count, bottom } = bookmark
  if settled_count < 0 or settled_count > max_bookmarked or bottom < 0 { fail BadBookmark {} }
  if (settled_count == 0) != (bottom == 0) { fail BadBookmark {} }
  GrowingGallery { options, open_rows, settled_count, bottom }
}

pub fn GrowingGallery.bookmark(self) -> Bookmark {
  Bookmark { settled_count: @settled_count, bottom: @bottom }
}

// Lays out the open rows' pictures and the batch below the settled rows, and then settles all but
// the bottom rows. A batch that's refused changes nothing.
pub fn GrowingGallery.add(edit self, batch: [Picture]) -> Growth fails GroupTooWide | TooTall {
  spec placing = old @open_pictures + batch

  claim terminates
  claim if fails { identical(self, old self) }
  claim @options == old @options and @open_rows == old @open_rows

  // The pictures are placed just as a gallery of their own would be, below the settled rows.
  claim if succeeds {
    layout(placing, @batch_options()) returns own
      and are_moved_down(own.rectangles, (old self).top(placing), result.settled + result.open)
      and result.height == (old self).top(placing) + own.height
      and result.is_last_row_short == own.is_last_row_short
  }

  claim if succeeds {
    stray_least(placing, @options, row_ends(result.settled + result.open))
  }

  // Whole rows stay open, and as many as were asked for if there are that many.
  claim if succeeds and placing.size > 0 { result.open.size > 0 and result.open[0].x == 0 }
  claim if succeeds {
    row_count(result.open) == min(@open_rows, row_count(result.settled + result.open))
  }

  // Only the open rows' pictures are kept.
  claim if succeeds {
    result.settled.size <= placing.size and @open_pictures == placing[result.settled.size..]
  }

  claim if succeeds {
    result.first == old @settled_count and @settled_count == result.first + result.settled.size
  }

  claim if succeeds {
    @bottom == if result.settled.last() is some(last) { last.y + last.height } else { old @bottom }
  }

  // A batch is only refused for these reasons.
  claim if fails GroupTooWide { first: at } {
    is_unfit_group(placing, @options, at - @settled_count)
      and groups_fit_from(placing, @options, at - @settled_count + 1)
  }

  claim if fails TooTall { .. } {
    @settled_count + placing.size > 1 << 56
      or (groups_fit_from(placing, @options, 0)
        and not (layout(placing, @batch_options()) returns own
          and @top(placing) + own.height < 1 << 63))
  }

  first = @settled_count
  pictures = @open_pictures + batch

  // Positions have to fit in a Size, though it would take centuries to add that many pictures.
  if Size.of(first + pictures.size) is none { fail TooTall {} }

  alone = layout(pictures, @batch_options()) catch GroupTooWide { first: at } {
    fail GroupTooWide { first: first + at }
  }

  gap = if first == 0 or pictures.is_empty() { 0 } else { @options.gap }
  top = @bottom.checked_add(gap) else fail TooTall {}
  height = top.checked_add(alone.height) else fail TooTall {}
  var settled = moved_down(alone.rectangles, top)
  proof moving_keeps_the_rows(alone.rectangles, top, settled)
  open = settled.split_off(start_of_last_rows(settled, @open_rows))

  @settled_count += settled.size
  if settled.last() is some(last) { @bottom = last.y + last.height }
  @open_pictures = copy pictures[settled.size..]
  Growth { first, settled, open, height, is_last_row_short: alone.is_last_row_short }
}

// A last row can't match a row that has settled, since a bookmark doesn't tell that row's height.
// With one open row, the row above has always settled by the time that a batch is answered.
fn GrowingGallery.batch_options(self) -> Options {
  claim if @open_rows > 1 { result == @options }
  claim if @open_rows == 1 { result == Options { ..@options, match_last_row: false } }

  Options { ..@options, match_last_row: @options.match_last_row and @open_rows > 1 }
}

// Where these pictures would begin. There's only a gap if it has a row on each side.
spec fn GrowingGallery.top(self, pictures: [Picture]) -> Int {
  if @settled_count > 0 and pictures.size > 0 { @bottom + @options.gap } else { @bottom }
}

fn moved_down(rectangles: [Rectangle], distance: Int) -> List<Rectangle> {
  proved require distance >= 0 and every each in rectangles { each.y + distance <= Int.max_value() }
  claim are_moved_down(rectangles, distance, result)

  rectangles.map(each => Rectangle { ..each, y: each.y + distance })
}

// Returns the position at which the last few rows begin, or 0 if there are no more than those.
fn start_of_last_rows(rectangles: [Rectangle], count: OpenRows) -> Size {
  claim result == 0 or (result < rectangles.size and rectangles[result].x == 0)
  claim row_count(rectangles[result..]) == min(count, row_count(rectangles))

  var rows = 0
  for at, rectangle in reverse rectangles {
    invariant rows == row_count(rectangles[at..]) and rows < count

    if rectangle.x == 0 { rows += 1 }
    if rows == count { return at }
  }

  0
}
