// What holds across several calls to a growing gallery. Only the prover uses these functions.

part of growing

// Draws any run of batches as a caller would, and returns the pictures that were accepted, what's
// on the screen and how many have settled. It never touches a settled rectangle again, and still
// keeps a whole layout's rules.
pub fn draw_batches(
  batches: [List<Picture>],
  options: Options,
  open_rows: OpenRows,
) -> (List<Picture>, Layout, Size) {
  claim keeps_the_rules(result.0, options, result.1, result.2)

  var gallery = GrowingGallery.new(options, open_rows)
  var pictures = List<Picture>(), settled = List<Rectangle>()
  var screen = Layout { rectangles: [], height: 0, is_last_row_short: false }
  for batch in batches {
    invariant gallery.options == options and gallery.settled_count == settled.size
    invariant are_settled(pictures, options, settled, gallery.bottom)
    invariant gallery.open_pictures == pictures[settled.size..]

    // So they hold after every batch.
    invariant keeps_the_rules(pictures, options, screen, settled.size)

    spec before = gallery
    growth = gallery.add(batch) catch _ { continue }
    pictures.extend(batch)
    proof stacking_keeps_the_rows(
      pictures,
      before.batch_options(),
      settled,
      before.bottom,
      layout(before.open_pictures + batch, before.batch_options()),
      growth.settled + growth.open,
    )
    settled.extend(growth.settled)
    screen = Layout {
      rectangles: settled + growth.open,
      height: growth.height,
      is_last_row_short: growth.is_last_row_short,
    }

    proof settling_keeps_the_last_row(pictures, before, screen.rectangles, settled.size)
    prove if settled.size > before.settled_count {
      are_settled(pictures, options, settled, gallery.bottom)
    } by {
      whole_rows_can_settle(pictures, options, screen.rectangles, screen.height, settled.size)
    }
  }

  (pictures, screen, settled.size)
}

spec fn keeps_the_rules(
  pictures: [Picture],
  options: Options,
  screen: Layout,
  settled: Int,
) -> Bool {
  screen.rectangles.size == pictures.size
    and are_good_rows(pictures, options, screen.rectangles, screen.height)
    and ends_rightly(pictures, options, screen, settled)
}

spec fn are_good_rows(
  pictures: [Picture],
  options: Options,
  rectangles: [Rectangle],
  height: Int,
) -> Bool {
  keep_their_shapes(pictures, rectangles)
    and form_justified_rows(rectangles, options)
    and keep_groups(pictures, rectangles)
    and never_overlap(rectangles)
    and are_inside(rectangles, options.width, height)
}

// Whether these are whole rows that end at this bottom, and that the next picture may go below.
spec fn are_settled(pictures: [Picture], options: Options, rows: [Rectangle], bottom: Int) -> Bool {
  last = rows.last() else return bottom == 0
  are_good_rows(pictures, options, rows, bottom + options.gap)
    and last.x + last.width == options.width
    and last.y + last.height == bottom
    and rows.size < pictures.size
    and not pictures[rows.size - 1].keep_with_next
}

proof fn stacking_keeps_the_rows(
  pictures: [Picture],
  options: Options,
  above: [Rectangle],
  bottom: Int,
  own: Layout,
  placed: [Rectangle],
) {
  spec top = if above.size > 0 { bottom + options.gap } else { 0 }

  require are_settled(pictures, options, above, bottom)
  require keeps_the_rules(pictures[above.size..], options, own, settled: 0)
  require are_moved_down(own.rectangles, top, placed)

  claim keep_their_shapes(pictures, above + placed)
  claim form_justified_rows(above + placed, options)
  claim keep_groups(pictures, above + placed)
  claim never_overlap(above + placed)
  claim are_inside(above + placed, options.width, top + own.height)
  claim last_row_is_right(pictures, options, above + placed, above.size)
}

// A row that the last one has matched is never among those that then settle.
proof fn settling_keeps_the_last_row(
  pictures: [Picture],
  before: GrowingGallery,
  rectangles: [Rectangle],
  count: Int,
) {
  require before.settled_count <= count <= rectangles.size
  require row_count(rectangles[count..])
    == min(before.open_rows, row_count(rectangles[before.settled_count..]))
  require last_row_is_right(pictures, before.batch_options(), rectangles, before.settled_count)
  claim last_row_is_right(pictures, before.options, rectangles, count)

  if last_row_start(rectangles) is some(last_start) {
    if last_row_start(rectangles[..last_start]) is some(above_start) {
      prove if above_start >= count { row_count(rectangles[count..]) >= 2 }
    }
  }
}

proof fn whole_rows_can_settle(
  pictures: [Picture],
  options: Options,
  rectangles: [Rectangle],
  height: Int,
  count: Int,
) {
  require are_good_rows(pictures, options, rectangles, height)
  require 0 < count < rectangles.size and rectangles[count].x == 0

  spec last = rectangles[count - 1]
  claim are_settled(pictures, options, rectangles[..count], last.y + last.height)
}

// A gallery that's resumed, and given the open pictures at the head of the next batch, can't be
// told from the one that made the bookmark.
pub fn resuming_changes_nothing(gallery: GrowingGallery, batch: [Picture]) -> Bool {
  claim result

  var unbroken = copy gallery
  var resumed = GrowingGallery.resume(
    gallery.bookmark(),
    gallery.options,
    gallery.open_rows,
  ) catch _ {
    return gallery.settled_count > 1_000_000_000_000_000
  }

  expected = answer_to(edit unbroken, batch)
  answer = answer_to(edit resumed, gallery.open_pictures + batch)
  answer == expected and (answer is none or resumed == unbroken)
}

fn answer_to(edit gallery: GrowingGallery, batch: [Picture]) -> Growth? {
  gallery.add(batch) catch _ { none }
}
