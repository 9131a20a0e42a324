import random
import ./helpers { featured, paired, panics, shapes, square }
import ./matching_model { with_last_row_matched }

// Three squares fill a row of either.
const gapped = Options { width: 620, row_height: 200, gap: 10 }
const gapless = Options { width: 600, row_height: 200 }

fn squares(count: Size) -> List<Picture> { List.filled(count, square) }

fn row_of_squares(count: Size, y: Int, side: Int = 200, gap: Int = 10) -> List<Rectangle> {
  List.filled_by(count, at => Rectangle { x: at * (side + gap), y, width: side, height: side })
}

test "all but the last two rows settle, and an empty batch changes nothing" {
  var gallery = GrowingGallery.new(gapped)
  expect gallery.bookmark() == Bookmark { settled_count: 0, bottom: 0 }
  expect gallery.add(squares(7)) == Growth {
    first: 0,
    settled: row_of_squares(3, 0),
    open: row_of_squares(3, 210) + row_of_squares(1, 420),
    height: 620,
    is_last_row_short: true,
  }

  expect gallery.bookmark() == Bookmark { settled_count: 3, bottom: 200 }

  second = gallery.add(squares(3))
  expect second == Growth {
    first: 3,
    settled: row_of_squares(3, 210),
    open: row_of_squares(3, 420) + row_of_squares(1, 630),
    height: 830,
    is_last_row_short: true,
  }

  expect gallery.bookmark() == Bookmark { settled_count: 6, bottom: 410 }
  expect gallery.add([]) == Growth { ..second, first: 6, settled: [] }
  expect gallery.bookmark() == Bookmark { settled_count: 6, bottom: 410 }
}

test "a gallery with no pictures yet has no rows" {
  var gallery = GrowingGallery.new(gapped)
  expect gallery.add([])
    == Growth { first: 0, settled: [], open: [], height: 0, is_last_row_short: false }
}

test "a settled row stays, though the whole gallery would be broken another way" {
  pictures = shapes([(3, 1), (1, 2), (3, 2), (2, 1)])
  var gallery = GrowingGallery.new(gapless, open_rows: 1)
  growth = gallery.add(pictures[..3])
  expect growth.settled == [Rectangle { x: 0, y: 0, width: 600, height: 200 }]
  expect growth.open == [
    Rectangle { x: 0, y: 200, width: 100, height: 200 },
    Rectangle { x: 100, y: 200, width: 300, height: 200 },
  ]

  expect gallery.add(pictures[3..]) == Growth {
    first: 1,
    settled: [],
    open: [
      Rectangle { x: 0, y: 200, width: 75, height: 150 },
      Rectangle { x: 75, y: 200, width: 225, height: 150 },
      Rectangle { x: 300, y: 200, width: 300, height: 150 },
    ],
    height: 350,
    is_last_row_short: false,
  }

  expect layout(pictures, gapless).rectangles.map(place => (place.y, place.height))
    == [(0, 171), (0, 171), (171, 171), (171, 171)]
}

test "a picture that's kept with the next shares a row with the first of a later batch" {
  var gallery = GrowingGallery.new(gapless, open_rows: 1)
  growth = gallery.add([square, square, paired])
  expect growth.settled.is_empty() and growth.open == row_of_squares(3, 0, gap: 0)
  expect gallery.bookmark() == Bookmark { settled_count: 0, bottom: 0 }

  expect gallery.add(squares(2)) == Growth {
    first: 0,
    settled: row_of_squares(4, 0, side: 150, gap: 0),
    open: row_of_squares(1, 150),
    height: 350,
    is_last_row_short: true,
  }

  expect gallery.bookmark() == Bookmark { settled_count: 4, bottom: 150 }
}

test "an open row takes the featured height once a featured picture joins it" {
  var gallery = GrowingGallery.new(gapless, open_rows: 1)
  growth = gallery.add(squares(4))
  expect growth.settled == row_of_squares(3, 0, gap: 0) and growth.open == row_of_squares(1, 200)
  expect gallery.add([featured]) == Growth {
    first: 3,
    settled: [],
    open: row_of_squares(2, 200, side: 300, gap: 0),
    height: 500,
    is_last_row_short: false,
  }
}

test "a featured picture that fills a row by itself settles at the featured height" {
  var gallery = GrowingGallery.new(Options { ..gapless, featured_height: 600 })
  large = Rectangle { x: 0, y: 200, width: 600, height: 600 }
  first = gallery.add(squares(3) + [featured])
  expect first.open.last() == large and not first.is_last_row_short

  second = gallery.add(squares(4))
  expect second.settled == row_of_squares(3, 0, gap: 0) + [large] and second.height == 1200
  expect gallery.bookmark() == Bookmark { settled_count: 4, bottom: 800 }
}

test "a group that's too wide is named by its place in the whole gallery, and changes nothing" {
  var gallery = GrowingGallery.new(gapped)
  _ = gallery.add(squares(6) + [paired])
  expect gallery.add(List.filled(57, paired)) fails GroupTooWide { first: 6 }
  expect gallery.add(squares(2)) == Growth {
    first: 3,
    settled: [],
    open: row_of_squares(3, 210) + row_of_squares(3, 420),
    height: 620,
    is_last_row_short: false,
  }
}

test "a last group that's full and still marked leaves room for no batch" {
  var gallery = GrowingGallery.new(gapped)
  expect gallery.add(List.filled(57, paired)).open.size == 57
  expect gallery.add([square]) fails GroupTooWide { first: 0 }
  expect gallery.add([]).open.size == 57
}

test "a gallery that's stuck goes on from its bookmark, with the last mark cleared" {
  options = Options { width: 320, row_height: 200, gap: 10 }
  wide = Picture { width: 8, height: 5 }
  var gallery = GrowingGallery.new(options)
  _ = gallery.add([wide, wide] + List.filled(30, paired))
  expect gallery.bookmark() == Bookmark { settled_count: 1, bottom: 200 }
  expect gallery.add([square]) fails GroupTooWide { first: 2 }

  var freed = GrowingGallery.resume(gallery.bookmark(), options)
  var in_two_batches = copy freed
  open_pictures = [wide] + List.filled(29, paired) + [square]
  growth = freed.add(open_pictures + [square])
  expect growth.open.last() == Rectangle { x: 0, y: 431, width: 200, height: 200 }
  expect growth.height == 631

  // Clearing the mark moves nothing by itself.
  expect in_two_batches.add(open_pictures) == gallery.add([])
  expect in_two_batches.add([square]).open == growth.open
}

test "a batch that would take the positions past 2^56 is refused" {
  var gallery = GrowingGallery {
    options: gapped,
    open_rows: 1,
    settled_count: (1 << 56) - 4,
    bottom: 200,
  }

  expect gallery.add(squares(5)) fails TooTall {}
  expect gallery.add(squares(4)).settled.size == 3
}

test "less than one open row is turned away like a bad size" {
  open_rows = each(Int.min_value(), -1, 0)
  expect OpenRows.of(open_rows) is none and panics(() => GrowingGallery.new(gapped, open_rows))
}

test "with more open rows than it has rows, a gallery is laid out whole" {
  var gallery = GrowingGallery.new(gapped, Int.max_value())
  _ = gallery.add(squares(20))
  expect gallery.add(squares(20)).open == layout(squares(40), gapped).rectangles
}

fn resumed(settled_count: Int, bottom: Int) -> GrowingGallery {
  GrowingGallery.resume(Bookmark { settled_count, bottom }, gapped)
}

test "a gallery goes on from a bookmark" {
  var gallery = resumed(3, 200)
  expect gallery.add([])
    == Growth { first: 3, settled: [], open: [], height: 200, is_last_row_short: false }
  expect gallery.add(squares(7)) == Growth {
    first: 3,
    settled: row_of_squares(3, 210),
    open: row_of_squares(3, 420) + row_of_squares(1, 630),
    height: 830,
    is_last_row_short: true,
  }
}

test "the first bookmark begins at the top" { expect resumed(0, 0) == GrowingGallery.new(gapped) }

test "a bookmark that no gallery could have given is accepted" {
  var gallery = resumed(1000, 1)
  expect gallery.add([square]) == Growth {
    first: 1000,
    settled: [],
    open: row_of_squares(1, 11),
    height: 211,
    is_last_row_short: true,
  }
}

const quadrillion = 10.pow(15)

test "a bookmark is refused if a number is negative, just one is 0, or the count is too large" {
  (count, bottom) = each(
    (-1, 200),
    (3, -1),
    (-1, -1),
    (0, 200),
    (3, 0),
    (quadrillion + 1, 200),
    (Int.max_value(), 200),
    (Int.min_value(), Int.min_value()),
  )

  expect resumed(count, bottom) fails BadBookmark {}
}

test "a refused bookmark says what a good one is" {
  expect "{BadBookmark {}}"
    == "a bookmark's numbers must be both 0 or both positive, with at most 10^15 pictures settled"
}

test "a gallery counts on from the largest bookmark" {
  var gallery = resumed(quadrillion, 200)
  expect gallery.add(squares(7)).first == quadrillion
  expect gallery.bookmark() == Bookmark { settled_count: quadrillion + 3, bottom: 410 }
  expect gallery.add(List.filled(58, paired)) fails GroupTooWide { first: quadrillion + 7 }
}

test "a gallery that has counted past the largest bookmark gives one that's refused" {
  var gallery = resumed(quadrillion, 200)
  _ = gallery.add(squares(7))
  expect gallery.bookmark() == Bookmark { settled_count: quadrillion + 3, bottom: 410 }
  expect GrowingGallery.resume(gallery.bookmark(), gapped) fails BadBookmark {}
}

test "a gallery may be 2^63 - 1 pixels tall, and no more" {
  var gallery = resumed(3, Int.max_value() - 210)
  expect gallery.add([square]).height == Int.max_value()

  // The gap alone is too much for the last two.
  bottom = Int.max_value() - each(209, 9, 0)
  gallery = resumed(3, bottom)
  expect gallery.add([square]) fails TooTall {}
  expect gallery.bookmark() == Bookmark { settled_count: 3, bottom }
  expect gallery.add([]).height == bottom
}

test "a batch that's too tall keeps the open rows, ready for another" {
  var gallery = resumed(3, Int.max_value() - 210)
  _ = gallery.add([square])
  expect gallery.add(squares(9)) fails TooTall {}
  expect gallery.add(squares(2)).open == row_of_squares(3, Int.max_value() - 200)
}

test "a batch that's too tall and has a group too wide is refused for the group" {
  var gallery = resumed(3, Int.max_value())
  expect gallery.add([square] + List.filled(58, paired)) fails GroupTooWide { first: 4 }
}

// The model. It goes by the rules as they're worded, and keeps every picture and every row.
data Model {
  options: Options,
  open_rows: Int,
  pictures: List<Picture> = [],
  settled_rows: List<List<Rectangle>> = [],
}

fn Model.bookmark(self) -> Bookmark {
  bottom = @settled_rows.last().map(row => row[0].y + row[0].height) else 0
  Bookmark { settled_count: @settled_rows.sum(row => row.size), bottom }
}

fn Model.add(edit self, batch: [Picture]) -> Growth {
  Bookmark { settled_count: first, bottom } = @bookmark()
  pictures = @pictures + batch

  // The groups are judged on the whole gallery.
  _ = layout(pictures, @options)
  @pictures = pictures

  alone = layout(pictures[first..], Options { ..@options, match_last_row: false })
  var rows = List<List<Rectangle>>(), height = bottom
  for row in alone.rectangles.chunks_by(place => place.y) {
    y = if height == 0 { 0 } else { height + @options.gap }
    rows.push(row.map(place => Rectangle { ..place, y }))
    height = y + row[0].height
  }

  var settled = List<Rectangle>()
  while rows.size > @open_rows {
    settled.extend(rows[0])
    @settled_rows.push(rows.remove(0))
  }

  // This looks at the whole gallery, and so checks that two open rows always include the one above.
  var open = rows.flat_map(row => row)
  if @options.match_last_row and @open_rows > 1 {
    whole = @settled_rows.flat_map(row => row) + open
    open = copy with_last_row_matched(pictures, @options, whole).last_items(open.size)
    if open.last() is some(last) { height = last.y + last.height }
  }

  is_last_row_short = open.last() is some(last) and last.x + last.width < @options.width
  Growth { first, settled, open, height, is_last_row_short }
}

type Outcome = grew(Growth) | too_wide(Int) | too_tall

fn outcome(add: fn() -> Growth fails GroupTooWide | TooTall) -> Outcome {
  growth = add() catch failure {
    return match failure {
      GroupTooWide(group) => :too_wide(group.first)
      TooTall(_) => :too_tall
    }
  }

  :grew(growth)
}

// With few shapes there are many ties, and with a wide gap some groups don't fit.
fn random_batch(edit rng: random.Rng, longest_side: Int) -> List<Picture> {
  List.filled_by(rng.below(12), _ => Picture {
    width: 1 + rng.below(longest_side),
    height: 1 + rng.below(longest_side),
    is_featured: rng.chance(0.1),
    keep_with_next: rng.chance(0.25),
  })
}

fn random_options(edit rng: random.Rng, match_last_row: Bool) -> Options {
  gap = if rng.chance(0.5) { 0 } else { rng.below(120) }
  Options {
    width: 50 * (2 + rng.below(12)),
    row_height: 20 * (1 + rng.below(8)),
    gap,
    match_last_row,
  }
}

test "every answer and bookmark is the model's" {
  match_last_row = each(false, true)
  var rng = random.new(1), refused = 0, settled = 0
  for _ in 0..300 {
    (options, open_rows) = (random_options(edit rng, match_last_row), 1 + rng.below(4))
    var gallery = GrowingGallery.new(options, open_rows), model = Model { options, open_rows }
    longest_side = 1 + rng.below(9)
    for _ in 0..10 {
      batch = random_batch(edit rng, longest_side)
      answer = outcome(() => gallery.add(batch))
      expect answer == outcome(() => model.add(batch))
      expect gallery.bookmark() == model.bookmark()
      if answer is :grew(growth) { settled += growth.settled.size } else { refused += 1 }
    }
  }

  expect refused > 20 and settled > 5000
}

// Before each batch, begins two more galleries from the bookmark. One gets the open pictures alone,
// and the other at the head of the batch.
fn expect_resuming_changes_nothing(start: GrowingGallery, batches: [List<Picture>]) {
  var gallery = copy start, unsettled = List<Picture>(), latest = gallery.add([])
  for batch in batches {
    // A gallery can count past the largest bookmark.
    bookmark = gallery.bookmark()
    if bookmark.settled_count > quadrillion { return }

    var alone = GrowingGallery.resume(bookmark, start.options, start.open_rows)
    var at_head = copy alone
    unchanged = Growth { ..latest, first: bookmark.settled_count, settled: [] }
    expect alone.add(unsettled) == unchanged and gallery.add([]) == unchanged

    answer = outcome(() => gallery.add(batch))
    expect outcome(() => alone.add(batch)) == answer
    expect outcome(() => at_head.add(unsettled + batch)) == answer
    expect alone.bookmark() == gallery.bookmark() and at_head.bookmark() == gallery.bookmark()

    :grew(growth) = answer else continue
    unsettled = copy (unsettled + batch).last_items(growth.open.size)
    latest = growth
  }
}

test "resuming before any batch changes nothing, in likely galleries" {
  match_last_row = each(false, true)
  var rng = random.new(2)
  for _ in 0..300 {
    gallery = GrowingGallery.new(random_options(edit rng, match_last_row), 1 + rng.below(4))
    longest_side = 1 + rng.below(9)
    expect_resuming_changes_nothing(
      gallery,
      List.filled_by(10, _ => random_batch(edit rng, longest_side)),
    )
  }
}

test "resuming before any batch changes nothing, in any gallery" (
  options: Options,
  batches: List<List<Picture>>,
  bookmark: Bookmark,
) {
  open_rows = each(1, 3)
  gallery = GrowingGallery.resume(bookmark, options, open_rows) catch BadBookmark {} {
    GrowingGallery.new(options, open_rows)
  }

  expect_resuming_changes_nothing(gallery, batches)
}

test "open rows that tie with other breaks come back the same" {
  // Rows of 3 and 4 could come in any order before the panorama.
  pictures = squares(each(7..30)) + [Picture { width: 7, height: 2 }]
  gallery = GrowingGallery.new(Options { width: 350, row_height: 100 }, each(1..6))
  expect_resuming_changes_nothing(gallery, [pictures, [], pictures, []])
}

// Three squares fill a row at 210 high.
const matching = Options { width: 650, row_height: 200, gap: 10, match_last_row: true }

test "a short last row matches the row above as the gallery grows" {
  var gallery = GrowingGallery.new(matching)
  expect gallery.add(squares(7)) == Growth {
    first: 0,
    settled: row_of_squares(3, 0, side: 210),
    open: row_of_squares(3, 220, side: 210) + row_of_squares(1, 440, side: 210),
    height: 650,
    is_last_row_short: true,
  }

  expect gallery.add(squares(1)) == Growth {
    first: 3,
    settled: [],
    open: row_of_squares(3, 220, side: 210) + row_of_squares(2, 440, side: 210),
    height: 650,
    is_last_row_short: true,
  }
}

test "a matched row stands in the columns above, as the gallery grows and after a bookmark" {
  options = Options { ..matching, width: 652 }
  var gallery = GrowingGallery.new(options)
  _ = gallery.add(squares(7))
  growth = gallery.add(squares(1))
  expect growth.open.last() == Rectangle { x: 221, y: 442, width: 210, height: 211 }
  expect growth.height == 653 and gallery.bookmark() == Bookmark { settled_count: 3, bottom: 211 }

  var again = GrowingGallery.resume(gallery.bookmark(), options)
  expect again.add(squares(5)).open == growth.open
}

test "an open row loses its match once it wouldn't be short at that height" {
  var gallery = GrowingGallery.new(Options { ..matching, width: 652 }, open_rows: 3)
  matched = gallery.add(squares(11))
  expect matched.open.last() == Rectangle { x: 221, y: 663, width: 210, height: 211 }
  expect matched.height == 874 and gallery.bookmark() == Bookmark { settled_count: 3, bottom: 211 }

  plain = gallery.add(squares(1))
  expect plain.open.last_items(3) == row_of_squares(3, 663) and plain.is_last_row_short
  expect plain.height == 863 and gallery.bookmark() == Bookmark { settled_count: 3, bottom: 211 }
}

test "a refused batch doesn't cost the last row its match or its columns" {
  var gallery = GrowingGallery.new(Options { ..matching, width: 652 })
  _ = gallery.add(squares(4))
  expect gallery.add(List.filled(61, paired)) fails GroupTooWide { first: 4 }

  growth = gallery.add(squares(1))
  expect growth.open.last() == Rectangle { x: 221, y: 221, width: 210, height: 211 }
  expect growth.height == 432
}

test "a matched row comes back the same after an empty batch or a bookmark" {
  gallery = GrowingGallery.new(matching, each(1..=3))
  expect_resuming_changes_nothing(gallery, [squares(7), [], squares(1), squares(2), []])
}

test "with one open row, the row above has settled and isn't matched" {
  var gallery = GrowingGallery.new(matching, open_rows: 1)
  growth = gallery.add(squares(4))
  expect growth.settled == row_of_squares(3, 0, side: 210) and growth.open == row_of_squares(1, 220)
  expect growth.height == 420 and gallery.add(squares(1)).open == row_of_squares(2, 220)
}

test "the first row below a bookmark isn't matched, and the next is" {
  var gallery = GrowingGallery.resume(Bookmark { settled_count: 3, bottom: 210 }, matching)
  expect gallery.add(squares(1)).open == row_of_squares(1, 220)
  expect gallery.add(squares(3)).open
    == row_of_squares(3, 220, side: 210) + row_of_squares(1, 440, side: 210)
}

test "two open rows that would fit in one short row don't become one" {
  // The first picture lacks so little that a row of its own ties with one short row of them all.
  options = Options { width: 1_000_000, row_height: 100_000, match_last_row: true }
  sliver = Picture { width: 1, height: 100_000 }
  var gallery = GrowingGallery.new(options)
  _ = gallery.add([
    Picture { width: 9, height: 1 },
    Picture { width: 999_990, height: 100_000 },
    sliver,
  ])
  expect gallery.add([sliver]).open.map(place => (place.x, place.height))
    == [(0, 100_001), (0, 100_001), (1, 100_001)]
}
