import random
import ./helpers { featured, paired, shape, square }
import ./justified { GroupTooWide, Layout, TooTall, layout, max_pixels }
import ./matching_model { with_last_row_matched }

const panorama = Picture { width: 3, height: 1 }

fn matching(width: Pixels, gap: Int = 0) -> Options {
  Options { width, row_height: 200, gap, match_last_row: true }
}

// Each rectangle as (x, y, width, height).
fn places(gallery: Layout) -> List<(Int, Int, Int, Int)> {
  gallery.rectangles.map(place => (place.x, place.y, place.width, place.height))
}

fn sizes(gallery: Layout) -> List<(Int, Int)> {
  gallery.rectangles.map(place => (place.width, place.height))
}

test "a short last row grows to match the row above, but only if that's asked for" {
  first_row: List<(Int, Int, Int, Int)> = [(0, 0, 210, 210), (220, 0, 210, 210), (440, 0, 210, 210)]
  matched = layout(List.filled(5, square), matching(650, gap: 10))
  expect places(matched) == first_row + [(0, 220, 210, 210), (220, 220, 210, 210)]
  expect matched.height == 430 and matched.is_last_row_short

  plain = layout(List.filled(5, square), Options { width: 650, row_height: 200, gap: 10 })
  expect places(plain) == first_row + [(0, 220, 200, 200), (210, 220, 200, 200)]
  expect plain.height == 420 and plain.is_last_row_short
}

test "a row with none above it stays at its target" {
  options = Options { ..matching(650, gap: 10), match_last_row: each(true, false) }
  gallery = layout([square, square], options)
  expect sizes(gallery) == [(200, 200), (200, 200)] and gallery.is_last_row_short
}

test "a short last row shrinks to match the row above" {
  gallery = layout(List.filled(4, square), matching(590, gap: 10))
  expect places(gallery)
    == [(0, 0, 190, 190), (200, 0, 190, 190), (400, 0, 190, 190), (0, 200, 190, 190)]
  expect gallery.height == 390 and gallery.is_last_row_short
}

test "a matched row's widths are rounded at its new height" {
  gallery = layout([panorama, shape(2, 3), shape(16, 9)], matching(633))
  expect places(gallery) == [(0, 0, 633, 211), (0, 211, 141, 211), (141, 211, 375, 211)]
  expect gallery.height == 422 and gallery.is_last_row_short
}

test "a matched row stays short, though its nearest widths would reach the edge" {
  gallery = layout([shape(636, 211)] + List.filled(6, shape(1, 2)), matching(636))
  expect sizes(gallery)[1..]
    == [(106, 211), (105, 211), (106, 211), (105, 211), (106, 211), (105, 211)]
  expect gallery.height == 422 and gallery.is_last_row_short
}

test "like pictures in a matched row stand in columns" {
  portraits = List.filled(27, shape(2, 3))
  gallery = layout(portraits, matching(1797))
  expect gallery.rectangles[14..].map(place => place.width)
    == [128, 129, 128, 128, 129, 128, 129, 128, 128, 129, 128, 128, 129]
  expect places(gallery)[26] == (1540, 193, 129, 193)
  expect gallery.height == 386 and gallery.is_last_row_short

  plain = layout(portraits, Options { width: 1797, row_height: 200 })
  expect sizes(plain)[14..] == List.filled(13, (133, 200))
}

test "pictures are alike if their proportions are, in any unit" {
  pictures = [shape(3, 2), shape(2, 3), shape(4, 3), shape(6000, 4000), shape(2, 3)]
  gallery = layout(pictures, matching(742, gap: 10))
  expect sizes(gallery)[..3] == [(309, 206), (138, 206), (275, 206)]
  expect places(gallery)[3..] == [(0, 216, 309, 206), (319, 216, 138, 206)]
  expect gallery.height == 422
}

test "a mark doesn't cost a pair its columns" {
  pictures = [square, square, square, paired, square]
  expect places(layout(pictures, matching(652, gap: 10)))[3..]
    == [(0, 221, 211, 211), (221, 221, 210, 211)]
}

test "a matched row only takes the columns of a longer row" {
  five = layout(List.filled(5, square), matching(651, gap: 10))
  expect sizes(five)[..3] == [(210, 210), (211, 210), (210, 210)]
  expect places(five)[3..] == [(0, 220, 210, 210), (220, 220, 211, 210)]

  six = layout(List.filled(6, square), matching(651, gap: 10))
  expect places(six)[3..] == [(0, 220, 210, 210), (220, 220, 210, 210), (440, 220, 210, 210)]
  expect six.is_last_row_short
}

test "if one picture differs from the one above it, none takes a column" {
  gallery = layout([square, square, square, shape(2, 3), square], matching(652, gap: 10))
  expect sizes(gallery)[..3] == [(211, 211), (210, 211), (211, 211)]
  expect places(gallery)[3..] == [(0, 221, 141, 211), (151, 221, 211, 211)]
}

test "proportions that a float can't tell apart still differ" {
  (picture, other) = (shape(max_pixels, max_pixels - 1), shape(max_pixels - 1, max_pixels - 2))
  options = matching(651, gap: 10)
  expect sizes(layout(List.filled(4, picture) + [other], options))[4] == (210, 210)
  expect sizes(layout(List.filled(5, picture), options))[3..] == [(210, 210), (211, 210)]
}

test "a row above that's exactly at the row height gives its columns, unless an exception applies" {
  options = matching(621, gap: 10)
  expect sizes(layout(List.filled(5, square), options))
    == [(200, 200), (201, 200), (200, 200), (200, 200), (201, 200)]

  off = Options { ..options, match_last_row: false }
  expect sizes(layout(List.filled(5, square), off))[4] == (200, 200)

  pictures = List.filled(4, square) + [featured]
  expect sizes(layout(pictures, Options { ..options, featured_height: 200 }))[4] == (200, 200)
}

test "a row above is matched from four fifths to five quarters of the row height" {
  (width, above, last) = each((750, 250, 250), (480, 160, 160), (753, 251, 200), (477, 159, 200))
  gallery = layout([panorama, shape(2, 1)], matching(width))
  expect sizes(gallery) == [(width, above), (last * 2, last)] and gallery.is_last_row_short
}

test "limits that aren't whole numbers aren't rounded outward" {
  // They're 162.4 and 253.75.
  (above, last) = each((162, 203), (163, 163), (253, 253), (254, 203))
  gallery = layout([panorama, shape(2, 1)], Options { ..matching(above * 3), row_height: 203 })
  expect sizes(gallery) == [(above * 3, above), (last * 2, last)]
}

test "a row is only matched if it's short at the new height too" {
  (picture, size, is_short) = each(
    (shape(629, 210), (629, 210), true),
    (panorama, (600, 200), true),
    (shape(7, 2), (630, 180), false),
    // At 210 high, these lack just over half a pixel, and just half.
    (shape(62_949, 21_000), (629, 210), true),
    (shape(62_950, 21_000), (600, 200), true),
  )

  gallery = layout([panorama, picture], matching(630))
  expect sizes(gallery) == [(630, 210), size] and gallery.is_last_row_short == is_short
}

test "a full last row stays full, though it would be short at the height above" {
  gallery = layout([panorama, shape(14, 5)], matching(540))
  expect sizes(gallery) == [(540, 180), (540, 193)] and not gallery.is_last_row_short
}

test "a row isn't matched if it or the row above has a featured picture" {
  below = layout([panorama, featured], matching(630))
  expect sizes(below) == [(630, 210), (300, 300)] and below.is_last_row_short

  above = layout([Picture { ..panorama, is_featured: true }, square], matching(630))
  expect sizes(above) == [(630, 210), (200, 200)] and above.is_last_row_short
}

test "featuring a picture can shrink it, by costing its row the match" {
  options = Options { ..matching(320), featured_height: 220 }
  (is_featured, size) = each((false, (180, 240)), (true, (165, 220)))
  expect sizes(layout([shape(4, 3), Picture { ..shape(3, 4), is_featured }], options))[1] == size
}

test "any featured picture in those two rows counts, even with no extra height, and no other does" {
  at = each(0..8)
  var pictures = List.filled(8, square)
  pictures[at].is_featured = true
  gallery = layout(pictures, Options { ..matching(630), featured_height: 200 })
  expect gallery.height == if at < 3 { 630 } else { 620 }
}

test "whether a gallery is too tall goes by the last row's new height" {
  // The gap gives each picture a row. The last begins 2^30 pixels short of 2^63.
  side = 1 << 30
  pictures = List.filled(3, shape(1, max_pixels)) + [shape(1, max_pixels - 3), square, shape(1, 2)]
  lower = Options { width: side, row_height: side - 1, gap: side }
  expect layout(pictures, lower).height == Int.max_value()
  expect layout(pictures, Options { ..lower, match_last_row: true }) fails TooTall {}

  // Now the square's row is a pixel lower, so the last row has just the room to match it.
  higher = Options { ..lower, row_height: side + 1 }
  flatter = pictures[..4] + [shape(side, side - 1), shape(1, 2)]
  expect layout(flatter, higher) fails TooTall {}
  expect layout(flatter, Options { ..higher, match_last_row: true }).height == Int.max_value() - 1
}

// Returns how much taller the option made the gallery.
fn expect_the_models_layout(pictures: [Picture], options: Options) -> Int {
  on = Options { ..options, match_last_row: true }
  plain = layout(pictures, Options { ..options, match_last_row: false }) catch failure {
    if failure is GroupTooWide(group) {
      expect layout(pictures, on) fails GroupTooWide { first } and first == group.first
    }

    return 0
  }

  rectangles = with_last_row_matched(pictures, options, plain.rectangles)
  height = rectangles.last().map(last => last.y + last.height) else 0
  expect layout(pictures, on) == Layout { ..plain, rectangles, height }
  height - plain.height
}

test "the option changes just what the model does, in likely galleries" {
  var rng = random.new(1), raised = 0, lowered = 0
  for _ in 0..4000 {
    longest_side = 1 + rng.below(16)
    pictures = List.filled_by(rng.below(20), _ => Picture {
      width: 1 + rng.below(longest_side),
      height: 1 + rng.below(longest_side),
      is_featured: rng.chance(0.04),
      keep_with_next: rng.chance(0.15),
    })

    // Low rows have pictures under a pixel wide, so they aren't drawn at their exact heights.
    row_height = 1 + rng.below(if rng.chance(0.3) { 10 } else { 300 })
    width = row_height + rng.below(row_height * 6)
    change = expect_the_models_layout(pictures, Options {
      width,
      row_height,
      gap: rng.below(1 + width / 20),
    })

    if change > 0 { raised += 1 }
    if change < 0 { lowered += 1 }
  }

  expect raised > 200 and lowered > 200
}

test "the option changes just what the model does, in galleries of like pictures" (seed: u32) {
  var rng = random.new(seed)
  for _ in 0..20 {
    // A few shapes repeat in various units, with the odd square among them.
    shapes = List.filled_by(1 + rng.below(3), _ => (1 + rng.below(9), 1 + rng.below(9)))
    pictures = List.filled_by(rng.below(40), at => {
      (width, height) = if rng.chance(0.03) { (1, 1) } else { shapes[at % shapes.size] }
      unit = 1 + rng.below(max_pixels / 9)
      Picture { width: width * unit, height: height * unit, is_featured: rng.chance(0.01) }
    })

    row_height = 1 + rng.below(if rng.chance(0.3) { 10 } else { 300 })
    width = row_height + rng.below(row_height * 10)
    gap = rng.below(1 + width / 50)
    _ = expect_the_models_layout(pictures, Options { width, row_height, gap })
  }
}

test "the option changes just what the model does, in any gallery" (
  pictures: List<Picture>,
  options: Options,
) {
  _ = expect_the_models_layout(pictures, options)
}
