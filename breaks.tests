import random
import ./justified { TooTall, layout, max_pixels }

const square = Picture { width: 1, height: 1 }

// Reads the breaks off the finished layout, so these tests also cover how it follows the plans.
fn row_ends(pictures: [Picture], options: Options) -> List<Int> {
  rectangles = layout(pictures, options).rectangles
  var ends = List<Int>()
  for end in 1..=rectangles.size {
    if end == rectangles.size or rectangles[end].x == 0 { ends.push(end) }
  }

  ends
}

test "rows that can be exactly on target are" {
  options = Options { width: 320, row_height: 100, gap: 10 }
  expect row_ends(List.filled(8, square), options) == [3, 6, 8]
}

test "an early row strays a little to save a later one from straying a lot" {
  // Four squares would be a perfect first row, but would leave the fifth tiny beside the panorama.
  pictures = List.filled(5, square) + [Picture { width: 6, height: 1 }]
  expect row_ends(pictures, Options { width: 400, row_height: 100 }) == [5, 6]
}

test "a long gallery isn't crammed into one row to save on the number of rows" {
  ends = row_ends(List.filled(1000, square), Options { width: 1000, row_height: 400 })
  expect ends.size == 334
}

// The model. It works out how far some breaks stray from README.md's words, or returns none if they
// aren't allowed.
fn model_row_cost(row: [Picture], options: Options, is_last: Bool) -> F64? {
  room = options.width - (row.size - 1) * options.gap
  if room < row.size or (not is_last and row[row.size - 1].keep_with_next) { return none }
  height = F64(room) / row.sum(picture => F64(picture.width) / F64(picture.height))
  var target = F64(options.row_height)
  if row.any(picture => picture.is_featured) {
    target = if options.featured_height is some(given) { F64(given) } else { (target * 1.5).ceil() }
  }

  if is_last and height >= target { 0.0 } else { height / target + target / height - 2.0 }
}

fn model_cost(pictures: [Picture], options: Options, ends: [Int]) -> F64? {
  var total = 0.0, start = 0
  for end in ends {
    total += try model_row_cost(pictures[start..end], options, end == pictures.size)
    start = end
  }

  total
}

// Tries every set of breaks, and returns the cost of the best.
fn least_cost(pictures: [Picture], options: Options) -> F64? {
  var costs = List<F64>()
  for mask in 0..1 << (pictures.size - 1) {
    var ends = List<Int>()
    for end in 1..pictures.size {
      if (mask >> (end - 1)) & 1 == 1 { ends.push(end) }
    }

    if model_cost(pictures, options, ends + [pictures.size]) is some(cost) { costs.push(cost) }
  }

  costs.min_by(cost => cost)
}

fn expect_least_cost(pictures: [Picture], options: Options) {
  least = least_cost(pictures, options) else {
    expect choose_row_ends(pictures, options) fails GroupTooWide { .. }
    return
  }

  ends = choose_row_ends(pictures, options)
  chosen = model_cost(pictures, options, ends) else panic("bad breaks")
  expect chosen <= least + 1e-7 + least * 1e-12

  // A gallery that's too tall to measure has breaks, but no layout to compare them with.
  placed_ends = row_ends(pictures, options) catch TooTall { .. } { return }
  expect placed_ends == ends
}

fn random_picture(edit rng: random.Rng) -> Picture {
  longest = if rng.chance(0.2) { 20 } else { 4 }
  Picture {
    width: 1 + rng.below(longest),
    height: 1 + rng.below(4),
    is_featured: rng.chance(0.15),
    keep_with_next: rng.chance(0.2),
  }
}

test "no other breaks stray less, in likely galleries" {
  var rng = random.new(1)
  for _ in 0..1000 {
    pictures = List.filled_by(1 + rng.below(10), _ => random_picture(edit rng))
    options = Options {
      width: 1 + rng.below(900),
      row_height: 20 + rng.below(200),
      gap: rng.below(30),
    }

    expect_least_cost(pictures, options)
  }
}

test "no other breaks stray less, in any gallery" (pictures: List<Picture>, options: Options) {
  if not pictures.is_empty() { expect_least_cost(pictures.first_items(9), options) }
}

// Tries every row, however long, to check that the real search never stops too early.
fn least_cost_by_rows(pictures: [Picture], options: Options) -> F64 {
  var least = List.filled(pictures.size + 1, F64.infinity())
  least[0] = 0.0
  for end in 1..=pictures.size {
    for start in 0..end {
      cost = model_row_cost(pictures[start..end], options, end == pictures.size) else continue
      least[end] = min(least[end], least[start] + cost)
    }
  }

  least[pictures.size]
}

test "no other breaks stray less, in long galleries" {
  var rng = random.new(2)
  for _ in 0..60 {
    pictures = List.filled_by(100, _ => random_picture(edit rng))
    options = Options {
      width: 200 + rng.below(2000),
      row_height: 20 + rng.below(200),
      gap: rng.below(20),
    }

    chosen = model_cost(pictures, options, row_ends(pictures, options)) else panic("bad breaks")
    expect chosen <= least_cost_by_rows(pictures, options) + 1e-7
  }
}

test "a row that strays hugely doesn't spoil the rows before it" {
  landscapes = List.filled(12, Picture { width: 3, height: 2 })
  ribbon = Picture { width: max_pixels, height: 1, is_featured: true }
  options = Options { width: 300, row_height: 50, featured_height: max_pixels }
  expect row_ends(landscapes + [ribbon], options) == [4, 8, 12, 13]
}

test "of equally good breaks, those with fewer pictures in earlier rows win" {
  // Rows of 3 and 4 could come in either order before the panorama.
  pictures = List.filled(7, square) + [Picture { width: 7, height: 2 }]
  expect row_ends(pictures, Options { width: 350, row_height: 100 }) == [3, 7, 8]
}

test "no other breaks stray less, even in a gallery that's too tall to lay out" {
  slivers = List.filled(4, Picture { width: 1, height: max_pixels })
  expect_least_cost(slivers, Options { width: max_pixels, row_height: 1, gap: max_pixels })
}
