import random
import ./breaks_model { all_breaks, least_costs_from, model_cost, model_row_costs }
import ./helpers { row_ends, square }
import ./justified { Pixels, TooTall, max_pixels }

test "rows that can be exactly on target are" {
  options = Options { width: 320, row_height: 100, gap: 10 }
  expect row_ends(List.filled(8, square), options) == [3, 6, 8]
}

test "an early row strays a little to save a later one from straying a lot" {
  // Four squares would be a perfect first row, but would leave the fifth tiny beside the panorama.
  pictures = List.filled(5, square) + [Picture { width: 6, height: 1 }]
  expect row_ends(pictures, Options { width: 400, row_height: 100 }) == [5, 6]
}

test "a long gallery isn't crammed into one row to save on the number of rows" {
  ends = row_ends(List.filled(1000, square), Options { width: 1000, row_height: 400 })
  expect ends.size == 334
}

fn least_cost(pictures: [Picture], options: Options) -> F64? {
  all_breaks(pictures, options).map(((_, cost)) => cost).min_by(cost => cost)
}

fn expect_least_cost(pictures: [Picture], options: Options) {
  least = least_cost(pictures, options) else {
    expect choose_row_ends(pictures, options) fails GroupTooWide { .. }
    return
  }

  ends = choose_row_ends(pictures, options)
  chosen = model_cost(pictures, options, ends) else panic("bad breaks")
  expect chosen <= least + 1e-7 + least * 1e-12

  // A gallery that's too tall to measure has breaks, but no layout to compare them with.
  placed_ends = row_ends(pictures, options) catch TooTall { .. } { return }
  expect placed_ends == ends
}

fn random_picture(edit rng: random.Rng) -> Picture {
  longest = if rng.chance(0.2) { 20 } else { 4 }
  Picture {
    width: 1 + rng.below(longest),
    height: 1 + rng.below(4),
    is_featured: rng.chance(0.15),
    keep_with_next: rng.chance(0.2),
  }
}

test "no other breaks stray less, in likely galleries" {
  var rng = random.new(1)
  for _ in 0..1000 {
    pictures = List.filled_by(1 + rng.below(10), _ => random_picture(edit rng))
    options = Options {
      width: 1 + rng.below(900),
      row_height: 20 + rng.below(200),
      gap: rng.below(30),
    }

    expect_least_cost(pictures, options)
  }
}

test "no other breaks stray less, in any gallery" (pictures: List<Picture>, options: Options) {
  if not pictures.is_empty() { expect_least_cost(pictures.first_items(9), options) }
}

test "no other breaks stray less, in long galleries" {
  var rng = random.new(2)
  for _ in 0..60 {
    pictures = List.filled_by(100, _ => random_picture(edit rng))
    options = Options {
      width: 200 + rng.below(2000),
      row_height: 20 + rng.below(200),
      gap: rng.below(20),
    }

    chosen = model_cost(pictures, options, row_ends(pictures, options)) else panic("bad breaks")
    least = least_costs_from(model_row_costs(pictures, options), 0)
    expect chosen <= least[pictures.size] + 1e-7
  }
}

// Checks each run of rows by itself, since in a whole gallery's total, one row that strays hugely
// would hide the rest.
fn expect_every_run_is_best(pictures: [Picture], options: Options) {
  ends = choose_row_ends(pictures, options)
  costs = model_row_costs(pictures, options)
  for from in [0] + ends {
    least = least_costs_from(costs, from)
    var chosen = 0.0, row_start = from
    for end in ends {
      if end <= from { continue }

      chosen += costs[end][row_start]
      row_start = end
      expect chosen.is_finite() and chosen <= least[end] + 1e-7 + least[end] * 1e-12
    }
  }
}

// Returns a size of up to this many bits, with every order of magnitude as likely as another.
fn random_size(edit rng: random.Rng, bits: Int) -> Pixels {
  1 + rng.below((2 << rng.below(bits)) - 1)
}

test "no other breaks stray less, in long galleries of any shapes and heights" (seed: u32) {
  var rng = random.new(seed)
  bits = each(3, 8, 31)
  odd_share = each(0.05, 1.0)
  var pictures = List.filled_by(40, _ => random_picture(edit rng))
  for edit picture in pictures {
    if not rng.chance(odd_share) { continue }
    picture.width = random_size(edit rng, bits)
    picture.height = random_size(edit rng, bits)
  }

  // Most row heights are near the width, since that's where there are breaks to choose among.
  width = 40 + random_size(edit rng, 30)
  row_height = if rng.chance(0.8) { width / (1 + rng.below(12)) } else { random_size(edit rng, 30) }
  options = Options {
    width,
    row_height,
    gap: random_size(edit rng, 31) % (width / 40),
    featured_height: min(row_height * random_size(edit rng, bits), max_pixels),
  }

  expect_every_run_is_best(pictures, options)
}

test "the search doesn't stop before a row that's best left whole" {
  // Two of these are better together than apart until each is three quarters of a row.
  for width in 50..=100 {
    if width == 75 { continue }
    pictures = List.filled(2, Picture { width, height: 100 }) + [Picture { width: 1, height: 1 }]
    expect row_ends(pictures, Options { width: 100, row_height: 100 })
      == if width < 75 { [2, 3] } else { [1, 2, 3] }
  }
}

test "a row that strays hugely doesn't spoil the rows before it" {
  landscapes = List.filled(12, Picture { width: 3, height: 2 })
  ribbon = Picture { width: max_pixels, height: 1, is_featured: true }
  options = Options { width: 300, row_height: 50, featured_height: max_pixels }
  expect row_ends(landscapes + [ribbon], options) == [4, 8, 12, 13]
}

test "no other breaks stray less, even in a gallery that's too tall to lay out" {
  slivers = List.filled(4, Picture { width: 1, height: max_pixels })
  expect_least_cost(slivers, Options { width: max_pixels, row_height: 1, gap: max_pixels })
}

// The exact height of the row that has this picture, or none if that's the last row.
fn row_height_at(pictures: [Picture], options: Options, at: Int) -> F64? {
  ends = row_ends(pictures, options)
  start = ends.last_where(end => end <= at) else 0
  end = ends.first_where(end => end > at) else panic("no row")
  if end == pictures.size { return none }
  room = options.width - (end - start - 1) * options.gap
  F64(room) / pictures[start..end].sum(picture => F64(picture.width) / F64(picture.height))
}

test "featuring just one picture never lowers its row, and mostly raises it" {
  var rng = random.new(3), raised = 0
  for _ in 0..300 {
    var pictures =
      List.filled_by(30, _ => Picture { ..random_picture(edit rng), is_featured: false })
    options = Options { width: 800 + rng.below(800), row_height: 150, gap: rng.below(20) }
    at = rng.below(15)
    plain = row_height_at(pictures, options, at) else continue
    pictures[at].is_featured = true
    featured = row_height_at(pictures, options, at) else continue
    expect featured >= plain - 1e-6
    if featured > plain * 1.2 { raised += 1 }
  }

  expect raised > 150
}
