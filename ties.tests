// Which breaks win when several stray equally, and what doesn't count as a tie.

import random
import ./breaks_model { all_breaks }
import ./helpers { row_ends, shapes, square }
import ./justified { Options, Picture, Pixels, layout, max_pixels }

test "of equally good breaks, those with fewer pictures in earlier rows win" {
  // Rows of 3 and 4 could come in either order before the panorama.
  pictures = List.filled(7, square) + [Picture { width: 7, height: 2 }]
  expect row_ends(pictures, Options { width: 350, row_height: 100 }) == [3, 7, 8]
}

test "a float's last bits don't settle a tie" {
  // The third picture could join either row, but floats put the two ways a few grains apart.
  portrait = Picture { width: 2, height: 3 }
  rowful = Picture { width: 16, height: 10 }
  pictures = [portrait, square, Picture { width: 1, height: 3 }, square, portrait, rowful]
  expect row_ends(pictures, Options { width: 16, row_height: 10 }) == [2, 5, 6]
}

test "breaks that are better by only a few billionths aren't a tie" {
  // The first picture is a shade narrow, which helps a row of four and harms a row of three.
  var pictures = List.filled(7, square) + [Picture { width: 7, height: 2 }]
  pictures[0] = Picture { width: 49_999_999, height: 50_000_000 }
  expect row_ends(pictures, Options { width: 350, row_height: 100 }) == [4, 7, 8]
}

test "every tie among small galleries goes to the breaks with fewer pictures in earlier rows" {
  // A float can't hold these ratios, so rows that really tie have costs that differ by noise.
  narrow = Picture { width: 1, height: 3 }
  wide = Picture { width: 7, height: 10 }
  options = Options { width: each(35, 50, 52), row_height: 30, gap: each(0, 1) }
  var ties = 0
  for mask in 0..1 << 7 {
    pictures = List.filled_by(7, at => if (mask >> at) & 1 == 1 { wide } else { narrow })
      + [Picture { width: 2, height: 1 }]
    choices = all_breaks(pictures, options)
    least = choices.map(((_, cost)) => cost).min_by(cost => cost) else panic("no breaks")
    best = choices.filter(((_, cost)) => cost < least + 1e-10).map(((ends, _)) => ends)
    if best.size > 1 { ties += 1 }
    expect row_ends(pictures, options) == best.sorted()[0]
  }

  expect ties > 0
}

test "a total too large for an i128 doesn't spoil a tie or a near tie before it" {
  ribbons = List.filled(5000, Picture { width: max_pixels, height: 1, is_featured: true })
  options = Options { width: 7, row_height: 2, featured_height: max_pixels }
  (first, ends) =
    each((square, [3, 7]), (Picture { width: 49_999_999, height: 50_000_000 }, [4, 7]))
  rowful = Picture { width: 7, height: 2 }
  expect row_ends([first] + List.filled(6, square) + [rowful] + ribbons, options)[..2] == ends
}

test "a tie is settled the same way across a long gallery" {
  // Rows of four are best, but three rows must have three squares, and those could be any of them.
  options = Options { width: 345, row_height: 100 }
  pictures = List.filled(3001, square) + [Picture { width: 7, height: 2 }]
  expect row_ends(pictures, options) == [3, 6] + List.filled_by(749, at => 9 + at * 4) + [3002]
}

// Any four of these in a run are equally wide, and one row has to have five.
fn fours_and_a_five(repeats: Size) -> List<Picture> {
  sides: List<(Pixels, Pixels)> = [(2, 3), (3, 2), (2, 3), (4, 3)]
  shapes(List.filled_by(repeats * 4 + 1, at => sides[at % 4]) + [(64, 15)])
}

test "a tie is settled the same way across thousands of rows whose pictures come in another order" {
  (repeats, five_at) = each((1001, 4000), (1002, 4004), (1200, 4796), (5000, 19_996))
  pictures = fours_and_a_five(repeats)
  options = Options { width: 1024, row_height: 240 }
  first = layout(pictures, options).rectangles[0]
  expect (first.width, first.height) == (164, 246)
  expect row_ends(pictures, options)
    == List.filled_by(five_at / 4, row => 4 + row * 4) + [five_at + 5, five_at + 6]
}

test "breaks that are better by only a few billionths aren't a tie in a long gallery either" {
  // The first picture is a shade narrow, which helps a row of five and harms a row of four.
  var pictures = fours_and_a_five(5000)
  pictures[0] = Picture { width: 19_999_998, height: 30_000_000 }
  expect row_ends(pictures, Options { width: 1024, row_height: 240 })
    == List.filled_by(5000, row => 5 + row * 4) + [20_002]
}

// The model for long galleries. Every picture is as high as the row height, so a row's straying is
// a ratio of whole numbers, which this works out to 10^-24 with no floats. Returns the breaks, and
// how many rows it takes the first row's tie to meet them again, or 0 if it has none.
fn exact_row_ends(widths: [Int], options: Options) -> (List<Int>, Int) {
  one = i128(1_000_000_000_000) * 1_000_000_000_000
  var least = List.filled(widths.size + 1, i128(0))
  var best_ends = List.filled(widths.size, List<Int>())
  for start in reverse 0..widths.size {
    var totals = List<(Int, i128)>(), width = 0
    for end in start + 1..=widths.size {
      width += widths[end - 1]
      room = options.width - (end - start - 1) * options.gap
      if width > 2 * room { break }
      is_short = end == widths.size and width <= room
      cost = if is_short { 0 } else { one * (width - room) * (width - room) / (width * room) }
      totals.push((end, cost + least[end]))
    }

    least[start] = totals.map(((_, total)) => total).min() else panic("no row")
    for (end, total) in totals {
      if total - least[start] <= one / 1_000_000_000 { best_ends[start].push(end) }
    }
  }

  ends = follow(best_ends, best_ends[0][0])
  others = Set.of(follow(best_ends, best_ends[0][best_ends[0].size - 1]))
  (ends, ends.find_where(end => others.has(end)) else panic("both end at the last picture"))
}

fn follow(best_ends: [List<Int>], first: Int) -> List<Int> {
  var ends: List<Int> = [first]
  while best_ends.get(ends[ends.size - 1]) is some(next) { ends.push(next[0]) }
  ends
}

test "the breaks are the exact model's, in long galleries that repeat a few shapes" {
  var rng = random.new(4), long_ties = 0
  for _ in 0..100 {
    // With round sizes, a row strays by a short decimal, where any rounding is at its worst.
    sizes = [(1000, 1024), (1024, 1000), (1250, 1280), (1280, 1250), (1024, 1280), (1250, 1000)]
    (total, room) = sizes[rng.below(sizes.size)]
    count = 3 + rng.below(3)
    var pattern = List.filled_by(count - 1, _ => 40 + rng.below(total / count))
    pattern.push(total - pattern.sum())

    // A few pictures are left over, so some row has to be odd, and it could be almost any of them.
    gap = if rng.chance(0.5) { 0 } else { rng.below(20) }
    options = Options { width: room + (count - 1) * gap, row_height: 100 + rng.below(200), gap }
    size = count * (1200 + rng.below(1000)) + 1 + rng.below(count - 1)
    widths = List.filled_by(size, at => pattern[at % count]) + [Int(options.width)]

    (ends, tied_rows) = exact_row_ends(widths, options)
    pictures = widths.map(width => Picture { width, height: options.row_height })
    expect row_ends(pictures, options) == ends
    if tied_rows > 1000 { long_ties += 1 }
  }

  expect long_ties >= 30
}
