// Why breaks that stray little leave every row near its target.

import ../justified { Layout, Options, Picture, layout }
import ../rules/rows { are_rows, has_featured, reach, row_ends, target }
import ../rules/straying {
  are_rivals, grains, grains_in_one, ratios_between, room_for, row_cost, straying, tie_allowance,
  total_cost, trillionths_in_one,
}
import ./formula { straying_is_as_documented }
import ./ratios { ratios_are_in_range }

const max_pictures = 1_000_000

// Good breaks stray by at most 0.005 in total.
const good_cost = grains_in_one * 5 / 1000

// The chosen breaks may stray more than those, by a tie for each of their rows. That makes 0.006.
const cheap_cost = good_cost + max_pictures * tie_allowance

// That much straying, with a little to spare for what's lost in rounding it down to grains.
const cheap_straying = 0.0061

// If the gallery has good breaks at all, which stray by 0.005 in total, then no row before the last
// is more than a tenth from its target. For a featured picture's row, that's the featured height.
pub proof fn rows_are_near_their_targets(
  pictures: List<Picture>,
  options: Options,
  good: List<Int>,
  gallery: Layout,
) {
  require pictures.size <= max_pictures
  require are_rivals(pictures, options, good) and reach(good) == pictures.size
  require total_cost(pictures, options, good) <= good_cost
  require layout(pictures, options) returns laid_out and laid_out == gallery
  claim are_near_their_targets(pictures, options, row_ends(gallery.rectangles))

  rows_are_few(pictures, options, good)
  cheap_rows_are_near(pictures, options, row_ends(gallery.rectangles))
}

spec fn are_near_their_targets(pictures: [Picture], options: Options, ends: [Int]) -> Bool {
  every i, end in ends {
    if end < pictures.size { is_near_its_target(pictures, options, reach(ends[..i]), end) }
  }
}

spec fn is_near_its_target(pictures: [Picture], options: Options, start: Int, end: Int) -> Bool {
  exact_height = room_for(end - start, options) / ratios_between(pictures, start, end)
  0.9 <= exact_height / F64(target(options, has_featured(pictures, start, end))) <= 1.1
}

proof fn rows_are_few(pictures: [Picture], options: Options, ends: [Int]) {
  require are_rows(pictures, options, ends)
  claim ends.size <= reach(ends)
  decreases ends.size

  if ends.size > 0 {
    spec earlier = ends[..ends.size - 1]
    rows_are_few(pictures, options, earlier)
  }
}

proof fn cheap_rows_are_near(pictures: [Picture], options: Options, ends: [Int]) {
  require pictures.size <= max_pictures and are_rows(pictures, options, ends)
  require total_cost(pictures, options, ends) <= cheap_cost
  claim are_near_their_targets(pictures, options, ends)
  decreases ends.size

  if ends.last() is some(end) {
    spec earlier = ends[..ends.size - 1]
    cheap_rows_are_near(pictures, options, earlier)
    if end < pictures.size { cheap_row_is_near(pictures, options, reach(earlier), end) }
  }
}

proof fn cheap_row_is_near(pictures: [Picture], options: Options, start: Int, end: Int) {
  require 0 <= start < end < pictures.size <= max_pictures
  require row_cost(pictures, options, start, end) <= cheap_cost
  claim is_near_its_target(pictures, options, start, end)

  ratios_are_in_range(pictures, start, end)
  cheap_height_is_near(
    ratios_between(pictures, start, end),
    F64(target(options, has_featured(pictures, start, end))),
    room_for(end - start, options),
  )
}

proof fn cheap_height_is_near(ratios: F64, height: F64, room: F64) {
  require 4e-10 <= ratios <= 1e19, 1.0 <= height <= 5e9, 1.0 <= room <= 3e9
  require grains(straying(ratios * height, room)) <= cheap_cost
  claim 0.9 <= room / ratios / height <= 1.1

  spec amount = straying(ratios * height, room)
  spec x = ratios * height / room
  straying_is_as_documented(ratios * height, room)
  few_grains_are_little(amount)
  near_one(x, amount)
}

proof fn few_grains_are_little(amount: F64) {
  require 0.0 <= amount <= 1e31 and grains(amount) <= cheap_cost
  claim amount <= cheap_straying

  prove amount < 1e7
}

proof fn near_one(x: F64, amount: F64) {
  require 1e-20 <= x <= 1e30, 0.0 <= amount <= cheap_straying
  require (amount - (x + 1.0 / x - 2.0)).abs() <= (x + 1.0 / x) * 1e-14
  claim 0.92 <= x <= 1.09
}
