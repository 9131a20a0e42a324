// Why the search for a row's end may stop early. Nothing here is built.

import ./justified { Options, Picture, max_pixels }
import ./rules { can_break, is_row }
import ./straying { ratio, ratios_between }

// Whether these pictures would fill four fifths of the container at the lower target, with no gaps.
pub spec fn is_nearly_a_row(pictures: [Picture], options: Options, start: Int, end: Int) -> Bool {
  ratios_between(pictures, start, end) >= 0.8 * F64(options.width) / F64(options.row_height)
}

// Whether a break at the cut would leave nearly a row on each side.
pub spec fn is_cut(pictures: [Picture], options: Options, start: Int, cut: Int, end: Int) -> Bool {
  start < cut < end
    and can_break(pictures, cut)
    and is_nearly_a_row(pictures, options, start, cut)
    and is_nearly_a_row(pictures, options, cut, end)
}

// Whether this is a row that the search may leave untried.
pub spec fn has_cut(pictures: [Picture], options: Options, start: Int, end: Int) -> Bool {
  opaque

  any cut in start + 1..end { is_cut(pictures, options, start, cut, end) }
}

pub proof fn longer_rows_have_the_cut(
  pictures: [Picture],
  options: Options,
  start: Int,
  cut: Int,
  end: Int,
) {
  require 0 <= start and is_cut(pictures, options, start, cut, end)
  claim every later in end..=pictures.size {
    if is_row(pictures, options, start, later) { has_cut(pictures, options, start, later) }
  } by {
    ratios_grow(pictures, cut, end, later)
    prove is_cut(pictures, options, start, cut, later)
  }
}

proof fn ratios_grow(pictures: [Picture], start: Int, end: Int, later: Int) {
  require 0 <= start < end <= later <= pictures.size, later - start <= max_pixels
  claim ratios_between(pictures, start, end) <= ratios_between(pictures, start, later)
  decreases later

  ratios_are_in_range(pictures, start, end)
  if later > end {
    ratios_grow(pictures, start, end, later - 1)
    ratios_are_in_range(pictures, start, later - 1)
    ratio_is_in_range(pictures[later - 1])
  }
}

// The prover only follows the rounding of floats whose range it knows.
proof fn ratio_is_in_range(picture: Picture) { claim 4e-10 <= ratio(picture) <= 3e9 }

proof fn ratios_are_in_range(pictures: [Picture], start: Int, end: Int) {
  require 0 <= start < end <= pictures.size, end - start <= max_pixels
  claim 4e-10 <= ratios_between(pictures, start, end) <= F64(end - start) * 4e9
  claim ratios_between(pictures, start, end) <= 1e19
  decreases end

  ratio_is_in_range(pictures[end - 1])
  spec before = ratios_between(pictures, start, end - 1)
  if end - 1 > start {
    ratios_are_in_range(pictures, start, end - 1)
    one_more_is_in_range(before, ratio(pictures[end - 1]), end - 1 - start)
  } else {
    prove identical(before, 0.0)
  }
}

proof fn one_more_is_in_range(sum: F64, more: F64, count: Int) {
  require 1 <= count <= max_pixels, 4e-10 <= more <= 3e9, 4e-10 <= sum <= F64(count) * 4e9
  claim 4e-10 <= sum + more <= F64(count + 1) * 4e9
  claim sum + more <= 1e19
}
