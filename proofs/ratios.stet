// How a sum of aspect ratios behaves, for all the rounding of its floats.

import ../justified { Picture, max_pixels }
import ../rules/straying { max_proved_pictures, ratio, ratios_between }

pub proof fn ratios_are_in_range(pictures: [Picture], start: Int, end: Int) {
  require 0 <= start < end <= pictures.size, end - start <= max_pixels
  claim 4e-10 <= ratios_between(pictures, start, end) <= F64(end - start) * 4e9
  claim ratios_between(pictures, start, end) <= 1e19
  decreases end

  ratio_is_in_range(pictures[end - 1])
  spec before = ratios_between(pictures, start, end - 1)
  if end - 1 > start {
    ratios_are_in_range(pictures, start, end - 1)
    one_more_is_in_range(before, ratio(pictures[end - 1]), end - 1 - start)
  } else {
    prove identical(before, 0.0)
  }
}

// The prover only follows the rounding of floats whose range it knows.
proof fn ratio_is_in_range(picture: Picture) { claim 4e-10 <= ratio(picture) <= 3e9 }

proof fn one_more_is_in_range(sum: F64, more: F64, count: Int) {
  require 1 <= count <= max_pixels, 4e-10 <= more <= 3e9, 4e-10 <= sum <= F64(count) * 4e9
  claim 4e-10 <= sum + more <= F64(count + 1) * 4e9
  claim sum + more <= 1e19
}

pub proof fn ratios_grow(pictures: [Picture], start: Int, end: Int, later: Int) {
  require 0 <= start < end <= later <= pictures.size, later - start <= max_pixels
  claim ratios_between(pictures, start, end) <= ratios_between(pictures, start, later)
  decreases later

  ratios_are_in_range(pictures, start, end)
  if later > end {
    ratios_grow(pictures, start, end, later - 1)
    ratios_are_in_range(pictures, start, later - 1)
    ratio_is_in_range(pictures[later - 1])
  }
}

// Whether two sums come to no more than a third, allowing for this many roundings.
pub spec fn add_up(first: F64, second: F64, both: F64, count: Int) -> Bool {
  0 <= count <= max_proved_pictures and (first + second) * (1.0 - F64(count + 1) * 2e-15) <= both
}

pub proof fn ratios_add_up(pictures: [Picture], start: Int, cut: Int, end: Int) {
  spec first = ratios_between(pictures, start, cut)

  require 0 <= start < cut <= end <= pictures.size <= max_proved_pictures

  claim add_up(
    first,
    ratios_between(pictures, cut, end),
    ratios_between(pictures, start, end),
    end - cut,
  )

  decreases end

  ratios_are_in_range(pictures, start, cut)
  if end > cut {
    ratios_add_up(pictures, start, cut, end - 1)
    ratios_are_in_range(pictures, start, end - 1)
    spec second = ratios_between(pictures, cut, end - 1)
    if end - 1 > cut { ratios_are_in_range(pictures, cut, end - 1) }

    one_more_adds_up(
      first,
      second,
      ratios_between(pictures, start, end - 1),
      ratio(pictures[end - 1]),
      end - 1 - cut,
    )
  }
}

proof fn one_more_adds_up(first: F64, second: F64, both: F64, more: F64, count: Int) {
  require 4e-10 <= first <= 1e19, 0.0 <= second <= 1e19, 4e-10 <= both <= 1e19, 4e-10 <= more <= 3e9
  require count < max_proved_pictures and add_up(first, second, both, count)
  claim add_up(first, second + more, both + more, count + 1)
}
