// Why the search for a row's end may stop early.

import ../justified { Options, Picture }
import ../rules/rows { can_break, has_featured, is_row, target }
import ../rules/straying {
  fullness, grains, grains_in_one, grains_in_trillionth, is_crammed, max_proved_pictures,
  ratios_between, room_for, row_cost, straying, tie_allowance, trillionths_in_one, width_at_target,
}
import ./formula { straying_is_as_documented }
import ./ratios { add_up, ratios_add_up, ratios_are_in_range, ratios_grow }

// Whether these pictures would fill four fifths of the container at the lower target, with no gaps.
pub spec fn is_nearly_a_row(pictures: [Picture], options: Options, start: Int, end: Int) -> Bool {
  ratios_between(pictures, start, end) >= 0.8 * F64(options.width) / F64(options.row_height)
}

// Whether a break at the cut would leave nearly a row on each side.
pub spec fn is_cut(pictures: [Picture], options: Options, start: Int, cut: Int, end: Int) -> Bool {
  start < cut < end
    and can_break(pictures, cut)
    and is_nearly_a_row(pictures, options, start, cut)
    and is_nearly_a_row(pictures, options, cut, end)
}

// Whether this is a row that the search may leave untried.
pub spec fn has_cut(pictures: [Picture], options: Options, start: Int, end: Int) -> Bool {
  opaque

  any cut in start + 1..end { is_cut(pictures, options, start, cut, end) }
}

pub proof fn longer_rows_have_the_cut(
  pictures: [Picture],
  options: Options,
  start: Int,
  cut: Int,
  end: Int,
) {
  require 0 <= start and is_cut(pictures, options, start, cut, end)
  claim every later in end..=pictures.size {
    if is_row(pictures, options, start, later) { has_cut(pictures, options, start, later) }
  } by {
    ratios_grow(pictures, cut, end, later)
  }
}

// A row that's left untried costs more than its two parts do, by more than a tie.
pub proof fn parts_cost_less(
  pictures: [Picture],
  options: Options,
  start: Int,
  cut: Int,
  end: Int,
) {
  require pictures.size <= max_proved_pictures and is_row(pictures, options, start, end)
  require is_cut(pictures, options, start, cut, end)
    and not is_crammed(pictures, options, start, end)
  claim is_row(pictures, options, start, cut) and not is_crammed(pictures, options, start, cut)
  claim is_row(pictures, options, cut, end) and not is_crammed(pictures, options, cut, end)
  claim row_cost(pictures, options, start, cut)
      + row_cost(pictures, options, cut, end)
      + tie_allowance
    <= row_cost(pictures, options, start, end)

  spec left = fullness(pictures, options, start, cut)
  spec right = fullness(pictures, options, cut, end)
  spec whole = fullness(pictures, options, start, end)
  fullness_adds_up(pictures, options, start, cut, end)
  prove whole <= 1e6
  prove left <= 1e6 and right <= 1e6 and whole >= 1.5
  cost_by_fullness(pictures, options, start, cut)
  cost_by_fullness(pictures, options, cut, end)
  cost_by_fullness(pictures, options, start, end)
  parts_stray_less(left, right, whole)
}

// Rounding takes a row's cost at most 10^-7 from its rough cost.
const rounding_error = grains_in_one / 10.pow(7)

// A cut saves at least 10^-6, which covers a tie and the rounding of the whole row and both parts.
const least_saving = grains_in_one / 10.pow(6)

// x + 1/x - 2, for a row whose fullness is x.
spec fn rough_cost(x: F64) -> Int { coarse_grains(x + 1.0 / x - 2.0) }

// An amount in grains, to a whole trillionth. That takes just one unit for any row that isn't
// crammed, where `grains` takes two.
spec fn coarse_grains(amount: F64) -> Int {
  (amount * F64(trillionths_in_one)).to_int_clamped() * grains_in_trillionth
}

// This is the heart of it. It would be false for parts under three quarters full.
proof fn parts_stray_less(left: F64, right: F64, whole: F64) {
  require 0.79 <= left <= 1e6, 0.79 <= right <= 1e6, left + right - 0.04 <= whole <= 1e6
  claim rough_cost(left) + rough_cost(right) + least_saving <= rough_cost(whole)

  prove (left + 1.0 / left - 2.0) + (right + 1.0 / right - 2.0) + 0.01 <= whole + 1.0 / whole - 2.0
}

proof fn cost_by_fullness(pictures: [Picture], options: Options, start: Int, end: Int) {
  spec x = fullness(pictures, options, start, end)

  require 0 <= start < end <= pictures.size <= max_proved_pictures, 0.79 <= x <= 1e6

  claim row_cost(pictures, options, start, end) <= rough_cost(x) + rounding_error
  claim if x >= 1.5 {
    row_cost(pictures, options, start, end) >= rough_cost(x) - rounding_error
  }

  spec width = width_at_target(pictures, options, start, end)
  spec room = room_for(end - start, options)
  cost_is_rough(width, room)
}

proof fn cost_is_rough(width: F64, room: F64) {
  require 1e-10 <= width <= 1e29, 1.0 <= room <= 3e9, 0.79 <= width / room <= 1e6

  spec cost = grains(straying(width, room))
  claim -rounding_error <= cost - rough_cost(width / room) <= rounding_error
  claim rough_cost(width / room) >= -rounding_error
  claim if width / room >= 1.5 { width > room }

  spec x = width / room
  straying_is_as_documented(width, room)
  prove (straying(width, room) - (x + 1.0 / x - 2.0)).abs() <= 2e-8
  prove 0.0 <= straying(width, room) <= 2e6
  coarse_grains_are_near(straying(width, room))
}

proof fn coarse_grains_are_near(amount: F64) {
  require 0.0 <= amount <= 2e6
  claim -grains_in_trillionth <= grains(amount) - coarse_grains(amount) < 2 * grains_in_trillionth
}

// The whole row has no lower a target and no more room than either part, so it's at least as full
// as they are together, but for rounding.
proof fn fullness_adds_up(pictures: [Picture], options: Options, start: Int, cut: Int, end: Int) {
  spec left = fullness(pictures, options, start, cut)
  spec right = fullness(pictures, options, cut, end)
  spec whole = fullness(pictures, options, start, end)

  require 0 <= start and end <= pictures.size <= max_proved_pictures
  require is_cut(pictures, options, start, cut, end) and not (whole > 1e6)

  claim 0.79 <= left <= 1e30 and 0.79 <= right <= 1e30 and left + right - 0.04 <= whole <= 1e6

  ratios_are_in_range(pictures, start, cut)
  ratios_are_in_range(pictures, cut, end)
  ratios_are_in_range(pictures, start, end)
  ratios_add_up(pictures, start, cut, end)
  part_is_less_full(pictures, options, start, end, start, cut)
  part_is_less_full(pictures, options, start, end, cut, end)
  scaled_parts_add_up(
    ratios_between(pictures, start, cut),
    ratios_between(pictures, cut, end),
    ratios_between(pictures, start, end),
    end - cut,
    F64(target(options, has_featured(pictures, start, end))),
    room_for(end - start, options),
    left,
    right,
  )
}

// A part is nearly full, and no fuller than it would be with the whole row's target and room.
proof fn part_is_less_full(
  pictures: [Picture],
  options: Options,
  start: Int,
  end: Int,
  from: Int,
  to: Int,
) {
  spec height = F64(target(options, has_featured(pictures, start, end)))
  spec room = room_for(end - start, options)

  require 0 <= start <= from < to <= end <= pictures.size <= max_proved_pictures
  require is_nearly_a_row(pictures, options, from, to)

  claim 1.0 <= height <= 5e9 and 1.0 <= room <= 3e9
  claim 0.79
    <= fullness(pictures, options, from, to)
    <= ratios_between(pictures, from, to) * height / room

  ratios_are_in_range(pictures, from, to)
  spec ratios = ratios_between(pictures, from, to)
  spec own_height = F64(target(options, has_featured(pictures, from, to)))
  spec own_room = room_for(to - from, options)
  prove room <= own_room <= F64(options.width)
  fullness_grows(ratios, F64(options.row_height), F64(options.width), own_height, own_room)
  fullness_grows(ratios, own_height, own_room, height, room)
  nearly_a_row_is_nearly_full(ratios, F64(options.row_height), F64(options.width))
}

proof fn fullness_grows(ratios: F64, height: F64, room: F64, taller: F64, less_room: F64) {
  require 4e-10 <= ratios <= 1e19, 1.0 <= height <= taller <= 5e9, 1.0 <= less_room <= room <= 3e9
  claim ratios * height / room <= ratios * taller / less_room
}

proof fn nearly_a_row_is_nearly_full(ratios: F64, height: F64, room: F64) {
  require 4e-10 <= ratios <= 1e19, 1.0 <= height <= 5e9, 1.0 <= room <= 3e9
  require ratios >= 0.8 * room / height
  claim ratios * height / room >= 0.79
}

proof fn scaled_parts_add_up(
  first: F64,
  second: F64,
  both: F64,
  count: Int,
  height: F64,
  room: F64,
  left: F64,
  right: F64,
) {
  require 4e-10 <= first <= 1e19, 4e-10 <= second <= 1e19, 4e-10 <= both <= 1e19
  require 0 <= count <= max_proved_pictures and add_up(first, second, both, count)
  require 1.0 <= height <= 5e9, 1.0 <= room <= 3e9, not (both * height / room > 1e6)
  require 0.79 <= left <= first * height / room, 0.79 <= right <= second * height / room
  claim left <= 1e30 and right <= 1e30 and left + right - 0.04 <= both * height / room <= 1e6

  prove (first + second) * 0.99999997 <= both
}
