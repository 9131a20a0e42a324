// The rule for the choice of breaks: how far they stray, and that no others stray less.

import ../justified { Options, Picture }
import ./rows { are_rows, can_break, has_featured, reach, room_left, target }

// The proof that the search may stop early needs the floats' rounding to stay small. So it's for
// galleries up to this size, and leaves out rows that are crammed.
pub const max_proved_pictures = 10_000_000

// Straying is counted in grains. cost.stet has its own copy of these numbers, so that one slip
// can't change both the code and the rule.
pub const grains_in_one = 10.pow(17)
pub const trillionths_in_one = 10.pow(12)
pub const grains_in_trillionth = grains_in_one / trillionths_in_one

// A tie may be settled either way, so each row is allowed a billionth more than the least.
pub const tie_allowance = grains_in_one / 10.pow(9)

// No row strays by more than 10^19.
const max_row_cost: i128 = 10 * i128(10.pow(18)) * grains_in_one

// Whether no other breaks stray less than these, by more than a billionth for each of their rows.
pub spec fn stray_least(pictures: [Picture], options: Options, ends: [Int]) -> Bool {
  opaque

  pictures.size > max_proved_pictures or every others: List<Int> {
    if are_rivals(pictures, options, others) and reach(others) == pictures.size {
      total_cost(pictures, options, ends)
        <= total_cost(pictures, options, others) + tie_allowance * others.size
    }
  }
}

// Whether the gallery's first rows may end at these positions, and none of them is crammed.
pub spec fn are_rivals(pictures: [Picture], options: Options, ends: [Int]) -> Bool {
  are_rows(pictures, options, ends)
    and every i, end in ends { not is_crammed(pictures, options, reach(ends[..i]), end) }
}

// How far the rows that end at these positions stray, in grains.
pub spec fn total_cost(pictures: [Picture], options: Options, ends: [Int]) -> Int {
  claim 0 <= result <= ends.size * max_row_cost

  end = ends.last() else return 0
  earlier = ends[..ends.size - 1]
  total_cost(pictures, options, earlier) + row_cost(pictures, options, reach(earlier), end)
}

pub spec fn ratio(picture: Picture) -> F64 { F64(picture.width) / F64(picture.height) }

// The aspect ratios from start to end, added up in order.
pub spec fn ratios_between(pictures: [Picture], start: Int, end: Int) -> F64 {
  decreases end

  if 0 <= start < end <= pictures.size {
    ratios_between(pictures, start, end - 1) + ratio(pictures[end - 1])
  } else {
    0.0
  }
}

// How wide a row's pictures would be at its target height.
pub spec fn width_at_target(pictures: [Picture], options: Options, start: Int, end: Int) -> F64 {
  ratios_between(pictures, start, end) * F64(target(options, has_featured(pictures, start, end)))
}

// A row's room, as a float. The limits only matter to a row that doesn't fit.
pub spec fn room_for(count: Int, options: Options) -> F64 {
  F64(max(1, min(room_left(count, options), options.width)))
}

// How far a row strays if it's scaled from this width to fill the room.
pub spec fn straying(width: F64, room: F64) -> F64 {
  (width - room) * (width - room) / (width * room)
}

// Rounds an amount down to whole grains, by way of the finest unit in which it fits in an Int.
pub spec fn grains(amount: F64) -> Int {
  // Up to about 92, that's grains.
  if (amount * F64(grains_in_one)).to_int(0) is some(all) { return all }

  // From there to about 9.2 million, it's trillionths.
  trillionths = amount * F64(trillionths_in_one)
  if trillionths.to_int(0) is some(whole) {
    return whole * grains_in_trillionth + part_of(grains_in_trillionth, trillionths - F64(whole))
  }

  // Past that, it's ones.
  ones = amount.to_int_clamped(0)
  ones * grains_in_one + part_of(grains_in_one, amount - F64(ones))
}

type Unit = Int where 1 <= it <= grains_in_one

// How many whole grains there are in this fraction of a unit.
spec fn part_of(unit: Unit, fraction: F64) -> Int { (fraction * F64(unit)).to_int_clamped(0, unit) }

// How far a row strays, in grains. A last row that doesn't have to shrink doesn't stray.
pub spec fn row_cost(pictures: [Picture], options: Options, start: Int, end: Int) -> Int {
  opaque

  claim 0 <= result <= max_row_cost

  width = width_at_target(pictures, options, start, end)
  room = room_for(end - start, options)
  if end < pictures.size or width > room { grains(straying(width, room)) } else { 0 }
}

// Whether a row is squeezed to under a millionth of its target, though it could have been broken.
pub spec fn is_crammed(pictures: [Picture], options: Options, start: Int, end: Int) -> Bool {
  fullness(pictures, options, start, end) > 1e6
    and any cut in start + 1..end { can_break(pictures, cut) }
}

// A row's target height over its exact height.
pub spec fn fullness(pictures: [Picture], options: Options, start: Int, end: Int) -> F64 {
  width_at_target(pictures, options, start, end) / room_for(end - start, options)
}
