// A cost is a straying in whole grains of 10^-17, so that costs add up exactly. In a float's total,
// one row that strayed hugely would hide the differences between all the others.

must not panic

import ./rules/straying { grains, straying }

// What each row loses to rounding adds up too, and over millions of rows it has to stay under a
// tie's margin. So a grain is no coarser than a float's own error in an ordinary row.
const grains_in_one = 10.pow(17)

const trillionths_in_one = 10.pow(12)
const grains_in_trillionth = grains_in_one / trillionths_in_one

// Totals within a billionth are a tie, so that the noise in a float's last bits doesn't choose the
// breaks.
pub const tie_margin = grains_in_one / 10.pow(9)

// No row strays by 10^19.
const row_limit: i128 = 10 * i128(10.pow(18)) * grains_in_one

type RowCost = i128 where 0 <= it < row_limit

// The cost of many rows, which can outgrow an i128. It carries 1 for each `row_limit`.
pub data Total { carried: Size = 0, rest: RowCost = 0 }

pub spec fn Total.value(self) -> Int { @carried * row_limit + @rest }

pub fn Total.plus(self, cost: RowCost) -> Total {
  proved require @carried < 1 << 56  // One more has to fit in a Size.
  claim result.value() == @value() + cost and result.carried <= @carried + 1

  rest = @rest + cost
  if rest < row_limit { return Total { carried: @carried, rest } }
  Total { carried: @carried + 1, rest: rest - row_limit }
}

// Whether this is less than the other total, by more than the margin.
pub fn Total.beats(self, other: Total, margin: RowCost) -> Bool {
  claim result == (@value() + margin < other.value())

  if @carried == other.carried { return @rest + margin < other.rest }
  if @carried == other.carried - 1 { return @rest + margin < other.rest + row_limit }
  @carried < other.carried
}

// How far a row strays, given how wide its pictures would be at the target height. Near the target
// that's the squared relative error, and half the target costs the same as double.
pub fn cost_of(width: F64, room: F64) -> RowCost {
  claim result == grains(straying(width, room))

  amount = (width - room) * (width - room) / (width * room)

  // This goes by the finest of three units in which the amount fits in an Int. Another choice of
  // units would round differently, and move the breaks in some extreme galleries.

  // Up to about 92, that's grains.
  if (amount * F64(grains_in_one)).to_int(0) is some(cost) { return cost }

  // From there to about 9.2 million, it's trillionths.
  trillionths = amount * F64(trillionths_in_one)
  if trillionths.to_int(0) is not none { return in_grains(trillionths, grains_in_trillionth) }

  // Past that, it's ones.
  in_grains(amount, grains_in_one)
}

// Converts from a unit of this many grains, scaling the whole part separately.
fn in_grains(amount: F64, unit: Int) -> RowCost {
  proved require 1 <= unit <= grains_in_one

  whole = amount.to_int_clamped(0)
  i128(whole) * unit + ((amount - F64(whole)) * F64(unit)).to_int_clamped(0, unit)
}
