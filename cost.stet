// A cost is a straying in whole grains of 10^-17, so that costs add up exactly. In a float's total,
// one row that strayed hugely would hide the differences between all the others.

must not panic

import ./rules/straying { grains, straying }

// What each row loses to rounding adds up too, and over millions of rows it has to stay under a
// tie's margin. So a grain is no coarser than a float's own error in an ordinary row.
const grains_in_one = 100_000_000_000_000_000

// No row strays by 10^19.
const row_limit: i128 = 10_000_000_000_000_000_000 * grains_in_one

type RowCost = i128 where 0 <= it < row_limit

// The cost of many rows, which can outgrow an i128. It carries 1 for each `row_limit`.
pub data Total { carried: Size = 0, rest: RowCost = 0 }

pub spec fn Total.value(self) -> Int { @carried * row_limit + @rest }

pub fn Total.plus(self, cost: RowCost) -> Total {
  proved require @carried < 1 << 56
  claim result.value() == @value() + cost and result.carried <= @carried + 1

  rest = @rest + cost
  if rest < row_limit { return Total { carried: @carried, rest } }
  Total { carried: @carried + 1, rest: rest - row_limit }
}

// Whether this is less than the other total, by more than the margin.
pub fn Total.beats(self, other: Total, margin: RowCost) -> Bool {
  claim result == (@value() + margin < other.value())

  if @carried == other.carried { return @rest + margin < other.rest }
  if @carried == other.carried - 1 { return @rest + margin < other.rest + row_limit }
  @carried < other.carried
}

// How far a row strays, given how wide its pictures would be at the target height. Near the target
// that's the squared relative error, and half the target costs the same as double.
pub fn cost_of(width: F64, room: F64) -> RowCost {
  claim result == grains(straying(width, room))

  amount = (width - room) * (width - room) / (width * room)
  if (amount * 1e17).to_int(0) is some(cost) { return cost }

  // That many grains don't fit in an Int, so this goes by trillionths, or else by ones. Another
  // choice of units would round differently, and move the breaks in some extreme galleries.
  trillionths = amount * 1e12
  if trillionths.to_int(0) is none {
    in_grains(amount, grains_in_one)
  } else {
    in_grains(trillionths, 100_000)
  }
}

// Converts from a unit of this many grains, scaling the whole part separately.
fn in_grains(amount: F64, unit: Int) -> RowCost {
  proved require 1 <= unit <= grains_in_one

  whole = amount.to_int_clamped(0)
  i128(whole) * unit + ((amount - F64(whole)) * F64(unit)).to_int_clamped(0, unit)
}
