// Shares out whole pixels, so that rounding neither loses nor invents one.

must not panic

import ./justified { Pixels, max_pixels }
import ./widths { Width }

// Chooses a number between each pair of limits, so that they add up to the total. Each goes about
// the same fraction of the way from its lower limit to its upper one.
pub fn share_out(total: Pixels, lower: [Width], upper: [Width]) -> List<Int> {
  proved require lower.size == upper.size <= max_pixels
  proved require every i in 0..lower.size { lower[i] <= upper[i] }
  proved require lower.sum() <= total <= upper.sum()
  claim result.size == lower.size and result.sum() == total
  claim every i in 0..lower.size { lower[i] <= result[i] <= upper[i] }

  var shares = List<Int>(), spare = total - lower.sum(), slack = upper.sum() - lower.sum()
  for at, least in lower {
    invariant shares.size == at and shares.sum() + lower[at..].sum() + spare == total
    invariant 0 <= spare <= slack and slack == upper[at..].sum() - lower[at..].sum()
    invariant every i in 0..at { lower[i] <= shares[i] <= upper[i] }

    own_slack = upper[at] - least
    extra = portion(spare, own_slack, slack)
    shares.push(least + extra)
    spare -= extra
    slack -= own_slack
  }

  shares
}

// Returns part / whole of the amount, to the nearest whole number.
fn portion(amount: Int, part: Int, whole: Int) -> Int {
  proved require 0 <= amount <= whole and 0 <= part <= whole
  claim 0 <= result <= part and 0 <= amount - result <= whole - part

  if whole == 0 { 0 } else { Int((i128(amount) * part + whole / 2) / whole) }
}
