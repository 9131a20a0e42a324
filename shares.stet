// Shares out whole pixels, so that rounding neither loses nor invents one.

part proofs/shares

must not panic

import ./justified { Pixels, max_pixels }
import ./widths { Width }

// Chooses a number between each pair of limits, so that they add up to the total. Each goes about
// the same fraction of the way from its lower limit to its upper one.
pub fn share_out(total: Pixels, lower: [Width], upper: [Width]) -> List<Int> {
  proved require lower.size == upper.size <= max_pixels
  proved require every i in 0..lower.size { lower[i] <= upper[i] }
  proved require lower.sum() <= total <= upper.sum()
  claim result.size == lower.size and result.sum() == total
  claim every i in 0..lower.size { lower[i] <= result[i] <= upper[i] }

  spare = total - lower.sum()
  slack = upper.sum() - lower.sum()

  // It's the running total that's rounded, so the errors don't add up.
  var shares = List<Int>(), slack_so_far = 0, given = 0
  for at, least in lower {
    invariant shares.size == at and shares.sum() == lower[..at].sum() + given
    invariant 0 <= slack_so_far <= slack and slack_so_far == upper[..at].sum() - lower[..at].sum()
    invariant given == portion(spare, slack_so_far, slack)
    invariant every i in 0..at { lower[i] <= shares[i] <= upper[i] }

    proof portion_grows_slowly(spare, slack_so_far, upper[at] - least, slack)
    slack_so_far += upper[at] - least
    due = portion(spare, slack_so_far, slack)
    shares.push(least + (due - given))
    given = due
  }

  shares
}

// Returns part / whole of the amount, to the nearest whole number.
fn portion(amount: Int, part: Int, whole: Int) -> Int {
  proved require 0 <= amount <= whole and 0 <= part <= whole
  claim 0 <= result <= amount
  claim if part == 0 { result == 0 }
  claim if part == whole { result == amount }

  if whole == 0 { 0 } else { Int((i128(amount) * part + whole / 2) / whole) }
}
