// The model for the choice of breaks. It goes by README.md's words, and uses none of the package's
// code or rules.

import ./justified { Options, Picture }

// How far a row strays, or none if it isn't allowed.
fn model_row_cost(row: [Picture], options: Options, is_last: Bool) -> F64? {
  room = options.width - (row.size - 1) * options.gap
  if room < row.size or (not is_last and row[row.size - 1].keep_with_next) { return none }
  height = F64(room) / row.sum(picture => F64(picture.width) / F64(picture.height))
  var target = F64(options.row_height)
  if row.any(picture => picture.is_featured) {
    target = if options.featured_height is some(given) { F64(given) } else { (target * 1.5).ceil() }
  }

  if is_last and height >= target { 0.0 } else { height / target + target / height - 2.0 }
}

pub fn model_cost(pictures: [Picture], options: Options, ends: [Int]) -> F64? {
  var total = 0.0, start = 0
  for end in ends {
    total += try model_row_cost(pictures[start..end], options, end == pictures.size)
    start = end
  }

  total
}

// Returns every set of breaks that's allowed, with its cost.
pub fn all_breaks(pictures: [Picture], options: Options) -> List<(List<Int>, F64)> {
  var found = List<(List<Int>, F64)>()
  for mask in 0..1 << (pictures.size - 1) {
    var ends = List<Int>()
    for end in 1..pictures.size {
      if (mask >> (end - 1)) & 1 == 1 { ends.push(end) }
    }

    ends.push(pictures.size)
    if model_cost(pictures, options, ends) is some(cost) { found.push((ends, cost)) }
  }

  found
}

// The cost of every row, however long, by its end and then its start. One that isn't allowed costs
// infinitely much.
pub fn model_row_costs(pictures: [Picture], options: Options) -> List<List<F64>> {
  List.filled_by(pictures.size + 1, end => List.filled_by(end, start => {
    model_row_cost(pictures[start..end], options, end == pictures.size) else F64.infinity()
  }))
}

// The least cost of the pictures from this position to each end. It tries every row, to check that
// the real search never stops too early.
pub fn least_costs_from(costs: [List<F64>], from: Int) -> List<F64> {
  var least = List.filled(costs.size, F64.infinity())
  least[from] = 0.0
  for end in from + 1..costs.size {
    for start in from..end {
      least[end] = min(least[end], least[start] + costs[end][start])
    }
  }

  least
}
