// Chooses where the rows end, as the shortest path from the first picture to the last.

must not panic

import ./justified { Options, Picture }

// Costs this close are a tie, so that the noise in a float's last bits doesn't choose the breaks.
const tie_margin = 1e-9

// The best way to lay out the pictures from some start onward: where its first row ends, and how
// far all of its rows stray.
pub data Plan { row_end: Size, cost: F64 }

// Returns a plan for each start. Following their row ends from 0 gives the rows that stray least.
pub fn plan_rows(pictures: [Picture], options: Options) -> List<Plan> {
  claim result.size == pictures.size
  claim every start in 0..pictures.size { is_row(pictures, options, start, result[start].row_end) }

  var plans = List.filled(pictures.size, Plan { row_end: 0, cost: 0.0 })
  for start in reverse 0..pictures.size {
    invariant plans.size == pictures.size
    invariant every i in start..pictures.size { is_row(pictures, options, i, plans[i].row_end) }

    plans[start] = best_plan(pictures, options, start, plans)
  }

  plans
}

// Whether pictures[start..end] may be a row. Each picture needs a pixel.
pub spec fn is_row(pictures: [Picture], options: Options, start: Int, end: Int) -> Bool {
  start < end <= pictures.size and (end - start) + (end - start - 1) * options.gap <= options.width
}

// Tries each end for the row that begins at start, given the plans for all later starts.
fn best_plan(pictures: [Picture], options: Options, start: Size, plans: [Plan]) -> Plan {
  proved require start < pictures.size == plans.size
  claim is_row(pictures, options, start, result.row_end)

  // The sum of aspect ratios that fills the container at the target height, even with no gaps.
  rowful = F64(options.width) / F64(options.row_height)
  var best = Plan { row_end: start + 1, cost: F64.infinity() }
  var ratios = 0.0, room: Int = options.width + options.gap, first_rowful: F64? = none
  for at in start..pictures.size {
    invariant room == options.width - (at - start - 1) * options.gap and room >= at - start
    invariant is_row(pictures, options, start, best.row_end)

    end = at + 1
    ratios += pictures[at].aspect_ratio()
    room -= options.gap
    if room < end - start { break }

    // A row that can be cut into two rowfuls always strays more than those two do, and so does
    // any longer one. Stopping here keeps the whole search linear in the number of pictures.
    if first_rowful is some(first) and ratios - first >= rowful { break }
    if first_rowful is none and ratios >= rowful { first_rowful = ratios }

    fullness = ratios * F64(options.row_height) / F64(room)
    cost = if end < pictures.size {
      straying(fullness) + plans[end].cost
    } else if fullness > 1.0 {
      straying(fullness)
    } else {
      0.0  // A last row that's short stays at the target height.
    }

    if cost < best.cost - tie_margin { best = Plan { row_end: end, cost } }
  }

  best
}

// How far a row strays, given its target height over its exact height. Near the target that's the
// squared relative error, and half the target costs the same as double.
fn straying(fullness: F64) -> F64 { (fullness - 1.0) * (fullness - 1.0) / fullness }
