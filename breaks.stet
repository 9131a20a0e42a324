// Chooses where the rows end, as the shortest path from the first picture to the last.

must not panic

import ./justified { GroupTooWide, Options, Picture }
import ./rules { are_rows, can_break, groups_fit_from, is_row, is_unfit_group, reach }

// Costs this close are a tie, so that the noise in a float's last bits doesn't choose the breaks.
const tie_margin = 1e-9

// The best way to lay out the pictures from some start onward: where its first row ends, and how
// far all of its rows stray.
data Plan { row_end: Size, cost: F64 }

// Returns where each row ends, for the rows that stray least.
pub fn choose_row_ends(pictures: [Picture], options: Options) -> List<Int> fails GroupTooWide {
  claim if succeeds {
    are_rows(pictures, options, result) and reach(result) == pictures.size
  }

  claim if succeeds { groups_fit_from(pictures, options, 0) }
  claim if fails GroupTooWide { first } {
    is_unfit_group(pictures, options, first) and groups_fit_from(pictures, options, first + 1)
  }

  plans = plan_rows(pictures, options)

  // This visits every plan, and doesn't jump from row to row, so that `stet add` can see it end.
  var ends = List<Int>(), end = 0
  for start, plan in plans {
    invariant are_rows(pictures, options, ends) and end == reach(ends)
    invariant start <= end <= pictures.size and can_break(pictures, end)

    if start < end { continue }
    end = plan.row_end
    ends.push(end)
  }

  ends
}

// Returns a plan for each start. No row begins inside a group, so the plans there are blank.
fn plan_rows(pictures: [Picture], options: Options) -> List<Plan> fails GroupTooWide {
  claim if succeeds { is_planned_from(pictures, options, result, 0) }
  claim if succeeds { groups_fit_from(pictures, options, 0) }
  claim if fails GroupTooWide { first } {
    is_unfit_group(pictures, options, first) and groups_fit_from(pictures, options, first + 1)
  }

  var plans = List.filled(pictures.size, Plan { row_end: 0, cost: 0.0 })
  for start in reverse 0..pictures.size {
    invariant is_planned_from(pictures, options, plans, start)
    invariant groups_fit_from(pictures, options, start)

    if start > 0 and pictures[start - 1].keep_with_next { continue }
    plans[start] = best_plan(pictures, options, start, plans)
      else fail GroupTooWide { first: start }
  }

  plans
}

spec fn is_planned_from(pictures: [Picture], options: Options, plans: [Plan], from: Size) -> Bool {
  plans.size == pictures.size and every start in from..pictures.size {
    if can_break(pictures, start) { is_row(pictures, options, start, plans[start].row_end) }
  }
}

// Tries each end for the row that begins at start, given the plans for all later starts. Returns
// none if there's no end at which it fits.
fn best_plan(pictures: [Picture], options: Options, start: Size, plans: [Plan]) -> Plan? {
  proved require start < pictures.size == plans.size and can_break(pictures, start)
  claim if result is none { is_unfit_group(pictures, options, start) }
  claim if result is some(plan) { is_row(pictures, options, start, plan.row_end) }

  // The sum of aspect ratios that fills the container at the lower target, even with no gaps.
  rowful = F64(options.width) / F64(options.row_height)
  var best: Plan? = none, first_rowful: F64? = none
  var ratios = 0.0, is_featured = false, room: Int = options.width + options.gap
  for at in start..pictures.size {
    invariant room == options.width - (at - start - 1) * options.gap and room >= at - start
    invariant if best is none {
      first_rowful is none and every i in start + 1..at + 1 { not can_break(pictures, i) }
    }

    end = at + 1
    ratios += pictures[at].aspect_ratio()
    if pictures[at].is_featured { is_featured = true }
    room -= options.gap
    if room < end - start { break }
    if end < pictures.size and pictures[at].keep_with_next { continue }

    // A row that can be cut into two rowfuls always strays more than those two do, and so does
    // any longer one. Stopping here keeps the whole search linear in the number of pictures.
    if first_rowful is some(first) and ratios - first >= rowful { break }
    if first_rowful is none and ratios >= rowful { first_rowful = ratios }

    fullness = ratios * F64(options.target(is_featured)) / F64(room)
    cost = if end < pictures.size {
      straying(fullness) + plans[end].cost
    } else if fullness > 1.0 {
      straying(fullness)
    } else {
      0.0  // A last row that's short stays at the target height.
    }

    if best is some(plan) and plan.cost <= cost + tie_margin { continue }
    best = Plan { row_end: end, cost }
  }

  best
}

// How far a row strays, given its target height over its exact height. Near the target that's the
// squared relative error, and half the target costs the same as double.
fn straying(fullness: F64) -> F64 { (fullness - 1.0) * (fullness - 1.0) / fullness }
