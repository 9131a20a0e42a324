// Chooses where the rows end, as the shortest path from the first picture to the last.

part proofs/breaks

must not panic

import ./cost { Total, cost_of, tie_margin }
import ./justified { GroupTooWide, Options, Picture }
import ./proofs/early_stop {
  has_cut, is_cut, is_nearly_a_row, longer_rows_have_the_cut, parts_cost_less,
}
import ./rules/rows {
  are_rows, can_break, groups_fit_from, has_featured, is_row, is_unfit_group, reach, room_left,
}
import ./rules/straying {
  are_rivals, is_crammed, max_proved_pictures, ratio, ratios_between, room_for, row_cost,
  stray_least, tie_allowance, total_cost, width_at_target,
}

// The best way to lay out the pictures from some start onward: where its first row ends, and how
// far all of its rows stray.
data Plan { row_end: Size, cost: Total }

// Returns where each row ends, for the rows that stray least.
pub fn choose_row_ends(pictures: [Picture], options: Options) -> List<Int> fails GroupTooWide {
  claim if succeeds {
    are_rows(pictures, options, result) and reach(result) == pictures.size
  }

  claim if succeeds { stray_least(pictures, options, result) }

  claim if succeeds { groups_fit_from(pictures, options, 0) }
  claim if fails GroupTooWide { first } {
    is_unfit_group(pictures, options, first) and groups_fit_from(pictures, options, first + 1)
  }

  plans = plan_rows(pictures, options)

  // This visits every plan, and doesn't jump from row to row, so that `stet add` can see it end.
  var ends = List<Int>(), end = 0
  for start, plan in plans {
    invariant are_rows(pictures, options, ends) and end == reach(ends)
    invariant start <= end <= pictures.size and can_break(pictures, end)
    invariant cost_from(plans, 0) == total_cost(pictures, options, ends) + cost_from(plans, end)

    if start < end { continue }
    end = plan.row_end
    ends.push(end)
  }

  proof following_plans_strays_least(pictures, options, plans, ends)
  ends
}

// Returns a plan for each start. No row begins inside a group, so the plans there are blank.
// A plan must depend only on the pictures from its start onward, ties included. A growing gallery
// relies on that to get the same open rows when it lays their pictures out again.
fn plan_rows(pictures: [Picture], options: Options) -> List<Plan> fails GroupTooWide {
  claim if succeeds { is_planned_from(pictures, options, result, 0) }
  claim if succeeds { groups_fit_from(pictures, options, 0) }
  claim if fails GroupTooWide { first } {
    is_unfit_group(pictures, options, first) and groups_fit_from(pictures, options, first + 1)
  }

  ratios = pictures.map(picture => picture.aspect_ratio())
  var plans = List.filled(pictures.size, Plan { row_end: 0, cost: Total {} })
  for start in reverse 0..pictures.size {
    invariant is_planned_from(pictures, options, plans, start)

    if start > 0 and pictures[start - 1].keep_with_next { continue }
    plans[start] = best_plan(pictures, ratios, options, start, plans)
      else fail GroupTooWide { first: start }
  }

  plans
}

spec fn is_planned_from(pictures: [Picture], options: Options, plans: [Plan], from: Size) -> Bool {
  plans.size == pictures.size and every start in from..pictures.size {
    if can_break(pictures, start) { is_best(pictures, options, plans, start, plans[start]) }
  }
}

// Whether the plan tells its true cost, and no first row that the search has to try does better.
spec fn is_best(
  pictures: [Picture],
  options: Options,
  plans: [Plan],
  start: Int,
  plan: Plan,
) -> Bool {
  is_row(pictures, options, start, plan.row_end)
    and plan.cost.value() == cost_via(pictures, options, plans, start, plan.row_end)
    and every end in start + 1..=pictures.size {
      if is_row(pictures, options, start, end) and not has_cut(pictures, options, start, end) {
        plan.cost.value() <= cost_via(pictures, options, plans, start, end) + tie_margin
      }
    }
}

// The cost of having a row from start to end, and following the plans from there.
spec fn cost_via(
  pictures: [Picture],
  options: Options,
  plans: [Plan],
  start: Int,
  end: Int,
) -> Int {
  row_cost(pictures, options, start, end) + cost_from(plans, end)
}

spec fn cost_from(plans: [Plan], start: Int) -> Int {
  if 0 <= start < plans.size { plans[start].cost.value() } else { 0 }
}

// Tries each end for the row that begins at start, given the plans for all later starts. Returns
// none if there's no end at which it fits.
fn best_plan(
  pictures: [Picture],
  ratios: [F64],
  options: Options,
  start: Size,
  plans: [Plan],
) -> Plan? {
  proved require pictures.size == ratios.size == plans.size
  proved require every i, picture in pictures { identical(ratios[i], ratio(picture)) }
  proved require start < pictures.size and can_break(pictures, start)

  // Each row carries at most 1 and has at least one picture, so a plan carries no more than it has
  // pictures. That's why `carried` can't outgrow a Size.
  proved require every i, plan in plans { plan.cost.carried <= plans.size - i }
  claim if result is some(plan) { plan.cost.carried <= plans.size - start }

  claim if result is none { is_unfit_group(pictures, options, start) }
  claim if result is some(plan) { is_best(pictures, options, plans, start, plan) }

  // A tie goes to the shorter row.
  claim if result is some(plan) {
    every end in start + 1..plan.row_end {
      if is_row(pictures, options, start, end) {
        cost_via(pictures, options, plans, start, plan.row_end)
          < cost_via(pictures, options, plans, start, end)
      }
    }
  }

  // Four fifths of the aspect ratios that fill the container at the lower target, with no gaps.
  nearly_a_row = 0.8 * F64(options.width) / F64(options.row_height)

  // The row may be cut once it has nearly a row. `beyond_cut` adds up the ratios that come after.
  var cut: Size = 0, beyond_cut = 0.0
  var row_end: Size = 0, least = Total {}
  var ratio_sum = 0.0, is_featured = false, room: Int = options.width + options.gap
  for at in start..pictures.size {
    invariant room == room_left(at - start, options) and room >= at - start
    invariant if row_end == 0 {
      cut == 0 and every i in start + 1..at + 1 { not can_break(pictures, i) }
    } else {
      row_end <= at
        and is_row(pictures, options, start, row_end)
        and least.value() == cost_via(pictures, options, plans, start, row_end)
    }

    invariant identical(ratio_sum, ratios_between(pictures, start, at))
    invariant is_featured == has_featured(pictures, start, at)
    invariant if cut > 0 {
      start < cut <= at
        and can_break(pictures, cut)
        and is_nearly_a_row(pictures, options, start, cut)
        and identical(beyond_cut, ratios_between(pictures, cut, at))
    }

    invariant every tried in start + 1..at + 1 {
      if is_row(pictures, options, start, tried) {
        least.value() <= cost_via(pictures, options, plans, start, tried) + tie_margin
          and (tried >= row_end or least.value() < cost_via(pictures, options, plans, start, tried))
      }
    }

    end = at + 1
    ratio_sum += ratios[at]
    beyond_cut += ratios[at]
    if pictures[at].is_featured { is_featured = true }
    room -= options.gap
    if room < end - start { break }
    if end < pictures.size and pictures[at].keep_with_next { continue }

    // A row with nearly a row on each side of a cut strays more than those two parts do, and so
    // does any longer one. Stopping here keeps the search linear in the number of pictures.
    if cut > 0 and beyond_cut >= nearly_a_row {
      proof longer_rows_have_the_cut(pictures, options, start, cut, end)
      break
    }

    if cut == 0 and ratio_sum >= nearly_a_row { (cut, beyond_cut) = (end, 0.0) }

    width = ratio_sum * F64(options.target(is_featured))
    cost = if end < pictures.size {
      plans[end].cost.plus(cost_of(width, F64(room)))
    } else if width > F64(room) {
      Total { rest: cost_of(width, F64(room)) }
    } else {
      Total {}  // A last row that's short stays at the target height.
    }

    prove identical(width, width_at_target(pictures, options, start, end))
    prove identical(F64(room), room_for(end - start, options))
    if row_end == 0 or cost.beats(least, tie_margin) { (row_end, least) = (end, cost) }
  }

  if row_end == 0 { none } else { Plan { row_end, cost: least } }
}
