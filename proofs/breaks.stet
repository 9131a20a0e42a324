// Why following the plans gives the rows that stray least.

part of breaks

proof fn following_plans_strays_least(
  pictures: [Picture],
  options: Options,
  plans: [Plan],
  ends: [Int],
) {
  require is_planned_from(pictures, options, plans, 0)
  require cost_from(plans, 0) == total_cost(pictures, options, ends)
  claim stray_least(pictures, options, ends)

  if pictures.size <= max_proved_pictures {
    prove every others: List<Int> {
      if are_rivals(pictures, options, others) and reach(others) == pictures.size {
        total_cost(pictures, options, ends)
          <= total_cost(pictures, options, others) + tie_allowance * others.size
      }
    } by {
      no_rows_beat_the_plan(pictures, options, plans, others)
    }
  }
}

// Beginning with some other rows can only gain a tie's margin for each of them.
proof fn no_rows_beat_the_plan(pictures: [Picture], options: Options, plans: [Plan], ends: [Int]) {
  require pictures.size <= max_proved_pictures and is_planned_from(pictures, options, plans, 0)
  require are_rivals(pictures, options, ends)
  claim ends.size <= reach(ends) and can_break(pictures, reach(ends))
  claim cost_from(plans, 0)
    <= total_cost(pictures, options, ends) + tie_margin * ends.size + cost_from(plans, reach(ends))
  decreases ends.size

  if ends.last() is some(end) {
    spec earlier = ends[..ends.size - 1]
    no_rows_beat_the_plan(pictures, options, plans, earlier)
    no_row_beats_the_plan(pictures, options, plans, reach(earlier), end)
  }
}

// The search either tried this row, or left it because its two parts are better.
proof fn no_row_beats_the_plan(
  pictures: [Picture],
  options: Options,
  plans: [Plan],
  start: Int,
  end: Int,
) {
  require pictures.size <= max_proved_pictures and is_planned_from(pictures, options, plans, 0)
  require is_row(pictures, options, start, end) and can_break(pictures, start)
  require not is_crammed(pictures, options, start, end)
  claim cost_from(plans, start) <= cost_via(pictures, options, plans, start, end) + tie_margin
  decreases end - start

  prove every cut in start + 1..end {
    if is_cut(pictures, options, start, cut, end) {
      cost_from(plans, start) <= cost_via(pictures, options, plans, start, end) + tie_margin
    }
  } by {
    parts_cost_less(pictures, options, start, cut, end)
    no_row_beats_the_plan(pictures, options, plans, start, cut)
    no_row_beats_the_plan(pictures, options, plans, cut, end)
  }
}
