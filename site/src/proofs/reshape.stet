part of reshape

// A ramp keeps the rows at its two ends, unless it's flat and reaches the edge of the table.
proof fn new_row_is_in_line(
  plan: Plan,
  longer: Plan,
  place: Size,
  coil: Size,
  interval: Size,
  part: Size,
) {
  require place <= plan.rows.size and has_new_row(plan, longer, place)
  require coil < plan.coils.size and interval < plan.interval_count()
  require part < longer.interval_count()
  claim is_in_line(plan, longer, coil, interval, part)

  if plan.rows[interval].time < longer.rows[part + 1].time
      and longer.rows[part].time < plan.rows[interval + 1].time {
    prove part == interval and interval < place or part == interval + 1 and interval + 1 >= place
    (first, last) = (first_row(plan, coil, interval), last_row(plan, coil, interval))
    (new_first, new_last) = (first_row(longer, coil, part), last_row(longer, coil, part))
    prove longer.rows[place].currents[coil] is none
    prove every at in 0..place {
      longer.rows[at].currents[coil] == plan.rows[at].currents[coil]
    }

    prove every at in max(place + 1, 2)..longer.rows.size {
      longer.rows[at].currents[coil] == plan.rows[at - 1].currents[coil]
    }

    prove if plan.rows[last].currents[coil] is none {
      longer.rows[new_last].currents[coil] is none
    } else {
      new_last == if last < place { last } else { last + 1 }
    }

    prove if place == 0 and first == 0 and longer.rows[1].currents[coil] is none {
      new_first == 0 and last == last_row(plan, coil, 0)
    } else {
      new_first == if first < place { first } else { first + 1 }
    }
  }
}
