// Facts that the search's proofs need, and that the prover doesn't find by itself.
part of search

// ## Why the middle time is the best one to ask about

proof fn middle_is_best(times: [Moment]) {
  require times.strictly_sorted((a, b) => a < b), times.size > 0
  claim worst_case_after(times, times[times.size / 2]) == times.size / 2
  claim every time in times { worst_case_after(times, time) >= times.size / 2 }

  prove every at, time in times {
    worst_case_after(times, time) == max(at, times.size - 1 - at)
  } by {
    splits_at(times, at)
  }
}

proof fn splits_at(times: [Moment], at: Int) {
  require times.strictly_sorted((a, b) => a < b), 0 <= at < times.size
  claim times.count(time => time < times[at]) == at
  claim times.count(time => time > times[at]) == times.size - 1 - at
}

// ## Why a bracket has a start

// The point that's cleared least has a latest picture, and every other point is cleared until then.
proof fn some_picture_starts_it(exhibits: [Exhibit], flaw: Flaw, spot: Patch) {
  require is_spot(exhibits, flaw, spot)
  require any time: Moment { is_all_cleared(exhibits, flaw, time) }
  claim any clean in exhibits {
    is_last_undamaged(exhibits, flaw, clean) and is_all_cleared(exhibits, flaw, clean.taken_at)
  }

  spec until = spot.cleared_until(spot.area)
  if until is some(start) {
    prove is_all_cleared(exhibits, flaw, start)
    prove every x: Millimetres {
      every y: Millimetres {
        if flaw.area.has_point(x, y) and clearance.lasts(spot.clearings, x, y, until) {
          any clean in exhibits {
            is_last_undamaged(exhibits, flaw, clean) and clean.taken_at == start
          }
        }
      }
    } by {
      prove every time: Moment {
        if is_cleared(exhibits, flaw, x, y, time) { time <= start }
      }

      prove every clean in exhibits {
        if clean.clears(flaw) and clean.view.has_in_part(flaw, x, y) and start <= clean.taken_at {
          is_cleared(exhibits, flaw, x, y, clean.taken_at)
            and clean.taken_at == start
            and is_last_undamaged(exhibits, flaw, clean)
        }
      }
    }
  }
}

// ## Why a cleared point has a last picture

proof fn some_picture_clears_it_last(
  exhibits: [Exhibit],
  flaw: Flaw,
  x: Millimetres,
  y: Millimetres,
  time: Moment,
) {
  require is_cleared(exhibits, flaw, x, y, time)
  claim any clean in exhibits {
    is_last_undamaged(exhibits, flaw, clean)
      and clean.view.has_in_part(flaw, x, y)
      and time <= clean.taken_at
  }

  spec clearing = exhibits.filter(each => each.clears(flaw) and each.view.has_in_part(flaw, x, y))
  if clearing.max_by(each => each.taken_at) is some(last) {
    prove every other: Moment {
      if is_cleared(exhibits, flaw, x, y, other) { other <= last.taken_at }
    }
  }
}
