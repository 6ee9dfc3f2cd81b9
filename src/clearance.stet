// Until when each point of a spot is cleared. Close-ups that cross can cut a spot into thousands of
// patches, and every picture is looked up in them, so they're kept as a tree.
import ./coverage { Area, Millimetres }

// An area that was judged undamaged, and when its picture was taken.
pub data Clearing { area: Area, time: Moment }

pub spec fn is_cleared(
  clearings: [Clearing],
  x: Millimetres,
  y: Millimetres,
  time: Moment,
) -> Bool {
  any each in clearings { each.area.has_point(x, y) and time <= each.time }
}

// Whether something that's cleared until then, or never if that's none, is cleared at `time`.
pub fn reaches(until: Moment?, time: Moment) -> Bool { until is some(last) and time <= last }

// Whether every point that's in both areas is cleared until `time`.
pub spec fn is_all_cleared(clearings: [Clearing], area: Area, part: Area, time: Moment) -> Bool {
  every x: Millimetres {
    every y: Millimetres {
      if area.has_point(x, y) and part.has_point(x, y) { is_cleared(clearings, x, y, time) }
    }
  }
}

// Whether this point is cleared until then and no longer.
pub spec fn lasts(clearings: [Clearing], x: Millimetres, y: Millimetres, until: Moment?) -> Bool {
  every time: Moment { is_cleared(clearings, x, y, time) == reaches(until, time) }
}

// Whether this is a point of the area that's never cleared.
pub spec fn is_gap(clearings: [Clearing], area: Area, x: Millimetres, y: Millimetres) -> Bool {
  area.has_point(x, y) and every each in clearings { not each.area.has_point(x, y) }
}

// Whether `box` holds every gap and has one on each of its four edges, so no smaller area would do.
pub spec fn just_holds_gaps(clearings: [Clearing], area: Area, box: Area) -> Bool {
  (every x: Millimetres {
    every y: Millimetres {
      if is_gap(clearings, area, x, y) { box.has_point(x, y) }
    }
  })
    and (any y: Millimetres { is_gap(clearings, area, box.x_mm, y) })
    and (any y: Millimetres { is_gap(clearings, area, box.x_mm + box.width_mm - 0.001, y) })
    and (any x: Millimetres { is_gap(clearings, area, x, box.y_mm) })
    and any x: Millimetres { is_gap(clearings, area, x, box.y_mm + box.height_mm - 0.001) }
}

spec fn are_halves(area: Area, one: Area, other: Area) -> Bool {
  every x: Millimetres {
    every y: Millimetres {
      area.has_point(x, y) == (one.has_point(x, y) or other.has_point(x, y))
    }
  }
}

// All of `area` is cleared until `until`. A patch has two halves, or none if its points are all
// cleared equally long.
pub type Patch {
  pub readonly area: Area,
  pub readonly clearings: ProofOnly<List<Clearing>>,
  until: Moment?,
  halves: List<Patch>,
}
  claim every time: Moment {
    reaches(@until, time) == is_all_cleared(@clearings, @area, @area, time)
  }
  claim any x: Millimetres {
    any y: Millimetres { @area.has_point(x, y) and lasts(@clearings, x, y, @until) }
  }
  claim if @halves is [first, second] {
    are_halves(@area, first.area, second.area)
      and first.clearings == @clearings
      and second.clearings == @clearings
  } else {
    every x: Millimetres {
      every y: Millimetres {
        if @area.has_point(x, y) { lasts(@clearings, x, y, @until) }
      }
    }
  }

pub fn of(spot: Area, clearings: [Clearing]) -> Patch {
  claim result.area == spot and result.clearings == clearings

  divide(spot, none, clearings, proof_only(clearings))
}

// Until when all that this patch has of `part` is cleared. It's none if some of that never is.
pub fn Patch.cleared_until(self, part: Area) -> Moment? {
  require part.overlaps(@area)
  claim every time: Moment {
    reaches(result, time) == is_all_cleared(@clearings, @area, part, time)
  }

  claim any x: Millimetres {
    any y: Millimetres {
      @area.has_point(x, y) and part.has_point(x, y) and lasts(@clearings, x, y, result)
    }
  }

  if part.covers(@area) { return @until }
  [first, second] = @halves else return @until
  if not part.overlaps(first.area) { return second.cleared_until(part) }
  if not part.overlaps(second.area) { return first.cleared_until(part) }
  min(try first.cleared_until(part), try second.cleared_until(part))
}

// The smallest area that holds every point that isn't cleared, if there are any.
pub fn Patch.uncleared(self) -> Area? {
  claim if result is some(box) {
    just_holds_gaps(@clearings, @area, box)
  } else {
    any time: Moment { is_all_cleared(@clearings, @area, @area, time) }
  }

  claim (result is none) == (@until is not none)

  if @until is not none { return none }
  [first, second] = @halves else {
    prove every x: Millimetres {
      every y: Millimetres {
        every each in @clearings { not (@area.has_point(x, y) and each.area.has_point(x, y)) }
      }
    } by {
      prove if each.area.has_point(x, y) { is_cleared(@clearings, x, y, each.time) }
    }

    prove is_gap(@clearings, @area, @area.x_mm, @area.y_mm)
    return @area
  }

  prove every x: Millimetres {
    every y: Millimetres {
      is_gap(@clearings, @area, x, y)
        == (is_gap(@clearings, first.area, x, y) or is_gap(@clearings, second.area, x, y))
    }
  }

  one = first.uncleared() else return second.uncleared()
  other = second.uncleared() else return one
  one.joined(other)
}

// `known` is until when the area is already known to be cleared, and `rest` has the clearings that
// may add to that.
fn divide(
  area: Area,
  known: Moment?,
  rest: [Clearing],
  clearings: ProofOnly<List<Clearing>>,
) -> Patch {
  proved require sum_up(clearings, area, known, rest)
  claim result.area == area and result.clearings == clearings
  decreases area.width_mm.units + area.height_mm.units

  until = latest_over(area, known, rest)
  later = rest.filter(each => each.area.overlaps(area) and not reaches(until, each.time))
  prove sum_up(clearings, area, until, later)
  prove area.has_point(area.x_mm, area.y_mm)
  if later.is_empty() { return Patch { area, clearings, until, halves: [] } }

  (one, other) = halve(area, later)

  // allow(deep-input): each level halves the number of edges in one of the two directions.
  (first, second) = (divide(one, until, later, clearings), divide(other, until, later, clearings))
  Patch { area, clearings, until: earlier(first.until, second.until), halves: [first, second] }
}

// Whether `known` and `rest` together say as much about the area as `clearings` do.
spec fn sum_up(clearings: [Clearing], area: Area, known: Moment?, rest: [Clearing]) -> Bool {
  every x: Millimetres {
    every y: Millimetres {
      every time: Moment {
        if area.has_point(x, y) {
          is_cleared(clearings, x, y, time)
            == (reaches(known, time) or is_cleared(rest, x, y, time))
        }
      }
    }
  }
}

// The latest of `known` and the times of the clearings that cover the area.
fn latest_over(area: Area, known: Moment?, clearings: [Clearing]) -> Moment? {
  claim every time: Moment {
    reaches(result, time)
      == (reaches(known, time)
        or any each in clearings { each.area.covers(area) and time <= each.time })
  }

  later = clearings.filter(each => each.area.covers(area) and not reaches(known, each.time))
  later.map(each => each.time).max() else known
}

fn earlier(one: Moment?, other: Moment?) -> Moment? { min(try one, try other) }

// Cuts the area along the middle one of the edges that cross it, in the direction that has more of
// them. That keeps the tree shallow, and a lookup only visits the patches along its own edges.
fn halve(area: Area, clearings: [Clearing]) -> (Area, Area) {
  claim are_halves(area, result.0, result.1)
  claim every half in [result.0, result.1] {
    half.width_mm + half.height_mm < area.width_mm + area.height_mm
  }

  xs = between(
    area.x_mm,
    area.right(),
    clearings.flat_map(each => [each.area.x_mm, each.area.right()]),
  )
  ys = between(
    area.y_mm,
    area.bottom(),
    clearings.flat_map(each => [each.area.y_mm, each.area.bottom()]),
  )
  if xs.size >= ys.size {
    x_mm = xs[xs.size / 2]
    (
      Area { ..area, width_mm: x_mm - area.x_mm },
      Area { ..area, x_mm, width_mm: area.right() - x_mm },
    )
  } else {
    y_mm = ys[ys.size / 2]
    (
      Area { ..area, height_mm: y_mm - area.y_mm },
      Area { ..area, y_mm, height_mm: area.bottom() - y_mm },
    )
  }
}

// The distinct edges that are strictly between `low` and `high`, in order.
fn between(low: Millimetres, high: Millimetres, edges: [Millimetres]) -> List<Millimetres> {
  var inside = edges.filter(edge => low < edge < high).sorted()
  inside.dedup()
  inside
}
