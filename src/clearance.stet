// Until when each point of a spot is cleared. Close-ups that cross can cut a spot into thousands of
// patches, and every picture is looked up in them, so they're kept as a tree.
import ./coverage { Area, Millimetres }

// An area that was judged undamaged, and when its picture was taken.
pub data Clearing { area: Area, time: Moment }

pub spec fn is_cleared(
  clearings: [Clearing],
  x: Millimetres,
  y: Millimetres,
  time: Moment,
) -> Bool {
  any each in clearings { each.area.has_point(x, y) and time <= each.time }
}

// Whether something that's cleared until then, or never if that's none, is cleared at `time`.
pub fn reaches(until: Moment?, time: Moment) -> Bool { until is some(last) and time <= last }

// All of `area` is cleared until `until`. A patch has two halves, or none if its points are all
// cleared equally long.
pub type Patch { pub readonly area: Area, until: Moment?, halves: List<Patch> }

pub fn of(spot: Area, clearings: [Clearing]) -> Patch { divide(spot, none, clearings) }

// Until when all that this patch has of `part` is cleared. It's none if some of that never is.
pub fn Patch.cleared_until(self, part: Area) -> Moment? {
  require part.overlaps(@area)

  if part.covers(@area) { return @until }
  [first, second] = @halves else return @until
  if not part.overlaps(first.area) { return second.cleared_until(part) }
  if not part.overlaps(second.area) { return first.cleared_until(part) }
  min(try first.cleared_until(part), try second.cleared_until(part))
}

// The smallest area that holds every point that isn't cleared, if there are any.
pub fn Patch.uncleared(self) -> Area? {
  if @until is not none { return none }
  [first, second] = @halves else return @area
  one = first.uncleared() else return second.uncleared()
  other = second.uncleared() else return one
  one.joined(other)
}

// `known` is until when the area is already known to be cleared.
fn divide(area: Area, known: Moment?, clearings: [Clearing]) -> Patch {
  var until = known
  for each in clearings {
    if each.area.covers(area) and not reaches(until, each.time) { until = each.time }
  }

  later = clearings.filter(each => each.area.overlaps(area) and not reaches(until, each.time))
  if later.is_empty() { return Patch { area, until, halves: [] } }

  (one, other) = halve(area, later)
  (first, second) = (divide(one, until, later), divide(other, until, later))
  Patch { area, until: earlier(first.until, second.until), halves: [first, second] }
}

fn earlier(one: Moment?, other: Moment?) -> Moment? { min(try one, try other) }

// Cuts the area along the middle one of the edges that cross it, in the direction that has more of
// them. That keeps the tree shallow, and a lookup only visits the patches along its own edges.
fn halve(area: Area, clearings: [Clearing]) -> (Area, Area) {
  xs = between(
    area.x_mm,
    area.right(),
    clearings.flat_map(each => [each.area.x_mm, each.area.right()]),
  )
  ys = between(
    area.y_mm,
    area.bottom(),
    clearings.flat_map(each => [each.area.y_mm, each.area.bottom()]),
  )
  if xs.size >= ys.size {
    x_mm = xs[xs.size / 2]
    (
      Area { ..area, width_mm: x_mm - area.x_mm },
      Area { ..area, x_mm, width_mm: area.right() - x_mm },
    )
  } else {
    y_mm = ys[ys.size / 2]
    (
      Area { ..area, height_mm: y_mm - area.y_mm },
      Area { ..area, y_mm, height_mm: area.bottom() - y_mm },
    )
  }
}

// The distinct edges that are strictly between `low` and `high`, in order.
fn between(low: Millimetres, high: Millimetres, edges: [Millimetres]) -> List<Millimetres> {
  var inside = edges.filter(edge => low < edge < high).sorted()
  inside.dedup()
  inside
}
