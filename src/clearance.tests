// These compare the tree with a look at each point. Lengths are in the smallest unit, 0.001 mm.
type Start = Int where 0 <= it <= 9
type Span = Int where 1 <= it <= 9
type Day = Int where 1 <= it <= 4

data Frame { left: Start, top: Start, columns: Span, rows: Span }

const spot = Frame { left: 2, top: 3, columns: 6, rows: 5 }

fn Frame.area(self) -> Area {
  Area {
    x_mm: Millimetres.units(@left),
    y_mm: Millimetres.units(@top),
    width_mm: Millimetres.units(@columns),
    height_mm: Millimetres.units(@rows),
  }
}

fn Frame.points(self) -> List<(Int, Int)> {
  List.filled_by(@columns * @rows, n => (@left + n % @columns, @top + n / @columns))
}

fn moment(day: Int) -> Moment { Moment.epoch() + 24h * day }

fn patches(judged: [(Frame, Day)]) -> Patch {
  of(spot.area(), judged.map(((frame, day)) => Clearing { area: frame.area(), time: moment(day) }))
}

// It's 0 for a point that's never cleared.
fn last_day(judged: [(Frame, Day)], point: (Int, Int)) -> Int {
  judged.filter(((frame, _)) => frame.points().has(point)).map(((_, day)) => Int(day)).max() else 0
}

test "a part is cleared as long as all of its points are" (
  judged: List<(Frame, Day)>,
  part: Frame,
) {
  shared = part.points().filter(point => spot.points().has(point))
  day = shared.map(point => last_day(judged, point)).min() else return
  expect patches(judged).cleared_until(part.area())
    == if day == 0 { none } else { some(moment(day)) }
}

test "the uncleared area just holds the points that are never cleared" (
  judged: List<(Frame, Day)>,
) {
  gaps = spot.points().filter(point => last_day(judged, point) == 0)
  if gaps.is_empty() {
    expect patches(judged).uncleared() is none
    return
  }

  (xs, ys) = (gaps.map(point => point.0).sorted(), gaps.map(point => point.1).sorted())
  (columns, rows) = (xs[xs.size - 1] + 1 - xs[0], ys[ys.size - 1] + 1 - ys[0])
  expect patches(judged).uncleared() == Frame { left: xs[0], top: ys[0], columns, rows }.area()
}

test "four close-ups that leave a hole in the middle don't clear the spot" {
  around: List<(Frame, Day)> = [
    (Frame { left: 0, top: 0, columns: 5, rows: 5 }, 1),
    (Frame { left: 5, top: 0, columns: 5, rows: 6 }, 2),
    (Frame { left: 4, top: 6, columns: 5, rows: 5 }, 3),
    (Frame { left: 0, top: 5, columns: 4, rows: 5 }, 4),
  ]

  hole = Frame { left: 4, top: 5, columns: 1, rows: 1 }
  expect patches(around).cleared_until(spot.area()) is none
  expect patches(around).uncleared() == hole.area()
  expect patches(around + [(hole, 4)]).cleared_until(spot.area()) == moment(1)
}
