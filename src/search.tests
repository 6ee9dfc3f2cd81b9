import ./coverage { Length }

const spot = Area { x_mm: 100, y_mm: 200, width_mm: 30, height_mm: 5 }
const scratch = Flaw { face: "front", area: spot, size_mm: 0.5 }

table Kind   | face: Str | left_mm: Length | width_mm: Length | detail_mm: Length {
  sharp      | "front"   | 1               | 400              | 0.1
  adequate   | "front"   | 1               | 400              | 0.5
  coarse     | "front"   | 1               | 400              | 0.6
  left       | "front"   | 1               | 109              | 0.1
  right      | "front"   | 110             | 400              | 0.1
  elsewhere  | "front"   | 130             | 400              | 0.1
  other_face | "back"    | 1               | 400              | 0.1
}

fn shot(day: Int, opinions: [Opinion] = [], kind: Kind = :adequate) -> Exhibit {
  area = Area { x_mm: kind.left_mm, y_mm: 0, width_mm: kind.width_mm, height_mm: 800 }
  view = View { face: kind.face, area, smallest_flaw_mm: kind.detail_mm }
  Exhibit { taken_at: Moment.epoch() + 24h * day, view, opinions, is_withdrawn: false }
}

fn finding(exhibits: [Exhibit]) -> Finding { assess(exhibits, scratch) }

expect finding([]) == :unconfirmed
expect finding([shot(1, [:damaged])]) == :never_cleared(0, spot, [])
expect finding([shot(2, [:damaged]), shot(1, [:undamaged])]) == :bracketed([1], 0, [])
expect finding([shot(1, [:unclear]), shot(2, [:damaged]), shot(3)]) == :never_cleared(1, spot, [0])

test "a picture that couldn't reveal the flaw is never asked about, and clears nothing" {
  kind = each(Kind.coarse, Kind.elsewhere, Kind.other_face)
  exhibits = [shot(1, [], kind), shot(2, [:undamaged], kind), shot(3, [:damaged])]
  expect finding(exhibits) == :never_cleared(2, spot, [])
}

test "verdicts contradict each other on one picture, at one time, or out of order" {
  expect finding([shot(1, [:damaged, :undamaged])]) == :contradictory
  expect finding([shot(1, [:damaged]), shot(1, [:undamaged])]) == :contradictory
  expect finding([shot(1, [:damaged], :coarse), shot(2, [:undamaged])]) == :contradictory
}

test "a close-up clears only its own part" {
  exhibits = [shot(2, [:undamaged], :right), shot(3, [:damaged])]
  expect finding(exhibits) == :never_cleared(1, Area { ..spot, width_mm: 10 }, [])
  expect finding(exhibits[..] + [shot(1, [:undamaged], :left)]) == :bracketed([2, 0], 1, [])
}

test "every picture that's the latest for some point is listed, and ties are kept in order" {
  exhibits = [
    shot(3, [:undamaged], :right),
    shot(2, [:undamaged], :left),
    shot(2, [:undamaged], :right),
    shot(2, [:undamaged]),
    shot(1, [:undamaged]),
    shot(4, [:damaged]),
  ]

  expect finding(exhibits) == :bracketed([1, 3, 0], 5, [])
}

test "close-ups contradict a picture only if together they cover its part" {
  exhibits = [shot(2, [:damaged]), shot(1, [:undamaged], :right), shot(3, [:undamaged], :left)]
  expect finding(exhibits) == :bracketed([1, 2], 0, [])

  covered = exhibits[..] + [shot(2, [:undamaged], :right), shot(3, [:damaged], :right)]
  expect finding(covered) == :contradictory and in_conflict(covered, scratch) == [0, 2, 3]
}

test "a close-up takes no part in a contradiction that's beside it" {
  exhibits = [shot(1, [:damaged, :undamaged], :left), shot(2, [:undamaged], :right)]
  expect in_conflict(exhibits, scratch) == [0]
}

test "many pictures from one time count as one, and the sharpest is asked about" {
  crowded = [shot(1), shot(1), shot(1), shot(1), shot(2), shot(2, [], :sharp), shot(3)]
  expect finding([shot(9, [:damaged])] + crowded) == :ask(6)
}

test "close-ups are asked about once no whole picture is left, and the largest part first" {
  exhibits = [shot(9, [:damaged]), shot(5, [], :left), shot(5, [], :right), shot(4, [], :left)]
  expect finding(exhibits[..] + [shot(1)]) == :ask(4)
  expect finding(exhibits) == :ask(2)
}

test "ten questions find any day among 1,023" {
  first_day = each(0, 1, 511, 512, 700, 1_022, 1_023)
  var exhibits = List.filled_by(1_023, day => shot(day)), questions = 0
  exhibits.push(shot(1_023, [:damaged]))
  while finding(exhibits) is :ask(day) {
    exhibits[day].opinions.push(if day >= first_day { :damaged } else { :undamaged })
    questions += 1
  }

  expect questions == 10
  expect finding(exhibits)
    == if first_day == 0 {
      :never_cleared(0, spot, [])
    } else {
      :bracketed([first_day - 1], first_day, [])
    }
}

type Day = Int where 0 <= it <= 12

// This tries every question, to see how many days each could leave in doubt.
test "no other question has a better worst case" (unjudged: List<(Day, Kind)>) {
  exhibits = unjudged.map(((day, kind)) => shot(day, [], kind)) + [shot(10, [:damaged])]
  whole = unjudged.filter(((day, kind)) => day < 10 and kind is :sharp | :adequate)
  partial = unjudged.filter(((day, kind)) => day < 10 and kind is :left | :right)
  useful = if whole.is_empty() { partial } else { whole }
  days = Set.of(useful.map(((day, _)) => Int(day))).keys()
  :ask(next) = finding(exhibits) else {
    expect days.is_empty()
    return
  }

  expect some(worst_case(days, unjudged[next].0)) == days.map(day => worst_case(days, day)).min()
}

fn worst_case(days: [Int], asked: Int) -> Int {
  max(days.count(day => day < asked), days.count(day => day > asked))
}
