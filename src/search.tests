import ./coverage { Area, Length }

const spot = Area { x_mm: 100, y_mm: 200, width_mm: 30, height_mm: 5 }
const scratch = Flaw { face: "front", area: spot, size_mm: 0.5 }

table Kind   | face: Str | left_mm: Length | detail_mm: Length {
  sharp      | "front"   | 1               | 0.1
  adequate   | "front"   | 1               | 0.5
  coarse     | "front"   | 1               | 0.6
  partial    | "front"   | 110             | 0.1
  elsewhere  | "front"   | 130             | 0.1
  other_face | "back"    | 1               | 0.1
}

fn shot(day: Int, opinions: [Opinion] = [], kind: Kind = :adequate) -> Exhibit {
  area = Area { x_mm: kind.left_mm, y_mm: 0, width_mm: 400, height_mm: 800 }
  view = View { face: kind.face, area, smallest_flaw_mm: kind.detail_mm }
  Exhibit { taken_at: Moment.epoch() + 24h * day, view, opinions }
}

fn finding(exhibits: [Exhibit]) -> Finding { assess(exhibits, scratch) }

expect finding([]) == :unconfirmed
expect finding([shot(1, [:damaged])]) == :never_cleared(0)
expect finding([shot(2, [:damaged]), shot(1, [:undamaged])]) == :bracketed(1, 0)
expect finding([shot(1, [:unclear]), shot(2, [:damaged]), shot(3)]) == :never_cleared(1)

test "a picture that couldn't reveal the flaw is never asked about, and clears nothing" {
  kind = each(Kind.coarse, Kind.partial, Kind.elsewhere, Kind.other_face)
  exhibits = [shot(1, [], kind), shot(2, [:undamaged], kind), shot(3, [:damaged])]
  expect finding(exhibits) == :never_cleared(2)
}

test "verdicts contradict each other on one picture, at one time, or out of order" {
  expect finding([shot(1, [:damaged, :undamaged])]) == :contradictory
  expect finding([shot(1, [:damaged]), shot(1, [:undamaged])]) == :contradictory
  expect finding([shot(1, [:damaged], :coarse), shot(2, [:undamaged])]) == :contradictory
}

test "many pictures from one time count as one, and the sharpest is asked about" {
  crowded = [shot(1), shot(1), shot(1), shot(1), shot(2), shot(2, [], :sharp), shot(3)]
  expect finding([shot(9, [:damaged])] + crowded) == :ask(6)
}

test "ten questions find any day among 1,023" {
  first_day = each(0, 1, 511, 512, 700, 1_022, 1_023)
  var exhibits = List.filled_by(1_023, day => shot(day)), questions = 0
  exhibits.push(shot(1_023, [:damaged]))
  while finding(exhibits) is :ask(day) {
    exhibits[day].opinions.push(if day >= first_day { :damaged } else { :undamaged })
    questions += 1
  }

  expect questions == 10
  expect finding(exhibits)
    == if first_day == 0 { :never_cleared(0) } else { :bracketed(first_day - 1, first_day) }
}

type Day = Int where 0 <= it <= 12

// This tries every question, to see how many days each could leave in doubt.
test "no other question has a better worst case" (unjudged: List<(Day, Kind)>) {
  exhibits = unjudged.map(((day, kind)) => shot(day, [], kind)) + [shot(10, [:damaged])]
  useful = unjudged.filter(((day, kind)) => day < 10 and kind is :sharp | :adequate)
  days = Set.of(useful.map(((day, _)) => Int(day))).keys()
  :ask(next) = finding(exhibits) else {
    expect days.is_empty()
    return
  }

  expect some(worst_case(days, unjudged[next].0)) == days.map(day => worst_case(days, day)).min()
}

fn worst_case(days: [Int], asked: Int) -> Int {
  max(days.count(day => day < asked), days.count(day => day > asked))
}
