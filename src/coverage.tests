fn area(x_mm: Offset, y_mm: Offset, width_mm: Length, height_mm: Length) -> Area {
  Area { x_mm, y_mm, width_mm, height_mm }
}

fn front(area: Area, smallest_flaw_mm: Length = 0.1) -> View {
  View { face: "front", area, smallest_flaw_mm }
}

const scratch = Flaw { face: "front", area: area(100, 200, 30, 5), size_mm: 0.5 }

test "a picture that's only just large and sharp enough can reveal a flaw" {
  expect front(scratch.area, 0.5).can_clear_whole_spot(scratch)
}

test "a picture that's too coarse, or misses an edge, may show a flaw but can't rule it all out" {
  view = each(
    front(scratch.area, 0.501),
    front(area(100.001, 0, 900, 900)),
    front(area(0, 200.001, 900, 900)),
    front(area(0, 0, 129.999, 900)),
    front(area(0, 0, 900, 204.999)),
  )

  expect view.may_show(scratch) and not view.can_clear_whole_spot(scratch)
  expect view.can_clear_its_part(scratch) == (view.smallest_flaw_mm != 0.501)
}

test "a picture of another face, or one that only touches the spot, says nothing about it" {
  view = each(
    View { ..front(scratch.area), face: "back" },
    front(area(130, 0, 900, 900)),
    front(area(0, 205, 900, 900)),
    front(area(0, 0, 100, 900)),
    front(area(0, 0, 900, 200)),
  )

  expect not view.may_show(scratch)
    and not view.can_clear_whole_spot(scratch)
    and not view.can_clear_its_part(scratch)
}

test "a picture's part is what it shows of the spot" {
  expect front(area(0, 0, 900, 900)).part(scratch) == scratch.area
  expect front(area(110, 201, 5, 2)).part(scratch) == area(110, 201, 5, 2)
  expect front(area(0, 0, 110, 202)).part(scratch) == area(100, 200, 10, 2)
  expect front(area(129.999, 204.999, 9, 9)).part(scratch) == area(129.999, 204.999, 0.001, 0.001)
}
