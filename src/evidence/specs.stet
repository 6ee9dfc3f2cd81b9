// What the stored rows say about one damage, for the claims in findings.stet. Many of these have a
// namesake in search/specs.stet. They're written apart, so that one slip can't change both.
part of evidence

// When this picture was taken, if it clears its part of the spot: it shows that in enough detail,
// and someone's latest verdict on it is `undamaged`.
pub spec fn cleared_at(state: State, viewer: Viewer, damage: Str, id: Str) -> Moment? {
  flaw = try stored_flaw(state, viewer, damage)
  picture = try searched_picture(state, viewer, damage, id)
  if picture.view.can_clear_its_part(flaw) and was_judged(state, viewer, damage, id, :undamaged) {
    picture.taken_at
  } else {
    none
  }
}

// When this picture was taken, if it shows any of the spot and someone's latest verdict on it is
// `damaged`.
pub spec fn seen_at(state: State, viewer: Viewer, damage: Str, id: Str) -> Moment? {
  flaw = try stored_flaw(state, viewer, damage)
  picture = try searched_picture(state, viewer, damage, id)
  if picture.view.may_show(flaw) and was_judged(state, viewer, damage, id, :damaged) {
    picture.taken_at
  } else {
    none
  }
}

// When this picture was taken, if it could clear its part of the spot and nobody has judged it.
pub spec fn unjudged_at(state: State, viewer: Viewer, damage: Str, id: Str) -> Moment? {
  flaw = try stored_flaw(state, viewer, damage)
  picture = try searched_picture(state, viewer, damage, id)
  is_judged = any verdict: Standing { counts(state, viewer, damage, id, verdict) }
  if picture.view.can_clear_its_part(flaw) and not is_judged { picture.taken_at } else { none }
}

// When this picture was taken, if it could clear its part of the spot, isn't withdrawn, and has
// verdicts that count, which are all `unclear`.
pub spec fn unclear_at(state: State, viewer: Viewer, damage: Str, id: Str) -> Moment? {
  flaw = try stored_flaw(state, viewer, damage)
  picture = try searched_picture(state, viewer, damage, id)
  is_unclear = was_judged(state, viewer, damage, id, :unclear)
    and not was_judged(state, viewer, damage, id, :undamaged)
    and not was_judged(state, viewer, damage, id, :damaged)
  if picture.view.can_clear_its_part(flaw) and is_unclear and not is_withdrawn(state, viewer, id) {
    picture.taken_at
  } else {
    none
  }
}

pub spec fn was_judged(
  state: State,
  viewer: Viewer,
  damage: Str,
  id: Str,
  opinion: Opinion,
) -> Bool {
  any given: Standing {
    counts(state, viewer, damage, id, given) and given.verdict == opinion
  }
}

// Whether this is a point of the spot, and the picture shows it.
pub spec fn is_in_part(
  state: State,
  viewer: Viewer,
  damage: Str,
  id: Str,
  x: Millimetres,
  y: Millimetres,
) -> Bool {
  stored_flaw(state, viewer, damage) is some(flaw)
    and searched_picture(state, viewer, damage, id) is some(picture)
    and picture.view.has_in_part(flaw, x, y)
}

// Whether this point of the spot was judged undamaged, on a picture from `time` or later.
pub spec fn is_cleared(
  state: State,
  viewer: Viewer,
  damage: Str,
  x: Millimetres,
  y: Millimetres,
  time: Moment,
) -> Bool {
  any id: Text {
    cleared_at(state, viewer, damage, id) is some(cleared)
      and time <= cleared
      and is_in_part(state, viewer, damage, id, x, y)
  }
}

// Whether all of the picture's part is cleared until `time`.
pub spec fn is_covered(state: State, viewer: Viewer, damage: Str, id: Str, time: Moment) -> Bool {
  every x: Millimetres {
    every y: Millimetres {
      if is_in_part(state, viewer, damage, id, x, y) {
        is_cleared(state, viewer, damage, x, y, time)
      }
    }
  }
}

// Damage doesn't go away, so it can't have been in a part that was all undamaged then or later.
pub spec fn is_contradicted(state: State, viewer: Viewer, damage: Str, id: Str) -> Bool {
  seen_at(state, viewer, damage, id) is some(seen) and is_covered(state, viewer, damage, id, seen)
}

// Whether `clean` speaks against some of the part of `damaged`.
pub spec fn disputes(state: State, viewer: Viewer, damage: Str, clean: Str, damaged: Str) -> Bool {
  cleared_at(state, viewer, damage, clean) is some(cleared)
    and seen_at(state, viewer, damage, damaged) is some(seen)
    and seen <= cleared
    and any x: Millimetres {
      any y: Millimetres {
        is_in_part(state, viewer, damage, clean, x, y)
          and is_in_part(state, viewer, damage, damaged, x, y)
      }
    }
}

pub spec fn is_in_conflict(state: State, viewer: Viewer, damage: Str, id: Str) -> Bool {
  is_contradicted(state, viewer, damage, id) or any other: Text {
    is_contradicted(state, viewer, damage, other) and disputes(state, viewer, damage, id, other)
  }
}

// Whether it clears some point that no later picture does.
pub spec fn is_last_undamaged(state: State, viewer: Viewer, damage: Str, id: Str) -> Bool {
  cleared_at(state, viewer, damage, id) is some(last) and any x: Millimetres {
    any y: Millimetres {
      is_in_part(state, viewer, damage, id, x, y) and every time: Moment {
        if is_cleared(state, viewer, damage, x, y, time) { time <= last }
      }
    }
  }
}

// Whether every point of the spot is cleared until `time`.
pub spec fn is_all_cleared(state: State, viewer: Viewer, damage: Str, time: Moment) -> Bool {
  stored_flaw(state, viewer, damage) is some(flaw) and every x: Millimetres {
    every y: Millimetres {
      if flaw.area.has_point(x, y) { is_cleared(state, viewer, damage, x, y, time) }
    }
  }
}

// Whether this is a point of the spot that's never cleared.
pub spec fn is_gap(
  state: State,
  viewer: Viewer,
  damage: Str,
  x: Millimetres,
  y: Millimetres,
) -> Bool {
  stored_flaw(state, viewer, damage) is some(flaw)
    and flaw.area.has_point(x, y)
    and every id: Text {
      cleared_at(state, viewer, damage, id) is none
        or not is_in_part(state, viewer, damage, id, x, y)
    }
}

// Whether `box` holds every gap and has one on each of its four edges, so no smaller area would do.
pub spec fn just_holds_gaps(state: State, viewer: Viewer, damage: Str, box: Area) -> Bool {
  (every x: Millimetres {
    every y: Millimetres {
      if is_gap(state, viewer, damage, x, y) { box.has_point(x, y) }
    }
  })
    and (any y: Millimetres { is_gap(state, viewer, damage, box.x_mm, y) })
    and (any y: Millimetres {
      is_gap(state, viewer, damage, box.x_mm + box.width_mm - 0.001, y)
    })
    and (any x: Millimetres { is_gap(state, viewer, damage, x, box.y_mm) })
    and any x: Millimetres {
      is_gap(state, viewer, damage, x, box.y_mm + box.height_mm - 0.001)
    }
}

pub spec fn is_first_damaged(state: State, viewer: Viewer, damage: Str, id: Str) -> Bool {
  seen_at(state, viewer, damage, id) is some(first) and every other: Text {
    if seen_at(state, viewer, damage, other) is some(time) { first <= time }
  }
}

// Whether it's withdrawn, and would set one end of a bracket.
pub spec fn is_withdrawn_end(state: State, viewer: Viewer, damage: Str, id: Str) -> Bool {
  is_withdrawn(state, viewer, id)
    and (is_last_undamaged(state, viewer, damage, id)
      or is_first_damaged(state, viewer, damage, id))
}

// Whether `time` is before any damage was seen, and some of the picture's part isn't cleared then.
pub spec fn is_in_doubt(state: State, viewer: Viewer, damage: Str, id: Str, time: Moment) -> Bool {
  not is_covered(state, viewer, damage, id, time) and every other: Text {
    if seen_at(state, viewer, damage, other) is some(seen) { time < seen }
  }
}

pub spec fn is_worth_asking(state: State, viewer: Viewer, damage: Str, id: Str) -> Bool {
  unjudged_at(state, viewer, damage, id) is some(time)
    and is_in_doubt(state, viewer, damage, id, time)
}

pub spec fn has_no_question(state: State, viewer: Viewer, damage: Str) -> Bool {
  every id: Text { not is_worth_asking(state, viewer, damage, id) }
}

// Whether it would be worth asking about, had it not been judged `unclear`.
pub spec fn is_passed_over(state: State, viewer: Viewer, damage: Str, id: Str) -> Bool {
  unclear_at(state, viewer, damage, id) is some(time)
    and is_in_doubt(state, viewer, damage, id, time)
}

pub spec fn are_passed_over(state: State, viewer: Viewer, damage: Str, ids: [Text]) -> Bool {
  every id: Text { ids.has(id) == is_passed_over(state, viewer, damage, id) }
}

// ## When gathered evidence is true to the stored rows

// Whether it tells of a searched picture, with all the verdicts that count on it and no others.
pub spec fn Judged.is_on_record(self, state: State, viewer: Viewer, damage: Str) -> Bool {
  searched_picture(state, viewer, damage, @picture.id) is some(stored)
    and @picture.tells(stored)
    and (@picture.withdrawn is not none) == is_withdrawn(state, viewer, @picture.id)
    and every verdict: Standing {
      @verdicts.has(verdict) == counts(state, viewer, damage, @picture.id, verdict)
    }
}

// Whether it has every picture that's in the search, and says just what the stored rows do.
pub spec fn Evidence.is_on_record(self, state: State, viewer: Viewer, damage: Str) -> Bool {
  stored_flaw(state, viewer, damage) == @flaw
    and @exhibits.size == @pictures.size
    and (every at, each in @pictures {
      each.is_on_record(state, viewer, damage)
        and agrees(state, viewer, damage, each.picture.id, @flaw, @exhibits[at])
    })
    and every id: Text {
      if searched_picture(state, viewer, damage, id) is not none {
        any each in @pictures { each.picture.id == id }
      }
    }
}

// Whether the search will take this exhibit as the stored rows do the picture with this id.
pub spec fn agrees(
  state: State,
  viewer: Viewer,
  damage: Str,
  id: Str,
  flaw: Flaw,
  exhibit: Exhibit,
) -> Bool {
  time = some(exhibit.taken_at)
  is_unjudged = exhibit.view.can_clear_its_part(flaw) and exhibit.opinions.size == 0
  is_unclear = exhibit.view.can_clear_its_part(flaw) and exhibit.is_unclear()
  searched_picture(state, viewer, damage, id) is some(stored)
    and stored.view == exhibit.view
    and stored.taken_at == exhibit.taken_at
    and is_withdrawn(state, viewer, id) == exhibit.is_withdrawn
    and cleared_at(state, viewer, damage, id) == (if exhibit.clears(flaw) { time } else { none })
    and seen_at(state, viewer, damage, id) == (if exhibit.shows(flaw) { time } else { none })
    and unjudged_at(state, viewer, damage, id) == (if is_unjudged { time } else { none })
    and unclear_at(state, viewer, damage, id) == (if is_unclear { time } else { none })
}

spec fn Judged.is_shown_by(self, exhibit: Exhibit) -> Bool {
  exhibit.taken_at == @picture.taken_at
    and exhibit.view == View {
      face: @picture.face,
      area: @picture.area,
      smallest_flaw_mm: @picture.smallest_flaw_mm,
    }
    and exhibit.opinions == @verdicts.map(each => each.verdict)
    and exhibit.is_withdrawn == (@picture.withdrawn is not none)
}

// Whether the picture with this id is at one of these positions.
pub spec fn Evidence.has_at(self, positions: [Int], id: Str) -> Bool {
  any at, each in @pictures { positions.has(at) and each.picture.id == id }
}

pub spec fn Evidence.is_in_conflict(self, at: Int) -> Bool {
  @exhibits.get(at) is some(exhibit) and search.is_in_conflict(@exhibits, @flaw, exhibit)
}
