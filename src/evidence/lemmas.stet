// Proofs that what the search says of its exhibits is true of the stored rows.
part of evidence

proof fn exhibit_agrees(
  state: State,
  viewer: Viewer,
  damage: Str,
  flaw: Flaw,
  judged: Judged,
  exhibit: Exhibit,
) {
  require stored_flaw(state, viewer, damage) == flaw
  require judged.is_on_record(state, viewer, damage), judged.is_shown_by(exhibit)
  claim agrees(state, viewer, damage, judged.picture.id, flaw, exhibit)
}

proof fn same_points(state: State, viewer: Viewer, damage: Str, evidence: Evidence) {
  require evidence.is_on_record(state, viewer, damage)
  claim every x: Millimetres {
    every y: Millimetres {
      every time: Moment {
        search.is_cleared(evidence.exhibits, evidence.flaw, x, y, time)
          == is_cleared(state, viewer, damage, x, y, time)
      }
    }
  }
}

pub proof fn same_questions(state: State, viewer: Viewer, damage: Str, evidence: Evidence) {
  require evidence.is_on_record(state, viewer, damage)
  claim every at, exhibit in evidence.exhibits {
    search.is_worth_asking(evidence.exhibits, evidence.flaw, exhibit)
      == is_worth_asking(state, viewer, damage, evidence.pictures[at].picture.id)
  }
}

pub proof fn same_conflicts(state: State, viewer: Viewer, damage: Str, evidence: Evidence) {
  require evidence.is_on_record(state, viewer, damage)
  claim every at, each in evidence.pictures {
    evidence.is_in_conflict(at) == is_in_conflict(state, viewer, damage, each.picture.id)
  }

  claim search.is_contradictory(evidence.exhibits, evidence.flaw)
    == any id: Text { is_in_conflict(state, viewer, damage, id) }

  same_points(state, viewer, damage, evidence)
  Evidence { flaw, pictures: judged, exhibits } = evidence
  prove every at, each in judged {
    search.is_contradicted(exhibits, flaw, exhibits[at])
      == is_contradicted(state, viewer, damage, each.picture.id)
  }

  prove every at, each in judged {
    every other_at, other in judged {
      if exhibits[other_at].shows(flaw) {
        search.disputes(flaw, exhibits[at], exhibits[other_at])
          == disputes(state, viewer, damage, each.picture.id, other.picture.id)
      }
    }
  }

  prove every id: Text {
    if is_contradicted(state, viewer, damage, id) {
      any each in judged { each.picture.id == id }
    }
  }
}

pub proof fn same_clearings(state: State, viewer: Viewer, damage: Str, evidence: Evidence) {
  require evidence.is_on_record(state, viewer, damage)
  claim every time: Moment {
    search.is_all_cleared(evidence.exhibits, evidence.flaw, time)
      == is_all_cleared(state, viewer, damage, time)
  }

  claim every x: Millimetres {
    every y: Millimetres {
      search.is_gap(evidence.exhibits, evidence.flaw, x, y) == is_gap(state, viewer, damage, x, y)
    }
  }

  claim every at, each in evidence.pictures {
    search.is_last_undamaged(evidence.exhibits, evidence.flaw, evidence.exhibits[at])
      == is_last_undamaged(state, viewer, damage, each.picture.id)
  }

  same_points(state, viewer, damage, evidence)
}

pub proof fn same_ends(state: State, viewer: Viewer, damage: Str, evidence: Evidence) {
  require evidence.is_on_record(state, viewer, damage)
  claim every at, each in evidence.pictures {
    search.is_withdrawn_end(evidence.exhibits, evidence.flaw, at)
      == is_withdrawn_end(state, viewer, damage, each.picture.id)
  }

  claim every id: Text {
    if is_withdrawn_end(state, viewer, damage, id) {
      any each in evidence.pictures { each.picture.id == id }
    }
  }

  same_clearings(state, viewer, damage, evidence)
}

pub proof fn lists_the_last(
  state: State,
  viewer: Viewer,
  damage: Str,
  evidence: Evidence,
  positions: [Int],
  listed: [Judged],
) {
  require evidence.is_on_record(state, viewer, damage)
  require search.are_last_undamaged(evidence.exhibits, evidence.flaw, positions)
  require listed == positions.map(at => evidence.pictures[at])
  claim every id: Text {
    is_last_undamaged(state, viewer, damage, id) == any each in listed { each.picture.id == id }
  }

  same_clearings(state, viewer, damage, evidence)

  prove every n, at in positions {
    listed[n] == evidence.pictures[at]
      and is_last_undamaged(state, viewer, damage, listed[n].picture.id)
  }

  prove every at, each in evidence.pictures {
    if positions.has(at) { listed.has(each) }
  }

  prove every id: Text {
    if is_last_undamaged(state, viewer, damage, id) {
      any each in evidence.pictures { each.picture.id == id }
    }
  }
}

pub proof fn lists_the_unclear(
  state: State,
  viewer: Viewer,
  damage: Str,
  evidence: Evidence,
  positions: [Int],
  ids: [Text],
) {
  require evidence.is_on_record(state, viewer, damage)
  require search.are_passed_over(evidence.exhibits, evidence.flaw, positions)
  require ids == positions.map(at => evidence.pictures[at].picture.id)
  claim are_passed_over(state, viewer, damage, ids)

  same_points(state, viewer, damage, evidence)

  prove every at, each in evidence.pictures {
    positions.has(at) == is_passed_over(state, viewer, damage, each.picture.id)
  }

  prove every n, at in positions {
    ids[n] == evidence.pictures[at].picture.id and is_passed_over(state, viewer, damage, ids[n])
  }

  prove every at, each in evidence.pictures {
    if positions.has(at) { ids.has(each.picture.id) }
  }

  prove every id: Text {
    if is_passed_over(state, viewer, damage, id) {
      any each in evidence.pictures { each.picture.id == id }
    }
  }
}

pub proof fn lists_the_ends(
  state: State,
  viewer: Viewer,
  damage: Str,
  evidence: Evidence,
  positions: [Int],
  listed: [Judged],
) {
  require evidence.is_on_record(state, viewer, damage)
  require every at: Int {
    positions.has(at) == search.is_withdrawn_end(evidence.exhibits, evidence.flaw, at)
  }

  require listed == positions.map(at => evidence.pictures[at])
  claim every id: Text {
    is_withdrawn_end(state, viewer, damage, id) == any each in listed { each.picture.id == id }
  }

  same_ends(state, viewer, damage, evidence)

  prove every n, at in positions {
    listed[n] == evidence.pictures[at]
      and is_withdrawn_end(state, viewer, damage, listed[n].picture.id)
  }

  prove every at, each in evidence.pictures {
    if positions.has(at) { listed.has(each) }
  }
}
