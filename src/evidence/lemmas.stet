// Proofs that what the search says of its exhibits is true of the stored rows.
part of evidence

// What `search.assess` claims of its answer, put in terms of the stored rows. The other `same_…`
// lemmas each do that for one or two of its terms.
pub proof fn same_finding(
  state: State,
  viewer: Viewer,
  damage: Str,
  evidence: Evidence,
  found: search.Finding,
) {
  require evidence.is_on_record(state, viewer, damage)
  require search.assess(evidence.exhibits, evidence.flaw) == found
  claim (found is :unconfirmed) == every id: Text { seen_at(state, viewer, damage, id) is none }
  claim (found is :contradictory) == any id: Text { is_in_conflict(state, viewer, damage, id) }
  claim every id: Text {
    is_in_conflict(state, viewer, damage, id)
      == any at, each in evidence.pictures { evidence.is_in_conflict(at) and each.picture.id == id }
  }

  claim if found is :ask(next) {
    is_worth_asking(state, viewer, damage, evidence.pictures[next].picture.id)
  }

  claim if found is :never_cleared(_, _, _) | :rests_on_withdrawn(_) | :bracketed(_, _, _) {
    has_no_question(state, viewer, damage)
  }

  claim if found is :never_cleared(damaged, _, unclear) | :bracketed(_, damaged, unclear) {
    is_first_damaged(state, viewer, damage, evidence.pictures[damaged].picture.id)
      and every id: Text {
        evidence.has_at(unclear, id) == is_passed_over(state, viewer, damage, id)
      }
  }

  claim if found is :never_cleared(_, area, _) { just_holds_gaps(state, viewer, damage, area) }
  claim if found is :rests_on_withdrawn(ends) {
    (any time: Moment { is_all_cleared(state, viewer, damage, time) }) and every id: Text {
      evidence.has_at(ends, id) == is_withdrawn_end(state, viewer, damage, id)
    }
  }

  claim if found is :bracketed(clean, _, _) {
    is_all_cleared(state, viewer, damage, evidence.pictures[clean[0]].picture.taken_at)
      and every id: Text {
        evidence.has_at(clean, id) == is_last_undamaged(state, viewer, damage, id)
          and not is_withdrawn_end(state, viewer, damage, id)
      }
  }

  same_questions(state, viewer, damage, evidence)
  same_conflicts(state, viewer, damage, evidence)
  same_clearings(state, viewer, damage, evidence)
  same_ends(state, viewer, damage, evidence)
  same_first_damaged(state, viewer, damage, evidence)
  same_passed_over(state, viewer, damage, evidence)
}

// An exhibit that's made from a picture and its verdicts clears and shows just what their rows do.
proof fn exhibit_agrees(
  state: State,
  viewer: Viewer,
  damage: Str,
  flaw: Flaw,
  judged: Judged,
  exhibit: Exhibit,
) {
  require stored_flaw(state, viewer, damage) == flaw
  require judged.is_on_record(state, viewer, damage), judged.is_shown_by(exhibit)
  claim agrees(state, viewer, damage, judged.picture.id, flaw, exhibit)
}

// Each point is cleared equally long by either account. Most of the lemmas below build on this.
proof fn same_points(state: State, viewer: Viewer, damage: Str, evidence: Evidence) {
  require evidence.is_on_record(state, viewer, damage)
  claim every x: Millimetres {
    every y: Millimetres {
      every time: Moment {
        search.is_cleared(evidence.exhibits, evidence.flaw, x, y, time)
          == is_cleared(state, viewer, damage, x, y, time)
      }
    }
  }
}

// The same pictures are worth asking about.
proof fn same_questions(state: State, viewer: Viewer, damage: Str, evidence: Evidence) {
  require evidence.is_on_record(state, viewer, damage)
  claim every at, exhibit in evidence.exhibits {
    search.is_worth_asking(evidence.exhibits, evidence.flaw, exhibit)
      == is_worth_asking(state, viewer, damage, evidence.pictures[at].picture.id)
  }
}

// The same pictures are in conflict, so there's a contradiction by both accounts or by neither.
proof fn same_conflicts(state: State, viewer: Viewer, damage: Str, evidence: Evidence) {
  require evidence.is_on_record(state, viewer, damage)
  claim every at, each in evidence.pictures {
    evidence.is_in_conflict(at) == is_in_conflict(state, viewer, damage, each.picture.id)
  }

  claim every id: Text {
    if is_in_conflict(state, viewer, damage, id) {
      any each in evidence.pictures { each.picture.id == id }
    }
  }

  claim search.is_contradictory(evidence.exhibits, evidence.flaw)
    == any id: Text { is_in_conflict(state, viewer, damage, id) }

  same_points(state, viewer, damage, evidence)
  Evidence { flaw, pictures: judged, exhibits } = evidence
  prove every at, each in judged {
    search.is_contradicted(exhibits, flaw, exhibits[at])
      == is_contradicted(state, viewer, damage, each.picture.id)
  }

  prove every at, each in judged {
    every other_at, other in judged {
      if exhibits[other_at].shows(flaw) {
        search.disputes(flaw, exhibits[at], exhibits[other_at])
          == disputes(state, viewer, damage, each.picture.id, other.picture.id)
      }
    }
  }

  prove every id: Text {
    if is_contradicted(state, viewer, damage, id) {
      any each in judged { each.picture.id == id }
    }
  }
}

// The whole spot is cleared equally long, it has the same gaps, and the same pictures clear it
// last.
proof fn same_clearings(state: State, viewer: Viewer, damage: Str, evidence: Evidence) {
  require evidence.is_on_record(state, viewer, damage)
  claim every time: Moment {
    search.is_all_cleared(evidence.exhibits, evidence.flaw, time)
      == is_all_cleared(state, viewer, damage, time)
  }

  claim every x: Millimetres {
    every y: Millimetres {
      search.is_gap(evidence.exhibits, evidence.flaw, x, y) == is_gap(state, viewer, damage, x, y)
    }
  }

  claim every at, each in evidence.pictures {
    search.is_last_undamaged(evidence.exhibits, evidence.flaw, evidence.exhibits[at])
      == is_last_undamaged(state, viewer, damage, each.picture.id)
  }

  same_points(state, viewer, damage, evidence)
}

// The same withdrawn pictures would set an end of a bracket.
proof fn same_ends(state: State, viewer: Viewer, damage: Str, evidence: Evidence) {
  require evidence.is_on_record(state, viewer, damage)
  claim every at, each in evidence.pictures {
    search.is_withdrawn_end(evidence.exhibits, evidence.flaw, at)
      == is_withdrawn_end(state, viewer, damage, each.picture.id)
  }

  claim every id: Text {
    if is_withdrawn_end(state, viewer, damage, id) {
      any each in evidence.pictures { each.picture.id == id }
    }
  }

  same_clearings(state, viewer, damage, evidence)
}

// The same pictures are the first to show damage.
proof fn same_first_damaged(state: State, viewer: Viewer, damage: Str, evidence: Evidence) {
  require evidence.is_on_record(state, viewer, damage)
  claim every at, each in evidence.pictures {
    search.is_first_damaged(evidence.exhibits, evidence.flaw, at)
      == is_first_damaged(state, viewer, damage, each.picture.id)
  }
}

// The same pictures were passed over as unclear.
proof fn same_passed_over(state: State, viewer: Viewer, damage: Str, evidence: Evidence) {
  require evidence.is_on_record(state, viewer, damage)
  claim every at, exhibit in evidence.exhibits {
    (exhibit.is_unclear() and search.could_narrow(evidence.exhibits, evidence.flaw, exhibit))
      == is_passed_over(state, viewer, damage, evidence.pictures[at].picture.id)
  }

  same_points(state, viewer, damage, evidence)
}
