// Finds the marks that overlap a flaw. A later mark has a greater id, so the order of a loan's keys
// is oldest first.
import ./access { Viewer }
import ./coverage { Flaw }
import ./damages { stored_flaw }
import ./state { State }

// Whether there's a stored mark with this id, and it overlaps the flaw.
pub spec fn is_over(state: State, viewer: Viewer, id: Str, flaw: Flaw) -> Bool {
  stored_flaw(state, viewer, id) is some(marked) and marked.overlaps(flaw)
}

// Whether these are the ids of all the other marks that overlap this one, oldest first.
pub spec fn are_others(state: State, viewer: Viewer, damage: Str, ids: [Text]) -> Bool {
  stored_flaw(state, viewer, damage) is some(flaw)
    and ids.strictly_sorted((a, b) => a < b)
    and every id: Text {
      ids.has(id) == (id != damage and is_over(state, viewer, id, flaw))
    }
}

pub fn others(state: State, viewer: Viewer, damage: Str) -> List<Text> {
  claim succeeds == state.damages.has((viewer.loan(), damage))
  claim if succeeds { are_others(state, viewer, damage, result) }

  flaw = damages.flaw_of(state, viewer, damage)
  var ids = List<Text>()
  for row in state.damages.all().under(viewer.loan()) {
    invariant ids.strictly_sorted((a, b) => a < b)
    invariant every id in ids {
      every later: Text {
        if _rest.rows_left().has((viewer.loan(), later)) { id < later }
      }
    }

    invariant every id: Text {
      ids.has(id)
        == (id != damage
          and is_over(state, viewer, id, flaw)
          and not _rest.rows_left().has((viewer.loan(), id)))
    }

    (_, id) = row.key()
    if id != damage and row.read(entry => viewer.read(entry.body).flaw.overlaps(flaw)) {
      ids.push(id)
    }
  }

  ids
}

// A scan for the oldest mark that overlaps a new one. A full loan takes too long to scan while
// other writers wait, so it's begun in a read and finished in the change. No mark is changed or
// removed in between, and any that's added comes after `from`.
pub type Scan { from: Text }

// Whether the marks that it has gone past are all clear of the flaw.
pub spec fn Scan.missed_none(self, state: State, viewer: Viewer, flaw: Flaw) -> Bool {
  every id: Text {
    if id < @from { not is_over(state, viewer, id, flaw) }
  }
}

// Goes as far as the oldest mark that overlaps the flaw, or else the newest mark.
pub fn begin(state: State, viewer: Viewer, flaw: Flaw) -> Scan {
  claim result.missed_none(state, viewer, flaw)

  // So the change has to look at only one of the marks that are here now.
  claim is_over(state, viewer, result.from, flaw) or every id: Text {
    if state.damages.row((viewer.loan(), id)) is not none { id <= result.from }
  }

  oldest = Scan { from: "" }.finish(state, viewer, flaw)
  newest = state.damages.all().under(viewer.loan()).reversed().limit(1).keys().first()?.1
  Scan { from: oldest else newest else "" }
}

// Returns the id of the oldest mark that overlaps the flaw.
pub fn Scan.finish(self, state: State, viewer: Viewer, flaw: Flaw) -> Text? {
  claim if result is some(id) { @from <= id and is_over(state, viewer, id, flaw) }
  claim if @missed_none(state, viewer, flaw) {
    every id: Text {
      if is_over(state, viewer, id, flaw) { result is some(oldest) and oldest <= id }
    }
  }

  for row in state.damages.all().under(viewer.loan()).from((viewer.loan(), @from)) {
    if row.read(entry => viewer.read(entry.body).flaw.overlaps(flaw)) { return row.key().1 }
  }

  none
}
