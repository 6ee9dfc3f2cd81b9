// Which pictures a finding goes on without. Withdrawing one takes back its uploader's own verdicts
// on it, but mustn't hide anyone else's. So it stays in the finding of any damage for which someone
// else relies on it.
import error
import ./access { Viewer }
import ./coverage { Flaw }
import ./pictures { stored_picture }
import ./standing { counts, Standing }
import ./state { Picture, State }

pub spec fn is_withdrawn(state: State, viewer: Viewer, id: Str) -> Bool {
  state.withdrawals.row((viewer.loan(), id)) is not none
}

// What a mark or a verdict gets if it's refused because its picture is withdrawn.
pub fn withdrawn_error() -> error.Error {
  error.new(422, "that picture has been withdrawn", code: "withdrawn")
}

// Whether a `damaged` or `undamaged` verdict on it counts, from someone who didn't upload it.
pub spec fn is_relied_on(state: State, viewer: Viewer, damage: Str, id: Str) -> Bool {
  state.pictures.row((viewer.loan(), id)) is some(upload) and any given: Standing {
    counts(state, viewer, damage, id, given)
      and given.verdict is :damaged | :undamaged
      and given.recorded.registrar_id != upload.stamp.registrar_id
  }
}

// The stored picture with this id, unless this damage's finding goes on without it.
pub spec fn searched_picture(state: State, viewer: Viewer, damage: Str, id: Str) -> Picture? {
  if is_withdrawn(state, viewer, id) and not is_relied_on(state, viewer, damage, id) { return none }
  stored_picture(state, viewer, id)
}

// This walks through all of the damage's verdicts, so it's not for a change.
pub fn find_reliance(state: State, viewer: Viewer, damage: Str, id: Str) -> Bool {
  claim result == is_relied_on(state, viewer, damage, id)

  upload = state.pictures.get((viewer.loan(), id)) else return false
  by_picture = standing.by_picture(state, viewer, damage)
  others_rely_on(by_picture.get(id) else [], upload.stamp.registrar_id)
}

// `verdicts` are those that count on one picture, about one damage.
pub fn others_rely_on(verdicts: [Standing], uploader: Str) -> Bool {
  verdicts.any(each => each.verdict is not :unclear and each.recorded.registrar_id != uploader)
}

// Whether it's withdrawn and shows some of the spot, whether or not the finding still has it.
pub spec fn is_withdrawn_from(state: State, viewer: Viewer, flaw: Flaw, id: Str) -> Bool {
  is_withdrawn(state, viewer, id)
    and stored_picture(state, viewer, id) is some(picture)
    and picture.view.may_show(flaw)
}

// Returns the ids of those pictures. A later upload has a greater id, so they're in that order.
pub fn from_spot(state: State, viewer: Viewer, flaw: Flaw) -> List<Text> {
  claim every id: Text { result.has(id) == is_withdrawn_from(state, viewer, flaw, id) }

  var ids = List<Text>()
  for row in state.withdrawals.all().under(viewer.loan()) {
    invariant every id: Text {
      ids.has(id)
        == (is_withdrawn_from(state, viewer, flaw, id)
          and not _rest.rows_left().has((viewer.loan(), id)))
    }

    entry = state.pictures.get(row.key()) else panic("a withdrawn picture stays on record")
    if viewer.read(entry.body).view.may_show(flaw) { ids.push(row.key().1) }
  }

  ids
}
