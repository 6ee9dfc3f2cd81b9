// Gathers the pictures that are in the search for one damage, with the verdicts that count about
// it. evidence/specs.stet says what the stored rows mean, and evidence/lemmas.stet proves that what
// the search finds in the gathered pictures is true of those rows.
part evidence/specs, evidence/lemmas

import ./access { Viewer }
import ./coverage { Area, Flaw, Millimetres, View }
import ./damages { stored_flaw }
import ./pictures { PictureReply }
import ./search { Exhibit, Opinion }
import ./standing { counts, Standing }
import ./state { State }
import ./withdrawals { is_withdrawn, searched_picture }

pub data Judged { picture: PictureReply, verdicts: List<Standing> }

// `exhibits` are what the search is told about `pictures`, in the same order.
pub data Evidence { flaw: Flaw, pictures: List<Judged>, exhibits: List<Exhibit> }

pub fn gather(state: State, viewer: Viewer, damage: Str) -> Evidence {
  claim succeeds == state.damages.has((viewer.loan(), damage))
  claim if succeeds { result.is_on_record(state, viewer, damage) }

  flaw = damages.flaw_of(state, viewer, damage)
  judged = judged_pictures(state, viewer, damage)
  exhibits = judged.map(each => each.exhibit())
  prove every at, exhibit in exhibits {
    agrees(state, viewer, damage, judged[at].picture.id, flaw, exhibit)
  } by {
    exhibit_agrees(state, viewer, damage, flaw, judged[at], exhibit)
  }

  Evidence { flaw, pictures: judged, exhibits }
}

// Returns the pictures that are in the search, each with the verdicts that count about this damage.
fn judged_pictures(state: State, viewer: Viewer, damage: Str) -> List<Judged> {
  claim every each in result { each.is_on_record(state, viewer, damage) }
  claim every id: Text {
    if searched_picture(state, viewer, damage, id) is not none {
      any each in result { each.picture.id == id }
    }
  }

  by_picture = standing.by_picture(state, viewer, damage)
  var judged = List<Judged>()
  for row in state.pictures.all().under(viewer.loan()) {
    invariant every id: Text {
      if searched_picture(state, viewer, damage, id) is not none
          and not _rest.rows_left().has((viewer.loan(), id)) {
        any each in judged { each.picture.id == id }
      }
    }

    (_, id) = row.key()
    entry = row.value()
    given = by_picture.get(id) else []
    prove every verdict: Standing {
      given.has(verdict) == standing.is_listed(by_picture, id, verdict)
    }

    if state.withdrawals.has(row.key())
        and not withdrawals.others_rely_on(given, entry.stamp.registrar_id) {
      continue
    }

    each = Judged { picture: pictures.picture_reply(state, viewer, id, entry), verdicts: given }
    prove each.is_on_record(state, viewer, damage)
    judged.push(each)
  }

  judged
}

fn Judged.exhibit(self) -> Exhibit {
  claim @is_shown_by(result)

  PictureReply { taken_at, face, area, smallest_flaw_mm, .. } = @picture
  view = View { face, area, smallest_flaw_mm }
  opinions = @verdicts.map(each => each.verdict)
  Exhibit { taken_at, view, opinions, is_withdrawn: @picture.withdrawn is not none }
}

// The search names pictures by their positions. These two turn those into what a finding lists.
pub fn Evidence.pictures_at(self, positions: [Int]) -> List<Judged> {
  proved require every at in positions { 0 <= at < @pictures.size }
  claim result.size == positions.size and every n, at in positions { result[n] == @pictures[at] }
  claim every id: Text {
    (any each in result { each.picture.id == id }) == @has_at(positions, id)
  }

  positions.map(at => @pictures[at])
}

pub fn Evidence.ids_at(self, positions: [Int]) -> List<Text> {
  proved require every at in positions { 0 <= at < @pictures.size }
  claim every id: Text { result.has(id) == @has_at(positions, id) }

  positions.map(at => @pictures[at].picture.id)
}

// Returns the pictures that take part in a contradiction, earliest first.
pub fn Evidence.conflicting(self) -> List<Judged> {
  proved require @exhibits.size == @pictures.size
  claim every each in result {
    any at in 0..@pictures.size { @pictures[at] == each and @is_in_conflict(at) }
  }

  claim every at, each in @pictures {
    if @is_in_conflict(at) { result.has(each) }
  }

  claim every id: Text {
    (any each in result { each.picture.id == id })
      == any at, each in @pictures { @is_in_conflict(at) and each.picture.id == id }
  }

  @pictures_at(search.in_conflict(@exhibits, @flaw)).sorted_by(each => each.picture.taken_at)
}
