// The route that says what the evidence shows about some damage, or what to judge next. A finding
// is never saved, so it takes in every picture, verdict and handover that has been recorded so far.
import json { Json }
import server/http { Request, SignedIn }
import server/verbs { Verbs }
import ./access { Viewer }
import ./coverage { View }
import ./custody { had_custody, LegReply }
import ./pictures { PictureReply }
import ./search { Exhibit }
import ./standing { Standing }
import ./state { database, State }
import ./verdicts

pub fn add_routes(edit router: http.Router<Text>) {
  // With every leg at its longest, a reply takes over half of the usual CPU limit to write.
  router.with(http.Options { cpu: 2s }, group => {
    group.read("GET /loans/:loan/damages/:id/finding", show)
  })
}

// Only a Bracket has room for a period or a custodian.
type FindingReply =
  | unconfirmed
  | contradictory(Contradiction)
  | needs_verdict(Question)
  | never_cleared(NeverCleared)
  | bracketed(Bracket)

FindingReply is Json { tag = :member("status") }

data Judged { picture: PictureReply, verdicts: List<Standing> }
data Contradiction { conflicting: List<Judged> }
data Question { picture: PictureReply }
data NeverCleared { first_damaged: Judged }

data Bracket {
  last_undamaged: Judged,
  first_damaged: Judged,
  custodians: List<Text>,
  legs: List<LegReply>,
}

fn show(caller: SignedIn<Text>, request: Request, loan: Str, id: Str) -> FindingReply {
  database.read(request, state => finding(state, access.viewer_for(state, caller, loan), id))
}

fn finding(state: State, viewer: Viewer, damage: Str) -> FindingReply {
  flaw = verdicts.flaw_of(state, viewer, damage)
  judged = judged_pictures(state, viewer, damage)
  exhibits = judged.map(each => each.exhibit())
  match search.assess(exhibits, flaw) {
    :unconfirmed => :unconfirmed
    :contradictory => {
      conflicting = search.in_conflict(exhibits, flaw).map(at => judged[at])
      :contradictory(Contradiction {
        conflicting: conflicting.sorted_by(each => each.picture.taken_at),
      })
    }
    :ask(next) => :needs_verdict(Question { picture: judged[next].picture })
    :never_cleared(damaged) => :never_cleared(NeverCleared { first_damaged: judged[damaged] })
    :bracketed(clean, damaged) => :bracketed(bracket(state, viewer, judged[clean], judged[damaged]))
  }
}

// Returns all of the loan's pictures, each with the verdicts that count about this damage.
fn judged_pictures(state: State, viewer: Viewer, damage: Str) -> List<Judged> {
  by_picture = standing.by_picture(state, viewer, damage)
  state.pictures.all().under(viewer.loan()).map(row => {
    (_, id) = row.key()
    Judged {
      picture: pictures.picture_reply(viewer, id, row.value()),
      verdicts: by_picture.get(id) else [],
    }
  })
}

fn Judged.exhibit(self) -> Exhibit {
  PictureReply { taken_at, face, area, smallest_flaw_mm, .. } = @picture
  opinions = @verdicts.map(each => each.verdict)
  Exhibit { taken_at, view: View { face, area, smallest_flaw_mm }, opinions }
}

fn bracket(state: State, viewer: Viewer, last_undamaged: Judged, first_damaged: Judged) -> Bracket {
  // Everyone who had custody between the two pictures is named, and nobody else is.
  claim every name: Text {
    result.custodians.has(name) == any time: Moment {
      last_undamaged.picture.taken_at <= time < first_damaged.picture.taken_at
        and had_custody(state, viewer, name, time)
    }
  }

  // A period is never blamed on nobody.
  claim not result.custodians.is_empty()

  (start, end) = (last_undamaged.picture.taken_at, first_damaged.picture.taken_at)
  legs = custody.legs_between(state, viewer, start, end)
  custodians = Set.of(legs.flat_map(leg => leg.custodians)).keys()
  Bracket { last_undamaged, first_damaged, custodians, legs }
}
