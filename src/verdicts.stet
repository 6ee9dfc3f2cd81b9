// The routes for verdicts on whether a picture shows some damage.
import error
import json { Json }
import server/http { Created, Reply, Request, Response, SignedIn }
import server/saved_state { Tx }
import server/verbs { Verbs }
import ./access { Viewer }
import ./damages { stored_flaw }
import ./paging { Page, Wanted }
import ./pictures
import ./search { Opinion }
import ./standing { counts, Standing }
import ./state { database, Entry, Note, Stamp, State, Tally, Verdict }
import ./withdrawals { is_withdrawn, withdrawn_error }

// How many verdicts one registrar may give on one damage. Once it's crowded they may give fewer,
// but still enough for several searches, so that nobody can take away their room to disagree.
const max_verdicts_each = 1_000
const max_verdicts_each_if_crowded = 100
const verdicts_in_a_crowd = 10_000

// How many of those may say `undamaged` of less than the whole spot. Each cuts the spot into more
// patches, and a finding has to work through them all.
const max_partial_each = 100

pub fn add_routes(edit router: http.Router<Text>) {
  router.write("POST /loans/:loan/damages/:id/verdicts", add)
  router.read("GET /loans/:loan/damages/:id/verdicts", list)
}

data VerdictReply is Json {
  number: Int,
  picture: Text,
  verdict: Opinion,
  note: Text,
  recorded: Stamp,
}

fn verdict_reply(viewer: Viewer, number: Int, entry: Entry<Verdict>) -> VerdictReply {
  Verdict { picture, opinion, note } = viewer.read(entry.body)
  VerdictReply { number, picture, verdict: opinion, note, recorded: entry.stamp }
}

spec fn given_by(state: State, damage: Str, registrar: Str) -> Int {
  state.verdicts.rows_with(it => it.damage_and_registrar, (damage, registrar)).size()
}

spec fn tally_of(state: State, viewer: Viewer, damage: Str, registrar: Str) -> Int {
  entry = state.tallies.row((viewer.loan(), damage, registrar)) else return 0
  viewer.sees(entry.body)?.count else 0
}

// Whether it says `undamaged` of less than the whole spot.
spec fn is_partial(state: State, viewer: Viewer, damage: Str, verdict: Verdict) -> Bool {
  verdict.opinion is :undamaged
    and stored_flaw(state, viewer, damage) is some(flaw)
    and pictures.stored_picture(state, viewer, verdict.picture) is some(picture)
    and not picture.view.shows_every_point_of(flaw)
}

// The limits are written out, so that a slip in the constants above doesn't change the claim too.
spec fn has_room(state: State, viewer: Viewer, by: Str, damage: Str, verdict: Verdict) -> Bool {
  own = given_by(state, damage, by)
  (own < 100 or (own < 1_000 and state.verdicts.count_in(:under((viewer.loan(), damage))) < 10_000))
    and (not is_partial(state, viewer, damage, verdict)
      or tally_of(state, viewer, damage, by) < 100)
}

// Whether it's from one of the loan's registrars, and its picture can support it.
spec fn is_valid(state: State, viewer: Viewer, by: Str, damage: Str, verdict: Verdict) -> Bool {
  state.registrars.has((viewer.loan(), by))
    and stored_flaw(state, viewer, damage) is some(flaw)
    and pictures.stored_picture(state, viewer, verdict.picture) is some(picture)
    and if verdict.opinion is :undamaged {
      picture.view.can_clear_its_part(flaw)
    } else {
      picture.view.may_show(flaw)
    }
}

// The search would ignore a verdict that its picture can't support, so the registrar is told.
// Each caller first decides whether the picture may be judged if it's withdrawn.
pub fn record(edit state: State, tx: Tx, loan: Str, damage: Str, verdict: Verdict) -> VerdictReply {
  // A valid verdict is accepted whenever there's room.
  claim every viewer: Viewer {
    if viewer.loan() == loan {
      succeeds
        == (is_valid(old state, viewer, tx.user_id, damage, verdict)
          and has_room(old state, viewer, tx.user_id, damage, verdict))
    }
  }

  // A harm to rule out: whatever others have said, they can't stop a registrar from being heard.
  claim every viewer: Viewer {
    if viewer.loan() == loan and is_valid(old state, viewer, tx.user_id, damage, verdict) {
      succeeds
        or given_by(old state, damage, tx.user_id) >= 100
        or (is_partial(old state, viewer, damage, verdict)
          and tally_of(old state, viewer, damage, tx.user_id) >= 100)
    }
  }

  // Its registrar's tally goes up by one if it's partial, and no other tally changes.
  claim every viewer: Viewer {
    every about: Text {
      every by: Text {
        is_counted = succeeds
          and viewer.loan() == loan
          and about == damage
          and by == tx.user_id
          and is_partial(old state, viewer, damage, verdict)
        tally_of(state, viewer, about, by)
          == tally_of(old state, viewer, about, by) + if is_counted { 1 } else { 0 }
      }
    }
  }

  // The new verdict counts at once.
  claim if succeeds and (old state).numbers_fit() {
    every viewer: Viewer {
      if viewer.loan() == loan {
        counts(state, viewer, damage, verdict.picture, Standing {
          verdict: verdict.opinion,
          recorded: result.recorded,
        })
      }
    }
  }

  // Another harm: it never hides anyone else's, on any damage or picture.
  claim every viewer: Viewer {
    every about: Text {
      every picture: Text {
        every other: Standing {
          other.recorded.registrar_id == tx.user_id
            or counts(state, viewer, about, picture, other)
              == counts(old state, viewer, about, picture, other)
        }
      }
    }
  }

  viewer = access.writer_for(state, tx, loan)
  flaw = damages.flaw_of(state, viewer, damage)
  view = pictures.view_of(state, viewer, verdict.picture)
  if not view.may_show(flaw) {
    fail error.new(422, "that picture doesn't show the spot", code: "misses_spot")
  }

  if verdict.opinion is :undamaged and not view.can_clear_its_part(flaw) {
    fail error.new(422, "that picture doesn't show the spot in enough detail", code: "cannot_clear")
  }

  number = state.verdicts.count_under((loan, damage)) + 1
  own = state.verdicts.count_by(it => it.damage_and_registrar, (damage, tx.user_id))
  limit = if number > verdicts_in_a_crowd {
    max_verdicts_each_if_crowded
  } else {
    max_verdicts_each
  }

  if own >= limit {
    fail error.conflict("you have given too many verdicts on this damage", code: "over_quota")
  }

  if verdict.opinion is :undamaged and not view.can_clear_whole_spot(flaw) {
    count_partial(edit state, tx, viewer, damage)
  }

  entry = viewer.sign(tx, verdict)
  state.verdicts.insert((loan, damage, number), entry)
  verdict_reply(viewer, number, entry)
}

// Returns none if the picture is withdrawn.
fn record_unless_withdrawn(
  edit state: State,
  tx: Tx,
  loan: Str,
  damage: Str,
  verdict: Verdict,
) -> VerdictReply? {
  claim every viewer: Viewer {
    if viewer.loan() == loan {
      (succeeds and result is not none)
        == (is_valid(old state, viewer, tx.user_id, damage, verdict)
          and not is_withdrawn(old state, viewer, verdict.picture)
          and has_room(old state, viewer, tx.user_id, damage, verdict))
    }
  }

  // An outsider and an unknown damage get 404, whatever the picture is.
  viewer = access.writer_for(state, tx, loan)
  if not state.damages.has((viewer.loan(), damage)) { fail error.not_found() }
  if state.withdrawals.has((loan, verdict.picture)) { return none }
  record(edit state, tx, loan, damage, verdict)
}

fn count_partial(edit state: State, tx: Tx, viewer: Viewer, damage: Str) {
  key = (viewer.loan(), damage, tx.user_id)
  count = state.tallies.get(key).map(entry => viewer.read(entry.body).count) else 0
  if count >= max_partial_each {
    fail error.conflict("you have cleared part of this damage too many times", code: "over_quota")
  }

  state.tallies.put(key, viewer.sign(tx, Tally { count: count + 1 }))
}

data NewVerdict is Json { picture: Text, verdict: Opinion, note: Note = "" }

// A withdrawn picture can be judged for as long as the finding has it, so that a verdict on it can
// be disputed or taken back. Only a walk through the verdicts can tell, so that's done in a read,
// and just for a withdrawn picture. The first write has to be what finds that it's withdrawn: an
// earlier read would miss a withdrawal that came in between, and the verdict would be misjudged.
fn add(caller: SignedIn<Text>, request: Request, loan: Str, id: Str, new: NewVerdict) -> Response {
  verdict = Verdict { picture: new.picture, opinion: new.verdict, note: new.note }
  if save_unless_withdrawn(caller, request, loan, id, verdict) is some(saved) { return saved }
  if not read_reliance(caller, request, loan, id, verdict.picture) { fail withdrawn_error() }
  database.write(request, caller, (state, tx) => {
    Created(record(edit state, tx, loan, id, verdict)).respond()
  })
}

// Returns none if the picture is withdrawn. The request may then write again.
fn save_unless_withdrawn(
  caller: SignedIn<Text>,
  request: Request,
  loan: Str,
  damage: Str,
  verdict: Verdict,
) -> Response? {
  reply = database.write(request, caller, (state, tx) => {
    saved = record_unless_withdrawn(edit state, tx, loan, damage, verdict) else {
      tx.rollback()
      return http.empty(422)  // A write has to return a reply, but this one is never sent.
    }

    Created(saved).respond()
  })

  // Every real refusal is a failure, and doesn't get here.
  if reply.status == 422 { none } else { reply }
}

fn read_reliance(
  caller: SignedIn<Text>,
  request: Request,
  loan: Str,
  damage: Str,
  picture: Str,
) -> Bool {
  database.read(request, state => {
    withdrawals.find_reliance(state, access.viewer_for(state, caller, loan), damage, picture)
  })
}

// This includes the verdicts that their registrars have since changed.
fn list(
  caller: SignedIn<Text>,
  request: Request,
  loan: Str,
  id: Str,
  wanted: Wanted,
) -> Page<VerdictReply> {
  database.read(request, state => {
    viewer = access.viewer_for(state, caller, loan)
    if not state.damages.has((loan, id)) { fail error.not_found() }
    rows = state.verdicts.all().under((loan, id))
    paging.reply(rows.page(wanted.from, wanted.limit, ((_, _, number), entry) => {
      verdict_reply(viewer, number, entry)
    }))
  })
}
