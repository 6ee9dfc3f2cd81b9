// The routes that mark damage on a picture.
import error
import json { Json }
import server/http { Created, Reply, Request, Response, SignedIn }
import server/saved_state { Tx }
import server/verbs { Verbs }
import ./access { Viewer }
import ./coverage { Area, Flaw, Length }
import ./faces
import ./overlaps { Scan }
import ./paging { Page, Wanted }
import ./pictures
import ./room
import ./state { Damage, database, Entry, Note, Stamp, State, Verdict }
import ./verdicts
import ./withdrawals { is_withdrawn, withdrawn_error }

pub fn add_routes(edit router: http.Router<Text>) {
  router.write("POST /loans/:loan/damages", add)
  router.read("GET /loans/:loan/damages", list)
  router.read("GET /loans/:loan/damages/:id", show)
}

pub spec fn stored_flaw(state: State, viewer: Viewer, damage: Str) -> Flaw? {
  viewer.sees((try state.damages.row((viewer.loan(), damage))).body)?.flaw
}

// Fails with 404 if the loan has no such damage.
pub fn flaw_of(state: State, viewer: Viewer, damage: Str) -> Flaw {
  viewer.read(error.found(state.damages.get((viewer.loan(), damage))).body).flaw
}

data DamageReply is Json {
  id: Text,
  picture: Text,
  face: Text,
  area: Area,
  size_mm: Length,
  note: Text,
  recorded: Stamp,
}

fn damage_reply(viewer: Viewer, id: Str, entry: Entry<Damage>) -> DamageReply {
  Damage { flaw, picture, note } = viewer.read(entry.body)
  Flaw { face, area, size_mm } = flaw
  DamageReply { id, picture, face, area, size_mm, note, recorded: entry.stamp }
}

// `separate` says that it's another flaw than any whose mark it overlaps.
data NewDamage is Json {
  picture: Text,
  area: Area,
  size_mm: Length,
  note: Note = "",
  separate: Bool = false,
}

fn add(caller: SignedIn<Text>, request: Request, loan: Str, new: NewDamage) -> Response {
  scan = if new.separate { none } else { begin_scan(caller, request, loan, new) }
  database.write(request, caller, (state, tx) => {
    id = tx.new_id()
    Created(record(edit state, tx, loan, id, new, scan)).respond()
  })
}

// Returns none if the mark is refused. That's left for the write to say, since a retry has to get
// the answer that's stored for its key.
fn begin_scan(caller: SignedIn<Text>, request: Request, loan: Str, new: NewDamage) -> Scan? {
  database.read(request, state => {
    viewer = access.viewer_for(state, caller, loan) catch _ { return none }
    flaw = stated_flaw(state, viewer, new) catch _ { return none }
    some(overlaps.begin(state, viewer, flaw))
  })
}

fn stated_flaw(state: State, viewer: Viewer, new: NewDamage) -> Flaw {
  face = pictures.view_of(state, viewer, new.picture).face
  faces.require_on_face(state, viewer, face, new.area)

  // An overstated size would let pictures that are too coarse clear a period.
  if new.size_mm > min(new.area.width_mm, new.area.height_mm) {
    fail error.new(
      422,
      "size_mm is how narrow the flaw is, so it has to fit its area",
      code: "size_over_area",
    )
  }

  Flaw { face, area: new.area, size_mm: new.size_mm }
}

// Marking damage is also a verdict that the picture shows it.
fn record(
  edit state: State,
  tx: Tx,
  loan: Str,
  id: Str,
  new: NewDamage,
  scan: Scan?,
) -> DamageReply {
  // Unless it's separate, what's saved overlaps no earlier mark.
  claim every viewer: Viewer {
    if succeeds and not new.separate and viewer.loan() == loan {
      scan is some(begun)
        and stored_flaw(state, viewer, id) is some(flaw)
        and if begun.missed_none(old state, viewer, flaw) {
          every other: Text { not overlaps.is_over(old state, viewer, other, flaw) }
        }
    }
  }

  // Unlike a verdict, a mark is refused on any withdrawn picture, whoever relies on it.
  claim every viewer: Viewer {
    if succeeds and viewer.loan() == loan { not is_withdrawn(old state, viewer, new.picture) }
  }

  viewer = access.writer_for(state, tx, loan)
  flaw = stated_flaw(state, viewer, new)
  room.require_share(state.damages, it => it.loan_and_author, tx, loan, room.for_damages)

  // With no scan, they weren't yet on the loan when their request arrived.
  earlier = if new.separate { none } else { error.found(scan).finish(state, viewer, flaw) }
  if state.withdrawals.has((loan, new.picture)) { fail withdrawn_error() }
  entry = viewer.sign(tx, Damage { flaw, picture: new.picture, note: new.note })
  state.damages.insert((loan, id), entry)
  _ = verdicts.record(edit state, tx, loan, id, Verdict {
    picture: new.picture,
    opinion: :damaged,
    note: "",
  })

  // This comes after every other refusal, including the verdict's. Failing undoes the edits above.
  if earlier is some(oldest) {
    // The server made this id, and the size is only a number, so they're safe to log and to send.
    size = flaw_of(state, viewer, oldest).size_mm.text().without_trailing_zeros()
    message = error.any_text(
      "that overlaps the damage {oldest} with size_mm {size}, so judge that one, or mark a different or narrower flaw as separate"
    )
    fail error.conflict(message, code: "already_marked")
  }

  damage_reply(viewer, id, entry)
}

fn list(caller: SignedIn<Text>, request: Request, loan: Str, wanted: Wanted) -> Page<DamageReply> {
  database.read(request, state => {
    viewer = access.viewer_for(state, caller, loan)
    rows = state.damages.all().under(loan)
    paging.reply(
      rows.page(wanted.from, wanted.limit, ((_, id), entry) => damage_reply(viewer, id, entry))
    )
  })
}

fn show(caller: SignedIn<Text>, request: Request, loan: Str, id: Str) -> DamageReply {
  database.read(request, state => {
    viewer = access.viewer_for(state, caller, loan)
    damage_reply(viewer, id, error.found(state.damages.get((loan, id))))
  })
}
