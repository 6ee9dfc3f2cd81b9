// The routes that mark damage on a picture.
import error
import json { Json }
import server/http { Created, Reply, Request, Response, SignedIn }
import server/verbs { Verbs }
import ./access { Viewer }
import ./coverage { Area, Flaw, Length }
import ./faces
import ./paging { Page, Wanted }
import ./pictures
import ./room
import ./state { Damage, database, Entry, Note, Stamp, Verdict }
import ./verdicts

pub fn add_routes(edit router: http.Router<Text>) {
  router.write("POST /loans/:loan/damages", add)
  router.read("GET /loans/:loan/damages", list)
  router.read("GET /loans/:loan/damages/:id", show)
}

data DamageReply is Json {
  id: Text,
  picture: Text,
  face: Text,
  area: Area,
  size_mm: Length,
  note: Text,
  recorded: Stamp,
}

fn damage_reply(viewer: Viewer, id: Str, entry: Entry<Damage>) -> DamageReply {
  Damage { flaw, picture, note } = viewer.read(entry.body)
  Flaw { face, area, size_mm } = flaw
  DamageReply { id, picture, face, area, size_mm, note, recorded: entry.stamp }
}

data NewDamage is Json { picture: Text, area: Area, size_mm: Length, note: Note = "" }

// Marking damage is also a verdict that the picture shows it.
fn add(caller: SignedIn<Text>, request: Request, loan: Str, new: NewDamage) -> Response {
  database.write(request, caller, (state, tx) => {
    viewer = access.writer_for(state, tx, loan)
    face = pictures.view_of(state, viewer, new.picture).face
    faces.require_on_face(state, viewer, face, new.area)

    // An overstated size would let pictures that are too coarse clear a period.
    if new.size_mm > min(new.area.width_mm, new.area.height_mm) {
      fail error.new(
        422,
        "size_mm is how narrow the flaw is, so it has to fit its area",
        code: "size_over_area",
      )
    }

    room.require_share(state.damages, it => it.loan_and_author, tx, loan, room.for_damages)
    id = tx.new_id()
    flaw = Flaw { face, area: new.area, size_mm: new.size_mm }
    entry = viewer.sign(tx, Damage { flaw, picture: new.picture, note: new.note })
    state.damages.insert((loan, id), entry)
    _ = verdicts.record(edit state, tx, loan, id, Verdict {
      picture: new.picture,
      opinion: :damaged,
      note: "",
    })

    Created(damage_reply(viewer, id, entry)).respond()
  })
}

fn list(caller: SignedIn<Text>, request: Request, loan: Str, wanted: Wanted) -> Page<DamageReply> {
  database.read(request, state => {
    viewer = access.viewer_for(state, caller, loan)
    rows = state.damages.all().under(loan)
    paging.reply(
      rows.page(wanted.from, wanted.limit, ((_, id), entry) => damage_reply(viewer, id, entry))
    )
  })
}

fn show(caller: SignedIn<Text>, request: Request, loan: Str, id: Str) -> DamageReply {
  database.read(request, state => {
    viewer = access.viewer_for(state, caller, loan)
    damage_reply(viewer, id, error.found(state.damages.get((loan, id))))
  })
}
