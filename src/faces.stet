// The routes for the faces of a loan's object.
import error
import json { Json }
import unicode
import server/http { Created, Reply, Request, Response, SignedIn }
import server/verbs { Verbs }
import ./access { Viewer }
import ./coverage { Area, Length }
import ./paging { Page, Wanted }
import ./room
import ./state { database, Entry, Face, Name, Stamp, State }

pub fn add_routes(edit router: http.Router<Text>) {
  router.write("POST /loans/:loan/faces", add)
  router.read("GET /loans/:loan/faces", list)
}

// Refuses an area that isn't wholly on one of the object's faces.
pub fn require_on_face(state: State, viewer: Viewer, name: Str, area: Area) {
  entry = state.faces.get((viewer.loan(), name))
    else fail error.new(422, "the object has no face with that name", code: "unknown_face")
  Face { width_mm, height_mm } = viewer.read(entry.body)
  if not Area { x_mm: 0, y_mm: 0, width_mm, height_mm }.covers(area) {
    fail error.new(422, "the area goes past the edge of the face", code: "off_face")
  }
}

data NewFace is Json { name: Name, width_mm: Length, height_mm: Length }
data FaceReply is Json { name: Text, width_mm: Length, height_mm: Length, recorded: Stamp }

fn face_reply(viewer: Viewer, name: Str, entry: Entry<Face>) -> FaceReply {
  Face { width_mm, height_mm } = viewer.read(entry.body)
  FaceReply { name, width_mm, height_mm, recorded: entry.stamp }
}

fn add(caller: SignedIn<Text>, request: Request, loan: Str, new: NewFace) -> Response {
  database.write(request, caller, (state, tx) => {
    viewer = access.writer_for(state, tx, loan)
    if state.faces.count_by(it => it.loan_and_name_key, (loan, unicode.name_key(new.name))) > 0 {
      fail error.conflict("the object already has a face with that name", code: "already_added")
    }

    room.require_share(state.faces, it => it.loan_and_author, tx, loan, room.for_faces)
    entry = viewer.sign(tx, Face { width_mm: new.width_mm, height_mm: new.height_mm })
    state.faces.insert((loan, new.name), entry)
    Created(face_reply(viewer, new.name, entry)).respond()
  })
}

fn list(caller: SignedIn<Text>, request: Request, loan: Str, wanted: Wanted) -> Page<FaceReply> {
  database.read(request, state => {
    viewer = access.viewer_for(state, caller, loan)
    rows = state.faces.all().under(loan)
    paging.reply(
      rows.page(wanted.from, wanted.limit, ((_, name), entry) => face_reply(viewer, name, entry))
    )
  })
}
