// The routes for pictures. None of them changes or removes one.
import error
import json { Json }
import server/attachments
import server/http { Created, Reply, Request, Response, SignedIn }
import server/rules
import server/verbs { Verbs }
import ./access { Viewer }
import ./coverage { Area, Length, Offset, View }
import ./dates
import ./faces
import ./paging { Page, Wanted }
import ./room
import ./state { database, Entry, Name, Note, Occasion, Picture, Stamp, State, Withdrawal }

const max_file_bytes = 256 << 20

pub fn add_routes(edit router: http.Router<Text>) {
  router.with(http.Options { max_body: max_file_bytes, stream_body: true }, group => {
    group.write_stream("POST /loans/:loan/pictures", add)
  })

  router.read("GET /loans/:loan/pictures", list)
  router.read("GET /loans/:loan/pictures/:id", show)
  router.stream("GET /loans/:loan/pictures/:id/file", download)
  router.write("POST /loans/:loan/pictures/:id/withdraw", withdraw)
}

pub data WithdrawalReply is Json { reason: Text, recorded: Stamp }

pub data PictureReply {
  id: Text,
  taken_at: Moment,
  occasion: Occasion,
  face: Text,
  area: Area,
  smallest_flaw_mm: Length,
  file: Text,
  sha256: Text,
  recorded: Stamp,
  withdrawn: WithdrawalReply?,
}

pub PictureReply is Json { writes_null = true }

pub spec fn stored_picture(state: State, viewer: Viewer, id: Str) -> Picture? {
  viewer.sees((try state.pictures.row((viewer.loan(), id))).body)
}

// Whether it gives the picture's time and view as they were stated, and its file's hash.
pub spec fn PictureReply.tells(self, picture: Picture) -> Bool {
  @taken_at == picture.taken_at
    and @sha256 == picture.file.sha256
    and picture.view == View { face: @face, area: @area, smallest_flaw_mm: @smallest_flaw_mm }
}

pub fn picture_reply(state: State, viewer: Viewer, id: Str, entry: Entry<Picture>) -> PictureReply {
  claim result.id == id and viewer.sees(entry.body) is some(stored) and result.tells(stored)
  claim (result.withdrawn is none) == (state.withdrawals.row((viewer.loan(), id)) is none)

  picture = viewer.read(entry.body)
  withdrawn = state.withdrawals.get((viewer.loan(), id)).map(found => {
    WithdrawalReply { reason: viewer.read(found.body).reason, recorded: found.stamp }
  })

  PictureReply {
    id,
    taken_at: picture.taken_at,
    occasion: picture.occasion,
    face: picture.view.face,
    area: picture.view.area,
    smallest_flaw_mm: picture.view.smallest_flaw_mm,
    file: "/loans/{viewer.loan()}/pictures/{id}/file",
    sha256: picture.file.sha256,
    recorded: entry.stamp,
    withdrawn,
  }
}

// Returns the view of a picture that a request's body names.
pub fn view_of(state: State, viewer: Viewer, id: Str) -> View {
  entry = state.pictures.get((viewer.loan(), id))
    else fail error.new(422, "this loan has no picture with that id", code: "unknown_picture")
  viewer.read(entry.body).view
}

// What an upload states about itself. Nothing has a default, which might overstate what it shows.
data Statement is http.Query {
  face: Name,
  x_mm: Offset,
  y_mm: Offset,
  width_mm: Length,
  height_mm: Length,
  smallest_flaw_mm: Length,
  taken_at: Moment,
  occasion: Occasion,
}

fn Statement.view(self) -> View {
  area = Area { x_mm: @x_mm, y_mm: @y_mm, width_mm: @width_mm, height_mm: @height_mm }
  View { face: @face, area, smallest_flaw_mm: @smallest_flaw_mm }
}

fn add(
  caller: SignedIn<Text>,
  edit out: http.Stream,
  request: Request,
  loan: Str,
  stated: Statement,
) {
  view = stated.view()
  attachments.receive_only(
    [:jpeg, :png, :webp],
    request,
    rules.caller(caller),
    database.upload_folder(),
    max_file_bytes,
    edit out,
    database,
    // This runs before the file is read, and again in the change that saves it.
    (state, tx) => {
      faces.require_on_face(state, access.writer_for(state, tx, loan), view.face, view.area)
      dates.require_past(stated.taken_at, tx.now)
      room.require_share(state.pictures, it => it.loan_and_author, tx, loan, room.for_pictures)
      tx.user_id
    },
    (state, tx, file, file_type) => {
      // The proof of the store's rules sees only this function, so it repeats the checks they need.
      viewer = access.writer_for(state, tx, loan)
      room.require_share(state.pictures, it => it.loan_and_author, tx, loan, room.for_pictures)
      id = tx.new_id()
      picture = Picture {
        view,
        taken_at: stated.taken_at,
        occasion: stated.occasion,
        file,
        media_type: file_type.media_type,
      }

      entry = viewer.sign(tx, picture)
      state.pictures.insert((loan, id), entry)
      Created(picture_reply(state, viewer, id, entry)).respond()
    },
  )
}

fn list(caller: SignedIn<Text>, request: Request, loan: Str, wanted: Wanted) -> Page<PictureReply> {
  database.read(request, state => {
    viewer = access.viewer_for(state, caller, loan)
    rows = state.pictures.all().under(loan)
    paging.reply(rows.page(wanted.from, wanted.limit, ((_, id), entry) => {
      picture_reply(state, viewer, id, entry)
    }))
  })
}

fn show(caller: SignedIn<Text>, request: Request, loan: Str, id: Str) -> PictureReply {
  database.read(request, state => {
    viewer = access.viewer_for(state, caller, loan)
    picture_reply(state, viewer, id, error.found(state.pictures.get((loan, id))))
  })
}

fn download(caller: SignedIn<Text>, edit out: http.Stream, request: Request, loan: Str, id: Str) {
  picture = database.read(request, state => {
    viewer = access.viewer_for(state, caller, loan)
    viewer.read(error.found(state.pictures.get((loan, id))).body)
  })

  attachments.show(request, database.upload_folder(), picture.file, picture.media_type, edit out)
}

type Reason = Note where not it.is_blank(), "can't be blank"
data NewWithdrawal is Json { reason: Reason }

fn withdraw(
  caller: SignedIn<Text>,
  request: Request,
  loan: Str,
  id: Str,
  new: NewWithdrawal,
) -> Response {
  database.write(request, caller, (state, tx) => {
    viewer = access.writer_for(state, tx, loan)
    entry = error.found(state.pictures.get((loan, id)))
    if entry.stamp.registrar_id != tx.user_id {
      fail error.forbidden("only whoever uploaded a picture may withdraw it", code: "not_uploader")
    }

    if state.withdrawals.has((loan, id)) {
      fail error.conflict("that picture is already withdrawn", code: "already_withdrawn")
    }

    state.withdrawals.insert((loan, id), viewer.sign(tx, Withdrawal { reason: new.reason }))
    http.json_of(200, picture_reply(state, viewer, id, entry))
  })
}
