// The routes that record who had custody of the object.
import error
import json { Json }
import server/http { Created, Reply, Request, Response, SignedIn }
import server/saved_state { Tx }
import server/verbs { Verbs }
import ./access { Viewer }
import ./dates
import ./handover_times
import ./paging { Page, Wanted }
import ./room
import ./state { Custodians, database, Entry, Handover, Note, Stamp, State, Strike }

pub fn add_routes(edit router: http.Router<Text>) {
  router.write("POST /loans/:loan/handovers", add)
  router.read("GET /loans/:loan/handovers", list)
  router.write("POST /loans/:loan/handovers/:id/strike", strike)
}

pub data StrikeReply is Json { reason: Text, recorded: Stamp }

pub data HandoverReply is Json {
  id: Text,
  at: Moment,
  to: List<Text>,
  note: Text,
  recorded: Stamp,
  struck: StrikeReply?,
}

fn handover_reply(state: State, viewer: Viewer, id: Str, entry: Entry<Handover>) -> HandoverReply {
  claim result.id == id
    and (result.struck is none) == (state.strikes.row((viewer.loan(), id)) is none)
  claim viewer.sees(entry.body) is some(handover) and result.tells(handover)

  Handover { at, to, note } = viewer.read(entry.body)
  struck = state.strikes.get((viewer.loan(), id)).map(found => {
    StrikeReply { reason: viewer.read(found.body).reason, recorded: found.stamp }
  })

  HandoverReply { id, at, to: to.map(name => copy name), note, recorded: entry.stamp, struck }
}

// The stored handover with this id, unless it has been struck out.
pub spec fn counting(state: State, viewer: Viewer, id: Str) -> Handover? {
  entry = try state.handovers.row((viewer.loan(), id))
  if state.strikes.row((viewer.loan(), id)) is none { viewer.sees(entry.body) } else { none }
}

// No two of a loan's handovers that count have the same time.
pub spec fn times_differ(state: State) -> Bool {
  every viewer: Viewer {
    every id: Text {
      every other_id: Text {
        if counting(state, viewer, id) is some(one)
            and counting(state, viewer, other_id) is some(other) {
          id == other_id or one.at != other.at
        }
      }
    }
  }
}

pub spec fn HandoverReply.tells(self, handover: Handover) -> Bool {
  @at == handover.at and @to == handover.to
}

// Whether these tell of every handover that counts, and of no other.
pub spec fn are_all_counting(state: State, viewer: Viewer, replies: [HandoverReply]) -> Bool {
  (every reply in replies {
    counting(state, viewer, reply.id) is some(handover) and reply.tells(handover)
  })
    and every id: Text {
      if counting(state, viewer, id) is some(handover) {
        any reply in replies { reply.tells(handover) }
      }
    }
}

// Returns the handovers that haven't been struck out, in the order that they happened.
pub fn timeline(state: State, viewer: Viewer) -> List<HandoverReply> {
  claim are_all_counting(state, viewer, result)

  rows = state.handovers.all().under(viewer.loan()).to_list()
  recorded = rows.map((((_, id), entry)) => handover_reply(state, viewer, id, entry))
  prove every (key, entry) in rows {
    key.0 == viewer.loan() and identical(state.handovers.row(key), some(entry))
  }

  prove every id: Text {
    if state.handovers.row((viewer.loan(), id)) is not none {
      any row in rows { row.0.1 == id }
    }
  }

  prove every reply in recorded {
    if reply.struck is none {
      counting(state, viewer, reply.id) is some(handover) and reply.tells(handover)
    }
  }

  recorded.filter(handover => handover.struck is none).sorted_by(handover => handover.at)
}

data NewHandover is Json { at: Moment, to: Custodians, note: Note = "" }

fn add(caller: SignedIn<Text>, request: Request, loan: Str, new: NewHandover) -> Response {
  database.write(request, caller, (state, tx) => {
    id = tx.new_id()
    handover = Handover { at: new.at, to: new.to, note: new.note }
    Created(record(edit state, tx, loan, id, handover)).respond()
  })
}

fn record(edit state: State, tx: Tx, loan: Str, id: Str, handover: Handover) -> HandoverReply {
  claim if times_differ(old state) { times_differ(state) }

  viewer = access.writer_for(state, tx, loan)
  dates.require_past(handover.at, tx.now)

  // Two at once would leave it open who had the object afterward.
  if handover_times.is_taken(state, viewer, handover.at) {
    fail error.conflict("there's already a handover at that time", code: "same_time")
  }

  room.require_share(state.handovers, it => it.loan_and_author, tx, loan, room.for_handovers)
  entry = viewer.sign(tx, handover)
  state.handovers.insert((loan, id), entry)

  prove every reader: Viewer {
    if reader.loan() == loan and counting(state, reader, id) is some(added) {
      added.at == handover.at
    }
  }

  handover_reply(state, viewer, id, entry)
}

fn list(
  caller: SignedIn<Text>,
  request: Request,
  loan: Str,
  wanted: Wanted,
) -> Page<HandoverReply> {
  database.read(request, state => {
    viewer = access.viewer_for(state, caller, loan)
    rows = state.handovers.all().under(loan)
    paging.reply(rows.page(wanted.from, wanted.limit, ((_, id), entry) => {
      handover_reply(state, viewer, id, entry)
    }))
  })
}

data NewStrike is Json { reason: Note }

// This is for the lead alone, so that a venue's registrar can't undo a handover to their venue.
fn strike(
  caller: SignedIn<Text>,
  request: Request,
  loan: Str,
  id: Str,
  new: NewStrike,
) -> Response {
  database.write(request, caller, (state, tx) => {
    viewer = access.writer_for(state, tx, loan)
    viewer.require_lead()
    entry = error.found(state.handovers.get((loan, id)))
    if state.strikes.has((loan, id)) {
      fail error.conflict("that handover is already struck out", code: "already_struck")
    }

    state.strikes.insert((loan, id), viewer.sign(tx, Strike { reason: new.reason }))
    http.json_of(200, handover_reply(state, viewer, id, entry))
  })
}
