// The routes that record who had custody of the object.
import error
import json { Json }
import server/http { Created, Reply, Request, Response, SignedIn }
import server/verbs { Verbs }
import ./access { Viewer }
import ./dates
import ./legs
import ./loans
import ./paging { Page, Wanted }
import ./state { Custodians, database, Entry, Handover, Note, Stamp, State, Strike }

const max_handovers_per_loan = 1_000

pub fn add_routes(edit router: http.Router<Text>) {
  router.write("POST /loans/:loan/handovers", add)
  router.read("GET /loans/:loan/handovers", list)
  router.write("POST /loans/:loan/handovers/:id/strike", strike)
}

data StrikeReply is Json { reason: Text, recorded: Stamp }

data HandoverReply is Json {
  id: Text,
  at: Moment,
  to: List<Text>,
  note: Text,
  recorded: Stamp,
  struck: StrikeReply?,
}

fn handover_reply(state: State, viewer: Viewer, id: Str, entry: Entry<Handover>) -> HandoverReply {
  Handover { at, to, note } = viewer.read(entry.body)
  struck = state.strikes.get((viewer.loan(), id)).map(found => {
    StrikeReply { reason: viewer.read(found.body).reason, recorded: found.stamp }
  })

  HandoverReply { id, at, to: to.map(name => copy name), note, recorded: entry.stamp, struck }
}

// Returns the handovers that haven't been struck out, in the order that they happened.
fn standing(state: State, viewer: Viewer) -> List<HandoverReply> {
  rows = state.handovers.all().under(viewer.loan())
  recorded = rows.map(row => handover_reply(state, viewer, row.key().1, row.value()))
  recorded.filter(handover => handover.struck is none).sorted_by(handover => handover.at)
}

// `from` and `recorded` are those of the handover that began the leg, so the lender's first leg has
// neither. The leg that's still going on has no `until`.
pub data LegReply {
  custodians: List<Text>,
  from: Moment?,
  until: Moment?,
  note: Text,
  recorded: Stamp?,
}

pub LegReply is Json { writes_null = true }

pub fn legs_between(state: State, viewer: Viewer, start: Moment, end: Moment) -> List<LegReply> {
  handovers = standing(state, viewer)
  times = handovers.map(handover => handover.at)
  legs.between(times, start, end).map(leg => {
    until = times.get(leg)
    if leg == 0 {
      lender = loans.loan_of(state, viewer).lender
      return LegReply { custodians: [lender], from: none, until, note: "", recorded: none }
    }

    began = handovers[leg - 1]
    LegReply {
      custodians: began.to,
      from: began.at,
      until,
      note: began.note,
      recorded: began.recorded,
    }
  })
}

data NewHandover is Json { at: Moment, to: Custodians, note: Note = "" }

fn add(caller: SignedIn<Text>, request: Request, loan: Str, new: NewHandover) -> Response {
  database.write(request, caller, (state, tx) => {
    viewer = access.writer_for(state, tx, loan)
    dates.require_past(new.at, tx.now)

    // Two at once would leave it open who had the object afterward.
    if standing(state, viewer).any(handover => handover.at == new.at) {
      fail error.conflict("there's already a handover at that time", code: "same_time")
    }

    if state.handovers.count_under(loan) >= max_handovers_per_loan {
      fail error.conflict("this loan has too many handovers", code: "over_quota")
    }

    id = tx.new_id()
    entry = viewer.sign(tx, Handover { at: new.at, to: new.to, note: new.note })
    state.handovers.insert((loan, id), entry)
    Created(handover_reply(state, viewer, id, entry)).respond()
  })
}

fn list(
  caller: SignedIn<Text>,
  request: Request,
  loan: Str,
  wanted: Wanted,
) -> Page<HandoverReply> {
  database.read(request, state => {
    viewer = access.viewer_for(state, caller, loan)
    rows = state.handovers.all().under(loan)
    paging.reply(rows.page(wanted.from, wanted.limit, ((_, id), entry) => {
      handover_reply(state, viewer, id, entry)
    }))
  })
}

data NewStrike is Json { reason: Note }

// This is for the lead alone, so that a venue's registrar can't take their venue off the record.
fn strike(
  caller: SignedIn<Text>,
  request: Request,
  loan: Str,
  id: Str,
  new: NewStrike,
) -> Response {
  database.write(request, caller, (state, tx) => {
    viewer = access.writer_for(state, tx, loan)
    viewer.require_lead()
    entry = error.found(state.handovers.get((loan, id)))
    if state.strikes.has((loan, id)) {
      fail error.conflict("that handover is already struck out", code: "already_struck")
    }

    state.strikes.insert((loan, id), viewer.sign(tx, Strike { reason: new.reason }))
    http.json_of(200, handover_reply(state, viewer, id, entry))
  })
}
