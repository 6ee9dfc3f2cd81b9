// The routes for loans, and for who is on them.
import error
import json { Json }
import server/http { Created, Reply, Request, Response, SignedIn }
import server/private_rows { Private }
import server/verbs { Verbs }
import ./access { name_of, Viewer }
import ./paging { Page, Wanted }
import ./state { database, Loan, Name, Role, State }

const max_loans_per_member = 10_000
const max_registrars_per_loan = 100

pub fn add_routes(edit router: http.Router<Text>) {
  router.write("POST /loans", open)
  router.read("GET /loans", list)
  router.read("GET /loans/:loan", show)
  router.read("GET /loans/:loan/registrars", list_registrars)
  router.write("POST /loans/:loan/registrars", add_registrar)
  router.write("DELETE /loans/:loan/registrars/:id", remove_registrar)
}

pub fn loan_of(state: State, viewer: Viewer) -> Loan {
  viewer.read(state.loans.get(viewer.loan()) else panic("a registrar's loan is never removed"))
}

data NewLoan is Json { object: Name, lender: Name }
data LoanReply is Json { id: Text, object: Text, lender: Text }

fn loan_reply(id: Str, loan: Loan) -> LoanReply {
  LoanReply { id, object: loan.object, lender: loan.lender }
}

fn open(caller: SignedIn<Text>, request: Request, new: NewLoan) -> Response {
  database.write(request, caller, (state, tx) => {
    if state.registrars.count_by(it => it.led_by, tx.user_id) >= max_loans_per_member {
      fail error.conflict("you have opened too many loans", code: "over_quota")
    }

    id = tx.new_id()
    loan = Loan { object: new.object, lender: new.lender }
    state.loans.insert(id, Private(id, loan))
    state.registrars.insert((id, tx.user_id), :lead)
    Created(loan_reply(id, loan)).respond()
  })
}

fn list(caller: SignedIn<Text>, request: Request, wanted: Wanted) -> Page<LoanReply> {
  database.read(request, state => {
    rows = state.registrars.all_with_key(it => it.member, caller.id)
    paging.reply(rows.page(wanted.from, wanted.limit, ((loan, _), _) => {
      loan_reply(loan, loan_of(state, access.viewer_for(state, caller, loan)))
    }))
  })
}

fn show(caller: SignedIn<Text>, request: Request, loan: Str) -> LoanReply {
  database.read(request, state => {
    loan_reply(loan, loan_of(state, access.viewer_for(state, caller, loan)))
  })
}

// ## Registrars

data NewRegistrar is Json { name: Name }
data RegistrarReply is Json { id: Text, name: Text, role: Role }

fn list_registrars(
  caller: SignedIn<Text>,
  request: Request,
  loan: Str,
  wanted: Wanted,
) -> Page<RegistrarReply> {
  page = database.read(request, state => {
    viewer = access.viewer_for(state, caller, loan)
    rows = state.registrars.all().under(viewer.loan())
    rows.page(wanted.from, wanted.limit, ((_, id), role) => (copy id, role))
  })

  // The accounts are read second, so that they include everyone on the page.
  accounts = database.members()
  items = page.items.map(((id, role)) => RegistrarReply { id, name: name_of(accounts, id), role })
  Page { items, next: page.next }
}

fn add_registrar(
  caller: SignedIn<Text>,
  request: Request,
  loan: Str,
  new: NewRegistrar,
) -> Response {
  database.write(request, caller, (state, tx) => {
    access.writer_for(state, tx, loan).require_lead()

    // An e-mail address is only a name here. None is ever confirmed, so `by_name` would miss it.
    member = tx.members.any_by_name(new.name)
      else fail error.new(422, "nobody has signed up with that name", code: "unknown_name")
    if state.registrars.has((loan, member.id)) {
      fail error.conflict("they're already on this loan", code: "already_added")
    }

    if state.registrars.count_under(loan) >= max_registrars_per_loan {
      fail error.conflict("this loan has too many registrars", code: "over_quota")
    }

    state.registrars.insert((loan, member.id), :registrar)
    Created(RegistrarReply { id: member.id, name: member.name, role: :registrar }).respond()
  })
}

// What they have recorded stays, and still counts.
fn remove_registrar(caller: SignedIn<Text>, request: Request, loan: Str, id: Str) -> Response {
  database.write(request, caller, (state, tx) => {
    access.writer_for(state, tx, loan).require_lead()
    if error.found(state.registrars.get((loan, id))) is :lead {
      fail error.conflict("the lead can't be removed", code: "is_lead")
    }

    state.registrars.remove((loan, id))
    tx.withhold_stored_responses(id)
    http.empty(204)
  })
}
