// Who may do what. Handlers can look inside a loan's rows only through a Viewer.
import error
import server/http
import server/members { Members }
import server/private_rows { Private, Reader }
import server/saved_state { Tx }
import ./state { Entry, Role, Stamp, State }

// A current registrar of one loan.
pub check Viewer { reader: Reader, role: Role }

// Someone else's loan gets 404, as if it didn't exist.
pub fn viewer_for(state: State, caller: http.SignedIn<Text>, loan: Str) -> Viewer {
  claim succeeds == state.registrars.has((loan, caller.id))
  claim if succeeds { result.reader.owner == loan and result.loan() == loan }
  claim if fails error.Error(refusal) { identical(refusal, error.not_found()) }

  role = error.found(state.registrars.get((loan, caller.id)))
  Viewer { reader: private_rows.read_as(loan), role }
}

// The same inside a change, for the user that the store's rules will see.
pub fn writer_for(state: State, tx: Tx, loan: Str) -> Viewer {
  claim succeeds == state.registrars.has((loan, tx.user_id))
  claim if succeeds { result.reader.owner == loan and result.loan() == loan }
  claim if fails error.Error(refusal) { identical(refusal, error.not_found()) }

  role = error.found(state.registrars.get((loan, tx.user_id)))
  Viewer { reader: private_rows.read_as(loan), role }
}

pub fn Viewer.loan(self) -> Str { @reader.owner }

pub fn Viewer.require_lead(self) {
  if @role is not :lead {
    fail error.forbidden("only the loan's lead may do that", code: "not_lead")
  }
}

// What a row says, for claims. It's none if the row is another loan's.
pub spec fn Viewer.sees<T: Copy + Owned>(self, stored: Private<T>) -> T? { stored.read(@reader) }

pub fn Viewer.read<T: Copy + Owned>(self, stored: Private<T>) -> T {
  stored.read(@reader) else panic("a row is only looked up under its own loan")
}

// Makes a row for the viewer's loan, in the name of the user that the change is for.
pub fn Viewer.sign<T>(self, tx: Tx, take body: T) -> Entry<T> {
  stamp = Stamp { registrar_id: tx.user_id, registrar: name_of(tx.members, tx.user_id), at: tx.now }
  Entry { stamp, body: Private(@loan(), body) }
}

pub fn name_of(accounts: Members, id: Str) -> Text {
  accounts.get(id)?.name else panic("an account is never deleted")
}
