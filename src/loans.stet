// The routes for loans.
import json { Json }
import server/http { Created, Reply, Request, Response, SignedIn }
import server/private_rows { Private }
import server/verbs { Verbs }
import ./state { database, Loan, Name }

pub fn add_routes(edit router: http.Router<Text>) { router.write("POST /loans", open) }

data NewLoan is Json { object: Name, lender: Name }
data LoanReply is Json { id: Text, object: Text, lender: Text }

fn open(caller: SignedIn<Text>, request: Request, new: NewLoan) -> Response {
  database.write(request, caller, (state, tx) => {
    id = tx.new_id()
    state.loans.insert(id, Private(id, Loan { object: new.object, lender: new.lender }))
    Created(LoanReply { id, object: new.object, lender: new.lender }).respond()
  })
}
