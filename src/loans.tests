import server/scenarios { anonymous, kill, start, stored_rows }
import ./helpers { sign_up, with_server }

with scenarios

const portrait = `{"object":"Portrait","lender":"Ghent"}`

test "a loan is saved once for each idempotency key, and survives a crash" {
  with_server(() => {
    ann = sign_up("ann").with_header("idempotency-key", "k")
    for _ in 0..2 { expect ann.post("/loans", portrait).status() == 201 }
    kill()
    start([])
    expect stored_rows("loans").size == 1
  })
}

test "a guest can't open a loan" {
  with_server(() => { expect anonymous().post("/loans", portrait).status() == 401 })
}
