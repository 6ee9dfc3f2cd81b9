// These tests find each route by themselves, including any that's added later. If one of them can't
// make a request work, send that route one in `set_up_customer`.
import server/access_test { Customer }
import server/request_search
import server/scenarios { anonymous }
import server/two_worlds
import ./helpers {
  admit, hand_over, judge, mark, noon, open_loan, photograph, sign_up, with_server,
}

with scenarios

// A customer is the registrars of one loan.
fn set_up_customer(name: Str) -> Customer {
  (lead, colleague, spare) = (sign_up(name), sign_up("{name}-two"), sign_up("{name}-spare"))
  loan = open_loan(lead)
  _ = admit(lead, loan, colleague.name)
  seat = admit(lead, loan, spare.name)
  (earlier, later) = (photograph(lead, loan, 1), photograph(lead, loan, 4))
  expect judge(colleague, mark(lead, loan, later), earlier, "undamaged").status() == 201

  // A request is only copied if it can work again, and striking this one out frees its time.
  mistake = hand_over(lead, loan, noon(3), ["{name} gallery"]).text_at("id")
  expect lead.post("{loan}/handovers/{mistake}/strike", `{"reason":"a slip"}`).status() == 200
  expect hand_over(lead, loan, noon(2), ["{name} haulage"]).status() == 201
  Customer { people: [lead, colleague], leavers: [(spare, lead.new_request("DELETE", seat, ""))] }
}

test "each route keeps loans apart" {
  set_time_limit(5m)

  // Registrars work for different museums, so a lead may add any account by its name.
  access_test.run(with_server, set_up_customer, [
    :shared_input("POST /loans/:loan/registrars", "name"),
  ])
}

test "no sequence of requests breaks a rule or panics" (seed: request_search.Seed) {
  set_time_limit(5m)
  request_search.run(with_server, seed, set_up_customer)
}

test "nobody else can tell that Ann has a loan" {
  set_time_limit(5m)
  two_worlds.run(with_server, worlds => {
    (ann, bo) = (set_up_customer("ann").people[0], set_up_customer("bo").people[0])
    _ = worlds.secretly(
      owner: ann,
      outsiders: [bo, anonymous()],
      () => ann.post("/loans", `{"object":"Vase","lender":"Delft"}`),
    )
  })
}
