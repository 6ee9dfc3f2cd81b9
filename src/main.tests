// These tests find each route by themselves, including any that's added later. If one of them can't
// make a request work, send that route one in `set_up_customer`.
import server/access_test { Customer }
import server/request_search
import server/scenarios { anonymous }
import server/two_worlds
import ./helpers {
  admit, hand_over, judge, Mark, mark, noon, open_loan, photograph, scratch_on, sign_up, upload,
  whole_front, with_server, withdraw,
}

with scenarios

// A customer is the registrars of one loan.
fn set_up_customer(name: Str) -> Customer {
  (lead, colleague, spare) = (sign_up(name), sign_up("{name}-two"), sign_up("{name}-spare"))
  loan = open_loan(lead)
  _ = admit(lead, loan, colleague.name)
  seat = admit(lead, loan, spare.name)
  (earlier, later) = (photograph(lead, loan, 1), photograph(lead, loan, 4))
  expect judge(colleague, mark(lead, loan, later), earlier, "undamaged").status() == 201

  // The access test needs to see each of a mark's inputs work.
  on_back = scratch_on(photograph(lead, loan, 4, whole_front.replace("front", "back")))
  for separate in [false, true] {
    expect Mark { ..on_back, separate, note: "{name} scuff" }.send(lead, loan).status() == 201
  }

  expect withdraw(lead, loan, photograph(lead, loan, 2), "{name} clock").status() == 200

  // A request is only copied if it can work again, and striking this one out frees its time.
  mistake = hand_over(lead, loan, noon(3), ["{name} gallery"]).text_at("id")
  expect lead.post("{loan}/handovers/{mistake}/strike", `{"reason":"a slip"}`).status() == 200
  expect hand_over(lead, loan, noon(2), ["{name} haulage"]).status() == 201
  Customer { people: [lead, colleague], leavers: [(spare, lead.new_request("DELETE", seat, ""))] }
}

test "each route keeps loans apart" {
  set_time_limit(5m)

  // Registrars work for different museums, so a lead may add any account by its name.
  access_test.run(with_server, set_up_customer, [
    :shared_input("POST /loans/:loan/registrars", "name"),
  ])
}

test "no sequence of requests breaks a rule or panics" (seed: request_search.Seed) {
  set_time_limit(5m)
  request_search.run(with_server, seed, set_up_customer)
}

test "nobody else can tell that Ann has a loan" {
  set_time_limit(5m)
  two_worlds.run(with_server, worlds => {
    (ann, bob) = (set_up_customer("ann").people[0], set_up_customer("bob").people[0])
    _ = worlds.secretly(
      owner: ann,
      outsiders: [bob, anonymous()],
      () => ann.post("/loans", `{"object":"Vase","lender":"Delft"}`),
    )
  })
}

// Bob has a loan of his own with the same names and times, and Cy used to be on Ann's.
test "nobody else can tell what's added to Ann's loan, even if they know its ids" {
  set_time_limit(5m)
  two_worlds.run(with_server, worlds => {
    (ann, bob, cy, _) = (sign_up("ann"), sign_up("bob"), sign_up("cy"), sign_up("di"))
    (loan, own) = (open_loan(ann), open_loan(bob))
    seat = admit(ann, loan, "cy")
    picture = photograph(cy, loan, 4)
    close_up = photograph(cy, loan, 3, whole_front.replace("width_mm=600", "width_mm=110"))
    misdated = photograph(ann, loan, 2)
    damage = mark(cy, loan, picture)
    handover = hand_over(cy, loan, noon(2), ["Oslo"]).text_at("id")
    expect ann.delete(seat).status() == 204

    lid = `{"name":"lid","width_mm":80,"height_mm":40}`
    elsewhere = Mark { ..scratch_on(picture), x: 300 }
    _ = worlds.secretly(owner: ann, outsiders: [bob, cy, anonymous()], () => {
      expect ann.post("{loan}/registrars", `{"name":"di"}`).status() == 201
      expect ann.post("{loan}/faces", lid).status() == 201
      expect hand_over(ann, loan, noon(3), ["Haulage"]).status() == 201
      expect ann.post("{loan}/handovers/{handover}/strike", `{"reason":"a slip"}`).status() == 200
      expect scratch_on(picture, separate: true).send(ann, loan).status() == 201
      expect elsewhere.send(ann, loan).status() == 201
      expect judge(ann, damage, picture, "undamaged").status() == 201
      expect judge(ann, damage, close_up, "undamaged").status() == 201
      expect withdraw(ann, loan, misdated).status() == 200
      upload(ann, loan, noon(1))
    })

    // Each of these would clash with a secret, if it got that far.
    for path in [loan, own] {
      _ = bob.post("{path}/registrars", `{"name":"di"}`)
      _ = bob.post("{path}/faces", lid)
      _ = upload(bob, path, noon(1))
      _ = withdraw(bob, path, misdated)
      _ = elsewhere.send(bob, path)
      _ = hand_over(bob, path, noon(3), ["Haulage"])
      _ = bob.post("{path}/handovers/{handover}/strike", `{"reason":"a slip"}`)
    }
  })
}
