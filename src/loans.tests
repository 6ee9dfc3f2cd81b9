import json
import server/scenarios { TestClient, anonymous, kill, start, wait }
import ./helpers { admit, hand_over, join_code, noon, open_loan, refusal, sign_up, with_server }
import ./tours { set_up_scratch }

with scenarios

const portrait = `{"object":"Portrait","lender":"Ghent"}`

test "a loan is saved once for each idempotency key, and survives a crash" {
  with_server(() => {
    ann = sign_up("ann").with_header("idempotency-key", "k")
    for _ in 0..2 { expect ann.post("/loans", portrait).status() == 201 }
    kill()
    start([])
    expect ann.get("/loans").int_at("items.size") == 1
  })
}

test "a guest can't open a loan" {
  with_server(() => { expect anonymous().post("/loans", portrait).status() == 401 })
}

test "a registrar sees a loan only while they're on it" {
  with_server(() => {
    (ann, bob) = (sign_up("ann"), sign_up("bob"))
    loan = open_loan(ann)
    expect bob.get(loan).status() == 404

    seat = admit(ann, loan, "bob")
    expect bob.get(loan).text_at("object") == "Portrait of ann"
    expect bob.get("/loans").text_at("items.0.lender") == "Ghent"
    expect bob.get("{loan}/registrars").int_at("items.size") == 2

    expect ann.delete(seat).status() == 204
    expect bob.get(loan).status() == 404
    expect bob.get("/loans").int_at("items.size") == 0
  })
}

test "a removed registrar can't get an old reply back by repeating its idempotency key" {
  with_server(() => {
    (ann, bob) = (sign_up("ann"), sign_up("bob").with_header("idempotency-key", "k"))
    loan = open_loan(ann)
    seat = admit(ann, loan, "bob")
    id = hand_over(bob, loan, noon(1), ["Oslo"]).text_at("id")
    expect hand_over(bob, loan, noon(1), ["Oslo"]).text_at("id") == id

    expect ann.delete(seat).status() == 204
    repeated = hand_over(bob, loan, noon(1), ["Oslo"])
    expect not repeated.contains(id) and not repeated.contains("Oslo")
    expect ann.get("{loan}/handovers").int_at("items.size") == 1
  })
}

test "only the lead changes who is on a loan, and the lead stays on it" {
  with_server(() => {
    (ann, bob, _) = (sign_up("ann"), sign_up("bob"), sign_up("cy"))
    loan = open_loan(ann)
    registrars = "{loan}/registrars"
    lead = "{registrars}/{ann.get(registrars).text_at("items.0.id")}"
    _ = admit(ann, loan, "bob")
    expect refusal(bob.post(registrars, `{"name":"cy"}`)) == "403 not_lead"
    expect refusal(bob.delete(lead)) == "403 not_lead"
    expect refusal(ann.delete(lead)) == "409 is_lead"
    expect refusal(ann.post(registrars, `{"name":"ann"}`)) == "409 already_added"
    expect refusal(ann.post(registrars, `{"name":"di"}`)) == "422 unknown_name"
  })
}

fn add_by_name(lead: TestClient, loan: Str, name: Str) -> scenarios.Reply {
  lead.post("{loan}/registrars", json.object().put("name", name).finish())
}

test "an account whose name looks like an e-mail address can be added, after a restart too" {
  with_server(() => {
    tour = set_up_scratch()
    newcomers = ["bob@museum.no", "bob@", "Bob @ Oslo"].map(name => sign_up(name))
    if each(false, true) { start([]) }
    for newcomer in newcomers {
      added = add_by_name(tour.ann, tour.loan, newcomer.name)
      expect added.status() == 201 and added.text_at("name") == newcomer.name
      expect newcomer.get("{tour.damage}/finding").status() == 200
    }

    expect refusal(add_by_name(tour.ann, tour.loan, "BOB@museum.no")) == "409 already_added"
    expect refusal(add_by_name(tour.ann, tour.loan, "eve@museum.no")) == "422 unknown_name"
  })
}

table Piece | text: Str {
  word      | "bob"
  capital   | "Å"
  accent    | "e\u{301}"
  at        | "@"
  domain    | "museum.no"
  dot       | "."
  space     | " "
  plus      | "+"
  colon     | ":"
  slash     | "/"
  quote     | "\""
}

test "whatever name /join accepts, the lead can add just that account by it" (pieces: List<Piece>) {
  set_time_limit(2m)
  name = pieces.map(piece => piece.text).join("")
  with_server(() => {
    ann = sign_up("ann")
    loan = open_loan(ann)
    login = json.object().put("name", name).put("password", "a long password")
    joined = anonymous().post("/join", login.put("code", join_code).finish())
    if joined.status() == 400 { return }
    expect add_by_name(ann, loan, name).text_at("id") == joined.text_at("id")
  })
}

test "loans are listed a page at a time" {
  with_server(() => {
    ann = sign_up("ann")
    loans = [open_loan(ann), open_loan(ann), open_loan(ann)]
    last = ann.get("/loans?limit=2&from={ann.get("/loans?limit=2").text_at("next")}")
    expect "/loans/{last.text_at("items.0.id")}" == loans[2] and last.json_at("next") == "null"
  })
}

test "a loan has room for 100 registrars, and removing one frees their place" {
  set_time_limit(2m)
  with_server(() => {
    ann = sign_up("ann")
    loan = open_loan(ann)
    for n in 1..=100 {
      wait(1h)  // Sign-ups from one address are limited.
      _ = sign_up("registrar{n}")
    }

    seats = List.filled_by(99, n => admit(ann, loan, "registrar{n + 1}"))
    last = `{"name":"registrar100"}`
    expect refusal(ann.post("{loan}/registrars", last)) == "409 over_quota"
    expect ann.post("{open_loan(ann)}/registrars", last).status() == 201
    expect ann.delete(seats[0]).status() == 204
    expect ann.post("{loan}/registrars", last).status() == 201
  })
}
