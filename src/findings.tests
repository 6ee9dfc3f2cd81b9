import tasks
import server/scenarios { TestClient, power_loss, start }
import ./helpers {
  admit, hand_over, judge, mark, noon, open_loan, photograph, sign_up, with_server,
}

with scenarios

// `shots` are the pictures from days 2, 4, 6 and 8, and Ann has marked a scratch on the last.
data Tour { ann: TestClient, bob: TestClient, loan: Text, shots: List<Text>, damage: Text }

fn set_up_tour() -> Tour {
  (ann, bob) = (sign_up("ann"), sign_up("bob"))
  loan = open_loan(ann)
  _ = admit(ann, loan, "bob")
  expect hand_over(bob, loan, noon(5), ["Oslo"]).status() == 201
  expect hand_over(ann, loan, noon(3), ["Haulage", "Courier"]).status() == 201
  expect hand_over(bob, loan, noon(7), ["Haulage"]).status() == 201
  shots = [2, 4, 6, 8].map(day => photograph(ann, loan, day))
  Tour { ann, bob, loan, shots, damage: mark(ann, loan, shots[3]) }
}

fn Tour.finding(self) -> scenarios.Reply { @ann.get("{@damage}/finding") }

// Has Ann answer the question that's being asked, which has to be about this shot.
fn Tour.answer(self, shot: Int, verdict: Str) {
  expect @finding().text_at("status") == "needs_verdict"
  expect @finding().text_at("picture.id") == @shots[shot]
  expect judge(@ann, @damage, @shots[shot], verdict).status() == 201
}

test "two questions lead to the bracketing pictures and the custodians between them" {
  with_server(() => {
    tour = set_up_tour()
    tour.answer(1, "undamaged")
    tour.answer(2, "damaged")
    power_loss()
    start([])

    found = tour.finding()
    expect found.text_at("status") == "bracketed"
    expect found.text_at("last_undamaged.picture.id") == tour.shots[1]
    expect found.text_at("first_damaged.picture.id") == tour.shots[2]
    expect found.json_at("custodians") == `["Haulage","Courier","Oslo"]`
    expect found.text_at("legs.0.from") == noon(3) and found.text_at("legs.1.until") == noon(7)
  })
}

test "an unclear picture is passed over, and a late upload reopens the search" {
  with_server(() => {
    tour = set_up_tour()
    tour.answer(1, "unclear")
    tour.answer(2, "unclear")
    tour.answer(0, "undamaged")
    expect tour.finding().json_at("custodians") == `["Ghent","Haulage","Courier","Oslo"]`
    expect tour.finding().json_at("legs.0.from") == "null"
    expect tour.finding().json_at("legs.3.until") == "null"

    late = photograph(tour.bob, tour.loan, 5)
    expect tour.finding().text_at("picture.id") == late
  })
}

test "nobody is named if the damage is in the earliest picture, or the mark is taken back" {
  with_server(() => {
    tour = set_up_tour()
    expect judge(tour.ann, tour.damage, tour.shots[3], "undamaged").status() == 201
    expect tour.finding().body
      == `{"status":"unconfirmed","size_mm":0.500,"overlapping":[],"withdrawn_pictures":[]}`

    expect judge(tour.ann, tour.damage, tour.shots[3], "damaged").status() == 201
    tour.answer(1, "damaged")
    tour.answer(0, "damaged")
    found = tour.finding()
    expect found.text_at("status") == "never_cleared" and not found.contains("Ghent")
    expect found.text_at("first_damaged.picture.id") == tour.shots[0]
  })
}

test "opposite verdicts given at once are both shown, and name nobody until one is changed" {
  with_server(() => {
    tour = set_up_tour()
    tour.answer(1, "undamaged")
    _ = simulate(only: [], () => {
      tasks.all(
        () => judge(tour.ann, tour.damage, tour.shots[2], "damaged"),
        () => judge(tour.bob, tour.damage, tour.shots[2], "undamaged"),
      )
    })

    found = tour.finding()
    expect found.text_at("status") == "contradictory" and found.int_at("conflicting.size") == 1
    expect found.int_at("conflicting.0.verdicts.size") == 2
    expect not found.contains("Haulage") and not found.contains("Oslo")

    expect judge(tour.ann, tour.damage, tour.shots[2], "undamaged").status() == 201
    expect tour.finding().json_at("custodians") == `["Oslo","Haulage"]`
  })
}

test "removing a registrar doesn't remove their disagreement" {
  with_server(() => {
    tour = set_up_tour()
    cy = sign_up("cy")
    seat = admit(tour.ann, tour.loan, "cy")
    expect judge(cy, tour.damage, tour.shots[0], "damaged").status() == 201
    expect judge(tour.ann, tour.damage, tour.shots[2], "undamaged").status() == 201
    expect tour.ann.delete(seat).status() == 204
    expect judge(cy, tour.damage, tour.shots[0], "unclear").status() == 404

    found = tour.finding()
    expect found.text_at("conflicting.0.verdicts.0.recorded.registrar") == "cy"
    expect found.text_at("conflicting.1.picture.id") == tour.shots[2]
  })
}

test "verdicts on one damage say nothing about another" {
  with_server(() => {
    tour = set_up_tour()
    other = mark(tour.bob, tour.loan, tour.shots[2], separate: true)
    expect judge(tour.bob, other, tour.shots[1], "undamaged").status() == 201
    tour.answer(1, "damaged")
    expect tour.bob.get("{other}/finding").text_at("status") == "bracketed"
  })
}

test "a registrar who adds all the handovers that they can doesn't keep a true one off the record" {
  set_time_limit(3m)
  with_server(() => {
    tour = set_up_tour()
    tour.answer(1, "undamaged")
    tour.answer(2, "undamaged")
    var junk = Moment.epoch()
    while hand_over(tour.bob, tour.loan, "{junk}", ["Nobody"]).status() == 201 { junk += 1m }

    expect hand_over(tour.ann, tour.loan, "2027-01-08T09:00:00Z", ["Bergen"]).status() == 201
    expect tour.finding().json_at("custodians") == `["Oslo","Haulage","Bergen"]`
  })
}
