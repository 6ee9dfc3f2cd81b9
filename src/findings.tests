import tasks
import server/scenarios { power_loss, start }
import ./helpers { admit, hand_over, judge, mark, noon, sign_up, with_server }
import ./tours { open_tour, Tour }

with scenarios

// A tour in January 2027 whose handovers are recorded out of order. A courier shares one leg, and
// the haulier has two. P1 to P4 are from days 2, 4, 6 and 8, and Ann has marked a scratch on P4.
fn set_up_with_courier() -> Tour {
  var tour = open_tour()
  expect hand_over(tour.bob, tour.loan, noon(5), ["Oslo"]).status() == 201
  expect hand_over(tour.ann, tour.loan, noon(3), ["Haulage", "Courier"]).status() == 201
  expect hand_over(tour.bob, tour.loan, noon(7), ["Haulage"]).status() == 201
  for n in 1..=4 { tour.add(tour.ann, "P{n}", noon(2 * n)) }
  tour.damage = mark(tour.ann, tour.loan, tour.pictures["P4"])
  tour
}

test "two questions lead to the bracketing pictures and the custodians between them" {
  with_server(() => {
    tour = set_up_with_courier()
    tour.answer("P2", "undamaged")
    tour.answer("P3", "damaged")
    power_loss()
    start([])

    tour.expect_bracket(["P2"], "P3", ["Haulage", "Courier", "Oslo"])
    found = tour.finding()
    expect found.text_at("legs.0.from") == noon(3) and found.text_at("legs.1.until") == noon(7)
  })
}

test "an unclear picture is passed over, and a late upload reopens the search" {
  with_server(() => {
    var tour = set_up_with_courier()
    tour.answer("P2", "unclear")
    tour.answer("P3", "unclear")
    tour.answer("P1", "undamaged")
    expect tour.finding().json_at("custodians") == `["Ghent","Haulage","Courier","Oslo"]`
    expect tour.finding().json_at("legs.0.from") == "null"
    expect tour.finding().json_at("legs.3.until") == "null"

    tour.add(tour.bob, "late", noon(5))
    tour.expect_question("late")
  })
}

test "nobody is named if the damage is in the earliest picture, or the mark is taken back" {
  with_server(() => {
    tour = set_up_with_courier()
    tour.judge(tour.ann, "P4", "undamaged")
    expect tour.finding().body
      == `{"status":"unconfirmed","size_mm":0.500,"overlapping":[],"withdrawn_pictures":[]}`

    tour.judge(tour.ann, "P4", "damaged")
    tour.answer("P2", "damaged")
    tour.answer("P1", "damaged")
    found = tour.finding()
    expect found.text_at("status") == "never_cleared" and not found.contains("Ghent")
    expect found.text_at("first_damaged.picture.id") == tour.pictures["P1"]
  })
}

test "opposite verdicts given at once are both shown, and name nobody until one is changed" {
  with_server(() => {
    tour = set_up_with_courier()
    tour.answer("P2", "undamaged")
    _ = simulate(only: [], () => {
      tasks.all(
        () => tour.send(tour.ann, "P3", "damaged"),
        () => tour.send(tour.bob, "P3", "undamaged"),
      )
    })

    found = tour.finding()
    expect found.text_at("status") == "contradictory" and found.int_at("conflicting.size") == 1
    expect found.int_at("conflicting.0.verdicts.size") == 2
    expect not found.contains("Haulage") and not found.contains("Oslo")

    tour.judge(tour.ann, "P3", "undamaged")
    expect tour.finding().json_at("custodians") == `["Oslo","Haulage"]`
  })
}

test "removing a registrar doesn't remove their disagreement" {
  with_server(() => {
    tour = set_up_with_courier()
    cy = sign_up("cy")
    seat = admit(tour.ann, tour.loan, "cy")
    tour.judge(cy, "P1", "damaged")
    tour.judge(tour.ann, "P3", "undamaged")
    expect tour.ann.delete(seat).status() == 204
    expect tour.send(cy, "P1", "unclear").status() == 404

    found = tour.finding()
    expect found.text_at("conflicting.0.verdicts.0.recorded.registrar") == "cy"
    expect found.text_at("conflicting.1.picture.id") == tour.pictures["P3"]
  })
}

test "verdicts on one damage say nothing about another" {
  with_server(() => {
    tour = set_up_with_courier()
    other = mark(tour.bob, tour.loan, tour.pictures["P3"], separate: true)
    expect judge(tour.bob, other, tour.pictures["P2"], "undamaged").status() == 201
    tour.answer("P2", "damaged")
    expect tour.bob.get("{other}/finding").text_at("status") == "bracketed"
  })
}

test "a registrar who adds all the handovers that they can doesn't keep a true one off the record" {
  set_time_limit(3m)
  with_server(() => {
    tour = set_up_with_courier()
    tour.answer("P2", "undamaged")
    tour.answer("P3", "undamaged")
    var junk = Moment.epoch()
    while hand_over(tour.bob, tour.loan, "{junk}", ["Nobody"]).status() == 201 { junk += 1m }

    expect hand_over(tour.ann, tour.loan, "2027-01-08T09:00:00Z", ["Bergen"]).status() == 201
    expect tour.finding().json_at("custodians") == `["Oslo","Haulage","Bergen"]`
  })
}
