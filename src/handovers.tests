import json
import tasks
import server/scenarios { kill, start }
import ./helpers { admit, hand_over, longest_note, noon, open_loan, refusal, sign_up, with_server }
import ./tours { on, set_up_scratch }

with scenarios

test "a handover is to someone, and has already happened" {
  with_server(() => {
    ann = sign_up("ann")
    loan = open_loan(ann)
    expect hand_over(ann, loan, noon(1), []).status() == 400
    expect hand_over(ann, loan, noon(1), [" "]).status() == 400
    expect refusal(hand_over(ann, loan, "9999-01-01T00:00:00Z", ["Oslo"])) == "422 in_future"
    expect hand_over(ann, loan, noon(1), ["Haulage", "Courier"]).status() == 201
    expect ann.get("{loan}/handovers").json_at("items.0.to") == `["Haulage","Courier"]`
  })
}

test "a handover is to at most 20 custodians, whose names have at most 200 characters" {
  with_server(() => {
    tour = set_up_scratch()
    couriers = List.filled_by(21, n => "Courier {n}")
    (longest, july) = ("é".repeat(200), on("07-01"))
    expect hand_over(tour.ann, tour.loan, july, couriers).status() == 400
    expect hand_over(tour.ann, tour.loan, july, [longest + "é"]).status() == 400
    expect hand_over(tour.ann, tour.loan, july, couriers[..19] + [longest]).status() == 201
  })
}

test "a handover comes back as it was recorded, with its note, after a crash" {
  with_server(() => {
    ann = sign_up("ann")
    handovers = "{open_loan(ann)}/handovers"
    body = json.object().put("at", "2027-01-05T13:00:00+01:00").put("to", ["Oslo"])
    expect ann.post(handovers, body.put("note", longest_note() + ".").finish()).status() == 400
    added = ann.post(handovers, body.put("note", longest_note()).finish())
    kill()
    start([])

    expect ann.get(handovers).json_at("items") == "[{added.body}]"
    expect added.text_at("note") == longest_note() and added.text_at("at") == noon(5)
    expect added.text_at("recorded.registrar") == "ann"
  })
}

test "an outsider can't record a handover" {
  with_server(() => {
    expect hand_over(sign_up("bob"), open_loan(sign_up("ann")), noon(1), ["Oslo"]).status() == 404
  })
}

test "an outsider gets the same refusal whether or not a handover has that time" {
  with_server(() => {
    (ann, eve) = (sign_up("ann"), sign_up("eve"))
    loan = open_loan(ann)
    expect hand_over(ann, loan, "2026-03-02T09:00:00Z", ["Haulier"]).status() == 201
    taken = hand_over(eve, loan, "2026-03-02T09:00:00Z", ["Haulier"])
    free = hand_over(eve, loan, "2026-03-03T09:00:00Z", ["Haulier"])
    expect taken.status() == 404 and free.status() == 404 and taken.body == free.body
  })
}

test "the lead can strike out a handover, which stays on record and frees its time" {
  with_server(() => {
    (ann, bob) = (sign_up("ann"), sign_up("bob"))
    loan = open_loan(ann)
    _ = admit(ann, loan, "bob")
    path = "{loan}/handovers/{hand_over(bob, loan, noon(1), ["Olso"]).text_at("id")}/strike"
    reason = `{"reason":"misspelled"}`
    expect refusal(bob.post(path, reason)) == "403 not_lead"
    expect ann.post(path, reason).status() == 200
    expect refusal(ann.post(path, reason)) == "409 already_struck"
    expect hand_over(bob, loan, noon(1), ["Oslo"]).status() == 201

    listed = bob.get("{loan}/handovers")
    expect listed.int_at("items.size") == 2
    expect listed.text_at("items.0.struck.reason") == "misspelled"
    expect listed.text_at("items.0.struck.recorded.registrar") == "ann"
  })
}

test "when two registrars record a handover for the same time at once, only one succeeds" {
  with_server(() => {
    clients = [sign_up("ann"), sign_up("bob")]
    loan = open_loan(clients[0])
    _ = admit(clients[0], loan, "bob")
    statuses = simulate(only: [], () => {
      tasks.map_index(2, i => hand_over(clients[i], loan, noon(1), ["Oslo"]).status())
    })

    expect statuses.sorted() == [201, 409]
  })
}
