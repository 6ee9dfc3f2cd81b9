// In most of these scenes Bob has uploaded X with the wrong date, between P2 and P3.
import tasks
import server/scenarios { Reply, TestClient, kill, start }
import ./helpers {
  admit, jpeg, judge, longest_note, Mark, open_loan, photograph, refusal, sign_up, upload,
  with_server, withdraw,
}
import ./tours { on, set_up_scratch, Tour }

with scenarios

const whole_spot = `{"x_mm":260.000,"y_mm":200.000,"width_mm":100.000,"height_mm":10.000}`

fn set_up_with_x(missing: [Text] = []) -> Tour {
  var tour = set_up_scratch(missing)
  tour.add(tour.bob, "X", on("04-04"))
  tour
}

fn Tour.withdraw_x(self) { expect @withdraw(@bob, "X").status() == 200 }

// Expects the finding to name nobody, and to list just these pictures.
fn Tour.expect_resting_on(self, names: [Text]) {
  found = @finding()
  expect found.text_at("status") == "rests_on_withdrawn"
  expect found.int_at("pictures.size") == names.size
  for n, name in names {
    expect found.json_at("pictures.{n}.picture") == @show(name).body
  }

  for word in ["custodians", "legs", "last_undamaged", "first_damaged", "cleared_by", "Oslo"] {
    expect not found.body.contains(word)
  }
}

test "a withdrawn picture stays on record as it was submitted, after a restart too" {
  with_server(() => {
    tour = set_up_with_x()
    submitted = tour.show("X")
    withdrawn = tour.withdraw(tour.bob, "X")
    expect withdrawn.status() == 200 and withdrawn.text_at("withdrawn.reason") == "wrong month"
    expect withdrawn.text_at("withdrawn.recorded.registrar") == "bob"
    expect withdrawn.body.replace(withdrawn.json_at("withdrawn"), "null") == submitted.body

    for _ in 0..2 {
      listed = tour.ann.get("{tour.loan}/pictures")
      expect listed.int_at("items.size") == 5 and listed.json_at("items.4") == withdrawn.body
      for n in 0..4 { expect listed.json_at("items.{n}.withdrawn") == "null" }
      expect tour.show("X").body == withdrawn.body
      expect tour.ann.get(withdrawn.text_at("file")).bytes() == jpeg("X")
      tour.expect_question("P2")
      kill()
      start([])
    }
  })
}

test "only its uploader can withdraw a picture, with a reason, and only once" {
  with_server(() => {
    tour = set_up_with_x()
    expect refusal(tour.withdraw(tour.ann, "X")) == "403 not_uploader"
    expect tour.withdraw(sign_up("cy"), "X").status() == 404
    expect tour.withdraw(tour.bob, "X", " ").status() == 400
    tour.expect_question("X")

    expect tour.withdraw(tour.bob, "X").status() == 200
    expect refusal(tour.withdraw(tour.bob, "X", "wrong tile")) == "409 already_withdrawn"
    expect refusal(tour.withdraw(tour.ann, "X")) == "403 not_uploader"
    expect tour.show("X").text_at("withdrawn.reason") == "wrong month"
  })
}

test "a reason has 1 to 2,000 characters, and isn't blank" {
  with_server(() => {
    tour = set_up_with_x()
    for body in [`{}`, `{"reason":null}`] {
      expect tour.bob.post("{tour.loan}/pictures/{tour.pictures["X"]}/withdraw", body).status()
        == 400
    }

    for reason in ["", "\t\n\u{a0}\u{3000}", longest_note() + "."] {
      expect tour.withdraw(tour.bob, "X", reason).status() == 400
    }

    expect tour.withdraw(tour.bob, "X", longest_note()).text_at("withdrawn.reason")
      == longest_note()
  })
}

test "a picture can only be withdrawn through its own loan, by someone who is still on it" {
  with_server(() => {
    (tour, cy) = (set_up_with_x(), sign_up("cy"))
    expect withdraw(tour.bob, tour.loan, "none").status() == 404
    expect withdraw(tour.bob, open_loan(tour.bob), tour.pictures["X"]).status() == 404

    seat = admit(tour.ann, tour.loan, "cy")
    picture = photograph(cy, tour.loan, 1)
    expect tour.ann.delete(seat).status() == 204
    expect withdraw(cy, tour.loan, picture).status() == 404
  })
}

test "of two withdrawals that are sent at once, only one is saved" {
  with_server(() => {
    tour = set_up_with_x()
    replies = simulate(only: [], () => {
      tasks.map_index(2, n => tour.withdraw(tour.bob, "X", "reason {n}"))
    })

    expect replies.map(reply => reply.status()).sorted() == [200, 409]
    expect replies.any(reply => reply.body == tour.show("X").body)
  })
}

test "a finding that asked about a withdrawn picture goes on without it" {
  with_server(() => {
    tour = set_up_with_x()
    tour.expect_question("X")
    tour.withdraw_x()
    tour.answer("P2", "undamaged")
    tour.answer("P3", "damaged")
    tour.expect_bracket(["P2"], "P3", ["Oslo"])
  })
}

test "withdrawing the last picture that's worth asking about gives the bracket" {
  with_server(() => {
    tour = set_up_with_x()
    tour.judge(tour.ann, "P2", "undamaged")
    tour.judge(tour.ann, "P3", "damaged")
    tour.expect_question("X")
    tour.withdraw_x()
    tour.expect_bracket(["P2"], "P3", ["Oslo"])
  })
}

test "a withdrawn picture's file can be uploaded again, as a new picture" {
  with_server(() => {
    var tour = set_up_with_x()
    tour.withdraw_x()
    added = upload(tour.bob, tour.loan, on("05-04"), contents: "X")
    tour.pictures["Y"] = added.text_at("id")
    expect added.json_at("withdrawn") == "null"
    expect added.text_at("sha256") == tour.show("X").text_at("sha256")
    tour.answer("Y", "undamaged")
    tour.answer("P3", "damaged")
    tour.expect_bracket(["Y"], "P3", ["Oslo"])
  })
}

test "withdrawing the only earlier picture leaves the spot uncleared" {
  with_server(() => {
    tour = set_up_with_x(missing: ["P1", "P2", "P3"])
    tour.expect_question("X")
    tour.withdraw_x()

    found = tour.finding()
    expect found.text_at("status") == "never_cleared"
    expect found.text_at("first_damaged.picture.id") == tour.pictures["P4"]
    expect found.json_at("uncleared") == whole_spot
  })
}

test "a withdrawal takes back its uploader's verdict, which stays on record" {
  with_server(() => {
    tour = set_up_with_x()
    tour.judge(tour.bob, "X", each("undamaged", "damaged"))
    tour.judge(tour.ann, "X", "unclear")
    tour.withdraw_x()
    expect tour.ann.get("{tour.damage}/verdicts").int_at("items.size") == 3
    tour.answer("P2", "undamaged")
    tour.answer("P3", "damaged")
    tour.expect_bracket(["P2"], "P3", ["Oslo"])

    for name in ["P3", "P4"] { expect tour.withdraw(tour.ann, name).status() == 200 }
    expect tour.finding().text_at("status") == "unconfirmed"
  })
}

test "a withdrawal doesn't hide another registrar's verdict, or the contradiction that it's in" {
  with_server(() => {
    var tour = set_up_with_x()
    tour.answer("X", "damaged")
    tour.judge(tour.bob, "P3", "undamaged")
    tour.withdraw_x()

    found = tour.finding()
    expect found.text_at("status") == "contradictory" and not found.contains("Bergen")
    expect found.text_at("conflicting.0.picture.withdrawn.reason") == "wrong month"
    expect found.text_at("conflicting.0.verdicts.0.recorded.registrar") == "ann"

    // It's still out of every other damage's search.
    tour.turn_to(tour.mark(tour.ann, tour.scratch_on("P4", x: 10)))
    tour.expect_question("P2")
  })
}

test "a withdrawn picture takes no new verdict or mark" {
  with_server(() => {
    var tour = set_up_with_x()
    tour.withdraw_x()
    for verdict in ["undamaged", "damaged", "unclear"] {
      expect refusal(tour.send(tour.ann, "X", verdict)) == "422 withdrawn"
    }

    scratch = tour.scratch_on("X")
    chip = Mark { ..scratch, x: 10, y: 10, width: 20, height: 20 }
    for mark in [chip, scratch] { expect refusal(tour.mark(tour.ann, mark)) == "422 withdrawn" }

    tour.turn_to(tour.mark(tour.ann, Mark { ..chip, picture: tour.pictures["P4"] }))
    tour.expect_question("P2")
  })
}

test "a verdict that outlasts a withdrawal can be disputed, until it's taken back" {
  with_server(() => {
    (tour, cy) = (set_up_with_x(), sign_up("cy"))
    _ = admit(tour.ann, tour.loan, "cy")
    tour.answer("X", "undamaged")
    tour.answer("P3", "damaged")
    tour.withdraw_x()
    tour.expect_resting_on(["X"])
    expect refusal(tour.mark(cy, tour.scratch_on("X", x: 10))) == "422 withdrawn"

    tour.judge(cy, "X", "damaged")
    expect tour.finding().text_at("status") == "contradictory"
    for registrar in [tour.ann, cy] { tour.judge(registrar, "X", "unclear") }
    tour.expect_question("P2")
    expect refusal(tour.send(cy, "X", "damaged")) == "422 withdrawn"
  })
}

test "a verdict that's sent along with a withdrawal is either refused or counts" {
  with_server(() => {
    tour = set_up_with_x()
    tour.judge(tour.bob, "P3", "undamaged")
    (_, sent) = simulate(only: [], () => {
      tasks.all(() => tour.withdraw_x(), () => tour.send(tour.ann, "X", "damaged"))
    })

    is_saved = sent.status() == 201
    expect is_saved or refusal(sent) == "422 withdrawn"
    expect tour.finding().text_at("status") == if is_saved { "contradictory" } else { "bracketed" }
  })
}

test "whatever fails, a verdict that's taken back during a withdrawal is saved once" {
  with_server(() => {
    tour = set_up_with_x()
    tour.answer("X", "damaged")
    (ann, bob) =
      (tour.ann.with_header("idempotency-key", "a"), tour.bob.with_header("idempotency-key", "b"))
    (_, sent) = simulate(() => {
      tasks.all(() => tour.withdraw(bob, "X"), () => tour.send(ann, "X", "unclear"))
    })

    expect sent.end is not :status(422)
    expect tour.withdraw(bob, "X").status() == 200
    for _ in 0..2 { tour.judge(ann, "X", "unclear") }
    expect tour.ann.get("{tour.damage}/verdicts").int_at("items.size") == 3
    tour.expect_question("P2")
  })
}

test "a verdict that's sent as the last one is taken back is either refused or counts" {
  with_server(() => {
    (tour, cy) = (set_up_with_x(), sign_up("cy"))
    _ = admit(tour.ann, tour.loan, "cy")
    tour.answer("X", "undamaged")
    tour.judge(tour.bob, "P3", "undamaged")
    tour.withdraw_x()
    (_, sent) = simulate(only: [], () => {
      tasks.all(() => tour.judge(tour.ann, "X", "unclear"), () => tour.send(cy, "X", "damaged"))
    })

    is_saved = sent.status() == 201
    expect is_saved or refusal(sent) == "422 withdrawn"
    expect tour.finding().text_at("status") == if is_saved { "contradictory" } else { "bracketed" }
  })
}

test "nobody is named while the first damaged picture is withdrawn, after a restart too" {
  with_server(() => {
    tour = set_up_with_x()
    tour.answer("X", "damaged")
    tour.answer("P2", "undamaged")
    tour.expect_bracket(["P2"], "X", ["Oslo"])

    tour.withdraw_x()
    tour.expect_resting_on(["X"])
    tour.expect_ids("withdrawn_pictures", ["X"])
    found = tour.finding()
    expect found.int_at("pictures.0.verdicts.size") == 1
    expect found.text_at("pictures.0.verdicts.0.verdict") == "damaged"
    expect found.text_at("pictures.0.verdicts.0.recorded.registrar") == "ann"
    kill()
    start([])
    expect tour.finding().body == found.body

    tour.judge(tour.ann, "X", "unclear")
    tour.answer("P3", "undamaged")
    tour.expect_bracket(["P3"], "P4", ["Oslo", "Shipper", "Bergen"])
    tour.expect_ids("withdrawn_pictures", ["X"])
    tour.expect_ids("passed_over", [])
  })
}

test "nobody is named while a withdrawn picture clears the spot, even beside its new upload" {
  with_server(() => {
    var tour = set_up_with_x()
    tour.answer("X", "undamaged")
    tour.answer("P3", "damaged")
    tour.withdraw_x()
    tour.expect_resting_on(["X"])

    tour.add(tour.ann, "Y", on("04-04"), copy_of: "X")
    tour.judge(tour.ann, "Y", "undamaged")
    tour.expect_resting_on(["X"])
    tour.judge(tour.ann, "X", "unclear")
    tour.expect_bracket(["Y"], "P3", ["Oslo"])
  })
}

test "every withdrawn picture from either end is listed, in order of upload" {
  with_server(() => {
    var tour = set_up_scratch()
    for (name, day, verdict) in [
      ("tied", "06-03", "damaged"),
      ("later", "06-04", "damaged"),
      ("clean", "06-02", "undamaged"),
    ] {
      tour.add(tour.bob, name, on(day))
      tour.judge(tour.ann, name, verdict)
    }

    for name in ["clean", "later", "tied"] { expect tour.withdraw(tour.bob, name).status() == 200 }
    tour.expect_resting_on(["tied", "clean"])
  })
}

test "a bracket stands if it doesn't need the withdrawn picture" {
  with_server(() => {
    tour = set_up_with_x()
    for name in ["X", "P3"] { tour.judge(tour.ann, name, "undamaged") }
    tour.withdraw_x()
    tour.expect_bracket(["P3"], "P4", ["Oslo", "Shipper", "Bergen"])
    tour.expect_ids("withdrawn_pictures", ["X"])
  })
}

test "a withdrawal that ends a contradiction is listed, with the others that show the spot" {
  with_server(() => {
    var tour = set_up_scratch()
    tour.add(tour.bob, "X", on("05-04"))
    tour.add(tour.bob, "Z", on("05-04"), width: 260)
    tour.add(tour.bob, "V", on("05-04"), detail: 2)
    tour.judge(tour.bob, "X", "damaged")
    tour.judge(tour.ann, "P3", "undamaged")
    expect tour.finding().text_at("status") == "contradictory"
    tour.expect_ids("withdrawn_pictures", [])

    for name in ["V", "Z", "X"] { expect tour.withdraw(tour.bob, name).status() == 200 }
    tour.expect_bracket(["P3"], "P4", ["Oslo", "Shipper", "Bergen"])
    tour.expect_ids("withdrawn_pictures", ["X", "V"])
  })
}

test "a removed registrar's verdict keeps a withdrawn picture, until they're back and change it" {
  with_server(() => {
    var tour = set_up_scratch()
    tour.add(tour.ann, "X", on("04-04"))
    bob_id = tour.send(tour.bob, "X", "damaged").text_at("recorded.registrar_id")
    tour.judge(tour.ann, "P2", "undamaged")
    expect tour.withdraw(tour.ann, "X").status() == 200
    expect tour.ann.delete("{tour.loan}/registrars/{bob_id}").status() == 204
    tour.judge(tour.ann, "X", "unclear")

    tour.expect_resting_on(["X"])
    found = tour.finding()
    expect found.int_at("pictures.0.verdicts.size") == 2
    for n, (registrar, verdict) in [("bob", "damaged"), ("ann", "unclear")] {
      expect found.text_at("pictures.0.verdicts.{n}.recorded.registrar") == registrar
      expect found.text_at("pictures.0.verdicts.{n}.verdict") == verdict
    }

    _ = admit(tour.ann, tour.loan, "bob")
    tour.judge(tour.bob, "X", "unclear")
    tour.expect_question("P3")
  })
}

test "a mark outlasts the picture that it was made on, and can be confirmed on another" {
  with_server(() => {
    var tour = set_up_scratch()
    expect tour.withdraw(tour.ann, "P4").status() == 200
    expect tour.finding().text_at("status") == "unconfirmed"
    tour.expect_ids("withdrawn_pictures", ["P4"])

    tour.add(tour.ann, "Y", on("06-03"))
    repeated = tour.mark(tour.ann, tour.scratch_on("Y"))
    expect refusal(repeated) == "409 already_marked"
    expect repeated.text_at("message").contains(tour.ann.get(tour.damage).text_at("id"))

    tour.judge(tour.ann, "Y", "damaged")
    tour.expect_question("P2")
  })
}

test "a withdrawn picture can be the first damaged one of a spot that's never cleared" {
  with_server(() => {
    tour = set_up_scratch()
    tour.judge(tour.bob, "P1", "damaged")
    expect tour.withdraw(tour.ann, "P1").status() == 200

    found = tour.finding()
    expect found.text_at("status") == "never_cleared" and not found.contains("custodians")
    expect found.text_at("first_damaged.picture.id") == tour.pictures["P1"]
    expect found.text_at("first_damaged.picture.withdrawn.reason") == "wrong month"
    expect found.json_at("uncleared") == whole_spot
  })
}

test "a blank reason is refused before its sender, and a bad mark before its withdrawn picture" {
  with_server(() => {
    tour = set_up_scratch()
    expect tour.withdraw(tour.bob, "P2", " ").status() == 400
    expect tour.withdraw(tour.ann, "P2").status() == 200

    scratch = tour.scratch_on("P2")
    expect refusal(tour.mark(tour.ann, Mark { ..scratch, size: 11 })) == "422 size_over_area"
    expect refusal(tour.mark(tour.ann, Mark { ..scratch, x: 501 })) == "422 off_face"
    expect refusal(tour.mark(tour.ann, scratch)) == "422 withdrawn"
  })
}

test "a verdict or a mark on a withdrawn picture is refused for that, before it misses the spot" {
  with_server(() => {
    var tour = set_up_scratch()
    tour.add(tour.ann, "Z", on("04-04"), width: 260)
    expect tour.withdraw(tour.ann, "Z").status() == 200
    expect refusal(tour.send(tour.ann, "Z", "damaged")) == "422 withdrawn"
    expect refusal(tour.mark(tour.ann, tour.scratch_on("Z"))) == "422 withdrawn"
    expect judge(tour.ann, "{tour.loan}/damages/none", tour.pictures["Z"], "damaged").status()
      == 404
  })
}
