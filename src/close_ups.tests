// A tour that's photographed in two halves, with a scratch across the seam. At check n, the picture
// Ln shows the left half, and Rn shows the right half a minute later.
import tasks
import server/scenarios { kill, start }
import ./helpers { Mark, refusal, with_server }
import ./tours { checks, on, open_tour, set_up_scratch, Tour }

with scenarios

// Ann has marked the scratch on R4. `right` is where the right half begins, and how wide it is.
fn set_up_halves(
  right: (F64, F64) = (300, 300),
  scratch_x: F64 = 260,
  missing: [Text] = [],
) -> Tour {
  var tour = open_tour()
  tour.record_handovers()
  for n, day in checks {
    tour.add(tour.ann, "L{n + 1}", on(day), width: 300)
    if not missing.has("R{n + 1}") {
      tour.add(tour.ann, "R{n + 1}", on(day, "09:01"), x: right.0, width: right.1)
    }
  }

  tour.turn_to(tour.mark(tour.ann, tour.scratch_on("R4", scratch_x)))
  tour
}

// Some of the scratch's width, at its full height.
fn strip(x_mm: Str, width_mm: Str) -> Text {
  "\{\"x_mm\":{x_mm},\"y_mm\":200.000,\"width_mm\":{width_mm},\"height_mm\":10.000}"
}

test "three questions about halves find the leg, and a restart changes nothing" {
  with_server(() => {
    tour = set_up_halves()
    tour.expect_question("R2")
    expect tour.finding().json_at("look_at") == strip("300.000", "60.000")
    tour.judge(tour.ann, "R2", "undamaged")
    tour.expect_question("L3")
    expect tour.finding().json_at("look_at") == strip("260.000", "40.000")
    tour.judge(tour.ann, "L3", "damaged")
    tour.expect_question("L2")
    tour.judge(tour.ann, "L2", "undamaged")
    tour.expect_bracket(["L2", "R2"], "L3", ["Oslo"])

    found = tour.finding().body
    kill()
    start([])
    expect tour.finding().body == found
  })
}

test "a bracket starts when the half that's cleared least was last undamaged" {
  with_server(() => {
    tour = set_up_halves()
    for name in ["L4", "R3"] { tour.judge(tour.ann, name, "undamaged") }
    tour.expect_bracket(["R3", "L4"], "R4", ["Oslo", "Shipper", "Bergen"])
  })
}

test "a half that wasn't photographed for months keeps those months in the bracket" {
  with_server(() => {
    tour = set_up_halves(missing: ["R2", "R3"])
    for name in ["R1", "L3"] { tour.judge(tour.ann, name, "undamaged") }
    tour.judge(tour.ann, "L4", "damaged")
    tour.expect_bracket(["R1", "L3"], "L4", ["Ghent", "Haulier", "Oslo", "Shipper", "Bergen"])
  })
}

test "the narrowest gap between the halves leaves the spot uncleared" {
  with_server(() => {
    tour = set_up_halves(right: (300.001, 299.999))
    for name in ["L3", "R3"] { tour.judge(tour.ann, name, "undamaged") }
    tour.judge(tour.ann, "L4", "damaged")

    found = tour.finding()
    expect found.text_at("status") == "never_cleared" and not found.contains("custodians")
    expect found.text_at("first_damaged.picture.id") == tour.pictures["L4"]
    expect found.json_at("uncleared") == strip("300.000", "0.001")
  })
}

test "a coarse picture of the damage is contradicted only once both halves are later" {
  with_server(() => {
    var tour = set_up_halves()
    tour.add(tour.ann, "W", on("03-04", "08:59"), detail: 1)
    expect refusal(tour.send(tour.ann, "W", "undamaged")) == "422 cannot_clear"
    tour.judge(tour.ann, "W", "damaged")
    for name in ["R1", "L3"] { tour.judge(tour.bob, name, "undamaged") }
    tour.expect_bracket(["R1", "L3"], "W", ["Ghent", "Haulier", "Oslo"])

    tour.judge(tour.bob, "R3", "undamaged")
    tour.expect_conflict(["W", "L3", "R3"])
    tour.judge(tour.bob, "R3", "unclear")
    tour.expect_bracket(["R1", "L3"], "W", ["Ghent", "Haulier", "Oslo"])
  })
}

test "a whole picture is asked about first, and a half can contradict itself" {
  with_server(() => {
    var tour = set_up_halves()
    tour.add(tour.ann, "V", on("03-02", "09:05"), detail: 0.2)
    tour.expect_question("V")
    expect tour.finding().json_at("look_at") == strip("260.000", "100.000")
    tour.judge(tour.ann, "V", "undamaged")
    tour.expect_question("L3")
    tour.judge(tour.ann, "L3", "damaged")
    tour.judge(tour.bob, "L3", "undamaged")
    tour.expect_conflict(["L3"])
  })
}

test "a half that only touches the spot has no say" {
  with_server(() => {
    tour = set_up_halves(scratch_x: 300)
    expect refusal(tour.send(tour.ann, "L2", "undamaged")) == "422 misses_spot"
    tour.expect_question("R2")
    tour.judge(tour.ann, "R2", "undamaged")
    tour.expect_question("R3")
    tour.judge(tour.ann, "R3", "damaged")
    tour.expect_bracket(["R2"], "R3", ["Oslo"])
  })
}

test "a half from the time of the first damage isn't asked about, but can move the bracket's start" {
  with_server(() => {
    var tour = set_up_scratch(missing: ["P2", "P3"])
    tour.add(tour.ann, "L2", on("03-04"), width: 300)
    tour.add(tour.ann, "L3", on("06-01"), width: 300)
    tour.add(tour.ann, "R3", on("06-01"), x: 300, width: 300)
    for name in ["P1", "L2"] { tour.judge(tour.ann, name, "undamaged") }
    tour.judge(tour.ann, "L3", "damaged")
    tour.expect_bracket(["P1", "L2"], "L3", ["Ghent", "Haulier", "Oslo"])

    tour.judge(tour.ann, "R3", "unclear")
    tour.expect_bracket(["P1", "L2"], "L3", ["Ghent", "Haulier", "Oslo"])
    tour.expect_ids("passed_over", [])

    tour.judge(tour.ann, "R3", "undamaged")
    tour.expect_bracket(["L2", "R3"], "L3", ["Oslo"])
  })
}

test "a registrar may clear part of the spot 100 times, which takes no room from anything else" {
  set_time_limit(2m)
  with_server(() => {
    var tour = set_up_halves()
    tour.add(tour.ann, "V", on("03-02", "09:05"))
    for (name, verdict) in [("V", "undamaged"), ("L1", "damaged"), ("L1", "unclear")] {
      tour.judge(tour.bob, name, verdict)
    }

    for _ in 0..100 { tour.judge(tour.bob, "L1", "undamaged") }
    expect refusal(tour.send(tour.bob, "L2", "undamaged")) == "409 over_quota"
    tour.judge(tour.bob, "L4", "damaged")
    tour.judge(tour.ann, "L2", "undamaged")
    tour.judge(tour.bob, "V", "undamaged")

    // Neither taking a verdict back nor a restart makes more room.
    tour.judge(tour.bob, "L1", "unclear")
    kill()
    start([])
    expect refusal(tour.send(tour.bob, "L1", "undamaged")) == "409 over_quota"

    tour.turn_to(tour.mark(tour.ann, Mark { ..tour.scratch_on("R4", x: 250), separate: true }))
    tour.judge(tour.bob, "L2", "undamaged")
  })
}

test "of two verdicts that are sent at once, only one gets the last place" {
  set_time_limit(2m)
  with_server(() => {
    tour = set_up_halves()
    for _ in 0..99 { tour.judge(tour.bob, "L1", "undamaged") }
    (left, right) = simulate(only: [], () => {
      tasks.all(
        () => tour.send(tour.bob, "L2", "undamaged").status(),
        () => tour.send(tour.bob, "R2", "undamaged").status(),
      )
    })

    expect [left, right].sorted() == [201, 409]
  })
}
