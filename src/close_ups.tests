// A tour that's photographed in two halves, with a scratch across the seam. At check n, the picture
// Ln shows the left half, and Rn shows the right half a minute later.
import json
import tasks
import server/scenarios { Reply, TestClient, kill, start }
import ./helpers { admit, hand_over, judge, Mark, open_loan, refusal, sign_up, upload, with_server }

with scenarios

// `pictures` has their ids by name.
data Tour {
  ann: TestClient,
  bob: TestClient,
  loan: Text,
  pictures: Map<Text, Text> = Map(),
  damage: Text = "",
}

const checks: List<Text> = ["03-02", "03-04", "06-01", "06-03"]

fn Tour.add(edit self, name: Str, time: Str, columns: Str, detail_mm: Str = "0.1") {
  view = "face=front&{columns}&y_mm=0&height_mm=800&smallest_flaw_mm={detail_mm}"
  @pictures[name] = upload(@ann, @loan, "2026-{time}:00Z", view).text_at("id")
}

fn set_up_tour(
  right: Str = "x_mm=300&width_mm=300",
  mark_x_mm: F64 = 260,
  missing: [Text] = [],
) -> Tour {
  (ann, bob) = (sign_up("ann"), sign_up("bob"))
  var tour = Tour { ann, bob, loan: open_loan(ann) }
  _ = admit(ann, tour.loan, "bob")
  for n, (hour, to) in [("12", "Haulier"), ("08", "Oslo"), ("12", "Shipper"), ("08", "Bergen")] {
    expect hand_over(ann, tour.loan, "2026-{checks[n]}T{hour}:00:00Z", [to]).status() == 201
    tour.add("L{n + 1}", "{checks[n]}T09:00", "x_mm=0&width_mm=300")
    if not missing.has("R{n + 1}") { tour.add("R{n + 1}", "{checks[n]}T09:01", right) }
  }

  tour.mark(mark_x_mm)
  tour
}

// Has Ann mark a scratch on R4, which the other steps are then about.
fn Tour.mark(edit self, x_mm: F64) {
  scratch = Mark { picture: @pictures["R4"], x: x_mm, y: 200, width: 100, height: 10, size: 0.3 }
  id = Mark { ..scratch, separate: @damage != "" }.send(@ann, @loan).text_at("id")
  @damage = "{@loan}/damages/{id}"
}

fn Tour.finding(self) -> Reply { @ann.get("{@damage}/finding") }

fn Tour.send(self, by: TestClient, name: Str, verdict: Str) -> Reply {
  judge(by, @damage, @pictures[name], verdict)
}

fn Tour.judge(self, by: TestClient, name: Str, verdict: Str) {
  expect @send(by, name, verdict).status() == 201
}

// The name of the picture that the finding has at `path`.
fn Tour.name_at(self, path: Str) -> Text {
  id = @finding().text_at("{path}.id")
  @pictures.keys().first_where(name => @pictures[name] == id) else panic("nobody took that picture")
}

fn Tour.names_at(self, path: Str) -> List<Text> {
  List.filled_by(@finding().int_at("{path}.size"), n => @name_at("{path}.{n}.picture"))
}

// Some of the scratch's width, at its full height.
fn strip(x_mm: Str, width_mm: Str) -> Text {
  "\{\"x_mm\":{x_mm},\"y_mm\":200.000,\"width_mm\":{width_mm},\"height_mm\":10.000}"
}

fn Tour.expect_question(self, name: Str) {
  expect @finding().text_at("status") == "needs_verdict" and @name_at("picture") == name
}

fn Tour.expect_bracket(self, cleared_by: [Text], first_damaged: Str, custodians: [Text]) {
  expect @finding().text_at("status") == "bracketed" and @names_at("cleared_by") == cleared_by
  expect @name_at("last_undamaged.picture") == cleared_by[0]
  expect @name_at("first_damaged.picture") == first_damaged
  expect @finding().json_at("custodians") == json.encode(custodians)
}

fn Tour.expect_conflict(self, names: [Text]) {
  expect @finding().text_at("status") == "contradictory" and @names_at("conflicting") == names
}

test "three questions about halves find the leg, and a restart changes nothing" {
  with_server(() => {
    tour = set_up_tour()
    tour.expect_question("R2")
    expect tour.finding().json_at("look_at") == strip("300.000", "60.000")
    tour.judge(tour.ann, "R2", "undamaged")
    tour.expect_question("L3")
    expect tour.finding().json_at("look_at") == strip("260.000", "40.000")
    tour.judge(tour.ann, "L3", "damaged")
    tour.expect_question("L2")
    tour.judge(tour.ann, "L2", "undamaged")
    tour.expect_bracket(["L2", "R2"], "L3", ["Oslo"])

    found = tour.finding().body
    kill()
    start([])
    expect tour.finding().body == found
  })
}

test "a bracket starts when the half that's cleared least was last undamaged" {
  with_server(() => {
    tour = set_up_tour()
    for name in ["L4", "R3"] { tour.judge(tour.ann, name, "undamaged") }
    tour.expect_bracket(["R3", "L4"], "R4", ["Oslo", "Shipper", "Bergen"])
  })
}

test "a half that wasn't photographed for months keeps those months in the bracket" {
  with_server(() => {
    tour = set_up_tour(missing: ["R2", "R3"])
    for name in ["R1", "L3"] { tour.judge(tour.ann, name, "undamaged") }
    tour.judge(tour.ann, "L4", "damaged")
    tour.expect_bracket(["R1", "L3"], "L4", ["Ghent", "Haulier", "Oslo", "Shipper", "Bergen"])
  })
}

test "the narrowest gap between the halves leaves the spot uncleared" {
  with_server(() => {
    tour = set_up_tour(right: "x_mm=300.001&width_mm=299.999")
    for name in ["L3", "R3"] { tour.judge(tour.ann, name, "undamaged") }
    tour.judge(tour.ann, "L4", "damaged")

    found = tour.finding()
    expect found.text_at("status") == "never_cleared" and not found.contains("custodians")
    expect tour.name_at("first_damaged.picture") == "L4"
    expect found.json_at("uncleared") == strip("300.000", "0.001")
  })
}

test "a coarse picture of the damage is contradicted only once both halves are later" {
  with_server(() => {
    var tour = set_up_tour()
    tour.add("W", "03-04T08:59", "x_mm=0&width_mm=600", "1")
    expect refusal(tour.send(tour.ann, "W", "undamaged")) == "422 cannot_clear"
    tour.judge(tour.ann, "W", "damaged")
    for name in ["R1", "L3"] { tour.judge(tour.bob, name, "undamaged") }
    tour.expect_bracket(["R1", "L3"], "W", ["Ghent", "Haulier", "Oslo"])

    tour.judge(tour.bob, "R3", "undamaged")
    tour.expect_conflict(["W", "L3", "R3"])
    tour.judge(tour.bob, "R3", "unclear")
    tour.expect_bracket(["R1", "L3"], "W", ["Ghent", "Haulier", "Oslo"])
  })
}

test "a whole picture is asked about first, and a half can contradict itself" {
  with_server(() => {
    var tour = set_up_tour()
    tour.add("V", "03-02T09:05", "x_mm=0&width_mm=600", "0.2")
    tour.expect_question("V")
    expect tour.finding().json_at("look_at") == strip("260.000", "100.000")
    tour.judge(tour.ann, "V", "undamaged")
    tour.expect_question("L3")
    tour.judge(tour.ann, "L3", "damaged")
    tour.judge(tour.bob, "L3", "undamaged")
    tour.expect_conflict(["L3"])
  })
}

test "a half that only touches the spot has no say" {
  with_server(() => {
    tour = set_up_tour(mark_x_mm: 300)
    expect refusal(tour.send(tour.ann, "L2", "undamaged")) == "422 misses_spot"
    tour.expect_question("R2")
    tour.judge(tour.ann, "R2", "undamaged")
    tour.expect_question("R3")
    tour.judge(tour.ann, "R3", "damaged")
    tour.expect_bracket(["R2"], "R3", ["Oslo"])
  })
}

test "a registrar may clear part of the spot 100 times, which takes no room from anything else" {
  set_time_limit(2m)
  with_server(() => {
    var tour = set_up_tour()
    tour.add("V", "03-02T09:05", "x_mm=0&width_mm=600")
    for (name, verdict) in [("V", "undamaged"), ("L1", "damaged"), ("L1", "unclear")] {
      tour.judge(tour.bob, name, verdict)
    }

    for _ in 0..100 { tour.judge(tour.bob, "L1", "undamaged") }
    expect refusal(tour.send(tour.bob, "L2", "undamaged")) == "409 over_quota"
    tour.judge(tour.bob, "L4", "damaged")
    tour.judge(tour.ann, "L2", "undamaged")
    tour.judge(tour.bob, "V", "undamaged")

    // Neither taking a verdict back nor a restart makes more room.
    tour.judge(tour.bob, "L1", "unclear")
    kill()
    start([])
    expect refusal(tour.send(tour.bob, "L1", "undamaged")) == "409 over_quota"

    tour.mark(x_mm: 250)
    tour.judge(tour.bob, "L2", "undamaged")
  })
}

test "of two verdicts that are sent at once, only one gets the last place" {
  set_time_limit(2m)
  with_server(() => {
    tour = set_up_tour()
    for _ in 0..99 { tour.judge(tour.bob, "L1", "undamaged") }
    (left, right) = simulate(only: [], () => {
      tasks.all(
        () => tour.send(tour.bob, "L2", "undamaged").status(),
        () => tour.send(tour.bob, "R2", "undamaged").status(),
      )
    })

    expect [left, right].sorted() == [201, 409]
  })
}
