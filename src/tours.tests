// A loan that several files' scenes share. Ann leads it, with Bob as a registrar, and its steps
// refer to pictures by name.
import json
import server/scenarios { Reply, TestClient }
import ./helpers { admit, hand_over, judge, Mark, open_loan, sign_up, upload, withdraw }

// `pictures` has their ids by name, and `damage` is the path of the one that the steps are about.
pub data Tour {
  ann: TestClient,
  bob: TestClient,
  loan: Text,
  pictures: Map<Text, Text> = Map(),
  damage: Text = "",
}

// The days on which the object changes hands, and is photographed.
pub const checks: List<Text> = ["03-02", "03-04", "06-01", "06-03"]

// A time on a day of 2026, in UTC.
pub fn on(day: Str, time: Str = "09:00") -> Text { "2026-{day}T{time}:00Z" }

// It has no handovers or pictures yet.
pub fn open_tour() -> Tour {
  (ann, bob) = (sign_up("ann"), sign_up("bob"))
  loan = open_loan(ann)
  _ = admit(ann, loan, "bob")
  Tour { ann, bob, loan }
}

pub fn Tour.record_handovers(self) {
  for n, (hour, to) in [("12", "Haulier"), ("08", "Oslo"), ("12", "Shipper"), ("08", "Bergen")] {
    expect hand_over(@ann, @loan, on(checks[n], "{hour}:00"), [to]).status() == 201
  }
}

// The usual tour, on which Ann has taken P1 to P4 of the whole front, one at each check.
pub fn set_up_tour(missing: [Text] = []) -> Tour {
  var tour = open_tour()
  tour.record_handovers()
  for n, day in checks {
    name = "P{n + 1}"
    if not missing.has(name) { tour.add(tour.ann, name, on(day)) }
  }

  tour
}

// The same, once Ann has marked the scratch on P4.
pub fn set_up_scratch(missing: [Text] = []) -> Tour {
  var tour = set_up_tour(missing)
  tour.turn_to(tour.mark(tour.ann, tour.scratch_on("P4")))
  tour
}

// Uploads a picture of the front at its full height. Its file is its own, unless it's a `copy_of`
// another's.
pub fn Tour.add(
  edit self,
  by: TestClient,
  name: Str,
  taken_at: Str,
  x: F64 = 0,
  width: F64 = 600,
  detail: F64 = 0.1,
  copy_of: Str? = none,
) {
  view = "face=front&x_mm={x}&y_mm=0&width_mm={width}&height_mm=800&smallest_flaw_mm={detail}"
  @pictures[name] = upload(by, @loan, taken_at, view, contents: copy_of else name).text_at("id")
}

// The tour's scratch is 100 mm long, and lies across the middle of the front.
pub fn Tour.scratch_on(self, name: Str, x: F64 = 260) -> Mark {
  Mark { picture: @pictures[name], x, y: 200, width: 100, height: 10, size: 0.3, separate: false }
}

pub fn Tour.mark(self, by: TestClient, mark: Mark) -> Reply { mark.send(by, @loan) }

// Has the other steps be about the damage that this reply made.
pub fn Tour.turn_to(edit self, marked: Reply) {
  expect marked.status() == 201
  @damage = "{@loan}/damages/{marked.text_at("id")}"
}

pub fn Tour.withdraw(self, by: TestClient, name: Str, reason: Str = "wrong month") -> Reply {
  withdraw(by, @loan, @pictures[name], reason)
}

pub fn Tour.show(self, name: Str) -> Reply { @ann.get("{@loan}/pictures/{@pictures[name]}") }
pub fn Tour.finding(self) -> Reply { @ann.get("{@damage}/finding") }

pub fn Tour.expect_question(self, name: Str) {
  found = @finding()
  expect found.text_at("status") == "needs_verdict"
  expect found.text_at("picture.id") == @pictures[name]
}

pub fn Tour.send(self, by: TestClient, name: Str, verdict: Str) -> Reply {
  judge(by, @damage, @pictures[name], verdict)
}

pub fn Tour.judge(self, by: TestClient, name: Str, verdict: Str) {
  expect @send(by, name, verdict).status() == 201
}

pub fn Tour.answer(self, name: Str, verdict: Str) {
  @expect_question(name)
  @judge(@ann, name, verdict)
}

pub fn Tour.expect_bracket(self, cleared_by: [Text], first_damaged: Str, custodians: [Text]) {
  found = @finding()
  expect found.text_at("status") == "bracketed" and @names_in(found, "cleared_by") == cleared_by
  expect found.text_at("last_undamaged.picture.id") == @pictures[cleared_by[0]]
  expect found.text_at("first_damaged.picture.id") == @pictures[first_damaged]
  expect found.json_at("custodians") == json.encode(custodians)
}

pub fn Tour.expect_conflict(self, names: [Text]) {
  found = @finding()
  expect found.text_at("status") == "contradictory" and @names_in(found, "conflicting") == names
}

// The names of the pictures that a finding lists in that field, with their verdicts.
fn Tour.names_in(self, found: Reply, field: Str) -> List<Text> {
  List.filled_by(found.int_at("{field}.size"), n => {
    id = found.text_at("{field}.{n}.picture.id")
    @pictures.keys().first_where(name => @pictures[name] == id) else panic("nobody took that one")
  })
}

// Expects the finding to have the ids of just these pictures in that field, in this order.
pub fn Tour.expect_ids(self, field: Str, names: [Text]) {
  expect @finding().json_at(field) == json.encode(names.map(name => @pictures[name]))
}
