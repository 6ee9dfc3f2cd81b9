// A tour that several files' scenes share. Ann leads it, with Bob as a registrar, and has uploaded
// P1 to P4 of the whole front.
import json
import server/scenarios { Reply, TestClient }
import ./helpers { admit, hand_over, jpeg, judge, Mark, open_loan, sign_up, withdraw }

// `pictures` has their ids by name.
pub data Tour {
  ann: TestClient,
  bob: TestClient,
  loan: Text,
  pictures: Map<Text, Text> = Map(),
  damage: Text = "",
}

const checks: List<Text> = ["03-02", "03-04", "06-01", "06-03"]

pub fn set_up_tour(missing: [Text] = []) -> Tour {
  (ann, bob) = (sign_up("ann"), sign_up("bob"))
  var tour = Tour { ann, bob, loan: open_loan(ann) }
  _ = admit(ann, tour.loan, "bob")
  for n, (hour, to) in [("12", "Haulier"), ("08", "Oslo"), ("12", "Shipper"), ("08", "Bergen")] {
    expect hand_over(ann, tour.loan, "2026-{checks[n]}T{hour}:00:00Z", [to]).status() == 201
    name = "P{n + 1}"
    if not missing.has(name) { _ = tour.add(ann, name, checks[n], jpeg(name)) }
  }

  tour
}

// The same, once Ann has marked the scratch on P4.
pub fn set_up_scratch(missing: [Text] = []) -> Tour {
  var tour = set_up_tour(missing)
  tour.turn_to(tour.mark(tour.ann, tour.scratch_on("P4")))
  tour
}

pub fn Tour.add(
  edit self,
  by: TestClient,
  name: Str,
  day: Str,
  file: [u8],
  detail_mm: Str = "0.1",
  width_mm: Int = 600,
) -> Reply {
  view = "face=front&x_mm=0&y_mm=0&width_mm={width_mm}&height_mm=800&smallest_flaw_mm={detail_mm}"
  stated = "{view}&taken_at=2026-{day}T09:00:00Z&occasion=packing"
  added = by.call_with_bytes("POST", "{@loan}/pictures?{stated}", file)
  @pictures[name] = added.text_at("id")
  added
}

// The tour's scratch is 100 mm long, and lies across the middle of the front.
pub fn Tour.scratch_on(self, name: Str, x: F64 = 260) -> Mark {
  Mark { picture: @pictures[name], x, y: 200, width: 100, height: 10, size: 0.3, separate: false }
}

pub fn Tour.mark(self, by: TestClient, mark: Mark) -> Reply { mark.send(by, @loan) }

// Has the other steps be about the damage that this reply made.
pub fn Tour.turn_to(edit self, marked: Reply) {
  expect marked.status() == 201
  @damage = "{@loan}/damages/{marked.text_at("id")}"
}

pub fn Tour.withdraw(self, by: TestClient, name: Str, reason: Str = "wrong month") -> Reply {
  withdraw(by, @loan, @pictures[name], reason)
}

pub fn Tour.show(self, name: Str) -> Reply { @ann.get("{@loan}/pictures/{@pictures[name]}") }
pub fn Tour.finding(self) -> Reply { @ann.get("{@damage}/finding") }

pub fn Tour.expect_question(self, name: Str) {
  found = @finding()
  expect found.text_at("status") == "needs_verdict"
  expect found.text_at("picture.id") == @pictures[name]
}

pub fn Tour.send(self, by: TestClient, name: Str, verdict: Str) -> Reply {
  judge(by, @damage, @pictures[name], verdict)
}

pub fn Tour.judge(self, by: TestClient, name: Str, verdict: Str) {
  expect @send(by, name, verdict).status() == 201
}

pub fn Tour.answer(self, name: Str, verdict: Str) {
  @expect_question(name)
  @judge(@ann, name, verdict)
}

pub fn Tour.expect_bracket(self, last_undamaged: Str, first_damaged: Str, custodians: [Text]) {
  found = @finding()
  expect found.text_at("status") == "bracketed"
  expect found.text_at("last_undamaged.picture.id") == @pictures[last_undamaged]
  expect found.text_at("first_damaged.picture.id") == @pictures[first_damaged]
  expect found.json_at("custodians") == json.encode(custodians)
}

// Expects the finding to have the ids of just these pictures in that field, in this order.
pub fn Tour.expect_ids(self, field: Str, names: [Text]) {
  expect @finding().json_at(field) == json.encode(names.map(name => @pictures[name]))
}
