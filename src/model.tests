// Compares the whole server with a slow model that's written from the spec, and calls none of its
// code. A face is a grid of cells, 10 mm square. There are two loans, and one has two damages.
import json
import server/scenarios { Reply, TestClient }
import ./helpers {
  admit, hand_over, judge, Mark, noon, open_loan, photograph, refusal, sign_up, with_server,
  withdraw,
}

with scenarios

type Day = Int where 1 <= it <= 7
type Pick = Int where 0 <= it <= 11
type Answer = undamaged | damaged | unclear
type Person = ann | bob

table Loan | lender: Str {
  portrait | "Ghent"
  vase     | "Delft"
}

// Some share custody, a name turns up in several, and the object may go back to a lender.
type Party = haulage | escorted | oslo | courier_in_oslo | ghent | named_twice

table names_in(party: Party) -> List<Text> {
  :haulage         => ["Haulage"]
  :escorted        => ["Haulage", "Courier"]
  :oslo            => ["Oslo"]
  :courier_in_oslo => ["Oslo", "Courier"]
  :ghent           => ["Ghent"]
  :named_twice     => ["Store", "Store"]
}

// The frames are named for how they lie around the scratch.
table Frame   | face: Str | left: Int | top: Int | columns: Int | rows: Int | detail_mm: Int {
  whole       | "front"   | 0         | 0        | 6            | 7         | 1
  tight       | "front"   | 2         | 3        | 2            | 2         | 2
  wide        | "front"   | 1         | 3        | 5            | 2         | 2
  tall        | "front"   | 2         | 1        | 2            | 6         | 1
  coarse      | "front"   | 0         | 0        | 6            | 7         | 3
  left_half   | "front"   | 0         | 0        | 3            | 7         | 1
  right_half  | "front"   | 3         | 0        | 3            | 7         | 1
  top_half    | "front"   | 0         | 0        | 6            | 4         | 1
  bottom_half | "front"   | 0         | 4        | 6            | 3         | 1
  dim_left    | "front"   | 0         | 0        | 3            | 7         | 2
  corner      | "front"   | 3         | 3        | 3            | 1         | 1
  to_left     | "front"   | 0         | 0        | 2            | 7         | 1
  to_right    | "front"   | 4         | 0        | 2            | 7         | 1
  above       | "front"   | 0         | 0        | 6            | 3         | 1
  below       | "front"   | 0         | 5        | 6            | 2         | 1
  back        | "back"    | 0         | 0        | 6            | 7         | 1
}

// The frames that show only some of the scratch.
table CloseUp | frame: Frame {
  left        | :left_half
  right       | :right_half
  top         | :top_half
  bottom      | :bottom_half
  dim         | :dim_left
  corner      | :corner
}

// They're all on the front.
table Damage | loan: Loan | left: Int | top: Int | columns: Int | rows: Int | size_mm: Int {
  scratch    | :portrait  | 2         | 3        | 2            | 2         | 2
  chip       | :portrait  | 3         | 1        | 1            | 3         | 1
  dent       | :vase      | 2         | 3        | 2            | 2         | 3
}

type Step =
  | take_picture(Loan, Day, Frame)
  | withdraw_picture(Person, Loan, Pick)
  | judge_newest(Damage, Answer)
  | answer_question(Damage, Answer)
  | give_verdict(Person, Damage, Pick, Answer)
  | record_handover(Person, Loan, Day, Party)
  | strike_handover(Loan, Day)

// ## Pictures

// Bob uploads them all.
data Shot {
  id: Text,
  day: Int,
  frame: Frame,
  answers: Map<(Damage, Person), Answer> = Map(),
  is_withdrawn: Bool = false,
}

// Bob's withdrawal can't hide what Ann says.
fn Shot.is_in_search(self, damage: Damage) -> Bool {
  not @is_withdrawn or @answers.get((damage, :ann)) is some(:damaged | :undamaged)
}

fn cells(left: Int, top: Int, columns: Int, rows: Int) -> List<(Int, Int)> {
  List.filled_by(columns * rows, n => (left + n % columns, top + n / columns))
}

fn Damage.cells(self) -> List<(Int, Int)> { cells(@left, @top, @columns, @rows) }

fn Damage.overlapping(self) -> List<Damage> {
  Damage.all.filter(other => {
    other != self and other.loan == @loan and other.cells().any(cell => @cells().has(cell))
  })
}

fn Frame.has_cell(self, cell: (Int, Int)) -> Bool {
  @face == "front" and cells(@left, @top, @columns, @rows).has(cell)
}

// What it shows of the damage.
fn Shot.part(self, damage: Damage) -> List<(Int, Int)> {
  damage.cells().filter(cell => @frame.has_cell(cell))
}

fn Shot.is_sharp(self, damage: Damage) -> Bool { @frame.detail_mm <= damage.size_mm }
fn Shot.is_whole(self, damage: Damage) -> Bool { @part(damage) == damage.cells() }

fn Shot.is_partial(self, damage: Damage, answer: Answer) -> Bool {
  answer is :undamaged and not @is_whole(damage)
}

// The status of the reply to this answer, and the code of a refusal, for someone who has given this
// many partial ones.
fn Shot.outcome(self, damage: Damage, answer: Answer, partials: Int) -> Text {
  if not @is_in_search(damage) { return "422 withdrawn" }
  if @part(damage).is_empty() { return "422 misses_spot" }
  if answer is :undamaged and not @is_sharp(damage) { return "422 cannot_clear" }
  if @is_partial(damage, answer) and partials >= 100 { "409 over_quota" } else { "201" }
}

fn Shot.was_judged(self, damage: Damage, answer: Answer) -> Bool {
  Person.all.any(person => @answers.get((damage, person)) == answer)
}

// Each person's latest answer, as in "ann damaged".
fn Shot.verdicts(self, damage: Damage) -> List<Text> {
  Person.all.filter_map(person => {
    @answers.get((damage, person)).map(answer => "{person.name} {answer.name}")
  })
}

// ## Custody

data Handover { id: Text, to: Party, note: Text, by: Person }

// `handovers` has those that count, by their day.
data Tour { path: Text, shots: List<Shot> = [], handovers: Map<Int, Handover> = Map() }

// The day of the last handover before the afternoon of this one, or none if the lender has it yet.
fn Tour.leg_on(self, day: Int) -> Int? { @handovers.keys().filter(each => each <= day).max() }

fn noon_or_null(day: Int?) -> Text { day.map(each => json.quote(noon(each))) else "null" }

// Follows the object through each afternoon between the two pictures.
fn expect_custody(found: Reply, loan: Loan, tour: Tour, start: Int, end: Int) {
  var legs = List<Int?>(), custodians = List<Text>()
  for day in start..end { legs.push_unique(tour.leg_on(day)) }
  expect found.int_at("legs.size") == legs.size

  for n, since in legs {
    began = since.map(day => tour.handovers[day])
    names = began.map(handover => names_in(handover.to)) else [copy loan.lender]
    for name in names { custodians.push_unique(name) }
    until = tour.handovers.keys().filter(day => day > (since else 0)).min()
    expect found.json_at("legs.{n}.custodians") == json.encode(names)
    expect found.json_at("legs.{n}.from") == noon_or_null(since)
    expect found.json_at("legs.{n}.until") == noon_or_null(until)
    expect found.text_at("legs.{n}.note") == (began?.note else "")
    if began is some(handover) {
      expect found.text_at("legs.{n}.recorded.registrar") == handover.by.name
    } else {
      expect found.json_at("legs.{n}.recorded") == "null"
    }
  }

  expect found.json_at("custodians") == json.encode(custodians)
}

fn expect_nobody_named(found: Reply) {
  expect Party.all.all(party => names_in(party).all(name => not found.body.contains(name)))
  expect Loan.all.all(loan => not found.body.contains(loan.lender))
}

// ## Findings

// Expects the reply to have one of these shots at `path`, with the verdicts that count. Returns it.
fn expect_judged(found: Reply, path: Str, damage: Damage, among: [Shot]) -> Shot {
  shot = among.first_where(each => each.id == found.text_at("{path}.picture.id"))
    else panic("it shows the wrong picture")
  shown = List.filled_by(found.int_at("{path}.verdicts.size"), n => {
    verdict = "{path}.verdicts.{n}"
    "{found.text_at("{verdict}.recorded.registrar")} {found.text_at("{verdict}.verdict")}"
  })

  expect shown.sorted() == shot.verdicts(damage)
  expect (found.json_at("{path}.picture.withdrawn") != "null") == shot.is_withdrawn
  shot
}

// How many days are still in doubt after the less helpful answer about this one.
fn worst_case(candidates: [Shot], asked: Int) -> Int {
  days = Set.of(candidates.map(shot => shot.day))
  max(days.count(day => day < asked), days.count(day => day > asked))
}

// Expects the reply to have the smallest area that holds these cells at `path`.
fn expect_area(found: Reply, path: Str, inside: [(Int, Int)]) {
  (xs, ys) = (inside.map(cell => cell.0 * 10).sorted(), inside.map(cell => cell.1 * 10).sorted())
  shown = ["x", "y", "width", "height"].map(name => found.json_at("{path}.{name}_mm"))
  wanted = [xs[0], ys[0], xs[xs.size - 1] + 10 - xs[0], ys[ys.size - 1] + 10 - ys[0]]
  expect shown == wanted.map(mm => "{mm}.000")
}

fn expect_question(found: Reply, damage: Damage, worth_asking: [Shot]) {
  has_whole = worth_asking.any(shot => shot.is_whole(damage))
  candidates = worth_asking.filter(shot => shot.is_whole(damage) == has_whole)
  asked = candidates.first_where(shot => shot.id == found.text_at("picture.id"))
    else panic("it asks about a picture that isn't worth judging")
  expect found.text_at("picture.file").ends_with("/pictures/{asked.id}/file")
  expect_area(found, "look_at", asked.part(damage))
  for other in candidates {
    expect worst_case(candidates, asked.day) <= worst_case(candidates, other.day)
    expect other.day <= asked.day
      or worst_case(candidates, asked.day) < worst_case(candidates, other.day)
    if other.day == asked.day {
      expect other.part(damage).size <= asked.part(damage).size
      expect other.part(damage).size < asked.part(damage).size
        or asked.frame.detail_mm <= other.frame.detail_mm
    }
  }
}

// The day of the latest of these pictures that shows the cell, or 0 if none does.
fn cleared_until(clean: [Shot], cell: (Int, Int)) -> Int {
  clean.filter(shot => shot.frame.has_cell(cell)).map(shot => shot.day).max() else 0
}

// Expects the reply to list just these shots at `path`, in this order.
fn expect_listed(found: Reply, path: Str, damage: Damage, shots: [Shot]) {
  expect found.int_at("{path}.size") == shots.size
  for n, shot in shots { _ = expect_judged(found, "{path}.{n}", damage, [shot]) }
}

fn expect_finding(found: Reply, damage: Damage, tour: Tour) {
  shots = tour.shots.filter(shot => shot.is_in_search(damage))
  status = found.text_at("status")
  expect found.json_at("size_mm") == "{damage.size_mm}.000"
  withdrawn = tour.shots.filter(shot => shot.is_withdrawn and not shot.part(damage).is_empty())
  expect found.json_at("withdrawn_pictures") == json.encode(withdrawn.map(shot => shot.id))

  clean = shots.filter(shot => shot.was_judged(damage, :undamaged))
  damaged = shots.filter(shot => shot.was_judged(damage, :damaged))
  contradicted = damaged.filter(shot => {
    shot.part(damage).all(cell => cleared_until(clean, cell) >= shot.day)
  })

  conflicting = shots.filter(shot => {
    contradicted.has(shot)
      or (clean.has(shot) and contradicted.any(other => {
        other.day <= shot.day and other.part(damage).any(cell => shot.frame.has_cell(cell))
      }))
  })

  in_doubt = shots.filter(shot => {
    shot.is_sharp(damage)
      and not shot.is_withdrawn
      and damaged.all(other => shot.day < other.day)
      and shot.part(damage).any(cell => cleared_until(clean, cell) < shot.day)
  })

  worth_asking = in_doubt.filter(shot => shot.verdicts(damage).is_empty())
  passed_over = in_doubt.filter(shot => {
    shot.was_judged(damage, :unclear) and not clean.has(shot) and not damaged.has(shot)
  })

  uncleared = damage.cells().filter(cell => cleared_until(clean, cell) == 0)
  end = damaged.map(shot => shot.day).min() else 0
  latest =
    clean.filter(shot => shot.part(damage).any(cell => cleared_until(clean, cell) == shot.day))
  doubted = shots.filter(shot => {
    shot.is_withdrawn and (latest.has(shot) or (damaged.has(shot) and shot.day == end))
  })

  if damaged.is_empty() {
    expect status == "unconfirmed"
  } else if not conflicting.is_empty() {
    expect status == "contradictory"
    expect_listed(found, "conflicting", damage, conflicting.sorted_by(shot => shot.day))
  } else if not worth_asking.is_empty() {
    expect status == "needs_verdict"
    expect_question(found, damage, worth_asking)
  } else if uncleared.is_empty() and not doubted.is_empty() {
    expect status == "rests_on_withdrawn"
    expect_listed(found, "pictures", damage, doubted)
  } else {
    expect status == if uncleared.is_empty() { "bracketed" } else { "never_cleared" }
    expect expect_judged(found, "first_damaged", damage, damaged).day == end
    expect found.json_at("passed_over") == json.encode(passed_over.map(shot => shot.id))
  }

  if status == "never_cleared" { expect_area(found, "uncleared", uncleared) }
  if status == "bracketed" {
    expect_listed(found, "cleared_by", damage, latest.sorted_by(shot => shot.day))
    expect found.json_at("last_undamaged") == found.json_at("cleared_by.0")
    start = expect_judged(found, "last_undamaged", damage, latest).day
    expect_custody(found, damage.loan, tour, start, end)
  } else {
    expect_nobody_named(found)
  }
}

// ## Taking steps on both

// Each list is in the order of Person, Loan or Damage. `damages` has their paths.
data World {
  people: List<TestClient>,
  tours: List<Tour>,
  damages: List<Text> = [],
  partials: Map<(Damage, Person), Int> = Map(),
}

fn Frame.query(self) -> Text {
  corner = "x_mm={@left * 10}&y_mm={@top * 10}"
  size = "width_mm={@columns * 10}&height_mm={@rows * 10}"
  "face={@face}&{corner}&{size}&smallest_flaw_mm={@detail_mm}"
}

fn Damage.marked_on(self, picture: Str) -> Mark {
  (x, y, width, height) = (F64(@left * 10), F64(@top * 10), F64(@columns * 10), F64(@rows * 10))
  Mark {
    picture,
    x,
    y,
    width,
    height,
    size: F64(@size_mm),
    separate: not @overlapping().is_empty(),
  }
}

// Each loan has pictures from days 1, 3 and 6, and Ann has marked each damage on the last.
fn set_up_world() -> World {
  ann = sign_up("ann")
  tours = Loan.all.map(loan => Tour { path: open_loan(ann, loan.lender) })
  var world = World { people: [ann, sign_up("bob")], tours }
  for loan in Loan.all {
    _ = admit(ann, tours[Int(loan)].path, "bob")
    for day in [1, 3, 6] { world.apply(:take_picture(loan, day, :whole)) }
  }

  for damage in Damage.all {
    edit tour = world.tours[Int(damage.loan)]
    id = damage.marked_on(tour.shots[2].id).send(ann, tour.path).text_at("id")
    tour.shots[2].answers[(damage, :ann)] = :damaged
    world.damages.push("{tour.path}/damages/{id}")
  }

  world
}

fn World.finding(self, damage: Damage) -> Reply {
  @people[Int(Person.bob)].get("{@damages[Int(damage)]}/finding")
}

fn World.give_verdict(edit self, person: Person, damage: Damage, pick: Int, answer: Answer) {
  edit shots = @tours[Int(damage.loan)].shots
  edit shot = shots[pick % shots.size]
  reply = judge(@people[Int(person)], @damages[Int(damage)], shot.id, answer.name)
  outcome = if reply.status() == 201 { "201" } else { refusal(reply) }
  expect outcome == shot.outcome(damage, answer, @partials.get((damage, person)) else 0)
  if outcome != "201" { return }
  shot.answers[(damage, person)] = answer
  if shot.is_partial(damage, answer) { @partials.increment((damage, person)) }
}

fn World.apply(edit self, step: Step) {
  (ann, bob) = (@people[0], @people[1])
  match step {
    :take_picture(loan, day, frame) => {
      edit tour = @tours[Int(loan)]
      tour.shots.push(Shot { id: photograph(bob, tour.path, day, frame.query()), day, frame })
    }
    :withdraw_picture(person, loan, pick) => {
      edit tour = @tours[Int(loan)]
      edit shot = tour.shots[pick % tour.shots.size]
      status = withdraw(@people[Int(person)], tour.path, shot.id).status()
      expect status == if person is :ann { 403 } else if shot.is_withdrawn { 409 } else { 200 }
      if person is :bob { shot.is_withdrawn = true }
    }
    :answer_question(damage, answer) => {
      question = @finding(damage)
      if question.text_at("status") != "needs_verdict" { return }
      shots = @tours[Int(damage.loan)].shots
      pick = shots.find_where(each => each.id == question.text_at("picture.id"))
        else panic("it asked about a picture that nobody took")
      expect shots[pick].outcome(damage, answer, partials: 0) == "201"
      @give_verdict(:ann, damage, pick, answer)
      expect @finding(damage).text_at("status") != "contradictory"
    }
    :give_verdict(person, damage, pick, answer) => @give_verdict(person, damage, pick, answer)
    :judge_newest(damage, answer) => {
      @give_verdict(:bob, damage, @tours[Int(damage.loan)].shots.size - 1, answer)
    }
    :record_handover(person, loan, day, to) => {
      edit tour = @tours[Int(loan)]
      note = "crate {day} for {to.name}"
      reply = hand_over(@people[Int(person)], tour.path, noon(day), names_in(to), note)
      expect reply.status() == if tour.handovers.has(day) { 409 } else { 201 }
      if not tour.handovers.has(day) {
        tour.handovers[day] = Handover { id: reply.text_at("id"), to, note, by: person }
      }
    }
    :strike_handover(loan, day) => {
      edit tour = @tours[Int(loan)]
      id = tour.handovers.swap_remove(day)?.id else return
      expect ann.post("{tour.path}/handovers/{id}/strike", `{"reason":""}`).status() == 200
    }
  }
}

fn expect_agreement(steps: List<Step>) {
  // The last steps answer any open questions, so that most runs reach an end.
  ending = Damage.all.flat_map(damage => List.filled(3, Step.answer_question(damage, :undamaged)))
  with_server(() => {
    var world = set_up_world()
    for step in steps + ending {
      world.apply(step)
      for damage in Damage.all {
        (found, tour) = (world.finding(damage), world.tours[Int(damage.loan)])
        expect_finding(found, damage, tour)
        ids = json.decode<List<Text>>(found.json_at("overlapping"))
        expect ids.map(id => "{tour.path}/damages/{id}")
          == damage.overlapping().map(other => world.damages[Int(other)])
      }
    }
  })
}

test "the server agrees with the model after every step" (steps: List<Step>) {
  set_time_limit(3m)
  expect_agreement(steps)
}

test "it agrees on what each frame can say about each damage" {
  set_time_limit(2m)
  frame = each(Frame.all)
  var steps = Loan.all.map(loan => Step.take_picture(loan, 4, frame))
  for damage in Damage.all {
    for answer in Answer.all { steps.push(:give_verdict(:bob, damage, 3, answer)) }
  }

  expect_agreement(steps + Loan.all.map(loan => Step.withdraw_picture(:bob, loan, 3)))
}

test "it agrees when two registrars judge one picture, and the first thinks again" {
  set_time_limit(2m)
  expect_agreement([
    :give_verdict(:ann, :scratch, 1, each(Answer.all)),
    :give_verdict(:bob, :scratch, 1, each(Answer.all)),
    :give_verdict(:ann, :scratch, 1, each(Answer.all)),
  ])
}

test "it agrees when two registrars judge one picture, before and after it's withdrawn" {
  set_time_limit(2m)
  expect_agreement([
    :give_verdict(:ann, :scratch, 1, each(Answer.all)),
    :give_verdict(:bob, :scratch, 1, each(Answer.all)),
    :withdraw_picture(:bob, :portrait, 1),
    :give_verdict(:bob, :chip, 1, :damaged),
    :give_verdict(:bob, :scratch, 1, :damaged),
    :give_verdict(:ann, :scratch, 1, :unclear),
    :give_verdict(:ann, :scratch, 1, :undamaged),
  ])
}

test "it agrees on what to ask as the days fill with pictures" {
  var steps: List<Step> = [:take_picture(:portrait, 7, :whole)]
  for day in [5, 2, 4, 2, 2, 4] {
    for frame in [Frame.coarse, :tight, :tall] { steps.push(:take_picture(:portrait, day, frame)) }
  }

  expect_agreement(steps)
}

// The spot has four cells, so more than these would only make the test slow.
type CloseUps = List<(Day, CloseUp, Answer?)> where it.size <= 20

// Few of the generated steps above put verdicts on close-ups, so this one takes only those. Ann's
// mark on day 6 stands, and the whole pictures before it are passed over.
test "it agrees on what close-ups show together" (close_ups: CloseUps) {
  set_time_limit(3m)
  var steps = [0, 1].map(pick => Step.give_verdict(:bob, :scratch, pick, :unclear))
  for (day, close_up, answer) in close_ups {
    steps.push(:take_picture(:portrait, day, close_up.frame))
    if answer is some(given) { steps.push(:judge_newest(:scratch, given)) }
  }

  expect_agreement(steps)
}

// With the three pictures that a loan starts with, a Pick reaches all of these.
type Judgments = List<(Day, Frame, Answer, Bool)> where it.size <= 9

// Few of the generated steps above withdraw a picture that Ann has judged, so this one has her
// judge each new picture, and Bob withdraw some. It starts with a bracket from day 1 to day 6.
test "it agrees on what rests on withdrawn pictures" (judgments: Judgments) {
  set_time_limit(3m)
  var steps: List<Step> = [
    :give_verdict(:ann, :scratch, 0, :undamaged),
    :give_verdict(:ann, :scratch, 1, :unclear),
  ]

  for n, (day, frame, answer, is_withdrawn) in judgments {
    steps.push(:take_picture(:portrait, day, frame))
    steps.push(:give_verdict(:ann, :scratch, 3 + n, answer))
    if is_withdrawn { steps.push(:withdraw_picture(:bob, :portrait, 3 + n)) }
  }

  expect_agreement(steps)
}

test "it agrees on which partial verdict is one too many" {
  set_time_limit(2m)
  steps: List<Step> = [:take_picture(:portrait, 5, :dim_left)]
  expect_agreement(steps + List.filled(101, Step.judge_newest(:scratch, :undamaged)))
}

// Few of the generated steps above are handovers, so this one starts with a bracket and takes only
// those. Any day may be recorded, struck out and recorded again, in any order.
test "it agrees on who had custody" (changes: List<(Person, Day, Party?)>, is_wide: Bool) {
  set_time_limit(3m)
  var steps: List<Step> = [
    :record_handover(:ann, :vase, 4, :oslo),
    :give_verdict(:bob, :scratch, 0, :undamaged),
    :give_verdict(:bob, :scratch, 1, if is_wide { :unclear } else { :damaged }),
    :give_verdict(:bob, :chip, 1, :undamaged),
  ]

  for (person, day, to) in changes {
    steps.push(match to {
      some(party) => :record_handover(person, :portrait, day, party)
      none => :strike_handover(:portrait, day)
    })
  }

  expect_agreement(steps)
}
