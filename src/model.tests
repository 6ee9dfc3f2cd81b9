// Compares the whole server with a slow model that's written from the spec, and calls none of its
// code. The face is a strip of cells, and the scratch lies across cells 2 and 3 and is 2 mm wide.
import json
import server/scenarios { Reply }
import ./helpers { admit, hand_over, judge, noon, open_loan, photograph, sign_up, with_server }

type Day = Int where 1 <= it <= 7
type Pick = Int where 0 <= it <= 7
type Answer = undamaged | damaged | unclear

table Frame | face: Str | first_cell: Int | cells: Int | detail_mm: Int {
  whole     | "front"   | 0               | 6          | 1
  tight     | "front"   | 2               | 2          | 2
  wide      | "front"   | 1               | 5          | 2
  coarse    | "front"   | 0               | 6          | 3
  half      | "front"   | 3               | 3          | 1
  beside    | "front"   | 0               | 2          | 1
  back      | "back"    | 0               | 6          | 1
}

type Step =
  | take_picture(Day, Frame)
  | answer_question(Answer)
  | give_verdict(is_ann: Bool, picture: Pick, answer: Answer)
  | record_handover(Day)
  | strike_handover(Day)

data Shot { id: Text, day: Int, frame: Frame, answers: Map<Bool, Answer> = Map() }

fn Frame.query(self) -> Text {
  area = "x_mm={@first_cell * 10}&y_mm=0&width_mm={@cells * 10}&height_mm=10"
  "face={@face}&{area}&smallest_flaw_mm={@detail_mm}"
}

fn Shot.has_cell(self, cell: Int) -> Bool {
  @frame.face == "front" and @frame.first_cell <= cell < @frame.first_cell + @frame.cells
}

fn Shot.is_capable(self) -> Bool { @has_cell(2) and @has_cell(3) and @frame.detail_mm <= 2 }
fn Shot.was_judged(self, answer: Answer) -> Bool { @answers.values().has(answer) }

fn Shot.accepts(self, answer: Answer) -> Bool {
  if answer is :undamaged { @is_capable() } else { @has_cell(2) or @has_cell(3) }
}

// Whoever had the object on the afternoon of that day. `handovers` has their ids by day.
fn custodian(handovers: Map<Int, Text>, day: Int) -> Text {
  handovers.keys().filter(each => each <= day).max().map(since => "venue {since}") else "Ghent"
}

fn expect_finding(found: Reply, shots: [Shot], handovers: Map<Int, Text>) {
  status = found.text_at("status")
  clean = shots.filter(shot => shot.was_judged(:undamaged))
  damaged = shots.filter(shot => shot.was_judged(:damaged))
  conflicting = shots.filter(shot => {
    (shot.was_judged(:undamaged) and damaged.any(other => other.day <= shot.day))
      or (shot.was_judged(:damaged) and clean.any(other => other.day >= shot.day))
  })

  (start, end) =
    (clean.map(shot => shot.day).max() else 0, damaged.map(shot => shot.day).min() else 0)
  open =
    shots.filter(shot => shot.is_capable() and shot.answers.is_empty() and start < shot.day < end)
  if damaged.is_empty() {
    expect status == "unconfirmed"
  } else if not conflicting.is_empty() {
    expect status == "contradictory" and found.int_at("conflicting.size") == conflicting.size
    expect conflicting.all(shot => found.contains(shot.id))
  } else if not open.is_empty() {
    expect status == "needs_verdict" and open.any(shot => shot.id == found.text_at("picture.id"))
  } else {
    expect status == if clean.is_empty() { "never_cleared" } else { "bracketed" }
    expect damaged.any(
      shot => shot.day == end and shot.id == found.text_at("first_damaged.picture.id")
    )
  }

  if status == "bracketed" {
    expect clean.any(
      shot => shot.day == start and shot.id == found.text_at("last_undamaged.picture.id")
    )
    var expected = List<Text>()
    for day in start..end { expected.push_unique(custodian(handovers, day)) }
    expect found.json_at("custodians") == json.encode(expected)
  } else {
    expect not found.contains("venue") and not found.contains("Ghent")
  }
}

test "the server agrees with the model after every step" (steps: List<Step>) with scenarios {
  set_time_limit(2m)
  with_server(() => {
    (ann, bo) = (sign_up("ann"), sign_up("bo"))
    loan = open_loan(ann)
    _ = admit(ann, loan, "bo")
    var shots = [1, 3, 6].map(day => {
      Shot { id: photograph(ann, loan, day, Frame.whole.query()), day, frame: :whole }
    })

    area = json.object().put("x_mm", 20).put("y_mm", 0).put("width_mm", 20).put("height_mm", 10)
    scratch = json.object().put("picture", shots[2].id).object("area", area).put("size_mm", 2)
    damage = "{loan}/damages/{ann.post("{loan}/damages", scratch.finish()).text_at("id")}"
    shots[2].answers[true] = :damaged

    // The last steps answer any open questions, so that most runs reach an end.
    var handovers = Map<Int, Text>()
    for step in steps + List.filled(3, Step.answer_question(:undamaged)) {
      match step {
        :take_picture(day, frame) => {
          shots.push(Shot { id: photograph(bo, loan, day, frame.query()), day, frame })
        }
        :answer_question(answer) => {
          question = ann.get("{damage}/finding")
          if question.text_at("status") != "needs_verdict" { continue }
          edit shot = shots.first_where(each => each.id == question.text_at("picture.id"))
            else panic("it asked about a picture that nobody took")
          expect judge(ann, damage, shot.id, answer.name).status() == 201
          shot.answers[true] = answer
        }
        :give_verdict(is_ann, pick, answer) => {
          at = pick % shots.size
          reply = judge(if is_ann { ann } else { bo }, damage, shots[at].id, answer.name)
          expect reply.status() == if shots[at].accepts(answer) { 201 } else { 422 }
          if shots[at].accepts(answer) { shots[at].answers[is_ann] = answer }
        }
        :record_handover(day) => {
          reply = hand_over(bo, loan, noon(day), ["venue {day}"])
          expect reply.status() == if handovers.has(day) { 409 } else { 201 }
          if not handovers.has(day) { handovers[day] = reply.text_at("id") }
        }
        :strike_handover(day) => {
          id = handovers.swap_remove(day) else continue
          expect ann.post("{loan}/handovers/{id}/strike", `{"reason":""}`).status() == 200
        }
      }

      expect_finding(bo.get("{damage}/finding"), shots, handovers)
    }
  })
}
