import json
import tasks
import server/scenarios { Reply, TestClient, move_clock, start, stored_rows }
import ./helpers {
  admit, hand_over, judge, Mark, open_loan, photograph, refusal, scratch_on, sign_up, upload,
  whole_front, with_server,
}
import ./tours { on, set_up_tour }

with scenarios

fn expect_sent_to(reply: Reply, oldest: Str) {
  expect refusal(reply) == "409 already_marked" and reply.text_at("message").contains(oldest)
}

fn finding_of(client: TestClient, loan: Str, id: Str) -> Reply {
  client.get("{loan}/damages/{id}/finding")
}

fn overlapping(client: TestClient, loan: Str, id: Str) -> List<Text> {
  json.decode<List<Text>>(finding_of(client, loan, id).json_at("overlapping"))
}

test "a second mark on a scratch is sent to the first, unless it's said to be separate" {
  with_server(() => {
    (ann, bob) = (sign_up("ann"), sign_up("bob"))
    loan = open_loan(ann)
    damages = "{loan}/damages"
    _ = admit(ann, loan, "bob")
    expect hand_over(ann, loan, "2026-03-02T09:00:00Z", ["Haulier"]).status() == 201
    packed = upload(ann, loan, "2026-03-02T09:00:00Z").text_at("id")
    unpacked = upload(ann, loan, "2026-03-04T09:00:00Z").text_at("id")
    scratch = scratch_on(unpacked)
    keyed = ann.with_header("idempotency-key", "k")
    a = scratch.send(keyed, loan).text_at("id")
    expect finding_of(ann, loan, a).text_at("picture.id") == packed
    retry = scratch.send(keyed, loan)
    expect retry.status() == 201 and retry.text_at("id") == a

    expect_sent_to(scratch.send(bob, loan), a)
    expect ann.get(damages).int_at("items.size") == 1 and overlapping(ann, loan, a).is_empty()
    expect judge(ann, "{damages}/{a}", packed, "damaged").status() == 201
    expect judge(bob, "{damages}/{a}", packed, "undamaged").status() == 201
    disputed = finding_of(ann, loan, a)
    expect disputed.text_at("status") == "contradictory" and not disputed.contains("Haulier")

    separate = scratch_on(unpacked, separate: true).send(bob, loan)
    expect separate.status() == 201
    b = separate.text_at("id")
    expect judge(bob, "{damages}/{b}", packed, "undamaged").status() == 201
    findings = [a, b].map(id => finding_of(ann, loan, id))
    expect findings.map(found => found.text_at("status")) == ["contradictory", "bracketed"]
    expect findings[1].json_at("custodians") == `["Haulier"]`
    expect overlapping(ann, loan, a) == [b] and overlapping(ann, loan, b) == [a]

    sliver = Mark { ..scratch, x: 129.999, width: 10 }
    expect_sent_to(sliver.send(ann, loan), a)
    expect refusal(Mark { ..sliver, size: 6 }.send(ann, loan)) == "422 size_over_area"
    back = upload(ann, loan, "2026-03-04T09:00:00Z", whole_front.replace("front", "back"))
    for mark in [Mark { ..sliver, x: 130 }, scratch_on(back.text_at("id"))] {
      added = mark.send(ann, loan)
      expect added.status() == 201 and overlapping(ann, loan, added.text_at("id")).is_empty()
    }

    start(["JOIN_CODE="])
    expect [a, b].map(id => finding_of(ann, loan, id).body) == findings.map(found => found.body)
  })
}

test "a mark's size is in its finding, and in the refusal that sends someone to it" {
  with_server(() => {
    var tour = set_up_tour(missing: ["P3"])
    scratch = tour.scratch_on("P4")
    overstated = tour.mark(tour.bob, Mark { ..scratch, size: 10 })
    tour.add(tour.ann, "C", on("06-02"), detail: 2)
    refused = tour.mark(tour.ann, scratch)
    expect_sent_to(refused, overstated.text_at("id"))
    expect refused.text_at("message").contains("size_mm 10,")
    expect refused.text_at("message").contains("narrower flaw as separate")

    tour.turn_to(overstated)
    for name in ["P2", "C"] { tour.answer(name, "undamaged") }
    tour.expect_bracket(["C"], "P4", ["Shipper", "Bergen"])
    expect tour.finding().json_at("size_mm") == "10.000"

    tour.turn_to(tour.mark(tour.ann, Mark { ..scratch, separate: true }))
    tour.answer("P2", "undamaged")
    tour.expect_bracket(["P2"], "P4", ["Oslo", "Shipper", "Bergen"])
    expect tour.finding().json_at("size_mm") == "0.300"
  })
}

test "a mark that's refused for another reason too is told that one" {
  with_server(() => {
    (ann, bob) = (sign_up("ann"), sign_up("bob"))
    loan = open_loan(ann)
    scratch = scratch_on(photograph(ann, loan, 1))
    corner = photograph(ann, loan, 1, whole_front.replace("width_mm=600", "width_mm=100"))
    expect scratch.send(ann, loan).status() == 201
    for (client, mark, expected) in [
      (bob, scratch, "404 not_found"),
      (ann, scratch_on("none"), "422 unknown_picture"),
      (ann, scratch_on(corner), "422 misses_spot"),
      (ann, Mark { ..scratch, width: 501 }, "422 off_face"),
    ] {
      expect refusal(mark.send(client, loan)) == expected
    }
  })
}

test "a removed registrar's retry of a mark is told that it's already done" {
  with_server(() => {
    (ann, bob) = (sign_up("ann"), sign_up("bob").with_header("idempotency-key", "k"))
    loan = open_loan(ann)
    seat = admit(ann, loan, "bob")
    scratch = scratch_on(photograph(ann, loan, 1))
    expect scratch.send(bob, loan).status() == 201
    expect ann.delete(seat).status() == 204
    expect refusal(scratch.send(bob, loan)) == "409 already_done"
  })
}

test "the oldest mark comes first, even after a restart with the clock set back" {
  with_server(() => {
    ann = sign_up("ann")
    loan = open_loan(ann)
    picture = photograph(ann, loan, 1)
    ids = List.filled_by(3, _ => {
      move_clock(-1h)
      start([])
      scratch_on(picture, separate: true).send(ann, loan).text_at("id")
    })

    expect_sent_to(scratch_on(picture).send(ann, loan), ids[0])
    expect overlapping(ann, loan, ids[1]) == [ids[0], ids[2]]
  })
}

// ## Any marks, against a model that compares them cell by cell

// A mark is a block of cells, each a thousandth of a millimetre square.
type Cell = Int where 0 <= it <= 3
type Span = Int where 1 <= it <= 3
type Side = portrait_front | portrait_back | vase_front

data Drawn {
  side: Side,
  corner: (Cell, Cell),
  spans: (Span, Span),
  is_by_lead: Bool,
  is_on_later_picture: Bool,
  is_wide: Bool,
  is_taken_back: Bool,
  separate: Bool?,
}

fn Drawn.cells(self) -> List<(Side, Int, Int)> {
  (columns, rows) = @spans
  List.filled_by(columns * rows, n => (@side, @corner.0 + n % columns, @corner.1 + n / columns))
}

fn Drawn.shares_a_cell(self, other: Drawn) -> Bool { @cells().any(cell => other.cells().has(cell)) }

fn mm(cells: Int) -> F64 { F64(cells) / 1_000.0 }

fn Drawn.size_mm(self) -> F64 {
  mm(if @is_wide { min(@spans.0, @spans.1) } else { 1 })
}

fn Drawn.marked_on(self, picture: Str) -> Mark {
  (x, y, width, height) = (mm(@corner.0), mm(@corner.1), mm(@spans.0), mm(@spans.1))
  Mark { picture, x, y, width, height, size: @size_mm(), separate: @separate }
}

test "marks overlap only if they're said to be separate, and then name each other" (
  marks: List<Drawn>,
) {
  set_time_limit(3m)
  with_server(() => {
    (ann, bob) = (sign_up("ann"), sign_up("bob"))
    (portrait, vase) = (open_loan(ann), open_loan(ann))
    for loan in [portrait, vase] { _ = admit(ann, loan, "bob") }

    // These are in the order of Side.
    loans = [portrait, portrait, vase]
    views = [copy whole_front, whole_front.replace("front", "back"), copy whole_front]
    pictures = List.filled_by(3, n => [1, 2].map(day => photograph(ann, loans[n], day, views[n])))

    var saved = List<(Text, Drawn)>()
    for mark in marks {
      (client, loan) = (if mark.is_by_lead { ann } else { bob }, loans[Int(mark.side)])
      picture = pictures[Int(mark.side)][if mark.is_on_later_picture { 1 } else { 0 }]
      reply = mark.marked_on(picture).send(client, loan)
      oldest = saved.first_where(((_, other)) => mark.shares_a_cell(other))
      if oldest is some((id, other)) and mark.separate != true {
        expect_sent_to(reply, id)
        expect reply.text_at("message").contains("size_mm {other.size_mm()},")
        continue
      }

      id = reply.text_at("id")
      saved.push((id, mark))
      if mark.is_taken_back {
        expect judge(client, "{loan}/damages/{id}", picture, "unclear").status() == 201
      }
    }

    expect stored_rows("damages").size == saved.size
    for (id, mark) in saved {
      others = saved.filter(((other_id, other)) => other_id != id and mark.shares_a_cell(other))
      expect overlapping(ann, loans[Int(mark.side)], id) == others.map(((other_id, _)) => other_id)
    }
  })
}

test "when registrars mark one scratch at once, the rest are sent to whoever was first" {
  with_server(() => {
    clients = [sign_up("ann"), sign_up("bob"), sign_up("cy")]
    loan = open_loan(clients[0])
    for name in ["bob", "cy"] { _ = admit(clients[0], loan, name) }
    scratch = scratch_on(photograph(clients[0], loan, 1))
    if each(false, true) {
      expect Mark { ..scratch, x: 300 }.send(clients[0], loan).status() == 201
    }

    replies = simulate(only: [], () => { tasks.map_index(3, i => scratch.send(clients[i], loan)) })

    [first] = replies.filter(reply => reply.status() == 201) else panic("just one is saved")
    for reply in replies.filter(reply => reply.status() != 201) {
      expect_sent_to(reply, first.text_at("id"))
    }
  })
}
