import json
import server/scenarios { kill, start }
import ./helpers {
  admit, judge, longest_note, mark, open_loan, photograph, refusal, sign_up, whole_front,
  with_server,
}
import ./tours { set_up_scratch }

with scenarios

test "a verdict is refused if its picture can't support it" {
  with_server(() => {
    ann = sign_up("ann")
    loan = open_loan(ann)
    damage = mark(ann, loan, photograph(ann, loan, 9))
    back = photograph(ann, loan, 1, whole_front.replace("front", "back"))
    coarse = photograph(ann, loan, 1, whole_front.replace("flaw_mm=0.2", "flaw_mm=0.501"))
    partial = photograph(ann, loan, 1, whole_front.replace("width_mm=600", "width_mm=129"))
    expect refusal(judge(ann, damage, back, "damaged")) == "422 misses_spot"
    expect refusal(judge(ann, damage, coarse, "undamaged")) == "422 cannot_clear"
    expect judge(ann, damage, partial, "undamaged").status() == 201
    for picture in [coarse, partial] {
      expect judge(ann, damage, picture, "damaged").status() == 201
    }

    expect judge(ann, "{loan}/damages/none", coarse, "damaged").status() == 404
    expect ann.get("{loan}/damages/none/verdicts").status() == 404
  })
}

test "a changed verdict stays on record" {
  with_server(() => {
    ann = sign_up("ann")
    loan = open_loan(ann)
    picture = photograph(ann, loan, 9)
    damage = mark(ann, loan, picture)
    expect judge(ann, damage, picture, "unclear").int_at("number") == 2

    given = ann.get("{damage}/verdicts")
    expect given.text_at("items.0.verdict") == "damaged"
    expect given.text_at("items.1.verdict") == "unclear"
  })
}

test "verdicts are listed in order of number, in pages of 1 to 200" {
  with_server(() => {
    tour = set_up_scratch()
    for _ in 0..11 { tour.judge(tour.ann, "P1", "unclear") }

    verdicts = "{tour.damage}/verdicts"
    first = tour.ann.get("{verdicts}?limit=5")
    second = tour.ann.get("{verdicts}?limit=5&from={first.text_at("next")}")
    last = tour.ann.get("{verdicts}?limit=5&from={second.text_at("next")}")
    expect numbers_on(first) == [1, 2, 3, 4, 5] and numbers_on(second) == [6, 7, 8, 9, 10]
    expect numbers_on(last) == [11, 12] and last.json_at("next") == "null"

    for (limit, status) in [(200, 200), (0, 400), (201, 400)] {
      expect tour.ann.get("{verdicts}?limit={limit}").status() == status
    }
  })
}

fn numbers_on(page: scenarios.Reply) -> List<Int> {
  List.filled_by(page.int_at("items.size"), n => page.int_at("items.{n}.number"))
}

test "a verdict comes back as it was given, with its note, after a crash" {
  with_server(() => {
    (ann, bob) = (sign_up("ann"), sign_up("bob"))
    loan = open_loan(ann)
    seat = admit(ann, loan, "bob")
    picture = photograph(ann, loan, 1)
    verdicts = "{mark(ann, loan, photograph(ann, loan, 9))}/verdicts"
    body = json.object().put("picture", picture).put("verdict", "unclear")
    expect bob.post(verdicts, body.put("note", longest_note() + ".").finish()).status() == 400
    added = bob.post(verdicts, body.put("note", longest_note()).finish())
    kill()
    start([])

    given = ann.get(verdicts)
    expect given.int_at("items.size") == 2 and given.json_at("items.1") == added.body
    expect added.text_at("note") == longest_note() and added.text_at("picture") == picture
    expect added.text_at("recorded.registrar") == "bob"
    expect seat == "{loan}/registrars/{added.text_at("recorded.registrar_id")}"
  })
}

test "a registrar who has used up their verdicts leaves another room to disagree" {
  set_time_limit(2m)
  with_server(() => {
    (ann, bob) = (sign_up("ann"), sign_up("bob"))
    loan = open_loan(ann)
    _ = admit(ann, loan, "bob")
    (earlier, later) = (photograph(ann, loan, 1), photograph(ann, loan, 9))
    (damage, other) = (mark(ann, loan, later), mark(ann, loan, later, separate: true))
    for _ in 0..1_000 {
      expect judge(bob, damage, earlier, "undamaged").status() == 201
    }

    expect refusal(judge(bob, damage, earlier, "unclear")) == "409 over_quota"
    expect refusal(judge(bob, damage, later, "unclear")) == "409 over_quota"
    expect ann.get("{damage}/finding").text_at("status") == "bracketed"
    expect judge(bob, other, earlier, "undamaged").status() == 201

    expect judge(ann, damage, earlier, "damaged").int_at("number") == 1_002
    expect ann.get("{damage}/finding").text_at("status") == "contradictory"
  })
}
