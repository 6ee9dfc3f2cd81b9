import server/scenarios { kill, start }
import ./helpers {
  longest_note, Mark, mark, open_loan, photograph, refusal, scratch_on, sign_up, whole_front,
  with_server,
}

with scenarios

test "marking damage is a verdict on its picture, even one that was stated to be too coarse" {
  with_server(() => {
    ann = sign_up("ann")
    loan = open_loan(ann)
    picture = photograph(ann, loan, 1, whole_front.replace("flaw_mm=0.2", "flaw_mm=2"))
    damage = mark(ann, loan, picture)
    expect ann.get(damage).text_at("face") == "front"
    expect ann.get("{loan}/damages").json_at("items.0.size_mm") == "0.500"

    given = ann.get("{damage}/verdicts")
    expect given.text_at("items.0.picture") == picture
    expect given.text_at("items.0.verdict") == "damaged"
  })
}

test "damage has to be on the face, in one of the loan's pictures, and no wider than its area" {
  with_server(() => {
    ann = sign_up("ann")
    loan = open_loan(ann)
    scratch = scratch_on(photograph(ann, loan, 1))
    corner = photograph(ann, loan, 1, whole_front.replace("width_mm=600", "width_mm=100"))
    for (marked, expected) in [
      (scratch_on(photograph(ann, open_loan(ann), 1)), "422 unknown_picture"),
      (scratch_on(corner), "422 misses_spot"),
      (Mark { ..scratch, x: 571 }, "422 off_face"),
      (Mark { ..scratch, size: 30 }, "422 size_over_area"),
    ] {
      expect refusal(marked.send(ann, loan)) == expected
    }

    expect ann.get("{loan}/damages").int_at("items.size") == 0
  })
}

test "damage comes back as it was marked, with its note, after a crash" {
  with_server(() => {
    ann = sign_up("ann")
    loan = open_loan(ann)
    picture = photograph(ann, loan, 1)
    chip = Mark { picture, x: 1, y: 2, width: 3, height: 4.5, size: 0.25, note: longest_note() }
    expect Mark { ..chip, note: longest_note() + "." }.send(ann, loan).status() == 400
    added = chip.send(ann, loan)
    kill()
    start([])

    shown = ann.get("{loan}/damages/{added.text_at("id")}")
    expect shown.text_at("note") == longest_note() and shown.text_at("picture") == picture
    expect shown.json_at("area") == `{"x_mm":1.000,"y_mm":2.000,"width_mm":3.000,"height_mm":4.500}`
    expect shown.json_at("size_mm") == "0.250" and shown.text_at("recorded.registrar") == "ann"
    expect shown.body == added.body
    expect ann.get("{loan}/damages").json_at("items") == "[{added.body}]"
  })
}
