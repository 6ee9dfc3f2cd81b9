import server/scenarios
import ./helpers { judge, mark, open_loan, photograph, refusal, sign_up, whole_front, with_server }

with scenarios

test "a verdict is refused if its picture can't support it" {
  with_server(() => {
    ann = sign_up("ann")
    loan = open_loan(ann)
    damage = mark(ann, loan, photograph(ann, loan, 9))
    back = photograph(ann, loan, 1, whole_front.replace("front", "back"))
    coarse = photograph(ann, loan, 1, whole_front.replace("flaw_mm=0.2", "flaw_mm=0.501"))
    partial = photograph(ann, loan, 1, whole_front.replace("width_mm=600", "width_mm=129"))
    expect refusal(judge(ann, damage, back, "damaged")) == "422 misses_spot"
    for picture in [coarse, partial] {
      expect refusal(judge(ann, damage, picture, "undamaged")) == "422 cannot_clear"
      expect judge(ann, damage, picture, "damaged").status() == 201
    }

    expect judge(ann, "{loan}/damages/none", coarse, "damaged").status() == 404
    expect ann.get("{loan}/damages/none/verdicts").status() == 404
  })
}

test "a changed verdict stays on record" {
  with_server(() => {
    ann = sign_up("ann")
    loan = open_loan(ann)
    picture = photograph(ann, loan, 9)
    damage = mark(ann, loan, picture)
    expect judge(ann, damage, picture, "unclear").int_at("number") == 2

    given = ann.get("{damage}/verdicts")
    expect given.text_at("items.0.verdict") == "damaged"
    expect given.text_at("items.1.verdict") == "unclear"
  })
}
