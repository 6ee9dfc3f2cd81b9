import json
import server/scenarios { Reply, TestClient, start }
import ./helpers {
  admit, hand_over, judge, open_loan, refusal, scratch_on, sign_up, upload, whole_front,
  with_server,
}

with scenarios

fn expect_sent_to(reply: Reply, oldest: Str) {
  expect refusal(reply) == "409 already_marked" and reply.text_at("message").contains(oldest)
}

fn finding_of(client: TestClient, loan: Str, id: Str) -> Reply {
  client.get("{loan}/damages/{id}/finding")
}

fn overlapping(client: TestClient, loan: Str, id: Str) -> List<Text> {
  json.decode<List<Text>>(finding_of(client, loan, id).json_at("overlapping"))
}

test "a second mark on a scratch is sent to the first, unless it's said to be separate" {
  with_server(() => {
    (ann, bob) = (sign_up("ann"), sign_up("bob"))
    loan = open_loan(ann)
    damages = "{loan}/damages"
    _ = admit(ann, loan, "bob")
    expect hand_over(ann, loan, "2026-03-02T09:00:00Z", ["Haulier"]).status() == 201
    packed = upload(ann, loan, "2026-03-02T09:00:00Z").text_at("id")
    unpacked = upload(ann, loan, "2026-03-04T09:00:00Z").text_at("id")
    scratch = scratch_on(unpacked)
    keyed = ann.with_header("idempotency-key", "k")
    a = keyed.post(damages, scratch).text_at("id")
    expect finding_of(ann, loan, a).text_at("picture.id") == packed
    retry = keyed.post(damages, scratch)
    expect retry.status() == 201 and retry.text_at("id") == a

    expect_sent_to(bob.post(damages, scratch), a)
    expect ann.get(damages).int_at("items.size") == 1 and overlapping(ann, loan, a).is_empty()
    expect judge(ann, "{damages}/{a}", packed, "damaged").status() == 201
    expect judge(bob, "{damages}/{a}", packed, "undamaged").status() == 201
    disputed = finding_of(ann, loan, a)
    expect disputed.text_at("status") == "contradictory" and not disputed.contains("Haulier")

    separate = bob.post(damages, scratch.replace(`"size_mm"`, `"separate":true,"size_mm"`))
    expect separate.status() == 201
    b = separate.text_at("id")
    expect judge(bob, "{damages}/{b}", packed, "undamaged").status() == 201
    findings = [a, b].map(id => finding_of(ann, loan, id))
    expect findings.map(found => found.text_at("status")) == ["contradictory", "bracketed"]
    expect findings[1].json_at("custodians") == `["Haulier"]`
    expect overlapping(ann, loan, a) == [b] and overlapping(ann, loan, b) == [a]

    corner = `"x_mm":100,"y_mm":200,"width_mm":30`
    sliver = scratch.replace(corner, `"x_mm":129.999,"y_mm":200,"width_mm":10`)
    expect_sent_to(ann.post(damages, sliver), a)
    oversized = sliver.replace(`"size_mm":0.5`, `"size_mm":6`)
    expect refusal(ann.post(damages, oversized)) == "422 size_over_area"
    back = upload(ann, loan, "2026-03-04T09:00:00Z", whole_front.replace("front", "back"))
    for body in [sliver.replace("129.999", "130"), scratch_on(back.text_at("id"))] {
      added = ann.post(damages, body)
      expect added.status() == 201 and overlapping(ann, loan, added.text_at("id")).is_empty()
    }

    start(["JOIN_CODE="])
    expect [a, b].map(id => finding_of(ann, loan, id).body) == findings.map(found => found.body)
  })
}
