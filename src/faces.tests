import json
import server/scenarios
import ./helpers { open_loan, refusal, sign_up, with_server }

with scenarios

test "a face is added once, with its size and who recorded it" {
  with_server(() => {
    ann = sign_up("ann")
    faces = "{open_loan(ann)}/faces"
    expect ann.post(faces, `{"name":"lid","width_mm":80.5,"height_mm":40}`).status() == 201
    expect refusal(ann.post(faces, `{"name":"lid","width_mm":9,"height_mm":9}`))
      == "409 already_added"

    listed = ann.get(faces)
    expect listed.text_at("items.2.name") == "lid"
      and listed.json_at("items.2.width_mm") == "80.500"
    expect listed.text_at("items.2.recorded.registrar") == "ann"
  })
}

test "a size is above 0, at most a kilometre, and is never rounded" {
  with_server(() => {
    ann = sign_up("ann")
    faces = "{open_loan(ann)}/faces"
    for width in ["0", "-1", "1000000.001", "1.0005"] {
      body = `{"name":"lid","width_mm":WIDTH,"height_mm":40}`.replace("WIDTH", width)
      expect ann.post(faces, body).status() == 400
    }
  })
}

test "a face can't be added again under another spelling, which would hide its pictures" {
  with_server(() => {
    ann = sign_up("ann")
    (faces, others) = ("{open_loan(ann)}/faces", "{open_loan(ann)}/faces")
    expect ann.post(faces, named("côté")).status() == 201
    for name in ["Front", "front ", " BACK", "CÔTÉ", "co\u{302}te\u{301}"] {
      expect refusal(ann.post(faces, named(name))) == "409 already_added"
    }

    expect ann.post(faces, named("cote")).status() == 201
    expect ann.post(others, named("CÔTÉ")).status() == 201
  })
}

fn named(name: Str) -> Text {
  json.object().put("name", name).put("width_mm", 600).put("height_mm", 800).finish()
}
