// Steps that the scenes share. A scene runs the real server on a simulated network, disk and clock,
// which starts on 2027-03-01.
import json
import server/scenarios { Reply, TestClient, anonymous, as_user }
import ./main

pub const join_code = "correct-horse-battery"

pub fn with_server(scene: fn()) {
  scenarios.run(main.main, settings: ["JOIN_CODE={join_code}"], scene)
}

pub fn sign_up(name: Str) -> TestClient {
  form = "name={name}&password={name}+password&code={join_code}"
  as_user(name).with_login(anonymous().post("/join", form, :form))
}

// Opens a loan whose object has a front and a back of 600 by 800 mm, and returns its path.
pub fn open_loan(lead: TestClient, lender: Str = "Ghent") -> Text {
  body = json.object().put("object", "Portrait of {lead.name}").put("lender", lender).finish()
  loan = "/loans/{lead.post("/loans", body).text_at("id")}"
  for name in ["front", "back"] {
    face = json.object().put("name", name).put("width_mm", 600).put("height_mm", 800).finish()
    expect lead.post("{loan}/faces", face).status() == 201
  }

  loan
}

// Returns the path that removes them again.
pub fn admit(lead: TestClient, loan: Str, name: Str) -> Text {
  reply = lead.post("{loan}/registrars", json.object().put("name", name).finish())
  "{loan}/registrars/{reply.text_at("id")}"
}

// A refusal's status and code, as in "409 is_lead".
pub fn refusal(reply: Reply) -> Text { "{reply.status()} {reply.text_at("error")}" }

pub const whole_front = "face=front&x_mm=0&y_mm=0&width_mm=600&height_mm=800&smallest_flaw_mm=0.2"

// Noon on a day of January 2027.
pub fn noon(day: Int) -> Text { "2027-01-{day.zero_pad(2)}T12:00:00.000Z" }

// The server only looks at a file's first bytes.
pub fn jpeg(contents: Str) -> List<u8> {
  var file: List<u8> = [0xff, 0xd8, 0xff, 0xe0, 0, 16]
  file.extend("JFIF {contents}")
  file
}

pub fn upload(
  client: TestClient,
  loan: Str,
  taken_at: Str,
  view: Str = whole_front,
  contents: Str? = none,
) -> Reply {
  path = "{loan}/pictures?{view}&taken_at={taken_at}&occasion=packing"
  client.call_with_bytes("POST", path, jpeg(contents else "{client.name} {taken_at}"))
}

pub fn hand_over(
  client: TestClient,
  loan: Str,
  at: Str,
  to: List<Text>,
  note: Str? = none,
) -> Reply {
  var body = json.object().put("at", at).put("to", to)
  if note is some(text) { body = body.put("note", text) }
  client.post("{loan}/handovers", body.finish())
}

// Uploads a picture that was taken at noon on that day, and returns its id.
pub fn photograph(client: TestClient, loan: Str, day: Int, view: Str = whole_front) -> Text {
  upload(client, loan, noon(day), view).text_at("id")
}

pub fn withdraw(client: TestClient, loan: Str, picture: Str, reason: Str = "wrong month") -> Reply {
  client.post("{loan}/pictures/{picture}/withdraw", json.object().put("reason", reason).finish())
}

// A request to mark damage. Lengths are in millimetres, and a field that's none isn't sent.
pub data Mark {
  picture: Text,
  x: F64,
  y: F64,
  width: F64,
  height: F64,
  size: F64,
  note: Text? = none,
  separate: Bool? = none,
}

pub fn Mark.send(self, client: TestClient, loan: Str) -> Reply {
  corner = json.object().put("x_mm", @x).put("y_mm", @y)
  area = corner.put("width_mm", @width).put("height_mm", @height)
  var body = json.object().put("picture", @picture).object("area", area).put("size_mm", @size)
  if @note is some(note) { body = body.put("note", note) }
  if @separate is some(separate) { body = body.put("separate", separate) }
  client.post("{loan}/damages", body.finish())
}

// A scratch that's 30 mm long and half a millimetre wide.
pub fn scratch_on(picture: Str, separate: Bool? = none) -> Mark {
  Mark { picture, x: 100, y: 200, width: 30, height: 5, size: 0.5, separate }
}

// Marks that scratch, and returns the damage's path.
pub fn mark(client: TestClient, loan: Str, picture: Str, separate: Bool? = none) -> Text {
  "{loan}/damages/{scratch_on(picture, separate).send(client, loan).text_at("id")}"
}

pub fn judge(client: TestClient, damage: Str, picture: Str, verdict: Str) -> Reply {
  body = json.object().put("picture", picture).put("verdict", verdict).finish()
  client.post("{damage}/verdicts", body)
}

// A note of 2,000 characters, which is the most. Some need escapes in JSON, or several bytes.
pub fn longest_note() -> Text { "Éraflure \"fine\"\n\\ 傷".pad_end(2_000, '.') }
