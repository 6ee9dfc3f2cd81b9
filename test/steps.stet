// Steps that the scripts share. A script is run in an empty folder, with the program's path in
// PROGRAM, a free port in PORT, and its address in URL.
import exec
import json { Json }
import settings
import time
import web

// One registrar may add this many to a loan, and to a damage.
pub const max_pictures = 20_000
pub const max_verdicts_each = 1_000

const join_code: Literal = "correct-horse-battery"

data Login is Json { name: Text, password: Text, code: Text }
data Joined is Json { token: Text }
data Created is Json { id: Text }

// Starts the server, and waits until it says that it's ready.
pub fn start() -> exec.Child {
  program = settings.program("PROGRAM") else panic("PROGRAM isn't set")
  options = exec.Start {
    output: :pipe,
    error: :discard,
    settings: [exec.EnvVar { name: "JOIN_CODE", value: "{join_code}" }],
    overrides: exec.any_environment(),
  }

  :started(server) = exec.start(program, options) else panic("the server didn't start")
  if Exec.stream(server, :output)?.next() is none { panic("the server didn't start") }
  server
}

pub fn join(name: Str) -> web.Client {
  url = settings.url("URL") else panic("URL isn't set")
  var api = web.Client { site: web.site(url), timeout: 2m }
  login = Login { name, password: "a long password", code: join_code }
  api.auth = web.bearer_from_secret(api.post_json<Joined>("/join", json.encode(login)).token, url)
  api
}

// Opens a loan whose object has a front of 600 by 800 mm, and returns its id.
pub fn open_loan(lead: web.Client) -> Text {
  loan = lead.post_json<Created>("/loans", `{"object":"Portrait","lender":"Ghent"}`).id
  _ = lead.post("/loans/{loan}/faces", :json(`{"name":"front","width_mm":600,"height_mm":800}`))
  loan
}

// Signs someone up, and has the lead add them to the loan.
pub fn admit(lead: web.Client, loan: Str, name: Str) -> web.Client {
  colleague = join(name)
  _ = lead.post("/loans/{loan}/registrars", :json(json.object().put("name", name).finish()))
  colleague
}

pub fn minute(n: Int) -> Text { time.format(Moment.from_seconds(1_700_000_000) + 1m * n) }

pub fn jpeg(size: Size) -> List<u8> {
  var file: List<u8> = [0xff, 0xd8, 0xff, 0xe0]
  file.grow_to(size, 7)
  file
}

// A picture of the front that's taken at that minute. Lengths are in millimetres.
pub data Shot {
  minute: Int,
  x: Int = 0,
  y: Int = 0,
  width: Int = 600,
  height: Int = 800,
  detail: F64 = 0.2,
}

pub fn Shot.path(self, loan: Str) -> Url {
  "/loans/{loan}/pictures?face=front&x_mm={@x}&y_mm={@y}&width_mm={@width}&height_mm={@height}&smallest_flaw_mm={@detail}&occasion=packing&taken_at={minute(@minute)}"
}

// Returns the picture's id.
pub fn Shot.upload(self, api: web.Client, loan: Str, file_bytes: Size = 100) -> Text {
  api.post(@path(loan), :bytes("image/jpeg", jpeg(file_bytes))).parse_json<Created>().id
}

// A request to mark damage. Lengths are in millimetres.
pub data Mark {
  picture: Text,
  x: Int = 1,
  y: Int = 1,
  width: Int = 30,
  height: Int = 5,
  size: F64 = 0.5,
  separate: Bool = true,
}

pub fn Mark.body(self) -> Text {
  corner = json.object().put("x_mm", @x).put("y_mm", @y)
  area = corner.put("width_mm", @width).put("height_mm", @height)
  body = json.object().put("picture", @picture).object("area", area).put("size_mm", @size)
  body.put("separate", @separate).finish()
}

// Returns the damage's id.
pub fn Mark.send(self, api: web.Client, loan: Str) -> Text {
  api.post_json<Created>("/loans/{loan}/damages", @body()).id
}

pub fn verdict_on(picture: Str, verdict: Str) -> Text {
  body = json.object().put("picture", picture).put("verdict", verdict)
  body.put("note", "n".repeat(2_000)).finish()
}

pub fn judge(api: web.Client, loan: Str, damage: Str, picture: Str, verdict: Str) {
  _ = api.post("/loans/{loan}/damages/{damage}/verdicts", :json(verdict_on(picture, verdict)))
}

// The reason takes as many bytes to store as one can.
pub fn withdraw(api: web.Client, loan: Str, picture: Str) {
  body = json.object().put("reason", "\u{1f4f7}".repeat(2_000)).finish()
  _ = api.post("/loans/{loan}/pictures/{picture}/withdraw", :json(body))
}

pub fn finding(api: web.Client, loan: Str, damage: Str) -> json.Doc {
  api.request("/loans/{loan}/damages/{damage}/finding", web.Request { max_body: 128 << 20 }).json()
}

pub fn expect_refused(api: web.Client, path: Url, body: web.Body, code: Str, words: Str = "") {
  :response(reply) =
    api.send(path, web.Request { method: "POST", body }) else panic("the server didn't reply")
  refusal = reply.json()
  if reply.status != 409
      or refusal.at("error").text() != code
      or not refusal.at("message").text().contains(words) {
    panic("a write wasn't refused as it should be")
  }
}

pub fn expect_over_quota(api: web.Client, path: Url, body: web.Body) {
  expect_refused(api, path, body, "over_quota")
}
