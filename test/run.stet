// Checks the built server on real sockets and files, with the largest picture and the fullest loan
// that its limits allow, and that one more of anything is refused. It's run in an empty folder,
// with the program's path in PROGRAM, a free port in PORT, and its address in URL.
import exec
import json { Json }
import settings
import tasks
import time
import unix
import web

const max_file_bytes = 256 << 20
const max_loans = 10_000

// One registrar may add this many to a loan, which has room for twice as many.
const max_faces = 1_000
const max_damages = 10_000
const max_pictures = 20_000
const max_handovers = 1_000

const max_verdicts = 10_000
const max_verdicts_each = 1_000
const verdicts_kept_each = 100
const max_partial_each = 100

// The number of the first picture that shows the scratch.
const first_scratched = 12_345

const join_code: Literal = "correct-horse-battery"

data Login is Json { name: Text, password: Text, code: Text }
data Joined is Json { token: Text }
data Created is Json { id: Text }

// Starts the server, and waits until it says that it's ready.
fn start() -> exec.Child {
  program = settings.program("PROGRAM") else panic("PROGRAM isn't set")
  options = exec.Start {
    output: :pipe,
    error: :discard,
    settings: [exec.EnvVar { name: "JOIN_CODE", value: "{join_code}" }],
    overrides: exec.any_environment(),
  }

  :started(server) = exec.start(program, options) else panic("the server didn't start")
  if Exec.stream(server, :output)?.next() is none { panic("the server didn't start") }
  server
}

fn join(name: Str) -> web.Client {
  url = settings.url("URL") else panic("URL isn't set")
  var api = web.Client { site: web.site(url), timeout: 2m }
  login = Login { name, password: "a long password", code: join_code }
  api.auth = web.bearer_from_secret(api.post_json<Joined>("/join", json.encode(login)).token, url)
  api
}

fn minute(n: Int) -> Text { time.format(Moment.from_seconds(1_700_000_000) + 1m * n) }

fn jpeg(size: Size) -> List<u8> {
  var file: List<u8> = [0xff, 0xd8, 0xff, 0xe0]
  file.grow_to(size, 7)
  file
}

fn upload_path(loan: Str, number: Int, smallest_flaw_mm: Str = "0.2") -> Url {
  "/loans/{loan}/pictures?face=front&x_mm=0&y_mm=0&width_mm=600&height_mm=800&smallest_flaw_mm={smallest_flaw_mm}&occasion=packing&taken_at={minute(number)}"
}

fn upload(api: web.Client, loan: Str, number: Int, file: [u8]) -> Text {
  api.post(upload_path(loan, number), :bytes("image/jpeg", file)).parse_json<Created>().id
}

fn verdict_on(picture: Str, verdict: Str) -> Text {
  body = json.object().put("picture", picture).put("verdict", verdict)
  body.put("note", "n".repeat(2_000)).finish()
}

fn judge(api: web.Client, loan: Str, damage: Str, picture: Str, verdict: Str) {
  _ = api.post("/loans/{loan}/damages/{damage}/verdicts", :json(verdict_on(picture, verdict)))
}

// The reason takes as many bytes to store as one can.
fn withdraw(api: web.Client, loan: Str, picture: Str) {
  body = json.object().put("reason", "\u{1f4f7}".repeat(2_000)).finish()
  _ = api.post("/loans/{loan}/pictures/{picture}/withdraw", :json(body))
}

fn finding(api: web.Client, loan: Str, damage: Str) -> json.Doc {
  api.request("/loans/{loan}/damages/{damage}/finding", web.Request { max_body: 128 << 20 }).json()
}

fn expect_refused(api: web.Client, path: Url, body: web.Body, code: Str, words: Str = "") {
  :response(reply) =
    api.send(path, web.Request { method: "POST", body }) else panic("the server didn't reply")
  refusal = reply.json()
  if reply.status != 409
      or refusal.at("error").text() != code
      or not refusal.at("message").text().contains(words) {
    panic("a write wasn't refused as it should be")
  }
}

fn expect_over_quota(api: web.Client, path: Url, body: web.Body) {
  expect_refused(api, path, body, "over_quota")
}

// Adds as many as there's room for, which all have to be accepted, and then tries one more.
fn fill(api: web.Client, path: Url, room: Size, body: pure fn(Int) -> Text) {
  _ = tasks.map_index(room, max_tasks: 16, n => api.post(path, :json(body(n))).status)
  expect_over_quota(api, path, :json(body(room)))
}

// The shortest of many tries, so that a busy machine doesn't matter.
fn time_to_refuse(api: web.Client, path: Url, body: Str) -> Duration {
  var shortest = 1h
  for _ in 0..100 {
    began = Clock.monotonic()
    reply = api.send(path, web.Request { method: "POST", body: :json(body) })
    if reply is not :response(web.Response { status: 409, .. }) { panic("it wasn't refused") }
    shortest = min(shortest, Clock.monotonic() - began)
  }

  shortest
}

// Each of the others in turn takes half of the room that's left, and is refused one more. The
// bodies are numbered on from the `taken` that have had the first half.
fn share_the_rest(
  others: [web.Client],
  path: Url,
  media_type: Str,
  taken: Size,
  body: pure fn(Int) -> List<u8>,
) {
  var used = taken
  for other in others {
    share = (2 * taken - used) / 2
    _ = tasks.map_index(share, max_tasks: 16, n => {
      other.post(path, :bytes(media_type, body(used + n))).status
    })

    used += share
    expect_over_quota(other, path, :bytes(media_type, body(used)))
  }
}

fn face(number: Int) -> Text {
  json.object().put("name", "side {number}").put("width_mm", 1).put("height_mm", 1).finish()
}

// It's as long as one can be, since JSON takes six bytes for each control character.
fn handover(number: Int) -> Text {
  names = List.filled_by(20, i => "{number} {i}".pad_end(200, '\u{1}'))
  body = json.object().put("at", minute(20 * number)).put("to", names)
  body.put("note", "\u{1}".repeat(2_000)).finish()
}

fn flaw(picture: Str, size_mm: F64, x_mm: Int = 1, separate: Bool = true) -> Text {
  area = json.object().put("x_mm", x_mm).put("y_mm", 1).put("width_mm", 30).put("height_mm", 5)
  body = json.object().put("picture", picture).object("area", area).put("size_mm", size_mm)
  body.put("separate", separate).finish()
}

// A picture of the front that's taken at that minute. Lengths are in millimetres.
data CloseUp { minute: Int, left: Int, top: Int, width: Int, height: Int }

fn CloseUp.path(self, loan: Str) -> Url {
  "/loans/{loan}/pictures?face=front&x_mm={@left}&y_mm={@top}&width_mm={@width}&height_mm={@height}&smallest_flaw_mm=0.2&occasion=packing&taken_at={minute(@minute)}"
}

fn CloseUp.upload(self, api: web.Client, loan: Str) -> Text {
  api.post(@path(loan), :bytes("image/jpeg", jpeg(100))).parse_json<Created>().id
}

// Takes the best of a few tries, so that a busy machine doesn't matter.
fn expect_quick_finding(api: web.Client, loan: Str, damage: Str, status: Str) {
  for _ in 0..5 {
    began = Clock.monotonic()
    if finding(api, loan, damage).at("status").text() != status { panic("the finding is wrong") }
    if Clock.monotonic() - began < 1s { return }
  }

  panic("a finding takes over a second")
}

// One registrar cuts a spot into thousands of patches with strips that cross. All of their other
// pictures have to be looked up, and each of their four edges runs through the patches.
fn crosshatch(api: web.Client) {
  loan = api.post_json<Created>("/loans", `{"object":"Tapestry","lender":"Ghent"}`).id
  _ = api.post("/loans/{loan}/faces", :json(`{"name":"front","width_mm":600,"height_mm":600}`))
  whole = CloseUp { minute: max_pictures, left: 0, top: 0, width: 600, height: 600 }
  first = whole.upload(api, loan)
  strips = tasks.map_index(max_partial_each, max_tasks: 16, n => {
    strip = CloseUp { ..whole, minute: max_pictures + 1 + n }
    across = CloseUp { ..strip, top: 3 + n / 2 * 12, height: 6 }
    down = CloseUp { ..strip, left: 3 + n / 2 * 12, width: 6 }
    (if n % 2 == 0 { across } else { down }).upload(api, loan)
  })

  last = CloseUp { ..whole, minute: 2 * max_pictures }.upload(api, loan)
  others = tasks.map_index(max_pictures - max_partial_each - 2, max_tasks: 16, n => {
    inset = 1 + n % 20
    CloseUp {
      minute: n,
      left: inset,
      top: inset,
      width: 600 - 2 * inset,
      height: 600 - 2 * inset,
    }.upload(api, loan)
  })

  area = json.object().put("x_mm", 0).put("y_mm", 0).put("width_mm", 600).put("height_mm", 600)
  mark = json.object().put("picture", last).object("area", area).put("size_mm", 0.5).finish()
  damage = api.post_json<Created>("/loans/{loan}/damages", mark).id
  for strip in strips { judge(api, loan, damage, strip, "undamaged") }
  expect_over_quota(
    api,
    "/loans/{loan}/damages/{damage}/verdicts",
    :json(verdict_on(others[0], "undamaged")),
  )
  expect_quick_finding(api, loan, damage, "needs_verdict")

  judge(api, loan, damage, first, "undamaged")
  expect_quick_finding(api, loan, damage, "bracketed")
  if finding(api, loan, damage).at("cleared_by").items().count() != max_partial_each + 1 {
    panic("a picture that clears some of the spot is missing")
  }

  _ = tasks.map_index(max_verdicts_each - max_partial_each - 2, max_tasks: 16, n => {
    judge(api, loan, damage, others[n], "damaged")
  })

  expect_quick_finding(api, loan, damage, "contradictory")

  // Withdrawing those pictures ends the contradiction, and gives none of their room back.
  _ = tasks.map_index(others.size, max_tasks: 16, n => withdraw(api, loan, others[n]))
  expect_quick_finding(api, loan, damage, "bracketed")
  expect_over_quota(api, whole.path(loan), :bytes("image/jpeg", jpeg(100)))
}

fn main() {
  var server = start()
  ann = join("ann")
  loan = ann.post_json<Created>("/loans", `{"object":"Portrait","lender":"Ghent"}`).id
  _ = ann.post("/loans/{loan}/faces", :json(`{"name":"front","width_mm":600,"height_mm":800}`))

  // Picture n is taken at minute n, and handover n is at minute 20n.
  largest = jpeg(max_file_bytes)
  pictures = tasks.map_index(max_pictures, max_tasks: 16, n => {
    if n == 0 { upload(ann, loan, n, largest) } else { upload(ann, loan, n, jpeg(100)) }
  })

  expect_over_quota(ann, upload_path(loan, max_pictures), :bytes("image/jpeg", jpeg(100)))

  fill(ann, "/loans/{loan}/handovers", max_handovers, handover)

  scratch = flaw(pictures[max_pictures - 1], 0.5)
  damage = ann.post_json<Created>("/loans/{loan}/damages", scratch).id

  // There's already one of each of these.
  fill(ann, "/loans/{loan}/damages", max_damages - 1, _ => scratch)
  repeat = flaw(pictures[0], 0.5, separate: false)
  expect_over_quota(ann, "/loans/{loan}/damages", :json(repeat))
  fill(ann, "/loans", max_loans - 1, _ => `{"object":"Vase","lender":"Delft"}`)
  fill(ann, "/loans/{loan}/faces", max_faces - 1, face)

  // Every other writer waits while a write is being refused, so a full loan mustn't slow that down.
  clash = json.object().put("at", minute(0)).put("to", ["Oslo"]).finish()
  if time_to_refuse(ann, "/loans/{loan}/handovers", clash)
      > time_to_refuse(ann, "/loans/{loan}/faces", face(0)) * 10 {
    panic("refusing a handover holds up other writers")
  }

  // It's all really on the disk.
  _ = exec.stop(server, :kill, 0s)
  server = start()
  file = ann.request("/loans/{loan}/pictures/{pictures[0]}/file", web.Request {
    max_body: max_file_bytes,
  })

  if file.full_body() != largest { panic("the picture has changed") }

  var verdicts = 1
  loop {
    found = finding(ann, loan, damage)
    if found.at("status").text() != "needs_verdict" { break }
    id = found.at("picture").at("id").text()
    number = pictures.find(id) else panic("it asked about an unknown picture")
    judge(ann, loan, damage, id, if number < first_scratched { "undamaged" } else { "damaged" })
    verdicts += 1
    if verdicts > 16 { panic("15 questions are enough for 20,000 pictures") }
  }

  bracket = finding(ann, loan, damage)
  if bracket.at("first_damaged").at("picture").at("id").text() != pictures[first_scratched]
      or bracket.at("last_undamaged").at("picture").at("id").text() != pictures[first_scratched - 1]
      or not bracket.at("custodians").item(0).text().starts_with("{first_scratched / 20} ") {
    panic("the bracket is wrong")
  }

  // Ten more registrars use up the verdicts, and every one of theirs is part of a contradiction.
  others = List.filled_by(max_verdicts / max_verdicts_each, n => {
    other = join("registrar{n}")
    _ = ann.post(
      "/loans/{loan}/registrars",
      :json(json.object().put("name", "registrar{n}").finish()),
    )
    other
  })

  wrong = max_verdicts - verdicts
  _ = tasks.map_index(
    wrong,
    max_tasks: 16,
    n => judge(others[n % others.size], loan, damage, pictures[n], "damaged"),
  )
  if finding(ann, loan, damage).at("conflicting").items().count() < wrong {
    panic("a contradictory verdict isn't shown")
  }

  // Ann has given few verdicts, so she can still disagree, and that's shown.
  judge(ann, loan, damage, pictures[0], "undamaged")
  disputed = finding(ann, loan, damage)
  if disputed.at("conflicting").item(0).at("verdicts").items().count() != 2 {
    panic("a disagreement isn't shown")
  }

  fill(ann, "/loans/{loan}/damages/{damage}/verdicts", verdicts_kept_each - verdicts - 1, _ => {
    verdict_on(pictures[0], "unclear")
  })

  // Ann has left the others room, and so does each of them.
  json_type = "application/json"
  share_the_rest(others, "/loans/{loan}/faces", json_type, max_faces, n => face(n).into_bytes())
  share_the_rest(others, "/loans/{loan}/damages", json_type, max_damages, _ => copy scratch.bytes)
  share_the_rest(others, upload_path(loan, 0), "image/jpeg", max_pictures, _ => jpeg(100))
  share_the_rest(others, "/loans/{loan}/handovers", json_type, max_handovers, n => {
    handover(n).into_bytes()
  })

  // A latecomer can still record a hairline that only two pictures show, from either end of the
  // tour. Its finding is the largest there is.
  late = join("latecomer")
  _ = ann.post("/loans/{loan}/registrars", :json(`{"name":"latecomer"}`))
  ends = [-1, 40 * max_handovers].map(n => {
    late.post(upload_path(loan, n, "0.1"), :bytes("image/jpeg", jpeg(100))).parse_json<Created>().id
  })

  hairline = late.post_json<Created>("/loans/{loan}/damages", flaw(ends[1], 0.1)).id
  judge(late, loan, hairline, ends[0], "undamaged")

  // The last place for a handover is never taken, and the lender has a leg.
  longest = finding(ann, loan, hairline)
  if longest.at("legs").items().count() != 2 * max_handovers { panic("a leg is missing") }

  // The ten others left room for ten marks, and all of the rest are on that spot.
  overlapping = longest.at("overlapping")
  if overlapping.items().count() != 2 * max_damages - 10 or overlapping.item(0).text() != damage {
    panic("an overlapping mark is missing")
  }

  // This mark is clear of all of those, and a repeat of it only clashes with the newest. So each
  // takes a search of the whole loan.
  chip = flaw(ends[1], 0.5, x_mm: 100, separate: false)
  newest = late.post_json<Created>("/loans/{loan}/damages", chip).id
  expect_refused(late, "/loans/{loan}/damages", :json(chip), "already_marked", newest)

  // Someone else has judged this one, which takes a search of all the scratch's verdicts to find.
  withdraw(ann, loan, pictures[1])
  judge(late, loan, damage, pictures[1], "undamaged")

  // The limit on loans is for each account.
  _ = others[0].post("/loans", :json(`{"object":"Vase","lender":"Delft"}`))

  crosshatch(join("weaver"))

  // On Windows, :term is a kill.
  stopped = exec.stop(server, :term, 10s)
  if stopped is not :exited(0) and Process.system() is not :windows {
    panic("the server didn't stop cleanly")
  }
}
