// Checks the built server on real sockets and files, with the largest picture and the fullest loan
// that its limits allow, and that one more of anything is refused.
import exec
import json
import tasks
import unix
import web
import ./steps {
  admit, expect_over_quota, expect_refused, finding, join, jpeg, judge, Mark, max_pictures,
  max_verdicts_each, minute, open_loan, Shot, start, verdict_on, withdraw,
}

const max_file_bytes = 256 << 20
const max_loans = 10_000

// One registrar may add this many to a loan, which has room for twice as many.
const max_faces = 1_000
const max_damages = 10_000
const max_handovers = 1_000

const max_verdicts = 10_000
const verdicts_kept_each = 100

// The number of the first picture that shows the scratch.
const first_scratched = 12_345

// Adds as many as there's room for, which all have to be accepted, and then tries one more.
fn fill(api: web.Client, path: Url, room: Size, body: pure fn(Int) -> Text) {
  _ = tasks.map_index(room, max_tasks: 16, n => api.post(path, :json(body(n))).status)
  expect_over_quota(api, path, :json(body(room)))
}

// The shortest of many tries, so that a busy machine doesn't matter.
fn time_to_refuse(api: web.Client, path: Url, body: Str) -> Duration {
  var shortest = 1h
  for _ in 0..100 {
    began = Clock.monotonic()
    reply = api.send(path, web.Request { method: "POST", body: :json(body) })
    if reply is not :response(web.Response { status: 409, .. }) { panic("it wasn't refused") }
    shortest = min(shortest, Clock.monotonic() - began)
  }

  shortest
}

// Each of the others in turn takes half of the room that's left, and is refused one more. The
// bodies are numbered on from the `taken` that have had the first half.
fn share_the_rest(
  others: [web.Client],
  path: Url,
  media_type: Str,
  taken: Size,
  body: pure fn(Int) -> List<u8>,
) {
  var used = taken
  for other in others {
    share = (2 * taken - used) / 2
    _ = tasks.map_index(share, max_tasks: 16, n => {
      other.post(path, :bytes(media_type, body(used + n))).status
    })

    used += share
    expect_over_quota(other, path, :bytes(media_type, body(used)))
  }
}

fn face(number: Int) -> Text {
  json.object().put("name", "side {number}").put("width_mm", 1).put("height_mm", 1).finish()
}

// It's as long as one can be, since JSON takes six bytes for each control character.
fn handover(number: Int) -> Text {
  names = List.filled_by(20, i => "{number} {i}".pad_end(200, '\u{1}'))
  body = json.object().put("at", minute(20 * number)).put("to", names)
  body.put("note", "\u{1}".repeat(2_000)).finish()
}

fn main() {
  var server = start()
  ann = join("ann")
  loan = open_loan(ann)

  // Picture n is taken at minute n, and handover n is at minute 20n.
  pictures = tasks.map_index(max_pictures, max_tasks: 16, n => {
    Shot { minute: n }.upload(ann, loan, if n == 0 { max_file_bytes } else { 100 })
  })

  upload_path = Shot { minute: max_pictures }.path(loan)
  expect_over_quota(ann, upload_path, :bytes("image/jpeg", jpeg(100)))

  fill(ann, "/loans/{loan}/handovers", max_handovers, handover)

  scratch = Mark { picture: pictures[max_pictures - 1] }
  damage = scratch.send(ann, loan)

  // There's already one of each of these.
  fill(ann, "/loans/{loan}/damages", max_damages - 1, _ => scratch.body())
  repeat = Mark { picture: pictures[0], separate: false }
  expect_over_quota(ann, "/loans/{loan}/damages", :json(repeat.body()))
  fill(ann, "/loans", max_loans - 1, _ => `{"object":"Vase","lender":"Delft"}`)
  fill(ann, "/loans/{loan}/faces", max_faces - 1, face)

  // Every other writer waits while a write is being refused, so a full loan mustn't slow that down.
  clash = json.object().put("at", minute(0)).put("to", ["Oslo"]).finish()
  if time_to_refuse(ann, "/loans/{loan}/handovers", clash)
      > time_to_refuse(ann, "/loans/{loan}/faces", face(0)) * 10 {
    panic("refusing a handover holds up other writers")
  }

  // It's all really on the disk.
  _ = exec.stop(server, :kill, 0s)
  server = start()
  file = ann.request("/loans/{loan}/pictures/{pictures[0]}/file", web.Request {
    max_body: max_file_bytes,
  })

  if file.full_body() != jpeg(max_file_bytes) { panic("the picture has changed") }

  var verdicts = 1
  loop {
    found = finding(ann, loan, damage)
    if found.at("status").text() != "needs_verdict" { break }
    id = found.at("picture").at("id").text()
    number = pictures.find(id) else panic("it asked about an unknown picture")
    judge(ann, loan, damage, id, if number < first_scratched { "undamaged" } else { "damaged" })
    verdicts += 1
    if verdicts > 16 { panic("15 questions are enough for 20,000 pictures") }
  }

  bracket = finding(ann, loan, damage)
  if bracket.at("first_damaged").at("picture").at("id").text() != pictures[first_scratched]
      or bracket.at("last_undamaged").at("picture").at("id").text() != pictures[first_scratched - 1]
      or not bracket.at("custodians").item(0).text().starts_with("{first_scratched / 20} ") {
    panic("the bracket is wrong")
  }

  // Ten more registrars use up the verdicts, and every one of theirs is part of a contradiction.
  others = List.filled_by(max_verdicts / max_verdicts_each, n => admit(ann, loan, "registrar{n}"))

  wrong = max_verdicts - verdicts
  _ = tasks.map_index(
    wrong,
    max_tasks: 16,
    n => judge(others[n % others.size], loan, damage, pictures[n], "damaged"),
  )
  if finding(ann, loan, damage).at("conflicting").items().count() < wrong {
    panic("a contradictory verdict isn't shown")
  }

  // Ann has given few verdicts, so she can still disagree, and that's shown.
  judge(ann, loan, damage, pictures[0], "undamaged")
  disputed = finding(ann, loan, damage)
  if disputed.at("conflicting").item(0).at("verdicts").items().count() != 2 {
    panic("a disagreement isn't shown")
  }

  fill(ann, "/loans/{loan}/damages/{damage}/verdicts", verdicts_kept_each - verdicts - 1, _ => {
    verdict_on(pictures[0], "unclear")
  })

  // Ann has left the others room, and so does each of them.
  json_type = "application/json"
  share_the_rest(others, "/loans/{loan}/faces", json_type, max_faces, n => face(n).into_bytes())
  share_the_rest(
    others,
    "/loans/{loan}/damages",
    json_type,
    max_damages,
    _ => scratch.body().into_bytes(),
  )
  share_the_rest(others, Shot { minute: 0 }.path(loan), "image/jpeg", max_pictures, _ => jpeg(100))
  share_the_rest(others, "/loans/{loan}/handovers", json_type, max_handovers, n => {
    handover(n).into_bytes()
  })

  // A latecomer can still record a hairline that only two pictures show, from either end of the
  // tour. Its finding is the largest there is.
  late = admit(ann, loan, "latecomer")
  ends = [-1, 40 * max_handovers].map(n => Shot { minute: n, detail: 0.1 }.upload(late, loan))
  hairline = Mark { picture: ends[1], size: 0.1 }.send(late, loan)
  judge(late, loan, hairline, ends[0], "undamaged")

  // The last place for a handover is never taken, and the lender has a leg.
  longest = finding(ann, loan, hairline)
  if longest.at("legs").items().count() != 2 * max_handovers { panic("a leg is missing") }

  // The ten others left room for ten marks, and all of the rest are on that spot.
  overlapping = longest.at("overlapping")
  if overlapping.items().count() != 2 * max_damages - 10 or overlapping.item(0).text() != damage {
    panic("an overlapping mark is missing")
  }

  // This mark is clear of all of those, and a repeat of it only clashes with the newest. So each
  // takes a search of the whole loan.
  chip = Mark { picture: ends[1], x: 100, separate: false }
  newest = chip.send(late, loan)
  expect_refused(late, "/loans/{loan}/damages", :json(chip.body()), "already_marked", newest)

  // Someone else has judged this one, which takes a search of all the scratch's verdicts to find.
  withdraw(ann, loan, pictures[1])
  judge(late, loan, damage, pictures[1], "undamaged")

  // The limit on loans is for each account.
  _ = others[0].post("/loans", :json(`{"object":"Vase","lender":"Delft"}`))

  // On Windows, :term is a kill.
  stopped = exec.stop(server, :term, 10s)
  if stopped is not :exited(0) and Process.system() is not :windows {
    panic("the server didn't stop cleanly")
  }
}
