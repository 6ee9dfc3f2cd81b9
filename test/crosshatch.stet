// Times the hardest finding that one registrar can set up, on the built server.
import exec
import json
import tasks
import web
import ./steps {
  Created, expect_over_quota, finding, join, jpeg, judge, max_pictures, max_verdicts_each, minute,
  start, verdict_on, withdraw,
}

const max_partial_each = 100

// A picture of the front that's taken at that minute. Lengths are in millimetres.
data CloseUp { minute: Int, left: Int, top: Int, width: Int, height: Int }

fn CloseUp.path(self, loan: Str) -> Url {
  "/loans/{loan}/pictures?face=front&x_mm={@left}&y_mm={@top}&width_mm={@width}&height_mm={@height}&smallest_flaw_mm=0.2&occasion=packing&taken_at={minute(@minute)}"
}

fn CloseUp.upload(self, api: web.Client, loan: Str) -> Text {
  api.post(@path(loan), :bytes("image/jpeg", jpeg(100))).parse_json<Created>().id
}

// Takes the best of a few tries, so that a busy machine doesn't matter.
fn expect_quick_finding(api: web.Client, loan: Str, damage: Str, status: Str) {
  for _ in 0..5 {
    began = Clock.monotonic()
    if finding(api, loan, damage).at("status").text() != status { panic("the finding is wrong") }
    if Clock.monotonic() - began < 1s { return }
  }

  panic("a finding takes over a second")
}

fn expect_listed(api: web.Client, loan: Str, damage: Str, field: Str, count: Int) {
  if finding(api, loan, damage).at(field).items().count() != count {
    panic("a picture is missing from a finding")
  }
}

// One registrar cuts a spot into thousands of patches with strips that cross. All of their other
// pictures have to be looked up, and each of their four edges runs through the patches.
fn crosshatch(api: web.Client) {
  loan = api.post_json<Created>("/loans", `{"object":"Tapestry","lender":"Ghent"}`).id
  _ = api.post("/loans/{loan}/faces", :json(`{"name":"front","width_mm":600,"height_mm":600}`))
  whole = CloseUp { minute: max_pictures, left: 0, top: 0, width: 600, height: 600 }
  first = whole.upload(api, loan)
  strips = tasks.map_index(max_partial_each, max_tasks: 16, n => {
    strip = CloseUp { ..whole, minute: max_pictures + 1 + n }
    across = CloseUp { ..strip, top: 3 + n / 2 * 12, height: 6 }
    down = CloseUp { ..strip, left: 3 + n / 2 * 12, width: 6 }
    (if n % 2 == 0 { across } else { down }).upload(api, loan)
  })

  last = CloseUp { ..whole, minute: 2 * max_pictures }.upload(api, loan)
  others = tasks.map_index(max_pictures - max_partial_each - 2, max_tasks: 16, n => {
    inset = 1 + n % 20
    CloseUp {
      minute: n,
      left: inset,
      top: inset,
      width: 600 - 2 * inset,
      height: 600 - 2 * inset,
    }.upload(api, loan)
  })

  area = json.object().put("x_mm", 0).put("y_mm", 0).put("width_mm", 600).put("height_mm", 600)
  marked = json.object().put("picture", last).object("area", area).put("size_mm", 0.5)
  mark = marked.put("separate", true).finish()
  damage = api.post_json<Created>("/loans/{loan}/damages", mark).id
  for strip in strips { judge(api, loan, damage, strip, "undamaged") }
  expect_over_quota(
    api,
    "/loans/{loan}/damages/{damage}/verdicts",
    :json(verdict_on(others[0], "undamaged")),
  )
  expect_quick_finding(api, loan, damage, "needs_verdict")

  judge(api, loan, damage, first, "undamaged")
  expect_quick_finding(api, loan, damage, "bracketed")
  expect_listed(api, loan, damage, "cleared_by", max_partial_each + 1)

  judged = max_verdicts_each - max_partial_each - 2
  _ = tasks.map_index(judged, max_tasks: 16, n => judge(api, loan, damage, others[n], "damaged"))
  expect_quick_finding(api, loan, damage, "contradictory")

  // On a second mark with the same strips, every picture that's left is passed over as unclear.
  second = api.post_json<Created>("/loans/{loan}/damages", mark).id
  for strip in strips { judge(api, loan, second, strip, "undamaged") }
  judge(api, loan, second, first, "unclear")
  _ = tasks.map_index(others.size, max_tasks: 16, n => {
    if n < judged {
      judge(api, loan, second, others[n], "unclear")
    } else {
      withdraw(api, loan, others[n])
    }
  })

  expect_quick_finding(api, loan, second, "never_cleared")
  expect_listed(api, loan, second, "passed_over", judged + 1)

  // Withdrawing the rest ends the contradiction, and gives none of their room back.
  _ = tasks.map_index(judged, max_tasks: 16, n => withdraw(api, loan, others[n]))
  expect_quick_finding(api, loan, damage, "bracketed")
  expect_listed(api, loan, damage, "withdrawn_pictures", others.size)
  expect_over_quota(api, whole.path(loan), :bytes("image/jpeg", jpeg(100)))

  // Someone else's verdicts keep the strips in the finding once they're withdrawn.
  colleague = join("dyer")
  _ = api.post("/loans/{loan}/registrars", :json(`{"name":"dyer"}`))
  for strip in strips {
    judge(colleague, loan, damage, strip, "undamaged")
    withdraw(api, loan, strip)
  }

  expect_quick_finding(api, loan, damage, "rests_on_withdrawn")
  expect_listed(api, loan, damage, "pictures", max_partial_each)
}

fn main() {
  server = start()
  crosshatch(join("weaver"))
  _ = exec.stop(server, :term, 10s)
}
