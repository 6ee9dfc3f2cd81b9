// Times the hardest finding that one registrar can set up, on the built server.
import exec
import tasks
import web
import ./steps {
  admit, expect_over_quota, finding, join, jpeg, judge, Mark, max_pictures, max_verdicts_each,
  open_loan, Shot, start, verdict_on, withdraw,
}

const max_partial_each = 100

// Takes the best of a few tries, so that a busy machine doesn't matter.
fn expect_quick_finding(api: web.Client, loan: Str, damage: Str, status: Str) {
  for _ in 0..5 {
    began = Clock.monotonic()
    if finding(api, loan, damage).at("status").text() != status { panic("the finding is wrong") }
    if Clock.monotonic() - began < 1s { return }
  }

  panic("a finding takes over a second")
}

fn expect_listed(api: web.Client, loan: Str, damage: Str, field: Str, count: Int) {
  if finding(api, loan, damage).at(field).items().count() != count {
    panic("a picture is missing from a finding")
  }
}

// One registrar cuts a spot into thousands of patches with strips that cross. All of their other
// pictures have to be looked up, and each of their four edges runs through the patches.
fn crosshatch(api: web.Client) {
  loan = open_loan(api)
  whole = Shot { minute: max_pictures, height: 600 }
  first = whole.upload(api, loan)
  strips = tasks.map_index(max_partial_each, max_tasks: 16, n => {
    strip = Shot { ..whole, minute: max_pictures + 1 + n }
    across = Shot { ..strip, y: 3 + n / 2 * 12, height: 6 }
    down = Shot { ..strip, x: 3 + n / 2 * 12, width: 6 }
    (if n % 2 == 0 { across } else { down }).upload(api, loan)
  })

  last = Shot { ..whole, minute: 2 * max_pictures }.upload(api, loan)
  others = tasks.map_index(max_pictures - max_partial_each - 2, max_tasks: 16, n => {
    inset = 1 + n % 20
    side = 600 - 2 * inset
    Shot { minute: n, x: inset, y: inset, width: side, height: side }.upload(api, loan)
  })

  mark = Mark { picture: last, x: 0, y: 0, width: 600, height: 600 }
  damage = mark.send(api, loan)
  for strip in strips { judge(api, loan, damage, strip, "undamaged") }
  expect_over_quota(
    api,
    "/loans/{loan}/damages/{damage}/verdicts",
    :json(verdict_on(others[0], "undamaged")),
  )
  expect_quick_finding(api, loan, damage, "needs_verdict")

  judge(api, loan, damage, first, "undamaged")
  expect_quick_finding(api, loan, damage, "bracketed")
  expect_listed(api, loan, damage, "cleared_by", max_partial_each + 1)

  judged = max_verdicts_each - max_partial_each - 2
  _ = tasks.map_index(judged, max_tasks: 16, n => judge(api, loan, damage, others[n], "damaged"))
  expect_quick_finding(api, loan, damage, "contradictory")

  // On a second mark with the same strips, every picture that's left is passed over as unclear.
  second = mark.send(api, loan)
  for strip in strips { judge(api, loan, second, strip, "undamaged") }
  judge(api, loan, second, first, "unclear")
  _ = tasks.map_index(others.size, max_tasks: 16, n => {
    if n < judged {
      judge(api, loan, second, others[n], "unclear")
    } else {
      withdraw(api, loan, others[n])
    }
  })

  expect_quick_finding(api, loan, second, "never_cleared")
  expect_listed(api, loan, second, "passed_over", judged + 1)

  // Withdrawing the rest ends the contradiction, and gives none of their room back.
  _ = tasks.map_index(judged, max_tasks: 16, n => withdraw(api, loan, others[n]))
  expect_quick_finding(api, loan, damage, "bracketed")
  expect_listed(api, loan, damage, "withdrawn_pictures", others.size)
  expect_over_quota(api, whole.path(loan), :bytes("image/jpeg", jpeg(100)))

  // Someone else's verdicts keep the strips in the finding once they're withdrawn.
  colleague = admit(api, loan, "dyer")
  for strip in strips {
    judge(colleague, loan, damage, strip, "undamaged")
    withdraw(api, loan, strip)
  }

  expect_quick_finding(api, loan, damage, "rests_on_withdrawn")
  expect_listed(api, loan, damage, "pictures", max_partial_each)
}

fn main() {
  server = start()
  crosshatch(join("weaver"))
  _ = exec.stop(server, :term, 10s)
}
