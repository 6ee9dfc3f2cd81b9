// These tests break each rule in `State.rules` on purpose. The routes never do, so nothing else
// would notice if a rule were weakened or removed.
import ./coverage { Area }

fn loan(id: Str, object: Name = "Portrait") -> Private<Loan> {
  Private(id, Loan { object, lender: "Ghent" })
}

fn signed<T>(registrar: Str, take body: T, owner: Str = "tour") -> Entry<T> {
  stamp = Stamp { registrar_id: registrar, registrar, at: Moment.epoch() }
  Entry { stamp, body: Private(owner, body) }
}

const face = Face { width_mm: 600, height_mm: 800 }
const area = Area { x_mm: 0, y_mm: 0, width_mm: 600, height_mm: 800 }

fn picture(contents: Str) -> Picture {
  Picture {
    view: View { face: "front", area, smallest_flaw_mm: 0.2 },
    taken_at: Moment.epoch(),
    occasion: :packing,
    file: attachments.fake_file(contents),
    media_type: "image/jpeg",
  }
}

const handover = Handover { at: Moment.epoch(), to: ["Oslo"], note: "" }
const strike = Strike { reason: "a slip" }
const withdrawal = Withdrawal { reason: "wrong month" }
const damage = Damage { flaw: Flaw { face: "front", area, size_mm: 1 }, picture: "p", note: "" }
const verdict = Verdict { picture: "p", opinion: :damaged, note: "" }

// Returns whether the rules let `user_id` make this edit to a State that has the loan "tour",
// which Ann leads and Bob is on.
fn is_allowed(user_id: Str, make_edit: fn(edit State)) -> Bool {
  var before = State {}
  before.loans.put("tour", loan("tour"))
  before.registrars.put(("tour", "ann"), :lead)
  before.registrars.put(("tour", "bob"), :registrar)
  before.faces.put(("tour", "front"), signed("ann", face))
  before.pictures.put(("tour", "p"), signed("ann", picture("first")))
  before.pictures.put(("tour", "bob's"), signed("bob", picture("second")))
  before.pictures.put(("tour", "withdrawn"), signed("bob", picture("third")))
  before.withdrawals.put(("tour", "withdrawn"), signed("bob", withdrawal))
  for id in ["h", "struck"] { before.handovers.put(("tour", id), signed("bob", handover)) }
  before.strikes.put(("tour", "struck"), signed("ann", strike))
  before.damages.put(("tour", "d"), signed("bob", damage))
  before.verdicts.put(("tour", "d", 1), signed("bob", verdict))
  before.tallies.put(("tour", "d", "bob"), signed("bob", Tally { count: 1 }))
  var after = copy before, tx = saved_state.fake_tx(user_id, Moment.epoch())
  make_edit(edit after)
  saved_state.run_rules(before, after, edit tx)
  tx.broken_rule is none
}

test "a loan is never changed or removed" {
  expect not is_allowed("ann", state => state.loans.put("tour", loan("tour", "Vase")))
  expect not is_allowed("ann", state => state.loans.remove("tour"))
}

test "only a loan's lead decides who is on it" {
  expect is_allowed("ann", state => state.registrars.put(("tour", "cy"), :registrar))
  expect is_allowed("ann", state => state.registrars.remove(("tour", "bob")))
  expect not is_allowed("bob", state => state.registrars.put(("tour", "cy"), :registrar))
  expect not is_allowed("bob", state => state.registrars.remove(("tour", "ann")))
  expect not is_allowed("cy", state => state.registrars.put(("tour", "cy"), :lead))
}

test "a loan keeps the lead who opened it, and never gets a second" {
  expect is_allowed("cy", state => {
    state.loans.put("other", loan("other"))
    state.registrars.put(("other", "cy"), :lead)
  })

  expect not is_allowed("ann", state => state.registrars.remove(("tour", "ann")))
  expect not is_allowed("ann", state => state.registrars.put(("tour", "ann"), :registrar))
  expect not is_allowed("ann", state => state.registrars.put(("tour", "bob"), :lead))
}

test "a loan and its lead are saved together" {
  expect not is_allowed("cy", state => state.loans.put("other", loan("other")))
  expect not is_allowed("cy", state => state.registrars.put(("other", "cy"), :lead))
  expect not is_allowed("cy", state => {
    state.loans.put("other", loan("tour"))
    state.registrars.put(("other", "cy"), :lead)
  })
}

test "a face is never changed or removed" {
  key = ("tour", "front")
  expect not is_allowed("ann", state => state.faces.put(key, signed("ann", Face {
    ..face,
    width_mm: 1,
  })))

  expect not is_allowed("ann", state => state.faces.remove(key))
}

test "a face has only one spelling" {
  expect not is_allowed("ann", state => state.faces.put(("tour", "Front "), signed("ann", face)))
}

test "only a loan's registrars add to it, in their own name and at the true time" {
  key = ("tour", "back")
  expect is_allowed("bob", state => state.faces.put(key, signed("bob", face)))
  expect not is_allowed("bob", state => state.faces.put(key, signed("ann", face)))
  expect not is_allowed("cy", state => state.faces.put(key, signed("cy", face)))
  expect not is_allowed("bob", state => state.faces.put(key, signed("bob", face, owner: "other")))

  var backdated = signed("bob", face)
  backdated.stamp.at = Moment.epoch() - 1h
  expect not is_allowed("bob", state => state.faces.put(key, backdated))
}

test "a picture is added by a registrar, and is never replaced or removed" {
  other = signed("ann", picture("other"))
  expect is_allowed("ann", state => state.pictures.put(("tour", "q"), other))
  expect not is_allowed("bob", state => state.pictures.put(("tour", "q"), other))
  expect not is_allowed("ann", state => state.pictures.put(("tour", "p"), other))
  expect not is_allowed("ann", state => state.pictures.remove(("tour", "p")))
}

test "a picture is withdrawn only by its uploader, in their own name and for good" {
  (by_ann, by_bo) = (signed("ann", withdrawal), signed("bob", withdrawal))
  expect is_allowed("bob", state => state.withdrawals.put(("tour", "bob's"), by_bo))
  expect not is_allowed("bob", state => state.withdrawals.put(("tour", "bob's"), by_ann))
  expect not is_allowed("ann", state => state.withdrawals.put(("tour", "bob's"), by_ann))
  expect not is_allowed("bob", state => state.withdrawals.put(("tour", "p"), by_bo))
  expect not is_allowed("bob", state => state.withdrawals.put(("tour", "q"), by_bo))

  reworded = signed("bob", Withdrawal { reason: "wrong tile" })
  expect not is_allowed("bob", state => state.withdrawals.put(("tour", "withdrawn"), reworded))
  expect not is_allowed("bob", state => state.withdrawals.remove(("tour", "withdrawn")))
}

test "a handover is added by a registrar, and can only be struck out, by the lead, for good" {
  expect is_allowed("bob", state => state.handovers.put(("tour", "i"), signed("bob", handover)))
  expect not is_allowed("cy", state => state.handovers.put(("tour", "i"), signed("cy", handover)))
  expect not is_allowed("ann", state => state.handovers.remove(("tour", "h")))
  expect is_allowed("ann", state => state.strikes.put(("tour", "h"), signed("ann", strike)))
  expect not is_allowed("ann", state => state.strikes.put(("tour", "h"), signed("bob", strike)))
  expect not is_allowed("bob", state => state.strikes.put(("tour", "h"), signed("bob", strike)))
  expect not is_allowed("ann", state => state.strikes.remove(("tour", "struck")))
}

test "damage and verdicts are added in a registrar's own name, and are never removed" {
  expect is_allowed("bob", state => state.damages.put(("tour", "e"), signed("bob", damage)))
  expect not is_allowed("cy", state => state.damages.put(("tour", "e"), signed("cy", damage)))
  expect not is_allowed("bob", state => state.damages.remove(("tour", "d")))
  expect is_allowed("ann", state => state.verdicts.put(("tour", "d", 2), signed("ann", verdict)))
  expect not is_allowed(
    "ann",
    state => state.verdicts.put(("tour", "d", 2), signed("bob", verdict)),
  )
  expect not is_allowed(
    "ann",
    state => state.verdicts.put(("tour", "d", 1), signed("ann", verdict)),
  )
}

test "a verdict can't be slipped in ahead of another, or skip a number" {
  key = each(("tour", "d", -1), ("tour", "d", 0), ("tour", "d", 3), ("tour", "e", 2))
  expect not is_allowed("ann", state => state.verdicts.put(key, signed("ann", verdict)))
}

test "a tally is changed only by its own registrar, and is never removed" {
  key = ("tour", "d", "bob")
  tally = Tally { count: 2 }
  expect is_allowed("bob", state => state.tallies.put(key, signed("bob", tally)))
  expect not is_allowed("ann", state => state.tallies.put(key, signed("ann", tally)))
  expect not is_allowed("cy", state => state.tallies.put(("tour", "d", "cy"), signed("cy", tally)))
  expect not is_allowed("bob", state => state.tallies.remove(key))
}

// Whether Ann may add this many more of something.
fn may_add_more(count: Int, add: fn(edit State, (Text, Text))) -> Bool {
  is_allowed("ann", state => {
    for n in 0..count { add(edit state, ("tour", "{n}")) }
  })
}

test "nobody takes more of a loan's room than they leave free" {
  // The loan has one or two of each already, so Ann has room for one less than half. It has three
  // pictures, which leaves her one less again.
  extra = each(0, 1)
  expect (extra == 0) == may_add_more(room.for_faces / 2 - 1 + extra, (state, key) => {
    state.faces.put(key, signed("ann", face))
  })

  expect (extra == 0) == may_add_more(room.for_pictures / 2 - 2 + extra, (state, key) => {
    state.pictures.put(key, signed("ann", picture("more")))
  })

  expect (extra == 0) == may_add_more(room.for_handovers / 2 - 1 + extra, (state, key) => {
    state.handovers.put(key, signed("ann", handover))
  })

  expect (extra == 0) == may_add_more(room.for_damages / 2 - 1 + extra, (state, key) => {
    state.damages.put(key, signed("ann", damage))
  })
}
