import time
import server/scenarios
import ./helpers { hand_over, open_loan, refusal, sign_up, upload, with_server }

with scenarios

test "a time whose offset takes it back before the year 0 is refused" {
  with_server(() => {
    ann = sign_up("ann")
    loan = open_loan(ann)
    expect refusal(upload(ann, loan, "0000-01-01T00:00:00%2B01:00")) == "422 too_early"
    expect refusal(hand_over(ann, loan, "0000-01-01T00:00:00+01:00", ["Oslo"])) == "422 too_early"
  })
}

type OffsetHours = Int where -23 <= it <= 23

test "a stated time is refused, or else comes back as the same time in RFC 3339" (
  hours: OffsetHours,
) {
  set_time_limit(2m)
  offset = "{if hours < 0 { "-" } else { "+" }}{hours.abs().zero_pad(2)}:00"
  with_server(() => {
    ann = sign_up("ann")
    loan = open_loan(ann)
    for day in ["0000-01-01", "0001-01-01", "1970-01-01", "2027-03-01", "9999-12-31"] {
      local = "{day}T12:00:00.000001"
      meant = (time.parse("{local}Z") else panic("it's a time")) - 1h * hours
      is_possible = time.parse(time.format(meant)) == meant and meant <= Clock.now() + 5m
      for (reply, field) in [
        (upload(ann, loan, (local + offset).replace("+", "%2B")), "taken_at"),
        (hand_over(ann, loan, local + offset, ["Oslo"]), "at"),
      ] {
        if reply.status() == 201 { expect time.parse(reply.text_at(field)) == meant }
        expect reply.status() == if is_possible { 201 } else { 422 }
      }
    }
  })
}
