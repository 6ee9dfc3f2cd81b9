import server/scenarios
import ./helpers { hand_over, open_loan, refusal, sign_up, upload, with_server }

with scenarios

test "a time whose offset takes it back before the year 0 is refused" {
  with_server(() => {
    ann = sign_up("ann")
    loan = open_loan(ann)
    expect refusal(upload(ann, loan, "0000-01-01T00:00:00%2B01:00")) == "422 too_early"
    expect refusal(hand_over(ann, loan, "0000-01-01T00:00:00+01:00", ["Oslo"])) == "422 too_early"
  })
}
