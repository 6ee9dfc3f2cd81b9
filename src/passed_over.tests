// Nobody is asked again about a picture that was judged `unclear`, so a finding lists those.
import server/scenarios
import ./helpers { with_server }
import ./tours { set_up_scratch }

with scenarios

test "a bracket lists the unclear pictures that could narrow it, until they're judged" {
  with_server(() => {
    tour = set_up_scratch()
    tour.judge(tour.ann, "P1", "undamaged")
    for name in ["P3", "P2"] { tour.judge(tour.bob, name, "unclear") }
    tour.expect_bracket(["P1"], "P4", ["Ghent", "Haulier", "Oslo", "Shipper", "Bergen"])
    tour.expect_ids("passed_over", ["P2", "P3"])

    tour.judge(tour.ann, "P2", "undamaged")
    tour.expect_bracket(["P2"], "P4", ["Oslo", "Shipper", "Bergen"])
    tour.expect_ids("passed_over", ["P3"])

    tour.judge(tour.ann, "P3", "damaged")
    tour.expect_bracket(["P2"], "P3", ["Oslo"])
    tour.expect_ids("passed_over", [])
  })
}

test "a spot that's never cleared lists them too, and a withdrawn one isn't among them" {
  with_server(() => {
    tour = set_up_scratch()
    for name in ["P1", "P2", "P3"] { tour.judge(tour.bob, name, "unclear") }
    expect tour.finding().text_at("status") == "never_cleared"
    tour.expect_ids("passed_over", ["P1", "P2", "P3"])

    tour.judge(tour.ann, "P2", "undamaged")
    tour.expect_bracket(["P2"], "P4", ["Oslo", "Shipper", "Bergen"])
    tour.expect_ids("passed_over", ["P3"])

    expect tour.withdraw(tour.ann, "P3").status() == 200
    tour.expect_bracket(["P2"], "P4", ["Oslo", "Shipper", "Bergen"])
    tour.expect_ids("passed_over", [])
    tour.expect_ids("withdrawn_pictures", ["P3"])
  })
}
