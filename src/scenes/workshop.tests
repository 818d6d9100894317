// The workshop's results.
import ../main { with_server }
import ./support/business { graded_core, open_business, send_back }
import ./support/calls { add_person, rebuild, sell }
import ./support/replies { expect_conflict, expect_fields }

with main

test "the workshop records one result for a graded core, and none for scrap" {
  with_server(() => {
    (ann, walt) = (open_business().ann, add_person("walt", "workshop").client)
    _ = sell(ann, "a")
    core = graded_core(ann, "r1", "good")
    expect_fields(rebuild(core, false, walt), [("status", `"failed"`), ("refund_cents", "40000")])
    expect_conflict(rebuild(core, true, walt), "already_recorded")

    expect rebuild(graded_core(ann, "r2", "damaged"), true, walt).text_at("status") == "rebuilt"
    expect_conflict(rebuild(graded_core(ann, "r3", "scrap"), true, walt), "scrapped")
    ungraded = send_back(ann, "r4", "2027-02-01").int_at("id")
    expect_conflict(rebuild(ungraded, true, walt), "not_graded")
  })
}
