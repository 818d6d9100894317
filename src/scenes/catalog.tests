// Families and their parts.
import ../main { with_server }
import ./support/business { Business, open_business }
import ./support/calls { add_family, add_part, add_person, admin, sell, usual_terms }
import ./support/replies { expect_conflict, expect_invalid }

with main

test "a clerk adds a family once, on terms that refund no more than the deposit" {
  with_server(() => {
    clerk = add_person("cleo", "clerk").client
    expect add_family(clerk, "Pumps").json_at("terms") == usual_terms
    expect_conflict(add_family(clerk, "Pumps"), "name_taken")
    expect_invalid(
      add_family(clerk, "Motors", usual_terms.replace("50", "101")),
      "terms.damaged_refund_percent",
    )
    expect add_family(add_person("ines", "inspector").client, "Motors").status() == 403
  })
}

test "a part belongs to one family, which dealers can look up" {
  with_server(() => {
    pumps = add_family(admin(), "Pumps").int_at("id")
    motors = add_family(admin(), "Motors").int_at("id")
    expect add_part(admin(), "P-100", pumps).status() == 201
    expect add_part(admin(), "M-7", motors).status() == 201
    expect_conflict(add_part(admin(), "P-100", motors), "part_taken")
    expect_invalid(add_part(admin(), "P-200", 999), "family_id")

    dealer = add_person("ann", "dealer").client
    expect dealer.get("/families").int_at("items.size") == 2
    parts = dealer.get("/parts?family_id={motors}")
    expect parts.int_at("items.size") == 1 and parts.text_at("items.0.part_number") == "M-7"
  })
}

test "a family's terms can be changed" {
  with_server(() => {
    id = add_family(admin(), "Pumps").int_at("id")
    longer = usual_terms.replace("90", "180")
    expect admin().put("/families/{id}/terms", longer).status() == 200
    expect admin().get("/families").json_at("items.0.terms") == longer
    expect admin().put("/families/999/terms", longer).status() == 404
  })
}

test "families' names and part numbers are compared exactly" {
  with_server(() => {
    Business { motors, ann, .. } = open_business()
    expect_conflict(add_family(admin(), "Pumps"), "name_taken")
    expect add_family(admin(), "pumps").status() == 201

    expect_conflict(add_part(admin(), "P-100", motors), "part_taken")
    expect_invalid(sell(ann, "a", part_number: "p-100"), "part_number")
    expect add_part(admin(), "p-100", motors).status() == 201
    expect sell(ann, "a", part_number: "p-100").int_at("family_id") == motors
  })
}

test "a family's cores have from 1 to 36,500 days to come back" {
  with_server(() => {
    path = "/families/{add_family(admin(), "Pumps").int_at("id")}/terms"
    longest = admin().put(path, usual_terms.replace("90", "36500"))
    expect longest.int_at("terms.return_days") == 36_500
    for days in ["0", "36501"] {
      expect_invalid(admin().put(path, usual_terms.replace("90", days)), "return_days")
    }
  })
}
