// Families of interchangeable parts, and the terms on which their cores are taken back.
import error
import json { Json }
import sql { Row }
import server/db { Page, Tx }
import server/http { Created, SignedIn }
import server/row_ids { Id }
import server/verbs { Verbs }
import ./access { Clerk, Families, Parts }
import ./inputs { Label, StrictQuery, Paged, Paging }
import ./refunds { Percent }

pub fn add_routes(edit router: http.Router<Text>) {
  router.read("GET /families", list_families)
  router.change("POST /families", add_family)
  router.change("PUT /families/:id/terms", set_terms)
  router.read("GET /parts", list_parts)
  router.change("POST /parts", add_part)
}

type ReturnDays = Int where 1 <= it <= 36_500

pub data Terms is Json, Row {
  return_days: ReturnDays,
  damaged_refund_percent: Percent,
  scrap_refund_percent: Percent,
}

pub data Family is Json, Row { id: Id<Families>, name: Text, terms: Terms }
data NewFamily is Json { name: Label, terms: Terms }

fn list_families(_: SignedIn<Text>, _: StrictQuery<Paging>, paging: Paging) -> Page<Family> {
  db.page<Family>(access.families(), "id", paging.page())
}

fn add_family(clerk: Clerk, edit tx: Tx, new: NewFamily) -> Created<Family> {
  family = tx.execute_one<Family>("""
    insert into {access.families_to_edit(clerk)}
      (name, return_days, damaged_refund_percent, scrap_refund_percent)
    values ({new.name}, {new.terms.return_days}, {new.terms.damaged_refund_percent},
      {new.terms.scrap_refund_percent})
    on conflict (name) do nothing returning *
    """)

  Created(family else fail error.conflict("A family has that name.", code: "name_taken"))
}

// A deposit keeps the terms that it was recorded with, so this only affects later ones.
fn set_terms(clerk: Clerk, edit tx: Tx, id: Int, terms: Terms) -> Family {
  families = access.families_to_edit(clerk)
  family = error.found(tx.find_for_update<Family>(families, id))
  changed = Family { ..family, terms }
  tx.save(families, family, changed)
  changed
}

data Part is Json, Row { id: Id<Parts>, part_number: Text, family_id: Int }
data PartFilter is http.Query { family_id: Int? = none }
data NewPart is Json { part_number: Label, family_id: Int }

fn list_parts(
  _: SignedIn<Text>,
  _: StrictQuery<Paged<PartFilter>>,
  filter: PartFilter,
  paging: Paging,
) -> Page<Part> {
  var parts = access.parts()
  if filter.family_id is some(id) { parts = parts.where("family_id = {id}") }
  db.page<Part>(parts, "id", paging.page())
}

fn add_part(clerk: Clerk, edit tx: Tx, new: NewPart) -> Created<Part> {
  if tx.find<Family>(access.families(), new.family_id) is none {
    fail inputs.invalid("family_id", "isn't a family")
  }

  part = tx.execute_one<Part>("""
    insert into {access.parts_to_edit(clerk)} (part_number, family_id)
    values ({new.part_number}, {new.family_id})
    on conflict (part_number) do nothing returning *
    """)

  Created(part else fail error.conflict("That part is already in a family.", code: "part_taken"))
}

pub fn family_of_part(edit tx: Tx, part_number: Str) -> Family {
  tx.one<Family>("""
    select family.* from {access.families()} join {access.parts()} on part.family_id = family.id
    where part.part_number = {part_number}
    """)
    else fail inputs.invalid("part_number", "isn't in the catalog")
}
