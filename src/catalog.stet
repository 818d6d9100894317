// Families of interchangeable parts, and the terms on which their cores are taken back.
import error
import json { Json }
import sql { Row }
import server/db { Tx }
import server/http { Created }
import server/row_ids { Id }
import server/verbs { Verbs }
import ./access { Clerk, Families }
import ./refunds { Percent }

pub fn add_routes(edit router: http.Router<Text>) { router.change("POST /families", add_family) }

type FamilyName = Text where 1 <= it.char_count() <= 100
type ReturnDays = Int where 1 <= it <= 36_500

pub data Terms is Json, Row {
  return_days: ReturnDays,
  damaged_refund_percent: Percent,
  scrap_refund_percent: Percent,
}

pub data Family is Json, Row { id: Id<Families>, name: Text, terms: Terms }
data NewFamily is Json { name: FamilyName, terms: Terms }

fn add_family(clerk: Clerk, edit tx: Tx, new: NewFamily) -> Created<Family> {
  family = tx.execute_one<Family>("""
    insert into {access.families_to_edit(clerk)}
      (name, return_days, damaged_refund_percent, scrap_refund_percent)
    values ({new.name}, {new.terms.return_days}, {new.terms.damaged_refund_percent},
      {new.terms.scrap_refund_percent})
    on conflict (name) do nothing returning *
    """)

  Created(family else fail error.conflict("A family has that name.", code: "name_taken"))
}
