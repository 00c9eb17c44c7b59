// The owner's list of everything that can be in the cooler, from a carcass to its bones.
import error
import json { Json }
import sql { Row }
import server/db { Tx }
import server/http { Created }
import server/row_ids { Id }
import server/verbs { Verbs }
import ./access { Cuts, Owner }
import ./meat { Days, Kind }

pub fn add_routes(edit router: http.Router<Text>) { router.change("POST /cuts", add_cut) }

pub type Name = Text where 1 <= it.char_count() <= 100

// `keeps_days` is how long it lasts once it's been cut, if that can be less than its source does.
data NewCut is Json { name: Name, kind: Kind, keeps_days: Days? }
data ListedCut is Json, Row { id: Id<Cuts>, name: Text, kind: Kind, keeps_days: Days? }

fn add_cut(owner: Owner, edit tx: Tx, new: NewCut) -> Created<ListedCut> {
  Created(
    tx.execute_one<ListedCut>("""
      insert into {access.cuts_for(owner)} (name, kind, keeps_days)
      values ({new.name}, {new.kind}, {new.keeps_days})
      on conflict (name) do nothing returning *
      """)
      else fail error.conflict("Another cut has that name.", code: "name_taken")
  )
}
