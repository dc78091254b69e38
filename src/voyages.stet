// A voyage is one passage along a route, and is what planners build a stow for.
import error
import json { Json }
import sql { Row }
import server/db { Tx }
import server/http { Created }
import server/row_ids { Id }
import server/verbs { Verbs }
import ./access { Planner, Voyages }
import ./names { Label, RouteName }

pub fn add_routes(edit router: http.Router<Text>) { router.change("POST /voyages", add_voyage) }

pub data Voyage is Json, Row { id: Id<Voyages>, name: Text, route: Text, is_open: Bool }

data NewVoyage is Json { name: Label, route: RouteName }

fn add_voyage(planner: Planner, edit tx: Tx, new: NewVoyage) -> Created<Voyage> {
  added = tx.execute_one<Voyage>("""
    insert into {access.voyages_for_planner(planner)} (name, route)
    values ({new.name}, {new.route})
    on conflict (name) where is_open do nothing returning *
    """)

  Created(added else fail error.conflict("An open voyage has that name.", code: "name_taken"))
}
