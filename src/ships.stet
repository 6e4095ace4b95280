// The fleet.
import error
import json { Json }
import sql { Row }
import server/db { Page, Tx }
import server/http { Created, SignedIn }
import server/verbs { Verbs }
import ./access { Accountant }
import ./api { Added, Name, Paging }

pub fn add_routes(edit router: http.Router<Text>) {
  router.change("POST /ships", add_ship)
  router.read("GET /ships", list_ships)
}

data NewShip is Json { name: Name }

fn add_ship(accountant: Accountant, edit tx: Tx, new: NewShip) -> Created<Added> {
  added = tx.execute_one<Added>("""
    insert into {access.ships_to_add(accountant)} (name) values ({new.name})
    on conflict (name) do nothing returning id
    """)
    else fail error.conflict("Another ship has that name.", code: "name_taken")
  Created(added)
}

data ShipView is Json, Row { id: Int, name: Text }

fn list_ships(reader: SignedIn<Text>, paging: Paging) -> Page<ShipView> {
  db.page<ShipView>(access.ships(reader), "id", paging.page())
}
