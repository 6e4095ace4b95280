// Loads a ship's rows as the values that the rules work on.
import sql { Row }
import time { Date }
import server/db { Tx }
import server/row
import ./access { LockedShip, Ship }
import ./itinerary { Call, Itinerary }

data CallRow is Row { id: Int, arrived_on: Date, departed_on: Date, voyage_id: Int }

pub fn load_itinerary(edit tx: Tx, ship: Ship) -> Itinerary {
  calls = tx.all<CallRow>("""
    select id, arrived_on, departed_on, voyage_id from {ship.calls()}
    order by arrived_on, departed_on, id
    """)
    .map(call => Call {
      id: call.id,
      arrived: call.arrived_on.day_number(),
      departed: call.departed_on.day_number(),
      voyage: call.voyage_id,
    })

  Itinerary.of(calls, []) else panic("the stored voyages are unbroken, and each cargo is in one")
}

// Ends any write to the calls. A bug that broke a voyage would panic here, and so not be committed.
pub fn confirm_itinerary(edit tx: Tx, locked: LockedShip) {
  _ = load_itinerary(edit tx, locked.ship)
}

// A voyage is just an id. It's on the ship's itinerary while some call has it.
pub fn add_voyage(edit tx: Tx, locked: LockedShip) -> Int {
  row.required(
    tx.execute_one<Int>(
      "insert into {locked.voyages()} (ship_id) values ({locked.ship.id}) returning id"
    )
  )
}
