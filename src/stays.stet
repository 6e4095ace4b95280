// A voyage keeps the place of a call that's voided or corrected, as a former stay. Otherwise an
// accountant could regroup calls alone, by voiding one and recording it again. The database refuses
// a call that takes another voyage's place (database.stet), until an approval clears those stays.
import time { Date }
import server/db { Tx }
import ./access { LockedShip }
import ./itinerary { Call, Change }

// Saves a call's present dates as a former stay, before they're changed or it's voided.
pub fn keep(edit tx: Tx, locked: LockedShip, call: Call) {
  (arrived_on, departed_on) =
    (Date.from_day_number(call.arrived), Date.from_day_number(call.departed))
  tx.execute("""
    insert into {locked.former_stays()} (ship_id, voyage_id, arrived_on, departed_on)
    values ({locked.ship.id}, {call.voyage}, {arrived_on}, {departed_on})
    on conflict (ship_id, departed_on, arrived_on) do nothing
    """)
}

// A controller has approved both voyages with the calls and days that they now have.
pub fn clear(edit tx: Tx, locked: LockedShip, change: Change) {
  tx.execute(
    "delete from {locked.former_stays()} where voyage_id in ({change.voyage}, {change.next})"
  )
}

// The voyage of a ship that has lost all its calls. It's none if the ship has never had a call.
pub fn kept_voyage(edit tx: Tx, locked: LockedShip) -> Int? {
  tx.one<Int>("select voyage_id from {locked.former_stays()} limit 1")
}
