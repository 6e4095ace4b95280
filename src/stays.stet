// A voyage keeps the place of a call that's voided or corrected, as a former stay. Otherwise an
// accountant could regroup calls alone, by voiding one and recording it again. The database refuses
// a call that takes another voyage's place (database.stet), until an approval clears those stays.
import sql { Row }
import time { Date }
import server/db { Tx }
import ./access { LockedShip }
import ./itinerary { Call, Change }

// Saves a call's present dates as a former stay, before they're changed or it's voided.
pub fn keep(edit tx: Tx, locked: LockedShip, call: Call) {
  (arrived_on, departed_on) =
    (Date.from_day_number(call.arrived), Date.from_day_number(call.departed))
  tx.execute("""
    insert into {locked.former_stays()} (ship_id, voyage_id, arrived_on, departed_on)
    values ({locked.ship.id}, {call.voyage}, {arrived_on}, {departed_on})
    on conflict (ship_id, departed_on, arrived_on) do nothing
    """)
}

// A controller has approved both voyages with the calls and days that they now have.
pub fn clear(edit tx: Tx, locked: LockedShip, change: Change) {
  tx.execute(
    "delete from {locked.former_stays()} where voyage_id in ({change.voyage}, {change.next})"
  )
}

// A call, or a former stay, which has no id.
data Stay is Row { voyage_id: Int, arrived_on: Date, departed_on: Date, id: Int? }

// Returns the voyage of the call that a new one stands in for, or else the voyage that already has
// the day of its departure. It's none if the ship has never had a call.
pub fn voyage_for(edit tx: Tx, locked: LockedShip, arrived_on: Date, departed_on: Date) -> Int? {
  stays: sql.Rows<Stay> = """
    select voyage_id, arrived_on, departed_on, id from {locked.ship.calls()}
    union all select voyage_id, arrived_on, departed_on, null from {locked.former_stays()}
    """
  previous = tx.one<Stay>("""
    select * from {stays} where (departed_on, arrived_on) <= ({departed_on}, {arrived_on})
    order by departed_on desc, arrived_on desc, id desc limit 1
    """)
  if previous is some(stay) {
    if stay.departed_on == departed_on { return stay.voyage_id }
    if has_vacated(edit tx, locked, stay.voyage_id, arrived_on, departed_on) {
      return stay.voyage_id
    }
  }

  next = tx.one<Stay>("""
    select * from {stays} where (departed_on, arrived_on) > ({departed_on}, {arrived_on})
    order by departed_on, arrived_on, id limit 1
    """)
  (next else previous)?.voyage_id
}

// Whether a voyage has a former stay that overlaps these dates, and that none of its calls
// overlaps.
fn has_vacated(
  edit tx: Tx,
  locked: LockedShip,
  voyage: Int,
  arrived_on: Date,
  departed_on: Date,
) -> Bool {
  vacated = tx.one<Int>("""
    select 1 from {locked.former_stays()}
    where voyage_id = {voyage} and arrived_on < {departed_on} and {arrived_on} < departed_on
      and not exists (select 1 from {locked.ship.calls()} made
        where made.voyage_id = {voyage}
          and made.arrived_on < former_stay.departed_on and former_stay.arrived_on < made.departed_on)
    limit 1
    """)
  vacated is not none
}
