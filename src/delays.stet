// When a ship is late or early, an accountant moves a call and all the later ones together.
import error
import json { Json }
import time { Date }
import server/db { Tx }
import server/http
import server/verbs { Verbs }
import ./access { Accountant, LockedShip }
import ./api { Day }
import ./itinerary { Itinerary }
import ./records
import ./refusals { Refusal, needs_regrouping }

pub fn add_routes(edit router: http.Router<Text>) {
  router.change("POST /ships/:ship_id/calls/:id/delay", delay_calls)
}

type DelayDays = Int where -366 <= it <= 366 and it != 0, "must be from -366 to 366, and not 0"

// `if_arrived_on` is the call's arrival, as the sender last saw it.
data Delay { days: DelayDays, if_arrived_on: Day? }
Delay is Json { null_is_none = false }

data Delayed is Json { moved: Int }

fn delay_calls(
  accountant: Accountant,
  edit tx: Tx,
  ship_id: Int,
  id: Int,
  delay: Delay,
) -> Delayed {
  // The ship is locked before its calls are read, so they're still so at the commit.
  claim before records.load_itinerary(_, ship) {
    last Accountant.lock_ship(_, _, wanted) returned held
      and wanted == ship_id
      and held.ship == ship
  }

  // What's saved is one delay, by the days that were asked for, of that call and every later one.
  // It's one that the itinerary allows, and no voyage ends with any of those calls.
  claim save_delay.calls.size <= 1
  claim if succeeds {
    last save_delay(_, _, saved, _) returned _ and result.moved == saved.size
  }

  claim before save_delay(_, _, saved, days) {
    last records.load_itinerary returned loaded
      and loaded.position_of(id) is some(place)
      and days == delay.days
      and saved == loaded.calls[place..].map(call => call.id)
      and loaded.delayed(place, days) returns _
      and every i in place..loaded.calls.size { not itinerary.ends_a_voyage(loaded.calls, i) }
  }

  // One that names an arrival moves nothing unless the call has that arrival then.
  claim before save_delay(_, _, _, _) {
    last records.load_itinerary returned loaded
      and loaded.position_of(id) is some(place)
      and (if delay.if_arrived_on is some(seen) {
        loaded.calls[place].arrived == seen.day_number()
      })
  }

  locked = accountant.lock_ship(edit tx, ship_id)
  route = records.load_itinerary(edit tx, locked.ship)
  at = error.found(route.position_of(id))
  check_delay(route, at, delay)

  ids = route.calls[at..].map(call => call.id)
  save_delay(edit tx, locked, ids, delay.days)
  Delayed { moved: ids.size }
}

// Refuses a delay of the call at a position, with the first reason that fits.
fn check_delay(route: Itinerary, at: Int, delay: Delay) {
  if delay.if_arrived_on is some(seen) and seen.day_number() != route.calls[at].arrived {
    fail error.conflict("The call now has another arrival. Read it again.", code: "call_changed")
  }

  for call in route.calls[at..] {
    for day in [call.arrived, call.departed] {
      _ = error.check_field(
        "days",
        Day.of(Date.from_day_number(day + delay.days)),
        "would take a call outside the years 1900 to 2999",
      )
    }
  }

  // Only the refusals are needed. What `delayed` returns is proved to differ by just these days in
  // just these calls, so save_delay adds the days in SQL, and needn't be handed each call's dates.
  _ = route.delayed(at, delay.days) catch refusal {
    fail match refusal {
      :calls_overlap => Refusal.calls_overlap.conflict()
      :moves_boundary => needs_regrouping(
        "That would change a voyage's last day. Delay the latest voyage, and propose a correct_call."
      )
    }
  }
}

// One statement for each call would take three times as long.
fn save_delay(edit tx: Tx, locked: LockedShip, ids: [Int], days: DelayDays) {
  tx.must_change("""
    update {locked.calls()}
    set arrived_on = arrived_on + {days}::int, departed_on = departed_on + {days}::int
    where id = any({ids})
    """)
}
