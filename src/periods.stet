// A controller closes a ship's books through a day, which writes that period's report. The report
// also carries whatever has changed in earlier periods since the last one, as adjustments.
import error
import json { Json }
import sql { Row }
import time { Date }
import server/db { Page, Tx }
import server/http { Created, SignedIn }
import server/verbs { Verbs }
import ./access { Controller, LockedShip }
import ./api { Day, Paging, Quota }
import ./figures { Figures, Line }
import ./ledger { Kind }
import ./money { Money }
import ./records

pub fn add_routes(edit router: http.Router<Text>) {
  // A closing adds up every earlier report. The quotas let those have over 100 million lines.
  router.with(http.Options { time_limit: 10m }, group => {
    group.change("POST /ships/:ship_id/periods", close_period)
  })

  router.query("GET /ships/:ship_id/periods", list_periods)
  router.query("GET /ships/:ship_id/periods/:number", show_report)
}

data Closing is Json { ends_on: Day }
data Closed is Json { number: Int }

data NewLine is Row {
  ship_id: Int,
  report: Int,
  period: Int,
  voyage_id: Int,
  kind: Kind,
  amount: Money,
}

fn close_period(
  controller: Controller,
  edit tx: Tx,
  ship_id: Int,
  closing: Closing,
) -> Created<Closed> {
  // A period is only closed before the last day of each cargo that's aboard. So whatever such a
  // cargo is worth, some of that is still unearned.
  claim before LockedShip.periods(_) {
    last records.load_itinerary returned loaded and every cargo in loaded.cargoes {
      if cargo.discharge is :expected(_) {
        closing.ends_on.day_number() < loaded.days_of(cargo).1
          and (cargo.income == 0
            or loaded.earned_by(cargo, closing.ends_on.day_number()).abs()
              < cargo.income.units.abs())
      }
    }
  }

  locked = controller.lock_ship(edit tx, ship_id)
  route = records.load_itinerary(edit tx, locked.ship)
  var books = records.load_books(edit tx, locked.ship, route)
  Quota.periods.check_room(books.period_ends.size)

  end = closing.ends_on.day_number()
  if books.period_ends.last() is some(last) and end <= last {
    fail error.conflict("That day is in a period that's already closed.", code: "already_closed")
  }

  // A closing can't be undone, so a slip in the year mustn't close the future.
  if closing.ends_on >= time.date(Clock.now()) {
    fail error.conflict("A period can't be closed until its last day is over.", code: "not_over")
  }

  if route.has_overdue_cargo(end) {
    fail error.conflict(
      "A cargo that was due by then is still aboard. Record its discharge, or put it off.",
      code: "cargo_overdue",
    )
  }

  number = books.open_period()
  books.period_ends.push(end)
  report = books.ledger(route).unreported(records.load_all_reported(edit tx, locked.ship), number)
  lines = report.balances.map((account, amount) => NewLine {
    ship_id,
    report: number,
    period: account.period,
    voyage_id: account.voyage,
    kind: account.kind,
    amount,
  })

  tx.execute("""
    insert into {locked.periods()} (ship_id, number, ends_on, closed_by, line_count)
    values ({ship_id}, {number}, {closing.ends_on}, {locked.by}, {lines.size})
    """)
  _ = tx.insert_all(locked.reported_lines(), lines)
  Created(Closed { number })
}

data PeriodView is Json, Row { number: Int, ends_on: Date, closed_by: Int, closed_at: Moment }

fn list_periods(
  reader: SignedIn<Text>,
  edit tx: Tx,
  ship_id: Int,
  paging: Paging,
) -> Page<PeriodView> {
  ship = access.find_ship(reader, edit tx, ship_id)
  tx.page<PeriodView>(ship.periods(), "number", paging.page())
}

data Report is Json {
  period: PeriodView,
  voyages: List<Line>,
  total: Figures,
  adjustments: List<Line>,
  adjustments_total: Figures,
}

// This reads only rows that never change, so it always gives the same answer.
fn show_report(reader: SignedIn<Text>, edit tx: Tx, ship_id: Int, number: Int) -> Report {
  ship = access.find_ship(reader, edit tx, ship_id)
  period = error.found(
    tx.one<PeriodView>(
      "select number, ends_on, closed_by, closed_at from {ship.periods()} where number = {number}"
    )
  )
  lines = figures.lines(records.load_report(edit tx, ship, number))
  voyages = lines.filter(line => line.period == number)
  adjustments = lines.filter(line => line.period != number)
  Report {
    period,
    total: figures.total(voyages),
    voyages,
    adjustments_total: figures.total(adjustments),
    adjustments,
  }
}
