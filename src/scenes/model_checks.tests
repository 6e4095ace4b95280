// Compares what the server shows with what the model says.
import json
import server/scenarios { Reply }
import ../figures { Figures }
import ../money { Money }
import ./model { Model, Stop }
import ./office { Office, is_refused }

// ## Days and replies

pub fn day_text(day: Int) -> Text {
  if day < 31 { "01-{(day + 1).zero_pad(2)}" } else { "02-{(day - 30).zero_pad(2)}" }
}

// The date is in January or February.
pub fn day_of(date: Str) -> Int {
  day = date[8..].to_int() else panic("a date ends with its day")
  if date[5..7] == "01" { day - 1 } else { day + 30 }
}

pub fn cents_at(reply: Reply, path: Str) -> [Int; 3] {
  found = json.decode<Figures>(reply.json_at(path))
  [found.cargo_income.units, found.port_charges.units, found.daily_costs.units]
}

// The code that a request was refused with, or none if it succeeded.
pub fn refusal_of(reply: Reply) -> Text? {
  expect reply.status() is 201 | 204 | 409
  if reply.status() == 409 { reply.text_at("code") } else { none }
}

// The ids of a new call and its voyage, or stand-ins if it was refused.
pub fn added_call(reply: Reply) -> (Int, Int) {
  if reply.status() != 201 { return (Int.max_value(), 0) }
  (reply.int_at("id"), reply.int_at("voyage_id"))
}

pub fn listed_stops(office: Office) -> List<Stop> {
  office.calls().map(call => Stop {
    id: call.id,
    arrived: day_of(call.arrived_on),
    departed: day_of(call.departed_on),
    voyage: call.voyage_id,
  })
}

// ## Comparisons

// Expects the review to show how the two voyages differ between the models, and approves it.
pub fn review_and_pass(
  office: Office,
  proposed: Reply,
  voyages: [Int],
  before: Model,
  plain: Model,
) {
  shown = office.get("/regroupings/{proposed.int_at("id")}")
  open = plain.period_ends.size + 1
  for i, voyage in voyages {
    for kind in 0..3 {
      moved = List.filled_by(
        open,
        n => plain.figures(voyage, n + 1)[kind] - before.figures(voyage, n + 1)[kind],
      )
      had = List.filled_by(open, n => before.figures(voyage, n + 1)[kind]).sum()
      expect cents_at(shown, "review.voyages.{i}.before.total")[kind] == had
      expect cents_at(shown, "review.voyages.{i}.after.total")[kind] == had + moved.sum()
      expect cents_at(shown, "review.voyages.{i}.change")[kind] == moved.sum()
      expect cents_at(shown, "review.voyages.{i}.open_period_change")[kind] == moved[open - 1]
    }
  }

  office.pass(proposed)
}

// The model as it was when a period was closed, and the report that the server then gave.
pub data Closing { plain: Model, report: Text }

// Closes the books through a day, unless the model has a cargo that's overdue by then.
pub fn close_through(end: Int, office: Office, edit plain: Model, edit closings: List<Closing>) {
  reply = office.close(day_text(end))
  if plain.is_overdue(end) {
    expect is_refused(reply, "cargo_overdue")
    return
  }

  plain.period_ends.push(end)
  report = office.get("/periods/{reply.int_at("number")}")
  expect_report(report, plain, closings.last()?.plain else Model {})
  closings.push(Closing { plain, report: report.body })
}

pub fn expect_same_reports(office: Office, closings: [Closing]) {
  for at, closing in closings {
    expect office.get("/periods/{at + 1}").body == closing.report
  }
}

pub fn expect_voyages(office: Office, plain: Model, closings: [Closing]) {
  shown = office.get("/voyages")
  var listed = List<Int>()
  for at in 0..shown.int_at("voyages.size") {
    id = shown.int_at("voyages.{at}.id")
    calls = json.decode<List<Int>>(shown.json_at("voyages.{at}.outline.call_ids"))
    expect calls == plain.stops.filter(stop => stop.voyage == id).map(stop => stop.id)
    listed.append(calls)
    expect cents_at(shown, "voyages.{at}.open_period") == plain.figures(id, closings.size + 1)

    parts = List.filled_by(
      shown.int_at("voyages.{at}.closed_periods.size"),
      n => "voyages.{at}.closed_periods.{n}",
    )
    for n, closing in closings {
      (was, now) = (closing.plain.figures(id, n + 1), plain.figures(id, n + 1))
      if parts.first_where(path => shown.int_at("{path}.period") == n + 1) is some(path) {
        expect cents_at(shown, "{path}.reported") == was
        expect cents_at(shown, "{path}.adjustment")
          == [now[0] - was[0], now[1] - was[1], now[2] - was[2]]
      } else {
        expect was == [0, 0, 0] and now == [0, 0, 0]
      }
    }
  }

  expect listed == plain.stops.map(stop => stop.id)
  expect cents_at(shown, "total") == [
    plain.loads.sum(load => load.income),
    plain.stops.sum(stop => stop.charges),
    plain.running.sum(cost => cost.cents),
  ]
}

// A report has its own period, and what has changed in the others since the report before it.
fn expect_report(report: Reply, now: Model, previous: Model) {
  var lines = Map<(Int, Int), [Int; 3]>()
  for list in ["voyages", "adjustments"] {
    for at in 0..report.int_at("{list}.size") {
      period = report.int_at("{list}.{at}.period")
      expect (list == "voyages") == (period == now.period_ends.size)
      lines[(report.int_at("{list}.{at}.voyage_id"), period)] =
        cents_at(report, "{list}.{at}.figures")
    }
  }

  for voyage in Set.of((now.stops + previous.stops).map(stop => stop.voyage)) {
    for period in 1..=now.period_ends.size {
      was = if period < now.period_ends.size { previous.figures(voyage, period) } else { [0, 0, 0] }
      due = now.figures(voyage, period)
      expect (lines.swap_remove((voyage, period)) else [0, 0, 0])
        == [due[0] - was[0], due[1] - was[1], due[2] - was[2]]
    }
  }

  expect lines.is_empty()
}

pub fn expect_earned(office: Office, plain: Model, ids: [Int], on: Int, aboard: Bool) {
  var due = List<(Int, Money, Money)>()
  for at, load in plain.loads {
    if (load.to is none) != aboard { continue }
    earned = plain.earnings(load).sum(((day, share)) => if day <= on { share } else { 0 })
    due.push((ids[at], Money.units(earned), Money.units(load.income - earned)))
  }

  expect office.earned("aboard={aboard}&on={office.year}-{day_text(on)}") == due
}
