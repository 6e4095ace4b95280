// Long runs of random requests, most of them beside the model.
import json
import random
import time { Date }
import server/db
import server/test_db
import ../access
import ../figures { Outline }
import ../ledger { Account, Kind }
import ../main { with_server }
import ../money { Money }
import ../records
import ./model { Model, Stop }
import ./model_checks {
  Closing, added_call, close_through, day_of, day_text, expect_earned, expect_same_reports,
  expect_voyages, listed_stops, refusal_of,
}
import ./office { Office, SeenCall, open_office }
import ./random_steps {
  correct_any_part_at_random, move_departure_at_random, delay_at_random, enter_at_random,
  load_at_random, correct_dates_at_random, regroup_at_random, sail_at_random, void_at_random,
}
import ./sample_ships { ship_with_crowded_calls, ship_with_long_stays }

with main

// ## Money

test "the server agrees with a model that goes day by day" {
  set_time_limit(5m)
  var rng = random.new(each(1, 2, 3, 4, 5, 6, 7, 8))
  with_server(() => {
    office = open_office()
    var plain = Model {}, closings = List<Closing>(), day = 3
    for _ in 0..12 {
      departed = day + rng.below(3)
      added = office.call("Port", day_text(day), day_text(departed), rng.below(4) == 0)
      plain.stops.push(Stop {
        id: added.int_at("id"),
        arrived: day,
        departed,
        voyage: added.int_at("voyage_id"),
      })

      day = departed + rng.below(3)
    }

    for _ in 0..80 {
      end = (plain.period_ends.last() else 0) + 1 + rng.below(12)
      match rng.below(10) {
        0 if end < model.days => close_through(end, office, edit plain, edit closings)
        1..=3 => regroup_at_random(office, edit plain, edit rng)
        4 => move_departure_at_random(office, edit plain, edit rng)
        5 => void_at_random(office, edit plain, edit rng)
        else => enter_at_random(office, edit plain, edit rng)
      }

      expect_voyages(office, plain, closings)
    }

    expect_same_reports(office, closings)
  })
}

test "cargoes earn, and stop closings and boundaries, just as the model says" {
  set_time_limit(5m)
  var rng = random.new(each(0..8))
  with_server(() => {
    office = ship_with_crowded_calls()
    var plain = Model { stops: listed_stops(office) }, closings = List<Closing>(), ids = List<Int>()
    for _ in 0..100 {
      end = (plain.period_ends.last() else 0) + 1 + rng.below(10)
      match rng.below(12) {
        0 if end < model.days => close_through(end, office, edit plain, edit closings)
        1 | 2 => sail_at_random(office, edit plain, edit rng)
        3 | 4 => regroup_at_random(office, edit plain, edit rng)
        5 => correct_dates_at_random(office, edit plain, edit rng)
        6 => move_departure_at_random(office, edit plain, edit rng)
        7 => void_at_random(office, edit plain, edit rng)
        else => load_at_random(office, edit plain, edit ids, edit rng)
      }

      expect_voyages(office, plain, closings)
      expect_earned(office, plain, ids, rng.below(model.days), rng.below(2) == 0)
    }

    expect_same_reports(office, closings)
  })
}

test "delays are refused, and refile the money, just as the model says" {
  set_time_limit(5m)
  var rng = random.new(each(0..6))
  with_server(() => {
    office = ship_with_crowded_calls()
    var plain = Model { stops: listed_stops(office) }, closings = List<Closing>(), ids = List<Int>()
    for _ in 0..100 {
      end = (plain.period_ends.last() else 0) + 1 + rng.below(8)
      match rng.below(12) {
        0 if end < model.days => close_through(end, office, edit plain, edit closings)
        1 => sail_at_random(office, edit plain, edit rng)
        2 => regroup_at_random(office, edit plain, edit rng)
        3 => load_at_random(office, edit plain, edit ids, edit rng)
        4 | 5 => {
          enter_at_random(office, edit plain, edit rng)
          ids = office.earned("on=2027-01-01").map(cargo => cargo.0)
        }
        else => delay_at_random(office, edit plain, edit rng)
      }

      expect_voyages(office, plain, closings)
    }

    expect_same_reports(office, closings)
  })
}

// The balances that the next closing of ship 1 will load, for all of the earlier reports.
fn carried_forward() -> Map<Account, Money> {
  with db.Pool = db.new_pool(), db.Db = test_db.of_scene() {
    db.transaction(tx => records.load_all_reported(edit tx, access.ship_with_id(1)).balances)
  }
}

test "what a closing loads depends on the books at the last one, and not on how they came to be" {
  set_time_limit(5m)
  var rng = random.new(each(0..4))
  with_server(() => {
    office = open_office()
    for day in 0..10 {
      _ = office.call("Port", day_text(3 * day), day_text(3 * day + 1))
    }

    var plain = Model { stops: listed_stops(office) }
    for end in 0..30 {
      if end < 10 { enter_at_random(office, edit plain, edit rng) }
      for _ in 0..rng.below(3) { regroup_at_random(office, edit plain, edit rng) }
      expect office.close(day_text(end)).status() == 201
      plain.period_ends.push(end)

      var due = Map<Account, Money>()
      for voyage in Set.of(plain.stops.map(stop => stop.voyage)) {
        for period in 1..=plain.period_ends.size {
          for i, cents in plain.figures(voyage, period) {
            if cents != 0 {
              due[Account { voyage, period, kind: Kind.all[i] }] = Money.units(cents)
            }
          }
        }
      }

      // So the quotas bound it.
      carried = carried_forward()
      expect carried.size == due.size and carried == due
      expect carried.size <= Kind.all.size * (plain.stops.size + plain.period_ends.size)
    }
  })
}

// ## Calls

test "an edit to the calls is refused just when the model refuses it, and for the same reason" {
  set_time_limit(5m)
  var rng = random.new(each(0..8))
  with_server(() => {
    office = ship_with_crowded_calls()
    var plain = Model { stops: listed_stops(office) }
    for _ in 0..80 {
      at = rng.below(plain.stops.size)
      call = plain.stops[at]
      arrived = (call.departed + rng.below(7) - 3).clamp(0, 27)
      departed = arrived + [0, 0, 1, 3][rng.below(4)]
      (first, last) = (day_text(arrived), day_text(departed))
      match rng.below(5) {
        0 => expect refusal_of(office.void("/calls/{call.id}")) == plain.void(at)
        1 | 2 => expect refusal_of(office.correct(call.id, first, last))
          == plain.correct(at, arrived, departed)
        else => {
          starts_voyage = rng.below(2) == 0
          reply = office.call("Port", first, last, starts_voyage)
          (id, voyage) = added_call(reply)
          if starts_voyage { expect plain.stops.all(stop => stop.voyage != voyage) }
          expect refusal_of(reply)
            == plain.record(Stop { id, arrived, departed, voyage }, starts_voyage)
        }
      }

      expect listed_stops(office) == plain.stops
    }
  })
}

test "any dates that keep a call between its neighbours are reached directly, or by one approval" {
  set_time_limit(5m)
  var rng = random.new(each(0..4))
  with_server(() => {
    // Call 5 is a voyage by itself.
    office = ship_with_crowded_calls()
    for day in ["01-08", "01-09"] { _ = office.call("Port", day, day, starts_voyage: true) }

    var stops = listed_stops(office)
    for _ in 0..50 {
      at = rng.below(stops.size)
      earliest = stops.get(at - 1)?.departed else 0
      latest = stops.get(at + 1)?.arrived else 12
      arrived = earliest + rng.below(latest - earliest + 1)
      departed = arrived + rng.below(latest - arrived + 1)
      stops[at] = Stop { ..stops[at], arrived, departed }

      (id, first, last) = (stops[at].id, day_text(arrived), day_text(departed))
      if office.correct(id, first, last).status() != 204 {
        proposed = office.propose_dates(id, first, last)
        expect proposed.status() == 201
        office.pass(proposed)
      }

      expect listed_stops(office) == stops
    }
  })
}

test "a correction changes just what it names, whatever has happened to the call before" {
  set_time_limit(5m)
  var rng = random.new(each(0..6))
  with_server(() => {
    office = ship_with_crowded_calls()
    var plain = Model { stops: listed_stops(office) }
    var ports: List<Text> = plain.stops.map(_ => "Port")
    for _ in 0..80 {
      if rng.below(4) == 0 {
        delay_at_random(office, edit plain, edit rng)
      } else {
        correct_any_part_at_random(office, edit plain, edit ports, edit rng)
      }

      expect listed_stops(office) == plain.stops
      expect office.ports()
        == List.filled_by(ports.size, at => "{ports[at]}:{plain.stops[at].voyage}").join(" ")
    }
  })
}

// ## An accountant can't regroup alone

// Returns an arrival and a departure. For long stays they're within four days of a call's own.
// Otherwise there are few days, so that calls often meet and share their dates.
fn random_stay(near: SeenCall, has_long_stays: Bool, edit rng: random.Rng) -> List<Text> {
  if has_long_stays {
    return [near.arrived_on, near.departed_on]
      .map(date => day_text((day_of(date) + rng.below(9) - 4).clamp(0, 30)))
      .sorted()
  }

  first = rng.below(9)
  [day_text(first), day_text(first + rng.below(3) / 2)]
}

// Corrects a call, voids it, voids it and records it again, or records a new one. `ever` has each
// call as it has ever been, so that a new one can take a place that was given up.
fn edit_calls_at_random(
  office: Office,
  ever: [SeenCall],
  has_long_stays: Bool,
  edit rng: random.Rng,
) {
  calls = office.calls()
  action = rng.below(6)
  call =
    rng.choice(if action < 4 { calls[..] } else { ever }) else panic("each voyage keeps a call")
  stay = random_stay(call, has_long_stays, edit rng)
  reply = match action {
    0 | 1 => office.correct(call.id, stay[0], stay[1])
    2 | 3 => office.void("/calls/{call.id}")
    else => office.call("Port", stay[0], stay[1], rng.below(3) == 0)
  }

  expect reply.status() is 201 | 204 | 409
  if reply.status() == 409 {
    expect office.calls() == calls
  } else if action == 3 {
    // It's back in its voyage, unless it now follows another voyage's call that left on that day.
    followed = office.calls().last_where(
      other => other.departed_on == call.departed_on and other.arrived_on <= call.arrived_on
    )
    again = office.call("Port", call.arrived_on[5..], call.departed_on[5..])
    expect again.int_at("voyage_id") == (followed?.voyage_id else call.voyage_id)
  }
}

data SeenVoyage is json.Json { id: Int, outline: Outline }

// Each voyage that has a next one, with its last day.
fn Office.last_days(self) -> List<(Int, Date)> {
  json.decode<List<SeenVoyage>>(@get("/voyages").json_at("voyages"))
    .filter_map(voyage => voyage.outline.last_day.map(day => (voyage.id, day)))
}

test "whatever an accountant does alone, no voyage ends on another day, and no call changes voyage" {
  set_time_limit(5m)
  var rng = random.new(each(0..8))
  has_long_stays = each(true, false)
  with_server(() => {
    office = if has_long_stays { ship_with_long_stays() } else { ship_with_crowded_calls() }
    var ever = office.calls(), ends = office.last_days()
    for _ in 0..60 {
      edit_calls_at_random(office, ever, has_long_stays, edit rng)

      // A new latest voyage gives the one before it an end, which then has to stay too.
      now = office.last_days()
      expect now.first_items(ends.size) == ends
      ends = now

      for call in office.calls() {
        expect ever.all(was => was.id != call.id or was.voyage_id == call.voyage_id)
        ever.push_unique(call)
      }
    }
  })
}
