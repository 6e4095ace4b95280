// Each step makes a random request, does the same to the model, and expects the two to agree.
import random
import ../money { Money }
import ./model { Load, Model, Running, Stop }
import ./model_checks { added_call, day_text, listed_stops, refusal_of, review_and_pass }
import ./office { Office, at_call, cargo_body, is_refused, needs_regrouping }

// ## Calls

// Records a call after the latest, which may be on the same day, and may start a voyage.
pub fn sail_at_random(office: Office, edit plain: Model, edit rng: random.Rng) {
  arrived = plain.stops[plain.stops.size - 1].departed + rng.below(4)
  (departed, starts_voyage) = (arrived + rng.below(3), rng.below(2) == 0)
  if departed >= model.days { return }
  reply = office.call("Port", day_text(arrived), day_text(departed), starts_voyage)
  (id, voyage) = added_call(reply)
  expect refusal_of(reply) == plain.record(Stop { id, arrived, departed, voyage }, starts_voyage)
}

// Moves a call's arrival and its departure by up to a day each.
pub fn correct_dates_at_random(office: Office, edit plain: Model, edit rng: random.Rng) {
  at = rng.below(plain.stops.size)
  call = plain.stops[at]
  days = [call.arrived, call.departed]
    .map(day => (day + rng.below(3) - 1).clamp(0, model.days - 1))
    .sorted()
  expect refusal_of(office.correct(call.id, day_text(days[0]), day_text(days[1])))
    == plain.correct(at, days[0], days[1])
}

// Sends any of a new port, arrival and departure for a call. `ports` has each call's port.
pub fn correct_any_part_at_random(
  office: Office,
  edit plain: Model,
  edit ports: List<Text>,
  edit rng: random.Rng,
) {
  at = rng.below(plain.stops.size)
  call = plain.stops[at]
  port: Text? = if rng.below(2) == 0 { "Port{rng.below(1000)}" } else { none }
  days = [call.arrived, call.departed].map(day => {
    moved = (day + rng.below(5) - 2).clamp(0, model.days - 1)
    if rng.below(2) == 0 { some(moved) } else { none }
  })

  reply = office.correct(call.id, days[0].map(day_text), days[1].map(day_text), port)
  refusal = plain.correct(at, days[0], days[1], names_port: port is not none)
  expect refusal == if reply.status() == 400 { "invalid" } else { refusal_of(reply) }
  if refusal is none and port is some(name) { ports[at] = name }
}

// Delays one of the last few calls by up to four days either way, within the model's days.
pub fn delay_at_random(office: Office, edit plain: Model, edit rng: random.Rng) {
  at = max(plain.stops.size - 1 - rng.below(5), 0)
  days = [-4, -3, -2, -1, 1, 2, 3, 4][rng.below(8)]
  later = copy plain.stops[at..]
  if later.any(stop => stop.arrived + days < 0 or stop.departed + days >= model.days) { return }

  // The sender names no arrival, the call's own, or a day that it may have had before.
  seen: Int? = match rng.below(4) {
    0 | 1 => none
    2 => later[0].arrived
    else => (later[0].arrived + rng.below(5) - 2).clamp(0, model.days - 1)
  }

  reply = office.delay(later[0].id, days, seen.map(day_text))
  if plain.delay(at, days, seen) is some(code) {
    expect is_refused(reply, code)
  } else {
    expect reply.status() == 200 and reply.int_at("moved") == later.size
  }

  // It lists none.
  expect listed_stops(office) == plain.stops.map(stop => Stop { ..stop, charges: 0 })
}

// ## Entries

// Records a charge, a daily cost, or a cargo that has its discharge call.
pub fn enter_at_random(office: Office, edit plain: Model, edit rng: random.Rng) {
  (at, cents) = (rng.below(plain.stops.size - 2), rng.below(100_000) - 20_000)
  match rng.below(5) {
    0 | 1 => {
      expect office.charge(plain.stops[at].id, Money.units(cents).text()).status() == 201
      plain.stops[at].charges += cents
    }
    2 | 3 => {
      first = rng.below(model.days)
      last = first + rng.below(model.days - first)
      expect office.daily_cost(day_text(first), day_text(last), Money.units(cents)).status() == 201
      plain.running.push(Running { first, last, cents })
    }
    else => {
      to = at + 1 + rng.below(2)
      fits = plain.stops[at].voyage == plain.stops[to].voyage
      is_by_days = rng.below(3) > 0
      earning: Str = if is_by_days { "by_days" } else { "on_discharge" }
      body =
        cargo_body(plain.stops[at].id, at_call(plain.stops[to].id), earning, Money.units(cents))
      expect office.post("/cargoes", body).status() == if fits { 201 } else { 409 }
      if fits {
        plain.loads.push(Load { from: at, to, income: cents, is_by_days })
      }
    }
  }
}

// Records, corrects or voids a cargo, mostly near the latest call. `ids` has the id of each load.
pub fn load_at_random(
  office: Office,
  edit plain: Model,
  edit ids: List<Int>,
  edit rng: random.Rng,
) {
  from = max(plain.stops.size - 1 - rng.below(5), 0)
  load = Load {
    from,
    to: if rng.below(2) == 0 { none } else { min(from + rng.below(4), plain.stops.size - 1) },
    income: rng.below(100_000) - 20_000,
    is_by_days: rng.below(4) > 0,
    expected: rng.below(model.days),
  }

  names_earning = rng.below(3) > 0
  earning: Str = if load.is_by_days { "by_days" } else { "on_discharge" }
  body = cargo_body(
    plain.stops[from].id,
    if load.to is some(to) {
      at_call(plain.stops[to].id)
    } else {
      office.expected(day_text(load.expected))
    },
    if names_earning { earning } else { none },
    Money.units(load.income),
  )

  // Those that are aboard are changed first, or they'd soon stop every closing and new voyage.
  at = plain.loads.find_where(other => other.to is none) else rng.below(ids.size + 1)
  refusal = plain.refusal_for(load)
  action = rng.below(5)
  if at == ids.size or action < 2 {
    reply = office.post("/cargoes", body)
    expect refusal_of(reply) == refusal
    if refusal is none {
      ids.push(reply.int_at("id"))
      plain.add_load(load, names_earning)
    }
  } else if action < 4 {
    expect refusal_of(office.correct_cargo(ids[at], body)) == refusal
    if refusal is none { plain.correct_load(at, load, names_earning) }
  } else {
    expect office.void("/cargoes/{ids.remove(at)}").status() == 204
    _ = plain.loads.remove(at)
  }

  listed = office.get("/cargoes")
  for i, kept in plain.loads {
    expect (listed.text_at("items.{i}.earning") == "by_days") == kept.is_by_days
  }
}

// ## Regroupings

// Picks a call, and tries to end a voyage with it or to join its voyage to the next.
pub fn regroup_at_random(office: Office, edit plain: Model, edit rng: random.Rng) {
  at = rng.below(plain.stops.size - 1)
  (call, was) = (plain.stops[at].id, plain.stops.map(stop => stop.voyage))
  own = was[at]
  previous = was[..at].last_where(voyage => voyage != own) else 0
  following = was[at..].first_where(voyage => voyage != own) else 0

  // The proposal, its two voyages, and the last position that the first of them is to have.
  (proposed, first, second, last) = match rng.below(3) {
    _ if was[at + 1] != own => (office.join(own, following), own, following, was.size)
    0 if following != 0 => (office.move(own, following, call), own, following, at)
    1 if previous != 0 => (office.move(previous, own, call), previous, own, at)
    else => {
      reply = office.split(own, call)
      shown =
        office.get("/regroupings/{if reply.status() == 201 { reply.int_at("id") } else { 0 }}")
      (
        reply,
        own,
        if shown.status() == 200 { shown.int_at("regrouping.next_voyage_id") } else { -1 },
        at,
      )
    }
  }

  before = plain
  wanted = List.filled_by(was.size, i => {
    if was[i] != first and was[i] != second { was[i] } else if i <= last { first } else { second }
  })

  if not plain.try_regroup(wanted) {
    expect is_refused(proposed, "separates_cargo")
    return
  }

  review_and_pass(office, proposed, [first, second], before, plain)
}

// Changes a call's departure, which may take it into another period or move a voyage's last day.
pub fn move_departure_at_random(office: Office, edit plain: Model, edit rng: random.Rng) {
  at = rng.below(plain.stops.size - 1)
  arrived = plain.stops[at].arrived

  // Calls that share their dates have tests of their own.
  if plain.stops.count(stop => stop.arrived == arrived) > 1 { return }
  departed = arrived + rng.below(plain.stops[at + 1].arrived - arrived + 1)
  (before, call) = (plain, plain.stops[at])
  plain.stops[at].departed = departed
  reply = office.correct(call.id, day_text(arrived), day_text(departed))
  if plain.is_boundary(at) and departed != call.departed {
    expect needs_regrouping(reply)
    proposed = office.propose_dates(call.id, day_text(arrived), day_text(departed))
    review_and_pass(office, proposed, [call.voyage, plain.stops[at + 1].voyage], before, plain)
  } else {
    expect reply.status() == 204
  }
}

// Proposes to void a call, mostly at a boundary. The ship keeps enough calls for the other steps.
pub fn void_at_random(office: Office, edit plain: Model, edit rng: random.Rng) {
  if plain.stops.size <= 8 { return }
  from = rng.below(plain.stops.size)
  at = List.filled_by(plain.stops.size, i => i).find_where(i => i >= from and plain.is_boundary(i))
    else from
  before = plain
  proposed = office.propose_void(plain.stops[at].id)
  expect refusal_of(proposed) == plain.void_by_approval(at)
  if proposed.status() == 201 {
    voyages = [before.stops[at].voyage, before.stops[at + 1].voyage]
    review_and_pass(office, proposed, voyages, before, plain)
  }
}
