// Splits, joins and moved boundaries, from the proposal to the decision.
import tasks
import ../main { with_server }
import ./office { Office, admin, is_refused, listed_ids, sum_at }
import ./sample_ships { busy_ship, ship_with_one_day_calls }

with main

// ## Proposing

test "a review shows the changed profits, with closed periods apart, and a proposal moves nothing" {
  with_server(() => {
    office = busy_ship()
    _ = office.close("01-31")
    before = office.get("/voyages").body
    expect office.move(1, 2, 2).body == `{"id":1}`
    expect office.get("/voyages").body == before

    shown = office.get("/regroupings/1")
    expect shown.json_at("review.voyages.0.after.outline.call_ids") == "[1,2]"
    expect sum_at(shown, "review.voyages.0.before.total") == "14000 - 270 - 3600 = 10130"
    expect sum_at(shown, "review.voyages.0.after.total") == "10000 - 200 - 2000 = 7800"
    expect sum_at(shown, "review.voyages.0.change") == "-4000 - -70 - -1600 = -2330"
    expect sum_at(shown, "review.voyages.1.change") == "4000 - 70 - 1600 = 2330"
    expect sum_at(shown, "review.voyages.1.open_period_change") == "4000 - 40 - 500 = 3460"
    expect shown.int_at("review.voyages.1.closed_period_adjustments.size") == 1
    expect sum_at(shown, "review.voyages.1.closed_period_adjustments.0.figures")
      == "0 - 30 - 1100 = -1130"
  })
}

test "a regrouping that breaks a rule can't be proposed" {
  with_server(() => {
    office = busy_ship()
    expect is_refused(office.split(1, 1), "separates_cargo")
    expect is_refused(office.move(1, 2, 5), "separates_cargo")
    expect is_refused(office.split(1, 4), "empty_voyage")
    expect is_refused(office.join(2, 1), "not_consecutive")
    expect is_refused(office.join(1, 9), "unknown_voyage")
    expect Office { ..office, ann: office.cal }.join(1, 2).status() == 403
    expect office.get("/regroupings").int_at("items.size") == 0
  })
}

// ## Deciding

test "a split, a move and a join refile the money, and leave the total and the report alone" {
  with_server(() => {
    office = busy_ship()
    _ = office.close("01-31")
    (january, total) = (office.get("/periods/1").body, office.get("/voyages").json_at("total"))

    office.pass(office.split(1, 2))
    expect office.ports() == "Santos:1 Lisbon:1 Bilbao:3 Hull:3 Bremen:2 Oslo:2"
    split = office.get("/voyages")
    expect sum_at(split, "voyages.1.total") == "4000 - 70 - 1600 = 2330"
    expect sum_at(split, "voyages.0.closed_periods.0.reported") == "10000 - 230 - 3100 = 6670"
    expect sum_at(split, "voyages.0.closed_periods.0.adjustment") == "0 - -30 - -1100 = 1130"
    expect sum_at(split, "voyages.1.closed_periods.0.adjustment") == "0 - 30 - 1100 = -1130"

    _ = office.close("02-14")
    expect office.get("/periods/2").int_at("adjustments.size") == 2
    expect sum_at(office.get("/periods/2"), "adjustments_total") == "0 - 0 - 0 = 0"

    office.pass(office.join(3, 2))
    office.pass(office.move(1, 3, 4))
    expect office.ports() == "Santos:1 Lisbon:1 Bilbao:1 Hull:1 Bremen:3 Oslo:3"

    // Voyage 2 is gone, and an adjustment takes back what was reported for it.
    joined = office.get("/voyages")
    expect joined.int_at("voyages.2.id") == 2
      and joined.json_at("voyages.2.outline.call_ids") == "[]"
    expect sum_at(joined, "voyages.2.closed_periods.0.reported") == "0 - 50 - 900 = -950"
    expect sum_at(joined, "voyages.2.closed_periods.0.adjustment") == "0 - -50 - -900 = 950"

    expect split.json_at("total") == total and joined.json_at("total") == total
    expect office.get("/periods/1").body == january
  })
}

test "only a controller decides, once, and the approved review is kept" {
  with_server(() => {
    office = busy_ship()
    _ = (office.split(1, 2), office.join(1, 2))
    shown = office.get("/regroupings/1").json_at("review")
    fingerprint = office.fingerprint(1)
    for other in [office.ann, admin()] {
      expect Office { ..office, cal: other }.approve(1, fingerprint).status() == 403
      expect other.post("{office.ship}/regroupings/2/reject", "").status() == 403
    }

    expect office.reject(2).status() == 204
    expect is_refused(office.approve(2, fingerprint), "already_decided")
    expect office.get("/regroupings?status=pending").int_at("items.size") == 1
    expect office.approve(1, fingerprint).status() == 204
    expect is_refused(office.reject(1), "already_decided")

    _ = office.charge(1, "8")
    expect office.get("/regroupings/1").json_at("review") == shown
    expect office.get("/regroupings/1").int_at("regrouping.decided_by") == 3
  })
}

test "regroupings are listed by their status, and a rejected one has no review" {
  with_server(() => {
    office = ship_with_one_day_calls()
    _ = (office.split(1, 1), office.split(2, 3), office.join(1, 2))
    expect office.reject(1).status() == 204
    expect office.approve(2, office.fingerprint(2)).status() == 204
    for (status, id) in [("rejected", 1), ("approved", 2), ("pending", 3)] {
      expect listed_ids(office.get("/regroupings?status={status}")) == [id]
    }

    expect office.get("/regroupings?status=open").status() == 400
    rejected = office.get("/regroupings/1")
    expect rejected.text_at("regrouping.status") == "rejected"
    expect not rejected.contains(`"review"`) and not rejected.contains(`"blocked_by"`)
    expect office.daily_costs() == [1100, 1000, 1000]
  })
}

test "an approval is refused if the review has changed since it was read" {
  with_server(() => {
    office = busy_ship()
    _ = office.split(1, 2)
    first = office.fingerprint(1)
    _ = office.charge(3, "1")
    expect is_refused(office.approve(1, first), "review_changed")

    second = office.fingerprint(1)
    _ = office.close("01-31")
    expect is_refused(office.approve(1, second), "review_changed")

    third = office.fingerprint(1)
    cargo = office.cargo(2, 3, 0).int_at("id")
    expect office.get("/regroupings/1").text_at("blocked_by") == "separates_cargo"
    expect is_refused(office.approve(1, third), "separates_cargo")

    // An entry for another voyage isn't in the review.
    _ = (office.void("/cargoes/{cargo}"), office.charge(6, "1"))
    expect office.approve(1, third).status() == 204
  })
}

test "of a split, a join and a cargo across the split, all at once, only those that agree are saved" {
  with_server(() => {
    office = busy_ship()
    _ = (office.split(1, 2), office.join(1, 2))
    fingerprints = [office.fingerprint(1), office.fingerprint(2)]
    statuses = simulate(only: [], () => tasks.map_index(3, at => {
      (if at < 2 {
        office.approve(at + 1, fingerprints[at])
      } else {
        office.cargo(2, 3, 1)
      }).status()
    }))

    expect match statuses[..] {
      [204, 409, 409] => office.ports() == "Santos:1 Lisbon:1 Bilbao:3 Hull:3 Bremen:2 Oslo:2"
      [409, 204, 201] => office.ports() == "Santos:1 Lisbon:1 Bilbao:1 Hull:1 Bremen:1 Oslo:1"
      [409, 409, 201] => office.ports() == "Santos:1 Lisbon:1 Bilbao:1 Hull:1 Bremen:2 Oslo:2"
      else => false
    }
  })
}

test "whatever fails, an approval is saved whole or not at all" {
  set_time_limit(5m)
  with_server(() => {
    office = busy_ship()
    _ = office.split(1, 2)
    fingerprint = office.fingerprint(1)
    reply = simulate(() => office.approve(1, fingerprint))

    is_approved = office.get("/regroupings/1").text_at("regrouping.status") == "approved"
    expect is_approved or reply.end is not :status(204)
    expect office.get("/voyages").int_at("voyages.size") == if is_approved { 3 } else { 2 }
  })
}
