// The words that come with a refusal's code.
import ../main { with_server }
import ./office { is_refused_with }
import ./sample_ships { busy_ship, ship_with_one_day_calls }

with main

test "an edit to a call is refused in the same words, whether it's direct or proposed" {
  with_server(() => {
    office = ship_with_one_day_calls()
    out_of_place = "A call has to stay between the calls before and after it."
    for reply in [
      office.correct(2, departed: "01-22"),
      office.propose_dates(2, "01-11", "01-22"),
      office.delay(3, -11),
    ] {
      expect is_refused_with(reply, "calls_overlap", out_of_place)
    }

    _ = office.charge(2, "5")
    in_use = "Void the entries that depend on this call first."
    expect is_refused_with(office.void("/calls/2"), "call_in_use", in_use)
    expect is_refused_with(office.propose_void(2), "call_in_use", in_use)

    _ = (office.void("/charges/1"), office.void("/calls/1"))
    only_call = "That's the voyage's only call. Propose a join first."
    expect is_refused_with(office.void("/calls/2"), "needs_regrouping", only_call)
    expect is_refused_with(office.propose_void(2), "empty_voyage", only_call)
  })
}

test "a proposal's refusal is worded for the change that was asked for" {
  with_server(() => {
    office = busy_ship()
    for (reply, code, words) in [
      (office.join(1, 9), "unknown_voyage", "The ship has no such voyage now."),
      (
        office.join(2, 1),
        "not_consecutive",
        "The next voyage has to come straight after the first.",
      ),
      (
        office.split(1, 5),
        "call_outside_voyages",
        "That call isn't in a voyage that's being changed.",
      ),
      (office.split(1, 4), "empty_voyage", "That would leave the next voyage with no calls."),
      (office.move(1, 2, 4), "same_boundary", "The voyage already ends with that call."),
      (
        office.split(1, 1),
        "separates_cargo",
        "That would separate a cargo's loading from its discharge.",
      ),
      (
        office.propose_dates(4, "02-04", "02-05"),
        "same_boundary",
        "The call already departs on that day.",
      ),
      (
        office.propose_void(3),
        "not_at_boundary",
        "That call isn't at the boundary between the two voyages.",
      ),
    ] {
      expect is_refused_with(reply, code, words)
    }
  })
}
